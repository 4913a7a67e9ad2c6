// The manifest says what the store is made of. It's replaced whole, so a change to the ranges or
// their files takes effect in one step, or not at all.
import bytes { Bytes }
import io
import ./checksums { Damaged }
import ./layout { Layout }
import ./ranges { FileNumber }

const name = "manifest"

// Logs and sorted files are numbered in one series.
pub data Manifest { layout: Layout, log: FileNumber, next_file: FileNumber }
Manifest is Bytes { is_saved = true }

pub fn Manifest.new() -> Manifest { Manifest { layout: Layout(), log: 1, next_file: 2 } }

pub fn Manifest.take_number(edit self) -> FileNumber { replace(edit @next_file, @next_file + 1) }

// Decoding tests the claims on Layout and Range, so ranges with a gap or an overlap can't load.
pub fn load(folder: Path) -> Manifest {
  sealed = io.read("{folder}/{name}")
  encoded = checksums.unseal(sealed) else fail Damaged { name }
  bytes.try_decode<Manifest>(encoded) else fail Damaged { name }
}

pub fn save(folder: Path, manifest: Manifest) {
  io.save("{folder}/{name}", checksums.seal(bytes.encode(manifest)))
}
