// The log has the writes that aren't in a sorted file yet, for all of the ranges. It's a series of
// batches, each after a header that gives its size.
import bytes { Bytes }
import io
import ./cards { Record }
import ./checksums { Damaged, Place }
import ./ranges { FileNumber }

const header_bytes = 8 + checksums.size

data Batch { records: List<Record> }
Batch is Bytes { is_saved = true }

// The last whole batch runs from `last_start` to `size`. A crash may have left part of another
// after it.
pub type WriteLog { folder: Path, number: FileNumber, last_start: Size, pub readonly size: Size }

pub fn name(number: FileNumber) -> Text { "{number.zero_pad(6)}.log" }

pub fn create(folder: Path, number: FileNumber) -> WriteLog {
  io.save("{folder}/{name(number)}", [])
  WriteLog { folder, number, last_start: 0, size: 0 }
}

// Passes each record to `replay`, oldest first.
pub fn open(folder: Path, number: FileNumber, replay: fn(Record)) -> WriteLog {
  contents = io.read("{folder}/{name(number)}")
  var last_start = 0, size = 0
  while batch_at(contents, number, size) is some((encoded, end)) {
    batch = bytes.try_decode<Batch>(encoded) else fail Damaged { name: name(number) }
    for record in batch.records { replay(record) }
    (last_start, size) = (size, end)
  }

  // A crash can only tear the last batch, so a bad one with a whole one after it is damage.
  for offset in size + 1..contents.size {
    if batch_at(contents, number, offset) is not none { fail Damaged { name: name(number) } }
  }

  WriteLog { folder, number, last_start, size }
}

// Returns the encoded batch and where it ends, if there's a whole one at this offset.
fn batch_at(contents: [u8], number: FileNumber, offset: Size) -> ([u8], Size)? {
  place = Place { file: number, offset }
  start = offset + header_bytes
  header = try checksums.unseal(try contents.slice(offset, start), place)
  end = start + try Size.of(try header.le64(0))
  (try checksums.unseal(try contents.slice(start, end), place), end)
}

// Adds all of the records or none, and returns once they would survive a power cut.
pub fn WriteLog.append(edit self, take records: List<Record>) {
  var appender = io.open_appender("{@folder}/{name(@number)}")
  appender.cut_to(@size)

  // An earlier run may have been killed before it synced. Without this, a power cut could tear its
  // batch and keep this one.
  appender.file.sync() catch e {
    @rewrite_last_batch(edit appender)
    fail e
  }

  add_batch(edit appender, @number, Batch { records })
  records_end = appender.size

  // With an empty batch after them, damage to the records can't be taken for a torn write.
  add_batch(edit appender, @number, Batch { records: [] })
  (@last_start, @size) = (records_end, appender.size)
}

// What a failed sync didn't save still reads back, but no later sync saves it unless it's cut off
// and written again. Each batch is synced before the next is added, so only the last is at risk.
fn WriteLog.rewrite_last_batch(self, edit appender: io.Appender) {
  batch = appender.file.read_exact(@last_start, @size - @last_start)
    else fail appender.file.error(:changed)
  appender.cut_to(@last_start)
  appender.add(batch)
}

fn add_batch(edit appender: io.Appender, number: FileNumber, batch: Batch) {
  place = Place { file: number, offset: appender.size }
  body = checksums.seal(bytes.encode(batch), place)
  appender.add(checksums.seal(u64(body.size).le_bytes(), place) + body)
  appender.sync()
}
