import system { FakeDisk }

with Fs, Disk, FileInfo, FileControl = FakeDisk.new()

// This is saved as a Manifest is, but has none of its rules.
data LooseManifest { layout: Layout, log: FileNumber, next_file: FileNumber }
LooseManifest is Bytes

fn save_numbered(file: FileNumber, log: FileNumber, next_file: FileNumber) {
  var layout = Layout()
  layout.set_references(0, [Reference { file, clip: cards.all_cards }])
  io.save(name, checksums.seal(bytes.encode(LooseManifest { layout, log, next_file })))
}

test "a manifest whose next number is in use doesn't load" {
  save_numbered(2, 3, 4)
  expect load(".").next_file == 4

  (file, log) = each((4, 3), (2, 4))
  save_numbered(file, log, 4)
  expect load(".") fails Damaged { name: "manifest" }
}

test "a change to any byte, or a cut at any byte, is reported" {
  save_numbered(2, 3, 40)
  whole = io.read(name)
  for at in 0..whole.size {
    var changed = copy whole
    changed[at] ^= 1
    for contents in [changed, copy whole[..at]] {
      io.save(name, contents)
      expect load(".") fails Damaged { name: "manifest" }
    }
  }
}
