import system { FakeDisk }

with Fs, Disk, FileInfo, FileControl = FakeDisk.new()

fn here() -> io.Folder { io.Folder.open_to_edit(".") }

// This is saved as a Manifest is, but has none of its rules.
pub data LooseManifest {
  layout: Layout,
  log: FileNumber,
  next_file: FileNumber,
  snapshots: Map<Text, Layout> = Map(),
}

LooseManifest is Bytes

fn layout_of(file: FileNumber) -> Layout {
  var layout = Layout()
  layout.set_references(0, [Reference { file, clip: cards.all_cards }])
  layout
}

pub fn LooseManifest.save(self, folder: io.Folder) {
  folder.save(name, checksums.seal(bytes.encode(self)))
}

fn save_numbered(file: FileNumber, log: FileNumber, next_file: FileNumber) {
  LooseManifest { layout: layout_of(file), log, next_file }.save(here())
}

test "a manifest whose next number is in use doesn't load" {
  save_numbered(2, 3, 4)
  expect load(here()).next_file == 4

  (file, log) = each((4, 3), (2, 4))
  save_numbered(file, log, 4)
  expect load(here()) fails Damaged { name: "manifest" }
}

test "a manifest whose next number is in use by a snapshot doesn't load" {
  var loose = LooseManifest { layout: Layout(), log: 3, next_file: 4 }
  loose.snapshots["friday"] = layout_of(2)
  loose.save(here())
  expect load(here()).files() == Set.of([2])

  loose.snapshots["monday"] = layout_of(4)
  loose.save(here())
  expect load(here()) fails Damaged { name: "manifest" }
}

test "a change to any byte, or a cut at any byte, is reported" {
  save_numbered(2, 3, 40)
  whole = io.read(name)
  for at in 0..whole.size {
    var changed = copy whole
    changed[at] ^= 1
    for contents in [changed, copy whole[..at]] {
      io.save(name, contents)
      expect load(here()) fails Damaged { name: "manifest" }
    }
  }
}
