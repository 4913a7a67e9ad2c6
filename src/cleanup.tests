import system { FakeDisk }
import ./cards

with Fs, Disk, FileInfo, FileControl = FakeDisk.new()

fn db_folder() -> io.Folder { io.Folder.open_to_edit("db") }

test "only the store's own unused files are removed" {
  var current = Manifest()
  current.add_file(0, cards.all_cards)
  current.start_log()

  used: List<Text> = ["000002.sorted", "000003.log", "manifest", "traffic"]
  foreign: List<Text> = ["4.sorted", "000004.sorted.bak", "000000.log", "notes", ".sorted"]
  unused: List<Text> = ["000001.log", "000002.log", "000003.sorted", "000004.sorted"]
  for name in used + foreign + unused { Fs.files["db/{name}"] = [] }

  remove_unused(db_folder(), current)
  expect io.list_names("db") == (used + foreign).sorted()
}

test "what a killed save left is removed" {
  io.make_folders("db")
  Disk.snapshot_at = 2
  io.save("db/000002.sorted", "half of a file")
  with Fs, Disk, FileInfo, FileControl = Disk.at_snapshot() {
    [left] = io.list_names("db") else panic("the save leaves one file")
    expect file_trees.is_unfinished(left)

    remove_unused(db_folder(), Manifest())
    expect io.list_names("db") == []
  }
}

test "an empty name isn't the store's" { expect not is_removable("", 1) }
