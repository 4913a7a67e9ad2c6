// Removes the files that the manifest no longer names, and those that a crash left before it could.
import file_trees
import io
import ./manifest { Manifest }
import ./ranges { FileNumber }
import ./sorted_files
import ./write_log

// The manifest has to be durable already, and the caller has to hold the store's lock.
pub fn remove_unused(folder: Path, current: Manifest) {
  used = current.layout.files()
  unused = io.list_names(folder).filter(name => is_unused(name, used, current.log))
  for name in unused { io.remove("{folder}/{name}", durable: false) }
  if not unused.is_empty() { io.sync(folder) }
}

// A name that the store wouldn't have chosen is someone else's, and is left alone.
fn is_unused(name: Str, used: Set<FileNumber>, log: FileNumber) -> Bool {
  if file_trees.is_unfinished(name) { return true }
  digits = name.cut('.').0.to_int() else return false
  number = FileNumber.of(digits) else return false
  (name == sorted_files.name(number) and not used.has(number))
    or (name == write_log.name(number) and number != log)
}

test "only the store's own unused files are removed" {
  used = Set.of<FileNumber>([2])
  names = ["000001.log", "000002.sorted", "000003.log", "000004.sorted", "manifest", "4.sorted"]
  expect names.filter(name => is_unused(name, used, 3)) == ["000001.log", "000004.sorted"]
  expect not is_unused(each("000004.sorted.bak", "000000.log", "notes", ""), used, 3)
}
