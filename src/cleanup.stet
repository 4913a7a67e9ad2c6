// Removes the files that the manifest no longer names, and those that a crash left before it could.
import file_trees
import io
import ./manifest { Manifest }
import ./ranges { FileNumber }
import ./sorted_files
import ./write_log

// The manifest has to be durable already, and the caller has to hold the store's lock.
pub fn remove_unused(folder: io.Folder, current: Manifest) {
  claim never uses files except [files.read, io.Folder.remove, io.Folder.sync]
  claim before io.Folder.remove(_, name, _) {
    name != write_log.name(current.log) and every range in current.layout.ranges {
      every reference in range.references { name != sorted_files.name(reference.file) }
    }
  }

  claim before io.Folder.remove(_, name, _) {
    every _, snapshot in current.snapshots {
      every range in snapshot.ranges {
        every reference in range.references { name != sorted_files.name(reference.file) }
      }
    }
  }

  used = names_in_use(current)
  unused = folder.list_names().filter(name => is_removable(name) and not used.has(name))
  for name in unused { folder.remove(name, durable: false) }
  if not unused.is_empty() { folder.sync() }
}

fn names_in_use(current: Manifest) -> Set<Text> {
  claim result.has(write_log.name(current.log))
  claim every file: FileNumber {
    if current.files().has(file) { result.has(sorted_files.name(file)) }
  }

  var names = Set.of(current.files().map(file => sorted_files.name(file)))
  names.add(write_log.name(current.log))
  names
}

// Whether it's a log, a sorted file or an unfinished save. A name that the store wouldn't have
// chosen is someone else's, and is left alone.
fn is_removable(name: Str) -> Bool {
  if file_trees.is_unfinished(name) { return true }
  digits = name.cut('.').0.to_int() else return false
  number = FileNumber.of(digits) else return false
  name == sorted_files.name(number) or name == write_log.name(number)
}
