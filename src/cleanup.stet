// Removes the files that the manifest no longer names, and those that a crash left before it could.
import file_trees
import io
import ./manifest { Manifest }
import ./ranges { FileNumber }
import ./sorted_files
import ./traffic
import ./write_log

// The manifest has to be durable already, and the caller has to hold the store's lock.
pub fn remove_unused(folder: io.Folder, current: Manifest) {
  claim never uses files except [files.read, io.Folder.remove, io.Folder.sync]
  claim before io.Folder.remove(_, name, _) {
    name != write_log.name(current.log) and every range in current.layout.ranges {
      every reference in range.references { name != sorted_files.name(reference.file) }
    }
  }

  claim before io.Folder.remove(_, name, _) {
    every _, snapshot in current.snapshots {
      every range in snapshot.ranges {
        every reference in range.references { name != sorted_files.name(reference.file) }
      }
    }
  }

  claim before io.Folder.remove(_, name, _) {
    every number: FileNumber {
      if name == sorted_files.name(number) or name == write_log.name(number) {
        number <= current.highest_number()
      }
    }
  }

  (used, highest) = (names_in_use(current), current.highest_number())
  unused = folder.list_names().filter(name => is_removable(name, highest) and not used.has(name))
  for name in unused {
    // The store makes no folders or links.
    if folder.stat(name)?.kind == :file { folder.remove(name, durable: false) }
  }

  if not unused.is_empty() { folder.sync() }
}

fn names_in_use(current: Manifest) -> Set<Text> {
  claim result.has(write_log.name(current.log))
  claim every file: FileNumber {
    if current.files().has(file) { result.has(sorted_files.name(file)) }
  }

  var names = Set.of(current.files().map(file => sorted_files.name(file)))
  names.add(write_log.name(current.log))
  names
}

// Whether it's a log or a sorted file that the store could have written by now, or an unfinished
// save of one of its files. Any other name is someone else's, and is left alone.
fn is_removable(name: Str, highest: FileNumber) -> Bool {
  if number_of(name) is some(number) { return number <= highest }
  saved = name_when_finished(name) else return false
  if number_of(saved) is some(number) { return number <= highest }
  saved == manifest.name or saved == traffic.name
}

fn number_of(name: Str) -> FileNumber? {
  claim every each: FileNumber {
    if name == sorted_files.name(each) or name == write_log.name(each) { result == each }
  }

  number = try FileNumber.of(try name.cut('.').0.to_int())
  if name == sorted_files.name(number) or name == write_log.name(number) { number } else { none }
}

// Until a save is finished, its file is called .NAME.HASH.saving~.
fn name_when_finished(name: Str) -> Str? {
  if not file_trees.is_unfinished(name) { return none }
  (try name.strip_prefix(".")?.strip_suffix(".saving~")).cut_last('.').0
}
