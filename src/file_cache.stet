// Keeps sorted files ready to read, so that each one's index is read only once in a run.
import io
import ./ranges { FileNumber, Reference }
import ./sorted_files { SortedFile }

// It takes any number of files, but the system limits handles, so only some of them keep one.
pub type FileCache { max_handles: Size, files: Map<FileNumber, SortedFile> }
  claim every number, file in @files { file.number == number }
  claim @files.count((_, file) => file.has_handle()) <= @max_handles

pub fn FileCache.new(max_handles: Size) -> FileCache { FileCache { max_handles, files: Map() } }

pub fn FileCache.open(edit self, folder: io.Folder, number: FileNumber) {
  if @files.has(number) { return }

  var file = sorted_files.open(folder, number)
  if @files.size >= @max_handles { file.drop_handle() }
  @files[number] = file
}

pub fn FileCache.open_all(edit self, folder: io.Folder, references: [Reference]) {
  for reference in references { @open(folder, reference.file) }
}

pub fn FileCache.opened(self, number: FileNumber) -> read SortedFile {
  claim result.number == number

  @files.get(number) else panic("the caller opens the file first")
}

// Estimates the size of what the reference shows. Its file has to be open.
pub fn FileCache.estimate_bytes(self, reference: Reference) -> Int {
  @opened(reference.file).estimate_bytes(reference.clip)
}

// The disk doesn't get a removed file's space back until it's closed.
pub fn FileCache.close_all_but(edit self, kept: Set<FileNumber>) {
  @files.retain((number, _) => kept.has(number))
}
