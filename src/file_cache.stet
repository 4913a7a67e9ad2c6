// Keeps sorted files open, so that each one's index is read only once in a run.
import ./ranges { FileNumber, Reference }
import ./sorted_files { SortedFile }

pub type FileCache { folder: Path, files: Map<FileNumber, SortedFile> }
  claim every number, file in @files { file.number == number }

pub fn FileCache.new(folder: Path) -> FileCache { FileCache { folder, files: Map() } }

pub fn FileCache.open(edit self, number: FileNumber) {
  if not @files.has(number) { @files[number] = sorted_files.open(@folder, number) }
}

pub fn FileCache.open_all(edit self, references: [Reference]) {
  for reference in references { @open(reference.file) }
}

pub fn FileCache.opened(self, number: FileNumber) -> read SortedFile {
  claim result.number == number

  @files.get(number) else panic("the caller opens the file first")
}

// Estimates the size of what the reference shows. Its file has to be open.
pub fn FileCache.estimate_bytes(self, reference: Reference) -> Int {
  @opened(reference.file).estimate_bytes(reference.clip)
}

// The disk doesn't get a removed file's space back until it's closed.
pub fn FileCache.close_all_but(edit self, kept: Set<FileNumber>) {
  @files.retain((number, _) => kept.has(number))
}
