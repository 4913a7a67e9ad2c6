// Keeps sorted files open, so that each one's index is read only once in a run.
import io
import ./checksums { Damaged }
import ./ranges { FileNumber, Reference }
import ./sorted_files { SortedFile }

pub type FileCache { folder: Path, files: Map<FileNumber, SortedFile> }

pub fn FileCache.new(folder: Path) -> FileCache { FileCache { folder, files: Map() } }

pub fn FileCache.open(edit self, number: FileNumber) -> edit SortedFile fails Damaged | io.Error {
  if not @files.has(number) { @files[number] = sorted_files.open(@folder, number) }
  @files.get(number) else panic("the file was just opened")
}

pub fn FileCache.open_all(edit self, references: [Reference]) {
  for reference in references { _ = @open(reference.file) }
}

pub fn FileCache.opened(self, number: FileNumber) -> read SortedFile {
  @files.get(number) else panic("the caller opens the file first")
}

// Estimates the size of what the reference shows. Its file has to be open.
pub fn FileCache.estimate_bytes(self, reference: Reference) -> Int {
  @opened(reference.file).estimate_bytes(reference.clip)
}

// The disk doesn't get a removed file's space back until it's closed.
pub fn FileCache.close_all_but(edit self, kept: Set<FileNumber>) {
  @files.retain((number, _) => kept.has(number))
}
