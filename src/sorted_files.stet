// The immutable files that hold the records, in card order. Each has blocks of records, then an
// index of the blocks, and last the index's offset.
import bytes { Bytes }
import io
import ./cards { Card, Record, Span }
import ./checksums { Damaged, Place }
import ./ranges { FileNumber }

const footer_bytes = 8

// About what a record takes beside its details. It only decides where a block ends.
const record_overhead = 10

data Block { records: List<Record> }
Block is Bytes { is_saved = true }

data BlockEntry { span: Span, offset: Size, size: Size }

data Index { blocks: List<BlockEntry>, has_deletions: Bool } where blocks.size > 0
Index is Bytes { is_saved = true }

pub type SortedFile {
  pub readonly number: FileNumber,
  handle: io.File?,  // Without one, the file is opened for each block that's read.
  index: Index,
}

// The file itself is at fault, so work that doesn't need it can go on.
pub type BadFile = damaged(FileNumber) | missing(io.Error)

pub BadFile is Shown {
  fn text(self) -> Text {
    match self {
      :damaged(number) => "{Damaged { name: name(number) }}"
      :missing(failure) => "{failure}"
    }
  }
}

pub fn name(number: FileNumber) -> Text { "{number.zero_pad(6)}.sorted" }

// So a file with a new number never replaces one that's in use.
pub proof fn names_differ(one: FileNumber, other: FileNumber) {
  claim one == other or name(one) != name(other)
}

// Saves the records that `next` gives, which have to be in card order, and returns the span from
// the first to the last. If there are none, it makes no file.
pub fn write<E>(
  folder: io.Folder,
  number: FileNumber,
  block_bytes: Size,
  next: fn() -> Record? fails E | io.Error,
) -> Span? {
  claim before io.Folder.save_with(_, saved, _, _, _) { saved == name(number) }

  var records = next_block(block_bytes, next)
  if records.is_empty() { return none }

  var blocks = List<BlockEntry>(), offset = 0, has_deletions = false
  folder.save_with(name(number), add => {
    while not records.is_empty() {
      span = Span { first: records[0].card, last: records[records.size - 1].card }
      if records.any(record => record.details is none) { has_deletions = true }
      block = Block { records: replace(edit records, next_block(block_bytes, next)) }
      sealed = checksums.seal(bytes.encode(block), Place { file: number, offset })
      add(sealed)
      blocks.push(BlockEntry { span, offset, size: sealed.size })
      offset += sealed.size
    }

    index = Index { blocks, has_deletions }
    add(checksums.seal(bytes.encode(index), Place { file: number, offset }))
    add(u64(offset).le_bytes())
  })

  span_of(blocks)
}

fn next_block<E>(block_bytes: Size, next: fn() -> Record? fails E) -> List<Record> {
  var records = List<Record>(), size = 0
  while next() is some(record) {
    size += record_overhead + (record.details?.size else 0)
    records.push(record)
    if size >= block_bytes { break }
  }

  records
}

fn span_of(blocks: [BlockEntry]) -> Span {
  Span { first: blocks[0].span.first, last: blocks[blocks.size - 1].span.last }
}

// A missing file takes up no room.
pub fn size_on_disk(folder: io.Folder, number: FileNumber) -> Size {
  stat = folder.stat(name(number)) else return 0
  Size(stat.size)
}

// Opens the file, and reads its index but none of its records.
pub fn open(folder: io.Folder, number: FileNumber) -> SortedFile {
  claim if succeeds { result.number == number }

  handle = open_handle(folder, number)
  index = read_index(handle, number) else fail BadFile.damaged(number)
  SortedFile { number, handle, index }
}

fn open_handle(folder: io.Folder, number: FileNumber) -> io.File {
  folder.open(name(number)) catch e {
    if e.reason is :missing { fail BadFile.missing(e) }
    fail e
  }
}

pub spec fn SortedFile.has_handle(self) -> Bool { @handle is not none }

// The file can still be read after this, so long as it isn't removed.
pub fn SortedFile.drop_handle(edit self) { @handle = none }

fn read_index(file: io.File, number: FileNumber) -> Index? {
  end = try Size.of(file.size() - footer_bytes)
  footer = try file.read_exact(end, footer_bytes)
  offset = try Size.of(try footer.le64(0))
  sealed = try file.read_exact(offset, try Size.of(end - offset))
  bytes.try_decode<Index>(try checksums.unseal(sealed, Place { file: number, offset }))
}

// Returns the positions of the first block that reaches into the span, and of the first one past
// it.
pub fn SortedFile.blocks_in(self, span: Span) -> (Size, Size) {
  (
    @index.blocks.partition_point(block => block.span.last < span.first),
    @index.blocks.partition_point(block => block.span.first <= span.last),
  )
}

// Whether rewriting this much of the file would leave nothing out.
pub fn SortedFile.is_all_live(self, clip: Span) -> Bool {
  clip.encloses(span_of(@index.blocks)) and not @index.has_deletions
}

// Estimates the size of the span's records from the index alone. The estimates for the two halves
// of a span add up to the whole's.
pub fn SortedFile.estimate_bytes(self, span: Span) -> Int {
  (first, end) = @blocks_in(span)
  if first == end { return 0 }
  @index.blocks[end - 1].estimate_offset(i128(span.last) + 1)
    - @index.blocks[first].estimate_offset(span.first)
}

// Where the card's record would be in the file, if the block's cards were evenly spread.
fn BlockEntry.estimate_offset(self, card: i128) -> Int {
  width = i128(@span.last - @span.first) + 1
  @offset + Int(@size * min(max(card - @span.first, 0), width) / width)
}

// This is the only way to a file's records, so no caller can see past a clip.
pub fn SortedFile.read_block(self, folder: io.Folder, at: Size, clip: Span) -> List<Record> {
  claim if succeeds {
    every record in result { clip.has(record.card) }
  }

  block = @decode_block(folder, @index.blocks[at]) else fail BadFile.damaged(@number)
  var records = take block.records
  records.retain(record => clip.has(record.card))
  records
}

fn SortedFile.decode_block(self, folder: io.Folder, entry: BlockEntry) -> Block? {
  sealed = try match @handle {
    some(handle) => handle.read_exact(entry.offset, entry.size)
    none => open_handle(folder, @number).read_exact(entry.offset, entry.size)
  }

  place = Place { file: @number, offset: entry.offset }
  bytes.try_decode<Block>(try checksums.unseal(sealed, place))
}

pub fn SortedFile.get(self, folder: io.Folder, card: Card) -> Record? {
  only = Span { first: card, last: card }
  (at, end) = @blocks_in(only)
  if at == end { return none }
  var found = @read_block(folder, at, only)
  found.pop()
}

// Fails if any block that reaches into the clip is damaged.
pub fn SortedFile.check(self, folder: io.Folder, clip: Span) {
  (first, end) = @blocks_in(clip)
  for at in first..end { _ = @read_block(folder, at, clip) }
}
