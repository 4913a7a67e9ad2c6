// Reads several references as one sorted sequence, with only a block of each in memory.
import ./cards { Card, Record, Span }
import ./file_cache { FileCache }
import ./ranges { Reference }
import ./sorted_files { SortedFile }

// The blocks that a reference has left.
type Blocks { file: read SortedFile, clip: Span, next: Size, end: Size }

// `buffered` is in reverse order, so its last record is the next one.
type Source { buffered: List<Record>, blocks: Blocks? }

// The newest source is first.
pub type Merger { sources: List<Source> }

// `unflushed` is in card order, and is newer than any file. The references' files have to be open.
pub fn Merger.new(
  take unflushed: List<Record>,
  references: [Reference],
  files: FileCache,
) -> Merger {
  unflushed.reverse()
  var sources: List<Source> = [Source { buffered: unflushed, blocks: none }]
  for reference in references.sorted_by(reference => -reference.file) {
    file = files.opened(reference.file)
    (next, end) = file.blocks_in(reference.clip)
    sources.push(Source { buffered: [], blocks: Blocks { file, clip: reference.clip, next, end } })
  }

  Merger { sources }
}

fn Source.next_card(edit self) -> Card? {
  while @buffered.is_empty() {
    edit blocks = @blocks else return none
    if blocks.next == blocks.end { return none }
    @buffered = blocks.file.read_block(blocks.next, blocks.clip)
    @buffered.reverse()
    blocks.next += 1
  }

  @buffered.last()?.card
}

// Returns the newest record of the next card, even if that's a deletion.
pub fn Merger.next(edit self) -> Record? {
  var lowest: Card? = none
  for edit source in @sources {
    if source.next_card() is some(card) { lowest = min(card, lowest else card) }
  }

  card = try lowest
  var newest: Record? = none
  for edit source in reverse @sources {
    if source.buffered.last()?.card == card { newest = source.buffered.pop() }
  }

  newest
}

// Returns the next record that isn't a deletion.
pub fn Merger.next_live(edit self) -> Record? {
  loop {
    record = try @next()
    if record.details is not none { return record }
  }
}
