// Reads several references as one sorted sequence, with only a block of each in memory.
import io
import ./cards { Card, Record, Span }
import ./file_cache { FileCache }
import ./ranges { Reference }
import ./sorted_files { SortedFile }

// The blocks that a reference has left.
type Blocks { file: read SortedFile, clip: Span, next: Size, end: Size }

// `buffered` is in reverse order, so its last record is the next one.
type Source { buffered: List<Record>, blocks: Blocks? }

spec fn Source.reference(self) -> Reference? {
  blocks = try @blocks
  Reference { file: blocks.file.number, clip: blocks.clip }
}

// A source's next card, and its position among the sources.
data Head { card: Card, source: Size }

fn is_before(one: Head, other: Head) -> Bool { (one.card, one.source) < (other.card, other.source) }

// The newest source is first. Each file is read through the clip of a reference to that file.
pub type Merger {
  sources: List<Source>,
  pub readonly references: [Reference],

  // Restores can cut a range into thousands of clips, so a record mustn't cost a look at each.
  heads: Heap<Head>,
  to_advance: List<Size>,  // The sources whose next cards have yet to be put in `heads`.
}
  claim every source in @sources {
    if source.reference() is some(reference) { @references.has(reference) }
  }

// `unflushed` is in card order, and is newer than any file. The references' files have to be open.
pub fn Merger.new(
  take unflushed: List<Record>,
  references: [Reference],
  files: FileCache,
) -> Merger {
  claim result.references == references
  claim every reference in references {
    any source in result.sources { source.reference() == reference }
  }

  unflushed.reverse()
  var sources: List<Source> = [Source { buffered: unflushed, blocks: none }]
  newest_first = references.sorted_by(reference => -reference.file)
  for at, reference in newest_first {
    invariant sources.size == at + 1 and sources[0].blocks is none
    invariant every done in 0..at { sources[done + 1].reference() == newest_first[done] }

    file = files.opened(reference.file)
    (next, end) = file.blocks_in(reference.clip)
    sources.push(Source { buffered: [], blocks: Blocks { file, clip: reference.clip, next, end } })
  }

  to_advance = List.filled_by(sources.size, at => Size(at))
  Merger { sources, references, heads: Heap(), to_advance }
}

fn Source.next_card(edit self, folder: io.Folder) -> Card? {
  claim @reference() == (old self).reference()
  claim before SortedFile.read_block(file, _, _, clip) {
    (old self).reference() == Reference { file: file.number, clip }
  }

  while @buffered.is_empty() {
    edit blocks = @blocks else return none
    if blocks.next == blocks.end { return none }
    @buffered = blocks.file.read_block(folder, blocks.next, blocks.clip)
    @buffered.reverse()
    blocks.next += 1
  }

  @buffered.last()?.card
}

// Returns the newest record of the next card, even if that's a deletion.
pub fn Merger.next(edit self, folder: io.Folder) -> Record? {
  claim before SortedFile.read_block(file, _, _, clip) {
    (old self).references.has(Reference { file: file.number, clip })
  }

  for source in @to_advance {
    if @sources[source].next_card(folder) is some(card) {
      @heads.push(Head { card, source }, is_before)
    }
  }

  @to_advance.clear()
  card = (try @heads.peek()).card
  while @heads.peek()?.card == card and @heads.pop(is_before) is some(head) {
    @to_advance.push(head.source)
  }

  // Each of these sources has a record for the card, and they came off the heap newest first. So
  // taking them in reverse drops the older records, and ends with the newest.
  var newest: Record? = none
  for source in reverse @to_advance { newest = @sources[source].buffered.pop() }
  newest
}

// Returns the next record that isn't a deletion.
pub fn Merger.next_live(edit self, folder: io.Folder) -> Record? {
  loop {
    record = try @next(folder)
    if record.details is not none { return record }
  }
}
