// How the cards are divided into ranges. Nothing here touches a file.
import bytes { Bytes }
import ./cards { Card, Span, all_cards, last_card }
import ./ranges { FileNumber, Range, Reference, exposes }

// The ranges are in order, and leave no gap and no overlap.
pub type Layout { pub readonly ranges: List<Range> }
  claim @ranges.size > 0
  claim @ranges[0].span.first == 0 and @ranges[@ranges.size - 1].span.last == last_card
  claim every at in 1..@ranges.size { @ranges[at - 1].span.last + 1 == @ranges[at].span.first }

pub Layout is Bytes

pub fn Layout.new() -> Layout { Layout { ranges: [Range(all_cards, [])] } }

// Whether some range can see what `file` holds for `card`.
pub spec fn Layout.exposes(self, file: FileNumber, card: Card) -> Bool {
  any range in @ranges { exposes(range.references, file, card) }
}

// Whether the number is above that of every file that a range refers to.
pub spec fn Layout.is_below(self, number: FileNumber) -> Bool {
  every range in @ranges {
    every reference in range.references { reference.file < number }
  }
}

// Whether the set has every file that a range refers to.
pub spec fn Layout.is_among(self, files: Set<FileNumber>) -> Bool {
  every range in @ranges {
    every reference in range.references { files.has(reference.file) }
  }
}

// Returns the position of the card's range. Every card has one, and only one.
pub fn Layout.find(self, card: Card) -> Size {
  claim never panics
  claim terminates
  claim result < @ranges.size
  claim every at, range in @ranges { range.span.has(card) == (at == result) }

  var low = 0, high = @ranges.size - 1
  while low < high {
    invariant @ranges[low].span.first <= card <= @ranges[high].span.last

    middle = low + (high - low) / 2
    if card <= @ranges[middle].span.last { high = middle } else { low = middle + 1 }
  }

  prove every at in 0..low { @ranges[at].span.last < card }
  prove every at in low + 1..@ranges.size { card < @ranges[at].span.first }

  low
}

// Returns the files to look in for the card's record, newest first.
pub fn Layout.files_for(self, card: Card) -> List<FileNumber> {
  claim every file: FileNumber { result.has(file) == @exposes(file, card) }
  claim every at in 1..result.size { result[at - 1] >= result[at] }

  @ranges[@find(card)].files_for(card)
}

// Splits the range at position `at`, so that its upper half starts with `cut`.
pub fn Layout.split(edit self, at: Size, cut: Card) {
  require at < @ranges.size, @ranges[at].span.first < cut <= @ranges[at].span.last
  claim @ranges.size == old @ranges.size + 1 and @ranges[at + 1].span.first == cut
  claim every file: FileNumber, card: Card {
    @exposes(file, card) == (old self).exposes(file, card)
  }

  (low, high) = @ranges[at].split(cut)
  @ranges[at] = low
  @ranges.insert(at + 1, high)
}

// Joins the range at position `at` with the next one.
pub fn Layout.join(edit self, at: Size) {
  require at + 1 < @ranges.size
  claim @ranges.size == old @ranges.size - 1
  claim @ranges[at].span.first == old @ranges[at].span.first
  claim @ranges[at].span.last == old @ranges[at + 1].span.last
  claim every file: FileNumber, card: Card {
    @exposes(file, card) == (old self).exposes(file, card)
  }

  @ranges[at] = @ranges[at].join(@ranges[at + 1])
  _ = @ranges.remove(at + 1)
}

pub spec fn has_same_bounds(before: Layout, after: Layout) -> Bool {
  before.ranges.size == after.ranges.size
    and every at, range in before.ranges { after.ranges[at].span == range.span }
}

// Whether the only change is to the references of the range at position `at`.
pub spec fn differs_only_at(before: Layout, after: Layout, at: Size) -> Bool {
  has_same_bounds(before, after)
    and every other, range in before.ranges { other == at or after.ranges[other] == range }
}

pub fn Layout.set_references(edit self, at: Size, references: [Reference]) {
  require at < @ranges.size
  claim differs_only_at(old self, self, at)
  claim @ranges[at].references.size <= references.size
  claim every file: FileNumber, card: Card {
    exposes(@ranges[at].references, file, card)
      == (@ranges[at].span.has(card) and exposes(references, file, card))
  }

  @ranges[at] = Range(@ranges[at].span, references)
}

// Returns the span as one range, however many it reaches into.
pub fn Layout.extract(self, span: Span) -> Range {
  claim result.span == span
  claim every file: FileNumber, card: Card {
    exposes(result.references, file, card) == (span.has(card) and @exposes(file, card))
  }

  var whole = copy self
  while whole.ranges.size > 1 { whole.join(0) }

  Range(span, whole.ranges[0].references)
}

// Has the part's cards read from its files, in place of those that they had.
pub fn Layout.overlay(edit self, part: Range) {
  claim has_same_bounds(old self, self)
  claim every file: FileNumber, card: Card {
    @exposes(file, card)
      == if part.span.has(card) {
        exposes(part.references, file, card)
      } else {
        (old self).exposes(file, card)
      }
  }

  @ranges = @ranges.map(range => range.overlay(part))
  prove every file: FileNumber, card: Card {
    if exposes(part.references, file, card) { exposes(@ranges[@find(card)].references, file, card) }
  }
}

// Returns every file that a range refers to.
pub fn Layout.files(self) -> Set<FileNumber> {
  claim @is_among(result)

  var files = Set<FileNumber>()
  for at, range in @ranges {
    invariant every done in @ranges[..at] {
      every each in done.references { files.has(each.file) }
    }

    files.extend(range.references.map(reference => reference.file))
  }

  files
}
