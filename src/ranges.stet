// One range of cards, and its references to sorted files. Nothing here touches a file.
import bytes { Bytes }
import ./cards { Card, Span }

// Files are numbered in the order that they're written, so of two records for the same card, the
// one in the higher-numbered file is newer.
pub type FileNumber = Int where it >= 1

// A range may read a file only within `clip`. What the file holds outside it belongs to another
// range, or has since been overwritten or deleted.
pub data Reference { file: FileNumber, clip: Span }

pub type Range { pub readonly span: Span, pub readonly references: List<Reference> }
  claim every reference in @references { @span.encloses(reference.clip) }

pub Range is Bytes

// Whether any of the references lets a reader see what `file` holds for `card`.
pub spec fn exposes(references: [Reference], file: FileNumber, card: Card) -> Bool {
  any reference in references { reference.file == file and reference.clip.has(card) }
}

// Returns the range of these cards, with as much of each reference as lies within them.
pub fn Range.new(span: Span, references: [Reference]) -> Range {
  claim result.span == span and result.references.size <= references.size
  claim every file: FileNumber, card: Card {
    exposes(result.references, file, card) == (span.has(card) and exposes(references, file, card))
  }

  var clipped = List<Reference>()
  for reference in references {
    if reference.clip.overlap(span) is some(clip) { clipped.push(Reference { ..reference, clip }) }
  }

  Range { span, references: clipped }
}

// Returns the cards below `cut`, and the rest.
pub fn Range.split(self, cut: Card) -> (Range, Range) {
  require @span.first < cut <= @span.last
  claim result.0.span.first == @span.first and result.0.span.last + 1 == cut
  claim result.1.span.first == cut and result.1.span.last == @span.last
  claim every file: FileNumber, card: Card {
    exposes(@references, file, card)
      == (exposes(result.0.references, file, card) or exposes(result.1.references, file, card))
  }

  (
    Range(Span { first: @span.first, last: cut - 1 }, @references),
    Range(Span { first: cut, last: @span.last }, @references),
  )
}

pub fn Range.join(self, next: Range) -> Range {
  require @span.last + 1 == next.span.first
  claim result.span.first == @span.first and result.span.last == next.span.last
  claim every file: FileNumber, card: Card {
    exposes(result.references, file, card)
      == (exposes(@references, file, card) or exposes(next.references, file, card))
  }

  var references = copy @references
  for reference in next.references {
    // Restores can leave thousands of clips, and only those at the edge are worth a search.
    if reference.clip.first == next.span.first {
      add_or_extend(edit references, reference)
    } else {
      references.push(reference)
    }
  }

  Range(Span { first: @span.first, last: next.span.last }, references)
}

// Two clips of one file become one only if they touch. A gap between them was merged into another
// file, so closing it would bring back the records that the merge dropped.
fn add_or_extend(edit references: List<Reference>, added: Reference) {
  claim every file: FileNumber, card: Card {
    exposes(references, file, card)
      == (exposes(old references, file, card) or (added.file == file and added.clip.has(card)))
  }

  touching = references.find_where(
    reference => reference.file == added.file and reference.clip.last + 1 == added.clip.first
  )

  if touching is some(at) {
    references[at].clip = Span { first: references[at].clip.first, last: added.clip.last }
  } else {
    references.push(added)
  }
}

// Returns this range, with the cards that it shares with `part` read from that one's files only.
pub fn Range.overlay(self, part: Range) -> Range {
  claim result.span == @span
  claim every file: FileNumber, card: Card {
    exposes(result.references, file, card)
      == if part.span.has(card) {
        @span.has(card) and exposes(part.references, file, card)
      } else {
        exposes(@references, file, card)
      }
  }

  common = @span.overlap(part.span) else return self
  var whole = Range(common, part.references)
  if @span.first < common.first { whole = @split(common.first).0.join(whole) }
  if common.last < @span.last { whole = whole.join(@split(common.last + 1).1) }
  whole
}

// Returns the files that may hold the card's record, newest first.
pub fn Range.files_for(self, card: Card) -> List<FileNumber> {
  claim every file: FileNumber { result.has(file) == exposes(@references, file, card) }
  claim every at in 1..result.size { result[at - 1] >= result[at] }

  @references
    .filter(reference => reference.clip.has(card))
    .map(reference => reference.file)
    .sorted_by(file => -file)
}
