// Decides which ranges to split and join, from their shares of the sampled traffic.
import ./cards { Card, Span }
import ./split_point

// Fewer sampled requests than this say too little.
const min_sample = 100

// Quiet is well below busy, so a join never makes a range that has to be split again.
const busy_percent = 25
const quiet_percent = 10

// Where one card has nearly all of a range's traffic, a split wouldn't help.
const min_relief_percent = 2

// Each names the range to split, or the lower of the two to join, by its position.
pub type Move = split(Size) | join(Size)

// Returns the next thing to do to the ranges with these spans, or none if they're balanced.
pub fn next_move(spans: [Span], sample: [Card]) -> Move? {
  if sample.size < min_sample { return none }

  counts = spans.map(span => sample.count(card => span.has(card)))
  for at in 0..spans.size - 1 {
    if 100 * (counts[at] + counts[at + 1]) <= quiet_percent * sample.size { return :join(at) }
  }

  for at, span in spans {
    is_busy = 100 * counts[at] > busy_percent * sample.size
    if is_busy and 100 * relief(span, sample) >= min_relief_percent * sample.size {
      return :split(at)
    }
  }

  none
}

// How many sampled requests the quieter half of a split would take off the other.
fn relief(span: Span, sample: [Card]) -> Int {
  if span.first == span.last { return 0 }
  cut = split_point.choose(sample, span, 0, _ => 0)
  min(
    sample.count(card => span.first <= card < cut),
    sample.count(card => cut <= card <= span.last),
  )
}
