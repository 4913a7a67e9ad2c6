// Chooses where to split a range. A cut is the first card of the upper half.
import ./cards { Card, Span }

// Cards are issued in batches, each of which begins at a multiple of this.
const batch_size = 1_000

// How many more of the sampled requests one half would have than the other.
pub spec fn imbalance(sample: [Card], span: Span, cut: Card) -> Int {
  lower = sample.count(card => span.first <= card < cut)
  upper = sample.count(card => cut <= card <= span.last)
  max(lower - upper, upper - lower)
}

pub spec fn is_most_even(sample: [Card], span: Span, cut: Card) -> Bool {
  span.first < cut <= span.last and every other: Card {
    if span.first < other <= span.last {
      imbalance(sample, span, cut) <= imbalance(sample, span, other)
    }
  }
}

// Returns the cuts that divide the span's sampled requests most evenly. They all lie beside the
// median card, whose own requests go to the half that has fewer without them.
fn even_cuts(sample: [Card], span: Span) -> Span {
  require span.first < span.last
  claim every cut: Card { result.has(cut) == is_most_even(sample, span, cut) }

  requests = sample.filter(card => span.has(card))
  if requests.is_empty() { return Span { first: span.first + 1, last: span.last } }

  middle = median(requests)
  below = requests.filter(card => card < middle)
  above = requests.filter(card => card > middle)
  cuts = Span {
    first: if below.size < above.size { middle + 1 } else { (below.max() else span.first) + 1 },
    last: if above.size < below.size { middle } else { above.min() else span.last },
  }

  // A cut does best when its smaller half has all of `below`, or all of `above`.
  spec least = requests.size - 2 * max(below.size, above.size)
  prove every cut: Card {
    if span.first < cut <= span.last {
      imbalance(sample, span, cut) >= least
        and cuts.has(cut) == (imbalance(sample, span, cut) == least)
    }
  } by {
    imbalance_beside_median(sample, span, requests, middle, cut)
    prove (below.count(card => card < cut) == below.size) == every card in below { card < cut }
    prove (above.count(card => card >= cut) == above.size) == every card in above { card >= cut }
    cases cut <= middle
  }

  prove span.first < cuts.first and cuts.last <= span.last
  prove imbalance(sample, span, cuts.first) == least

  cuts
}

proof fn imbalance_beside_median(
  sample: [Card],
  span: Span,
  requests: [Card],
  middle: Card,
  cut: Card,
) {
  require requests == sample.filter(card => span.has(card)), span.first < cut <= span.last
  require 2 * requests.count(card => card < middle) <= requests.size
  require 2 * requests.count(card => card > middle) <= requests.size

  spec below = requests.filter(card => card < middle)
  spec above = requests.filter(card => card > middle)
  spec smaller_half = if cut <= middle {
    below.count(card => card < cut)
  } else {
    above.count(card => card >= cut)
  }

  claim imbalance(sample, span, cut) == requests.size - 2 * smaller_half

  lower = requests.count(card => card < cut)
  upper = requests.count(card => card >= cut)
  prove lower == sample.count(card => span.first <= card < cut)
  prove upper == sample.count(card => cut <= card <= span.last)
}

fn median(requests: [Card]) -> Card {
  require requests.size > 0
  claim requests.has(result)
  claim 2 * requests.count(card => card < result) <= requests.size
  claim 2 * requests.count(card => card > result) <= requests.size

  requests.sorted()[requests.size / 2]
}

// How many more bytes one half would have than the other.
spec fn size_gap(lower: Int, total: Int) -> Int { max(2 * lower - total, total - 2 * lower) }

// Of the cuts that divide the sampled requests most evenly, returns the one nearest the middle of
// the range's data. `bytes_below` estimates the size of the lower half for a cut.
pub fn choose(sample: [Card], span: Span, total_bytes: Int, bytes_below: fn(Card) -> Int) -> Card {
  require span.first < span.last
  claim is_most_even(sample, span, result)

  // If a higher cut never leaves less below it, no other such cut is nearer the middle.
  spec is_rising = every low: Card, high: Card {
    if span.first < low <= high <= span.last { bytes_below(low) <= bytes_below(high) }
  }

  claim if is_rising {
    every other: Card {
      if is_most_even(sample, span, other) {
        size_gap(bytes_below(result), total_bytes) <= size_gap(bytes_below(other), total_bytes)
      }
    }
  }

  cuts = even_cuts(sample, span)
  var low = cuts.first, high = cuts.last

  // If the files can't tell the cuts apart either, leave each half some room to grow.
  if bytes_below(low) == bytes_below(high) { return low + (high - low) / 2 }

  while low < high {
    invariant cuts.first <= low <= high <= cuts.last
    invariant low == cuts.first or 2 * bytes_below(low - 1) < total_bytes
    invariant high == cuts.last or 2 * bytes_below(high) >= total_bytes

    middle = low + (high - low) / 2
    if 2 * bytes_below(middle) >= total_bytes { high = middle } else { low = middle + 1 }
  }

  // That's the first cut to reach the middle, but a large record may take it far past.
  if low > cuts.first and bytes_below(low - 1) + bytes_below(low) > total_bytes {
    low - 1
  } else {
    low
  }
}

// Whether the cut is on a round number, and no cut divides the sampled requests more evenly.
pub spec fn is_round_and_even(sample: [Card], span: Span, cut: Card) -> Bool {
  cut % 1_000 == 0 and is_most_even(sample, span, cut)
}

spec fn distance(one: Int, other: Int) -> Int { max(one - other, other - one) }

// Moves a cut that's as even as any to the nearest start of a batch that's just as even, or to the
// lower of two. If there's none, the cut stays, since an even split matters more than a round one.
pub fn round(sample: [Card], span: Span, cut: Card) -> Card {
  proved require is_most_even(sample, span, cut)
  claim result == cut or is_round_and_even(sample, span, result)
  claim every other: Card {
    if is_round_and_even(sample, span, other) {
      is_round_and_even(sample, span, result)
        and distance(result, cut) <= distance(other, cut)
        and (result <= other or distance(result, cut) < distance(other, cut))
    }
  }

  cuts = even_cuts(sample, span)
  below = cut - cut % batch_size
  above = below + batch_size
  match (below >= cuts.first, above <= cuts.last) {
    (true, true) => if cut - below <= above - cut { below } else { above }
    (true, false) => below
    (false, true) => above
    (false, false) => cut
  }
}
