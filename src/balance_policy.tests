import ./layout { Layout }

// Ranges of ten cards each, from card 0.
fn spans(count: Size) -> List<Span> {
  List.filled_by(count, at => Span { first: Card(10 * at), last: Card(10 * at + 9) })
}

// Spreads each range's requests over its cards.
fn sample_of(counts: [Int]) -> List<Card> {
  var sample = List<Card>()
  for at, count in counts {
    for request in 0..count { sample.push(Card(10 * at + request % 10)) }
  }

  sample
}

fn move_for(counts: [Int]) -> Move? { next_move(spans(counts.size), sample_of(counts)) }

test "a range with over a quarter of the traffic is split" {
  expect move_for([25, 25, 25, 25]) is none
  expect move_for([25, 24, 26, 25]) == :split(2)
}

test "neighbors with at most a tenth of the traffic between them are joined" {
  expect move_for([22, 5, 6, 22, 22, 23]) is none
  expect move_for([22, 5, 5, 22, 23, 23]) == :join(1)
}

test "a small sample changes nothing" { expect move_for([99, 0, 0]) is none }

test "a range that's busy because of one card is left alone" {
  expect next_move(spans(1), List.filled(99, Card(4)) + [Card(7)]) is none
  expect next_move(spans(1), List.filled(98, Card(4)) + [Card(7), Card(8)]) == :split(0)
}

test "balancing comes to an end, with few ranges" (cuts: List<Card>, bursts: List<(Card, u8)>) {
  sample = bursts.flat_map(((card, count)) => List.filled(count, card))
  var layout = Layout(), moves = 0
  for cut in cuts {
    at = layout.find(cut)
    if cut > layout.ranges[at].span.first { layout.split(at, cut) }
  }

  while next_move(layout.ranges.map(range => range.span), sample) is some(move) {
    match move {
      :split(at) => {
        span = layout.ranges[at].span
        exact = split_point.choose(sample, span, 0, _ => 0)
        layout.split(at, split_point.round(sample, span, exact))
      }
      :join(at) => layout.join(at)
    }

    moves += 1
    expect moves <= cuts.size + 100
  }

  expect sample.size < 100 or layout.ranges.size < 20
}
