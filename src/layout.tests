import ./cards { Span }

test "the first and the last card can each have a range of their own" {
  var layout = Layout()
  layout.split(0, 1)
  layout.split(1, last_card)
  cards: List<Card> = [0, 1, last_card - 1, last_card]
  expect cards.map(card => layout.find(card)) == [0, 1, 1, 2]
}

test "joining every range undoes any splits" (cuts: List<Card>, joins: List<u8>) {
  var whole = Layout()
  whole.set_references(0, [Reference { file: 1, clip: Span { first: 3, last: 200 } }])

  var layout = copy whole
  for cut in cuts {
    at = layout.find(cut)
    if cut > layout.ranges[at].span.first { layout.split(at, cut) }
  }

  for choice in joins {
    if layout.ranges.size > 1 { layout.join(Int(choice) % (layout.ranges.size - 1)) }
  }

  while layout.ranges.size > 1 { layout.join(0) }
  expect layout == whole
}

// These are saved as a Layout and its Ranges are, but have none of their rules.
data LooseRange { span: Span, references: List<Reference> = [] }
data LooseLayout { ranges: List<LooseRange> }
LooseLayout is Bytes

fn can_load(low_last: Card, high_first: Card, clip_last: Card) -> Bool {
  references: List<Reference> = [Reference { file: 1, clip: Span { first: 0, last: clip_last } }]
  low = LooseRange { span: Span { first: 0, last: low_last }, references }
  high = LooseRange { span: Span { first: high_first, last: last_card } }
  bytes.try_decode<Layout>(bytes.encode(LooseLayout { ranges: [low, high] })) is not none
}

test "a saved layout with a gap, an overlap or a clip outside its range doesn't load" {
  expect can_load(9, 10, 9)
  expect not can_load(9, 11, 9)
  expect not can_load(9, 9, 9)
  expect not can_load(9, 10, 10)
}
