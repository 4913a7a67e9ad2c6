import ./cards { Span }

test "the first and the last card can each have a range of their own" {
  var layout = Layout()
  layout.split(0, 1)
  layout.split(1, last_card)
  cards: List<Card> = [0, 1, last_card - 1, last_card]
  expect cards.map(card => layout.find(card)) == [0, 1, 1, 2]
}

test "joining every range undoes any splits" (cuts: List<Card>, joins: List<u8>) {
  var whole = Layout()
  whole.set_references(0, [Reference { file: 1, clip: Span { first: 3, last: 200 } }])

  var layout = copy whole
  for cut in cuts {
    at = layout.find(cut)
    if cut > layout.ranges[at].span.first { layout.split(at, cut) }
  }

  for choice in joins {
    if layout.ranges.size > 1 { layout.join(Int(choice) % (layout.ranges.size - 1)) }
  }

  while layout.ranges.size > 1 { layout.join(0) }
  expect layout == whole
}
