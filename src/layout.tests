import ./cards { Span }
import ./merge_policy { merge_order }

test "the first and the last card can each have a range of their own" {
  var layout = Layout()
  layout.split(0, 1)
  layout.split(1, last_card)
  cards: List<Card> = [0, 1, last_card - 1, last_card]
  expect cards.map(card => layout.find(card)) == [0, 1, 1, 2]
}

test "joining every range undoes any splits" (cuts: List<Card>, joins: List<u8>) {
  var whole = Layout()
  whole.set_references(0, [Reference { file: 1, clip: Span { first: 3, last: 200 } }])

  var layout = copy whole
  for cut in cuts {
    at = layout.find(cut)
    if cut > layout.ranges[at].span.first { layout.split(at, cut) }
  }

  for choice in joins {
    if layout.ranges.size > 1 { layout.join(Int(choice) % (layout.ranges.size - 1)) }
  }

  while layout.ranges.size > 1 { layout.join(0) }
  expect layout == whole
}

// These are saved as a Layout and its Ranges are, but have none of their rules.
data LooseRange { span: Span, references: List<Reference> = [] }
data LooseLayout { ranges: List<LooseRange> }
LooseLayout is Bytes

fn can_load(low_last: Card, high_first: Card, clip_last: Card) -> Bool {
  references: List<Reference> = [Reference { file: 1, clip: Span { first: 0, last: clip_last } }]
  low = LooseRange { span: Span { first: 0, last: low_last }, references }
  high = LooseRange { span: Span { first: high_first, last: last_card } }
  bytes.try_decode<Layout>(bytes.encode(LooseLayout { ranges: [low, high] })) is not none
}

test "a saved layout with a gap, an overlap or a clip outside its range doesn't load" {
  expect can_load(9, 10, 9)
  expect not can_load(9, 11, 9)
  expect not can_load(9, 9, 9)
  expect not can_load(9, 10, 10)
}

test "a span is carried over between layouts whose ranges differ" {
  var before = Layout(), after = Layout()
  before.set_references(0, [Reference { file: 1, clip: all_cards }])
  before.split(0, 5)
  after.set_references(0, [Reference { file: 2, clip: all_cards }])
  after.split(0, 7)

  span = Span { first: each(0, 1, 4, 5, 6), last: each(6, 7, 8, last_card - 1, last_card) }
  after.overlay(before.extract(span))
  expect after.ranges.map(range => range.span.first) == [0, 7]
  for card in List.filled_by(10, at => Card(at)) + [last_card - 1, last_card] {
    expect after.files_for(card) == [if span.has(card) { 1 } else { 2 }]
  }
}

type Operation = split | join | extract | overlay | merge_order | list_files

// Restores can leave any number of clips. Work on each pair of these would pass the time limit.
test "whatever is done to a layout is quick, even with a million clips" {
  (operation, file_count, last) = (each(Operation.all), each(2, 1_000), Card(999_999))
  var layout = Layout()
  layout.set_references(0, List.filled_by(Int(last) + 1, card => Reference {
    file: 1 + card % file_count,
    clip: Span { first: Card(card), last: Card(card) },
  }))

  layout.split(0, 500_000)
  middle = Span { first: 250_000, last: 250_000 }
  match operation {
    :split => layout.split(0, middle.first)
    :join => layout.join(0)
    :extract => expect layout.extract(middle).references == [Reference { file: 1, clip: middle }]
    :overlay => layout.overlay(Range(middle, [Reference { file: file_count + 1, clip: middle }]))
    :merge_order => {
      order = merge_order(layout.ranges[0].references, each => Int(each.clip.first % 7))
      expect order.size == 500_000
    }
    :list_files => expect layout.files().size == file_count
  }

  expect layout.ranges.sum(range => range.references.size) == 1_000_000
}
