const span = Span { first: 100, last: 199 }

// Each of the span's cards has one byte.
fn choose_with_even_data(sample: [Card]) -> Card {
  choose(sample, span, 100, cut => Int(cut) - 100)
}

test "traffic decides before size does" {
  expect choose_with_even_data([190, 191, 192, 193]) == 192
}

test "requests for other ranges don't count" {
  expect choose_with_even_data([1, 2, 3, 99, 110, 111, 200]) == 111
}

test "size decides between cuts that divide the traffic equally well" {
  expect choose_with_even_data([]) == 150
  expect choose_with_even_data([110, 190]) == 150
  expect choose_with_even_data([110, 130]) == 130
  expect choose_with_even_data([170, 190]) == 171
  expect choose_with_even_data([each(100, 120, 199)]) == 150
}

test "a cut just short of the middle beats one that's far past it" {
  // Card 110 has 45 bytes, and card 111 has the other 55.
  expect choose([], span, 100, cut => if cut <= 110 { 0 } else if cut == 111 { 45 } else { 100 })
    == 111
}

test "a very busy card goes with the lighter side" {
  expect choose_with_even_data([110, 120, 120, 120, 120, 121, 122]) == 121
  expect choose_with_even_data([118, 119, 120, 120, 120, 120, 130]) == 120
}

test "with no data, the cut is midway between the requests" {
  expect choose([110, 130], span, 0, _ => 0) == 120
}

test "a range of two cards at the very end has one cut" {
  last = cards.last_card
  expect choose([last, last], Span { first: last - 1, last }, 0, _ => 0) == last
}

test "a cut moves to the nearest multiple of 1,000, or the lower of two" {
  expect round([], cards.all_cards, each(4_000, 4_001, 4_500)) == 4_000
  expect round([], cards.all_cards, each(4_501, 4_600, 4_999)) == 5_000
}

test "a round cut leaves each half at least one card" {
  expect round([], Span { first: 4_000, last: 5_000 }, 4_001) == 5_000
  expect round([], Span { first: 3_999, last: 4_999 }, 4_999) == 4_000
  expect round([], Span { first: 4_000, last: 4_999 }, 4_600) == 4_600
  expect round([], cards.all_cards, 1) == 1_000
  expect round([], cards.all_cards, cards.last_card) == 9_999_999_999_999_999_000
}

test "a cut moves only to where the traffic divides as evenly" {
  expect round([4_100, 5_000], cards.all_cards, 4_200) == 5_000
  expect round([3_999, 4_999], cards.all_cards, 4_900) == 4_000
  expect round([4_000, 4_999], cards.all_cards, 4_600) == 4_600
}
