fn share_of(traffic: Traffic, card: Card) -> Int {
  100 * traffic.count_in(Span { first: card, last: card }) / traffic.sample.size
}

test "a quiet store keeps every request" {
  var traffic = Traffic()
  for card in [5, 7, 5] { traffic.record(Card(card)) }
  expect traffic.sample == [5, 7, 5]
}

test "requests that take turns are sampled in proportion" {
  var traffic = Traffic()
  for count in 0..50_000 { traffic.record(Card(count % 4)) }
  expect traffic.sample.size == capacity
  for card in 0..4 { expect 21 <= share_of(traffic, Card(card)) <= 29 }
}

test "an old promotion fades" {
  var traffic = Traffic()
  for _ in 0..200_000 { traffic.record(1) }
  for _ in 0..3 * memory { traffic.record(2) }
  expect share_of(traffic, 2) >= 90
}

test "a change to any byte of a saved sample is noticed" {
  var traffic = Traffic()
  for card in [5, 7, 5] { traffic.record(Card(card)) }
  whole = checksums.seal(bytes.encode(traffic))
  expect decode(whole) == traffic
  for at in 0..whole.size {
    var changed = copy whole
    changed[at] ^= 1
    expect decode(changed) is none
  }
}
