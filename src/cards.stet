// Card numbers, spans of them, and the records that they name.

pub const last_card: u64 = 9_999_999_999_999_999_999

pub type Card = u64 where it <= last_card, "must be a card number of up to 19 digits"

// What a member's record says. It's one line, so that a listing has a line for each member.
pub type Details = Text
  where not it.is_empty() and not it.has('\n') and not it.has('\r'), "must be one line of text"

// A record with no details is a deletion, which hides the card's older records.
pub data Record { card: Card, details: Details? }

// The cards from `first` to `last`, including both.
pub data Span { first: Card, last: Card } where first <= last

pub const all_cards = Span { first: 0, last: last_card }

pub fn Span.has(self, card: Card) -> Bool { @first <= card <= @last }

pub fn Span.encloses(self, other: Span) -> Bool { @first <= other.first and other.last <= @last }

// Returns the cards that are in both spans.
pub fn Span.overlap(self, other: Span) -> Span? {
  claim every card: Card {
    (result is some(both) and both.has(card)) == (@has(card) and other.has(card))
  }

  first = max(@first, other.first)
  last = min(@last, other.last)
  if first <= last { Span { first, last } } else { none }
}

test "spans that share only an end overlap there" {
  span = Span { first: 3, last: 5 }
  expect span.overlap(Span { first: 5, last: 9 }) == Span { first: 5, last: 5 }
  expect span.overlap(Span { first: 6, last: 9 }) is none
  expect span.overlap(all_cards) == span
}
