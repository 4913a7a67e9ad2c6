// Splits, joins and balances. They change the manifest, and rewrite no records.
part of store

// A split never goes past this, but a store from an older version may have more.
pub const max_ranges = 64

pub type Refusal = too_many_ranges | only_one_card | no_next_range

// Splits the card's range.
pub fn Store.split(edit self, card: Card) -> Change {
  claim never uses files except [files.read, manifest.save]
  claim manifest.save.calls.size <= 1
  claim before manifest.save(_, next) { shows_the_same(old @manifest, next) }
  claim before manifest.save(_, next) {
    spec at = (old @manifest).layout.find(card)
    is_most_even(
      old @traffic.sample,
      (old @manifest).layout.ranges[at].span,
      next.layout.ranges[at + 1].span.first,
    )
  }

  claim before manifest.save(_, next) {
    spec at = (old @manifest).layout.find(card)
    every cut: Card {
      if is_round_and_even(old @traffic.sample, (old @manifest).layout.ranges[at].span, cut) {
        next.layout.ranges[at + 1].span.first % 1_000 == 0
      }
    }
  }

  claim before manifest.save(_, next) { next.layout.ranges.size <= 64 }
  claim (fails Refusal(:too_many_ranges)) == (old @manifest.layout.ranges.size >= 64)

  if @manifest.layout.ranges.size >= max_ranges { fail Refusal.too_many_ranges }

  var next = copy @manifest
  at = next.layout.find(card)
  next.split(at, @choose_cut(next.layout.ranges[at]))
  change = Change.split(next.layout.ranges[at].span, next.layout.ranges[at + 1].span)
  @save_reviving_nothing(next)
  change
}

fn Store.choose_cut(edit self, range: Range) -> Card {
  if range.span.first == range.span.last { fail Refusal.only_one_card }
  @files.open_all(@folder, range.references)
  exact = split_point.choose(
    @traffic.sample,
    range.span,
    @estimate_bytes(range),
    cut => @estimate_bytes(range.split(cut).0),
  )

  split_point.round(@traffic.sample, range.span, exact)
}

fn Store.estimate_bytes(self, range: Range) -> Int {
  range.references.sum(reference => @files.estimate_bytes(reference))
}

// Joins the card's range with the next one.
pub fn Store.join(edit self, card: Card) -> Change {
  claim never uses files except [manifest.save]
  claim manifest.save.calls.size <= 1
  claim before manifest.save(_, next) { shows_the_same(old @manifest, next) }
  claim before manifest.save(_, next) {
    spec was = (old @manifest).layout
    spec at = was.find(card)
    next.layout.ranges.size == was.ranges.size - 1
      and next.layout.ranges[at].span
        == Span { first: was.ranges[at].span.first, last: was.ranges[at + 1].span.last }
  }

  var next = copy @manifest
  at = next.layout.find(card)
  high = next.layout.ranges.get(at + 1) else fail Refusal.no_next_range
  change = Change.joined(next.layout.ranges[at].span, high.span)
  next.join(at)
  @save_reviving_nothing(next)
  change
}

// Joins quiet neighbors and splits busy ranges, until there are none left.
pub fn Store.balance(edit self) -> List<Change> {
  var changes = List<Change>()
  loop {
    spans = @manifest.layout.ranges.map(range => range.span)
    move = balance_policy.next_move(spans, @traffic.sample) else return changes
    changes.push(match move {
      :split(at) => @split(spans[at].first)
      :join(at) => @join(spans[at].first)
    })
  }
}
