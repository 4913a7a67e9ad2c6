import random
import ./cards { Card, Span }

test "small files are merged, and a large one waits until they catch up" {
  expect count_to_merge([1, 1, 1, 1, 1, 1, 1, 1]) == 0
  expect count_to_merge([1, 1, 1, 1, 1, 1, 1, 1, 17]) == 8
  expect count_to_merge([1, 1, 1, 1, 1, 1, 1, 1, 16]) == 9
}

test "a merge that has to rewrite a large file makes room, so that the next needn't" {
  (kb, mb) = (1_000, 1_000_000)
  expect count_to_merge([kb, kb, 7 * mb, 7 * mb, 7 * mb, 7 * mb, 7 * mb, 7 * mb, 7 * mb]) == 2
  expect count_to_merge([kb, mb, 7 * mb, 7 * mb, 7 * mb, 7 * mb, 7 * mb, 7 * mb, 7 * mb]) == 9
  expect count_to_merge([kb, mb, 7 * mb, 7 * mb, 7 * mb, 7 * mb, 7 * mb, 7 * mb, 900 * mb]) == 8
}

// A range whose files are only sizes. No record overwrites another, so no merge shrinks them.
data Model { references: List<Reference> = [], sizes: List<Int> = [], rewritten: Int = 0 }

fn Model.size_of(self, reference: Reference) -> Int { @sizes[reference.file - 1] }

fn Model.add_file(edit self, clip: Span, size: Int) {
  @sizes.push(size)
  @references.push(Reference { file: @sizes.size, clip })
}

fn Model.do_upkeep(edit self) {
  order = merge_order(@references, each => @size_of(each))
  count = count_to_merge(order.map(each => @size_of(each)))
  if count == 0 { return }

  var clip = order[0].clip, size = 0
  for each in order[..count] {
    clip = Span { first: min(clip.first, each.clip.first), last: max(clip.last, each.clip.last) }
    size += @size_of(each)
  }

  @references = order[count..]
  @add_file(clip, size)
  @rewritten += size
}

// From 1 KB up to about 1 KB times 2 to the power of `doublings`, with each magnitude as likely.
fn random_size(edit rng: random.Rng, doublings: Int) -> Int {
  (1_000 + rng.below(1_000)) << rng.below(doublings)
}

fn cards_of(first: Int, last: Int) -> Span { Span { first: Card(first), last: Card(last) } }

type Writes = everywhere | in_one_part | new_cards

test "whatever files joins have left, three years of nights rewrite each record only a few times" {
  var rng = random.new(each(0..300)), model = Model {}
  parts = 1 + rng.below(12)
  for _ in 0..1 + rng.below(16) {
    part = rng.below(parts)
    model.add_file(cards_of(part, part), random_size(edit rng, 20))
  }

  (writes, is_steady) = (each(Writes.all), rng.below(2) == 0)
  at_start = model.sizes.sum()
  var size = random_size(edit rng, 10), written = 0
  for night in 0..1_100 {
    if not is_steady { size = random_size(edit rng, 10) }
    part = rng.below(parts)
    clip = match writes {
      :everywhere => cards_of(0, parts)
      :in_one_part => cards_of(part, part)
      :new_cards => cards_of(parts + night, parts + night)
    }

    model.add_file(clip, size)
    model.do_upkeep()
    written += size
    expect model.rewritten <= 3 * at_start + 16 * written
  }
}
