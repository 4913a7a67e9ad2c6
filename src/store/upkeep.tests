// The merges that the store does by itself: what they cost, and what damage does to them.
// ../tests/merges.tests and ../tests/damage.tests check the rest through the command.
import random
import system { FakeDisk }
import ../tests/harms { Harm }

with Fs, Disk, FileInfo, FileControl = FakeDisk.new()

type LoadOrder = rising | falling | two_issuers | scattered

test "in whatever order members are loaded, each is rewritten only a few times" {
  set_time_limit(120s)
  (order, count, group_size) = (each(LoadOrder.all), 1_500_000, balance_interval)
  Store.create("db")
  var store = Store.open("db", :change, Settings { flush_bytes: 300_000 })
  var sizes = Map<Text, Size>()
  for first in 0..count by group_size {
    _ = store.serve(List.filled_by(group_size, offset => {
      at = first + offset
      card = match order {
        :rising => at
        :falling => count - at
        :two_issuers => at % 2 * count + at
        :scattered => at * 7919 % count
      }

      Request.put(Card(card), "member")
    }))

    store.do_upkeep()
    for entry in io.list("db") {
      if entry.name.ends_with(".sorted") { sizes[entry.name] = Size(entry.stat.size) }
    }
  }

  store.flush()
  for range in store.manifest.layout.ranges {
    expect range.references.size <= merge_policy.max_references
  }

  stored = store.summaries().sum(range => range.references.sum(each => each.estimated_bytes))
  expect sizes.values().sum() <= 6 * stored
}

test "however often snapshots are taken between writes, no range's files pile up" {
  var rng = random.new(each(0..5))
  Store.create("db")
  var store = Store.open("db", :change), model = Model()
  for card in [Card(0), cards.last_card] { _ = store.split(card) }
  for night in 0..60 {
    for _ in 0..=rng.below(3) {
      slot = Slot(rng.below(slot_count))
      choices: List<Step> = [:put(slot), :put_from(slot), :delete(slot)]
      take_step(edit store, edit model, choices[rng.below(choices.size)], "v{night}")
      expect store.manifest.layout.ranges.all(range => range.references.size <= 8)
    }

    store.take_snapshot(SnapshotName("night-{night}"))
    expect_matches(edit store, model)
  }
}

test "wherever a write or its merge is killed, the write after the next snapshot catches up" {
  Store.create("db")
  for card in 0..9 {
    carry_out(:put_with_upkeep(Card(card)))
    carry_out(:snapshot(SnapshotName("night-{card}")))
  }

  expect manifest.load(db_folder()).layout.files().size == 9
  for ending in endings_of(:put_with_upkeep(0)) {
    with Fs, Disk, FileInfo, FileControl = ending.disk.at_snapshot() {
      carry_out(:snapshot("friday"))
      carry_out(:put_with_upkeep(9))
      expect manifest.load(db_folder()).layout.files().size <= 2
      expect scanned() == Model.of_pairs(List.filled_by(10, card => (Card(card), Details("Ada"))))
    }
  }
}

test "after joins, nightly snapshots don't each get a copy of the quiet records" {
  _ = create_divided_store(8, 0)
  var store = Store.open("db", :change)

  // The first range has fewer records than the others.
  _ = store.serve(List.filled_by(730, at => Request.put(Card(70 + at), long("Ada"))))
  store.flush()
  for _ in 0..7 { _ = store.join(0) }

  at_start = bytes_in_sorted_files()
  for night in 0..100 {
    _ = store.serve([:put(0, "v{night}"), :put(799, "v{night}")])
    store.do_upkeep()
    store.take_snapshot(SnapshotName("night-{night}"))
  }

  expect bytes_in_sorted_files() < 3 * at_start
}

test "damage in one range stops no upkeep in the others" {
  (harmed, harm) = (each(0..3), each(Harm.all))
  Store.create("db")
  var setup = Store.open("db", :change)
  _ = setup.serve(List.filled_by(3, card => Request.put(Card(card), "old")))
  for card in 0..3 {
    _ = setup.split(Card(card)) catch Refusal(_) { continue }
  }

  expect setup.manifest.layout.ranges[..2].map(range => range.span.last) == [0, 1]
  setup.flush()
  name = sorted_files.name(setup.manifest.layout.files_for(Card(harmed))[0])
  _ = take setup
  harm.apply_to(db_folder(), name)

  for round in 1..=12 {
    var store = Store.open("db", :change, Settings { flush_bytes: 1 })
    _ = store.serve(List.filled_by(3, card => Request.put(Card(card), "v{round}")))
    has_failed = {
      store.do_upkeep()
      false
    } catch _ {
      true
    }

    // It's reported once the damaged range has to be merged.
    expect has_failed == (round >= merge_policy.max_references)
    expect traffic.load(db_folder()) == store.traffic
    for at, range in manifest.load(db_folder()).layout.ranges {
      expect at == harmed or range.references.size <= merge_policy.max_references
    }
  }
}

test "a merge that met damage isn't tried again until the store is next opened" {
  Store.create("db")
  var store = Store.open("db", :change, Settings { flush_bytes: 1 })
  for round in 1..=10 {
    _ = store.serve([:put(1, "v{round}")])
    if round <= merge_policy.max_references {
      store.do_upkeep()
      continue
    }

    // The ninth round damages the file, and the tenth repairs it, which only a read would show.
    edit contents = Fs.files.get("db/000002.sorted") else panic("the first flush wrote it")
    contents[0] ^= 1
    expect store.do_upkeep() fails BadFile(:damaged(2))
  }

  _ = take store
  carry_out(:flush)
  expect manifest.load(db_folder()).layout.files().size == 1
  expect scanned().get(1) == "v10"
}
