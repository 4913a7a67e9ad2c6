// That snapshots and restores match the model. ../tests/snapshots.tests and
// ../tests/restores.tests check the rest through the command.
import random
import system { FakeDisk }

with Fs, Disk, FileInfo, FileControl = FakeDisk.new()

type Day = friday | monday | sunday

fn Day.snapshot(self) -> SnapshotName { SnapshotName("{@name}") }

type Event = step(Step) | snapshot(Day) | drop(Day) | restore(Day, Slot, Slot)

fn History.apply(edit self, edit store: Store, event: Event, version: Details) {
  match event {
    :step(step) => take_step(edit store, edit @now, step, version)
    :snapshot(day) => {
      if @find(day.snapshot()) is not none {
        expect store.take_snapshot(day.snapshot()) fails NameProblem(:in_use(_))
        return
      }

      store.take_snapshot(day.snapshot())
      @snapshots.push((day.snapshot(), @now))
    }
    :drop(day) => {
      at = @find(day.snapshot()) else {
        expect store.drop_snapshot(day.snapshot()) fails NameProblem(:unknown(_))
        return
      }

      store.drop_snapshot(day.snapshot())
      _ = @snapshots.remove(at)
    }
    :restore(day, one, other) => {
      (first, last) = (min(one, other), max(one, other))
      span = Span { first: card_of(first), last: card_of(last) }
      at = @find(day.snapshot()) else {
        expect store.restore(day.snapshot(), span) fails NameProblem(:unknown(_))
        return
      }

      _ = store.restore(day.snapshot(), span)
      @restore(at, span.first, span.last)
    }
  }
}

fn History.expect_snapshots_match(self) {
  expect snapshot_summaries("db").map(summary => summary.name) == @snapshots.map(each => each.0)
  for (name, model) in @snapshots {
    for slot in 0..slot_count {
      card = card_of(slot)
      expect get_at("db", name, card, tiny) == Record { card, details: model.get(card) }
    }

    var found = List<Record>()
    scan_at("db", name, cards.all_cards, (card, details) => found.push(Record { card, details }))
    expect found == records_between(model, 0, cards.last_card)
  }
}

fn check_events(events: [Event]) {
  Store.create("db")
  var history = History { now: Model() }
  for version, event in events {
    (summaries, bytes_before) = (snapshot_summaries("db"), bytes_in_sorted_files())
    dropped = if event is :drop(day) { history.find(day.snapshot()) } else { none }

    var store = Store.open("db", :change, tiny)
    history.apply(edit store, event, "v{version}")
    expect_matches(edit store, history.now)
    _ = take store

    expect_scan_matches(history.now, 0, slot_count - 1)
    history.expect_snapshots_match()
    if dropped is some(at) {
      expect bytes_before - bytes_in_sorted_files() == summaries[at].exclusive_bytes
    }
  }
}

test "a snapshot reads as the store did, and a restore as a write of its span" (
  events: List<Event>,
) {
  check_events(events)
}

test "snapshots and restores match the model over a long history" {
  var rng = random.new(each(0..20))
  check_events(List.filled_by(300, _ => {
    (slot, day) = (Slot(rng.below(slot_count)), Day.all[rng.below(Day.all.size)])
    choices: List<Event> = [
      :snapshot(day),
      :snapshot(day),
      :drop(day),
      :restore(day, slot, slot),
      :restore(day, slot, Slot(rng.below(slot_count))),
    ]

    if rng.below(3) == 0 { choices[rng.below(choices.size)] } else { :step(random_step(edit rng)) }
  }))
}

test "a scan of a snapshot holds nobody up, and finishes after the snapshot is dropped" {
  create_shared_store()
  carry_out(:write_bob)  // This gives the second range a file that the first doesn't open.
  before = scanned()
  carry_out(:snapshot("friday"))
  files = manifest.load(db_folder()).files()

  var found = Model()
  scan_at("db", "friday", cards.all_cards, (card, details) => {
    if card == 0 {
      for job in [Job.write_ada, :merge] { carry_out(job) }
      carry_out(:drop("friday"))
      expect files.all(file => not io.exists("db/{sorted_files.name(file)}"))
    }

    found[card] = details
  })

  expect found == before
}
