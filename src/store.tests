// What the engine's tests share. The tests are in store/, beside the parts that they check, and run
// on a simulated disk whose store is in db/.
import random
import system { FakeDisk }

with Fs, Disk, FileInfo, FileControl = FakeDisk.new()

fn db_folder() -> io.Folder { io.Folder.open_to_edit("db") }

fn bytes_in_sorted_files() -> Int {
  io.list("db").filter(entry => entry.name.ends_with(".sorted")).sum(entry => Int(entry.stat.size))
}

// Refuses to open a file once the disk has `limit` of them open.
type OpenLimit { limit: Size }

OpenLimit is Disk {
  forward open_like, open_to_change, open_above, save_target, draft, draft_in_turn, draft_like
  forward create_to_replace, publish, copy_range, read_at, read_at_yielding, write_at, sync
  forward sync_yielding, resize, reserve, truncate_and_reopen, size, stat_file, lock, is_locked
  forward sync_parent, unlink, keep_open, free_space, close, real_path

  fn open(self, at: system.At, mode: system.OpenMode, access: system.FileAccess) -> Disk.open {
    if Fs.open_count() >= @limit { :failed(:too_many) } else { Disk.open(at, mode, access) }
  }
}

// --- What a store should read as, and what it does read as.

// The details of each card that has a record.
type Model = Map<Card, Details>

fn records_between(model: Model, first: Card, last: Card) -> List<Record> {
  model
    .map((card, details) => Record { card, details })
    .filter(record => first <= record.card <= last)
    .sorted_by(record => record.card)
}

// A snapshot is a copy of the model. The oldest is first.
data History { now: Model, snapshots: List<(SnapshotName, Model)> = [] }

fn History.find(self, name: SnapshotName) -> Size? { @snapshots.find_where(each => each.0 == name) }

// Restores these cards from the snapshot at position `at`.
fn History.restore(edit self, at: Size, first: Card, last: Card) {
  @now.retain((card, _) => card < first or card > last)
  for card, details in @snapshots[at].1 {
    if first <= card <= last { @now[card] = details }
  }
}

fn scanned() -> Model {
  var found = Model()
  Store.open("db", :inspect).scan(cards.all_cards, (card, details) => found[card] = details)
  found
}

fn all_records(take store: Store) -> List<Record> {
  var found = List<Record>()
  store.scan(cards.all_cards, (card, details) => found.push(Record { card, details }))
  found
}

// --- Steps, which are taken on a store and on its model.

// With so few cards, and blocks of three records, clips often end inside a block.
const slot_count = 16

const tiny = Settings { flush_bytes: 200, block_bytes: 32, max_handles: 3 }

// A generated step names its card by a slot, which `card_of` looks up.
type Slot = Int where 0 <= it < slot_count

type Step =
  | put(Slot)
  | put_from(Slot)
  | delete(Slot)
  | get(Slot)
  | split(Slot)
  | join(Slot)
  | merge(Slot)
  | merge_references(Slot, u8)
  | flush
  | reopen

// The cards are spread out, and include both ends of the card numbers.
fn card_of(slot: Slot) -> Card {
  if slot == slot_count - 1 { cards.last_card } else { Card(slot * 2) }
}

fn random_step(edit rng: random.Rng) -> Step {
  slot = Slot(rng.below(slot_count))
  choices: List<Step> = [
    :put(slot),
    :put_from(slot),
    :delete(slot),
    :delete(slot),
    :get(slot),
    :split(slot),
    :split(slot),
    :join(slot),
    :join(slot),
    :merge(slot),
    :merge_references(slot, 2),
    :flush,
    :reopen,
  ]
  choices[rng.below(choices.size)]
}

fn take_step(edit store: Store, edit model: Model, step: Step, version: Details) {
  match step {
    :put(slot) => {
      _ = store.serve([:put(card_of(slot), version)])
      model[card_of(slot)] = version
    }
    :put_from(first) => for slot in first..slot_count {
      _ = store.serve([:put(card_of(slot), version)])
      model[card_of(slot)] = version
    }
    :delete(slot) => {
      _ = store.serve([:delete(card_of(slot))])
      _ = model.swap_remove(card_of(slot))
    }
    :get(slot) => _ = store.serve([:get(card_of(slot))])
    :split(slot) => _ = store.split(card_of(slot)) catch Refusal(_) { return }
    :join(slot) => _ = store.join(card_of(slot)) catch Refusal(_) { return }
    :merge(slot) => {
      store.merge(Span { first: card_of(slot), last: card_of(slot) })
      expect_file_of_its_own(store, card_of(slot))
    }
    :merge_references(slot, count) => {
      at = store.manifest.layout.find(card_of(slot))
      store.merge_references(
        at,
        Int(count) % (store.manifest.layout.ranges[at].references.size + 1),
      )
    }
    :flush => store.flush()
    :reopen => {}
  }

  store.do_upkeep()
}

// The card's range has at most one file, which holds only its live records.
fn expect_file_of_its_own(store: Store, card: Card) {
  references = store.manifest.layout.ranges[store.manifest.layout.find(card)].references
  expect references.size <= 1
  for reference in references {
    file = sorted_files.open(db_folder(), reference.file)
    for at in 0..file.blocks_in(cards.all_cards).1 {
      records = file.read_block(db_folder(), at, cards.all_cards)
      expect records.all(record => reference.clip.has(record.card) and record.details is not none)
    }
  }
}

fn expect_matches(edit store: Store, model: Model) {
  for slot in 0..slot_count {
    expect store.newest_record(card_of(slot)).details == model.get(card_of(slot))
  }
}

fn expect_scan_matches(model: Model, first: Slot, last: Slot) {
  var found = List<Record>()
  span = Span { first: card_of(first), last: card_of(last) }
  Store.open("db", :inspect).scan(span, (card, details) => found.push(Record { card, details }))
  expect found == records_between(model, span.first, span.last)
}

// --- Jobs, and the kills that end them.

// The work of one command.
type Job =
  | write_ada
  | write_bob
  | put(Card, Details)
  | put_with_upkeep(Card)
  | flush
  | merge
  | split
  | join
  | snapshot(SnapshotName)
  | restore(SnapshotName)
  | drop(SnapshotName)

// A power cut can tear the write of a record that's this long.
fn long(name: Str) -> Details { Details(name.repeat(200)) }

// A job may follow a killed one that was or wasn't made, so it may find nothing left to do.
fn carry_out(job: Job, settings: Settings = Settings {}) {
  var store = Store.open("db", :change, settings)
  match job {
    :write_ada => _ = store.serve([:put(1, long("Ada")), :delete(2)])
    :write_bob => _ = store.serve([:put(7, long("Bob")), :delete(8)])
    :put(card, details) => _ = store.serve([:put(card, details)])
    :put_with_upkeep(card) => {
      _ = store.serve([:put(card, "Ada")])
      store.do_upkeep()
    }
    :flush => store.flush()
    :merge => store.merge(cards.all_cards)
    :split => _ = store.split(1)
    :join => _ = store.join(1) catch Refusal(:no_next_range) { return }
    :snapshot(name) => store.take_snapshot(name) catch NameProblem(:in_use(_)) {}
    :restore(name) => {
      _ = store.restore(name, Span { first: 2, last: 7 }) catch NameProblem(:unknown(_)) { return }
    }
    :drop(name) => store.drop_snapshot(name) catch NameProblem(:unknown(_)) {}
  }
}

// Returns the history that the job should leave.
fn History.after(take self, job: Job) -> History {
  match job {
    :write_ada => {
      @now[1] = long("Ada")
      _ = @now.swap_remove(2)
    }
    :write_bob => {
      @now[7] = long("Bob")
      _ = @now.swap_remove(8)
    }
    :put(card, details) => @now[card] = details
    :put_with_upkeep(card) => @now[card] = "Ada"
    :flush | :merge | :split | :join => {}
    :snapshot(name) => if @find(name) is none { @snapshots.push((name, @now)) }
    :restore(name) => if @find(name) is some(at) { @restore(at, 2, 7) }
    :drop(name) => if @find(name) is some(at) { _ = @snapshots.remove(at) }
  }

  self
}

// A disk as a job left it, and whether that was by a kill.
data Ending { disk: FakeDisk, is_killed: Bool }

// Returns each way that the job may end: killed at every `stride`th change that it makes, and then
// done. The test's own disk stays as it is.
fn endings_of(
  job: Job,
  stride: Size = 1,
  settings: Settings = Settings {},
  open_limit: Size = system.no_limit,
) -> List<Ending> {
  var endings = List<Ending>(), is_killed = true
  while is_killed {
    with Fs, Disk, FileInfo, FileControl = Disk.at_snapshot() {
      Disk.snapshot_at = endings.size * stride
      with Disk = OpenLimit { limit: open_limit } { carry_out(job, settings) }
      is_killed = Disk.has_snapshot()
      endings.push(Ending { disk: Disk.at_snapshot(), is_killed })
    }
  }

  expect endings.size > 1
  endings
}

// --- Stores to start from.

// Makes two ranges that share a file, and leaves a write in the log.
fn create_shared_store() {
  Store.create("db")
  var store = Store.open("db", :change)
  _ = store.serve(List.filled_by(10, card => Request.put(Card(card), "old")))
  store.flush()
  _ = store.split(0)
  _ = store.serve([:put(3, "new"), :delete(4)])
}

// Makes a range for each hundred cards, as an older version could for any count. Each round puts a
// new card in every range, and flushes. Returns the records in card order.
fn create_divided_store(range_count: Size, rounds: Size) -> List<Record> {
  Store.create("db")
  var divided = manifest.load(db_folder())
  for at in 0..range_count - 1 { divided.split(at, Card(100 * (at + 1))) }
  manifest.save(db_folder(), divided)

  var store = Store.open("db", :change), records = List<Record>()
  for round in 0..rounds {
    written = List.filled_by(range_count, at => Card(100 * at + round))
    _ = store.serve(written.map(card => Request.put(card, "v{card}")))
    records.append(written.map(card => Record { card, details: "v{card}" }))
    store.flush()
  }

  records.sorted_by(record => record.card)
}
