import file_details
import random
import system { FakeDisk }
import ./manifest { LooseManifest }
import ./tests/harms { Harm }

with Fs, Disk, FileInfo, FileControl = FakeDisk.new()

fn db_folder() -> io.Folder { io.Folder.open_to_edit("db") }

// With so few cards, and blocks of three records, clips often end inside a block.
const slot_count = 16
const tiny = Settings { flush_bytes: 200, block_bytes: 32, max_handles: 3 }

// A generated step names its card by a slot, which `card_of` looks up.
type Slot = Int where 0 <= it < slot_count

type Step =
  | put(Slot)
  | put_from(Slot)
  | delete(Slot)
  | get(Slot)
  | split(Slot)
  | join(Slot)
  | merge(Slot)
  | merge_references(Slot, u8)
  | flush
  | reopen

// The cards are spread out, and include both ends of the card numbers.
fn card_of(slot: Slot) -> Card {
  if slot == slot_count - 1 { cards.last_card } else { Card(slot * 2) }
}

// The details of each card that has a record.
type Model = Map<Card, Details>

fn records_between(model: Model, first: Card, last: Card) -> List<Record> {
  model
    .map((card, details) => Record { card, details })
    .filter(record => first <= record.card <= last)
    .sorted_by(record => record.card)
}

fn take_step(edit store: Store, edit model: Model, step: Step, version: Details) {
  match step {
    :put(slot) => {
      _ = store.serve([:put(card_of(slot), version)])
      model[card_of(slot)] = version
    }
    :put_from(first) => for slot in first..slot_count {
      _ = store.serve([:put(card_of(slot), version)])
      model[card_of(slot)] = version
    }
    :delete(slot) => {
      _ = store.serve([:delete(card_of(slot))])
      _ = model.swap_remove(card_of(slot))
    }
    :get(slot) => _ = store.serve([:get(card_of(slot))])
    :split(slot) => _ = store.split(card_of(slot)) catch Refusal(_) { return }
    :join(slot) => _ = store.join(card_of(slot)) catch Refusal(_) { return }
    :merge(slot) => {
      store.merge(Span { first: card_of(slot), last: card_of(slot) })
      expect_file_of_its_own(store, card_of(slot))
    }
    :merge_references(slot, count) => {
      at = store.manifest.layout.find(card_of(slot))
      store.merge_references(
        at,
        Int(count) % (store.manifest.layout.ranges[at].references.size + 1),
      )
    }
    :flush => store.flush()
    :reopen => {}
  }

  store.do_upkeep()
}

// The card's range has at most one file, which holds only its live records.
fn expect_file_of_its_own(store: Store, card: Card) {
  references = store.manifest.layout.ranges[store.manifest.layout.find(card)].references
  expect references.size <= 1
  for reference in references {
    file = sorted_files.open(db_folder(), reference.file)
    for at in 0..file.blocks_in(cards.all_cards).1 {
      records = file.read_block(db_folder(), at, cards.all_cards)
      expect records.all(record => reference.clip.has(record.card) and record.details is not none)
    }
  }
}

fn expect_matches(edit store: Store, model: Model) {
  for slot in 0..slot_count {
    expect store.newest_record(card_of(slot)).details == model.get(card_of(slot))
  }
}

fn expect_scan_matches(model: Model, first: Slot, last: Slot) {
  var found = List<Record>()
  span = Span { first: card_of(first), last: card_of(last) }
  Store.open("db", :inspect).scan(span, (card, details) => found.push(Record { card, details }))
  expect found == records_between(model, span.first, span.last)
}

fn check_steps(steps: [Step], first: Slot, last: Slot) {
  Store.create("db")
  var model = Model(), version = 0
  for session in steps.split_where(step => step is :reopen) {
    var store = Store.open("db", :change, tiny)
    for step in session {
      version += 1
      take_step(edit store, edit model, step, "v{version}")
      expect_matches(edit store, model)
    }

    _ = take store
    expect_scan_matches(model, 0, slot_count - 1)
    expect_scan_matches(model, min(first, last), max(first, last))
  }
}

test "every card reads as it was last written" (steps: List<Step>, first: Slot, last: Slot) {
  check_steps(steps, first, last)
}

fn random_step(edit rng: random.Rng) -> Step {
  slot = Slot(rng.below(slot_count))
  choices: List<Step> = [
    :put(slot),
    :put_from(slot),
    :delete(slot),
    :delete(slot),
    :get(slot),
    :split(slot),
    :split(slot),
    :join(slot),
    :join(slot),
    :merge(slot),
    :merge_references(slot, 2),
    :flush,
    :reopen,
  ]
  choices[rng.below(choices.size)]
}

// Generated lists of steps are short, and it takes many to leave clips with gaps between them.
test "every card reads as it was last written, over a long history" {
  var rng = random.new(each(0..10))
  check_steps(List.filled_by(300, _ => random_step(edit rng)), 3, 12)
}

test "puts, gets and deletes are sampled from one run to the next" {
  Store.create("db")
  requests: List<Request> = [:put(1, "Ada"), :get(2), :delete(3)]
  for request in requests {
    var store = Store.open("db", :change)
    _ = store.serve([request])
    store.do_upkeep()
  }

  expect Store.open("db", :inspect).traffic.sample == [1, 2, 3]
}

test "a flush writes each record once, and a merge closes the files that it removes" {
  Store.create("db")
  var store = Store.open("db", :change)
  open_at_start = Disk.open_count()
  for card in 1..=2 {
    _ = store.serve([:put(Card(card), "Ada")])
    store.flush()
  }

  expect store.manifest.layout.files_for(1) == [2]

  store.merge(cards.all_cards)
  expect Disk.open_count() == open_at_start
}

type LoadOrder = rising | falling | two_issuers | scattered

test "in whatever order members are loaded, each is rewritten only a few times" {
  set_time_limit(120s)
  (order, count, group_size) = (each(LoadOrder.all), 1_500_000, balance_interval)
  Store.create("db")
  var store = Store.open("db", :change, Settings { flush_bytes: 300_000 })
  var sizes = Map<Text, Size>()
  for first in 0..count by group_size {
    _ = store.serve(List.filled_by(group_size, offset => {
      at = first + offset
      card = match order {
        :rising => at
        :falling => count - at
        :two_issuers => at % 2 * count + at
        :scattered => at * 7919 % count
      }

      Request.put(Card(card), "member")
    }))

    store.do_upkeep()
    for entry in io.list("db") {
      if entry.name.ends_with(".sorted") { sizes[entry.name] = Size(entry.stat.size) }
    }
  }

  store.flush()
  for range in store.manifest.layout.ranges {
    expect range.references.size <= merge_policy.max_references
  }

  stored = store.summaries().sum(range => range.references.sum(each => each.estimated_bytes))
  expect sizes.values().sum() <= 6 * stored
}

// The work of one command.
type Job =
  | write_ada
  | write_bob
  | put(Card, Details)
  | put_with_upkeep(Card)
  | flush
  | merge
  | split
  | join
  | snapshot(SnapshotName)
  | restore(SnapshotName)
  | drop(SnapshotName)

// A power cut can tear the write of a record that's this long.
fn long(name: Str) -> Details { Details(name.repeat(200)) }

// A job may follow a killed one that was or wasn't made, so it may find nothing left to do.
fn carry_out(job: Job, settings: Settings = Settings {}) {
  var store = Store.open("db", :change, settings)
  match job {
    :write_ada => _ = store.serve([:put(1, long("Ada")), :delete(2)])
    :write_bob => _ = store.serve([:put(7, long("Bob")), :delete(8)])
    :put(card, details) => _ = store.serve([:put(card, details)])
    :put_with_upkeep(card) => {
      _ = store.serve([:put(card, "Ada")])
      store.do_upkeep()
    }
    :flush => store.flush()
    :merge => store.merge(cards.all_cards)
    :split => _ = store.split(1)
    :join => _ = store.join(1) catch Refusal(:no_next_range) { return }
    :snapshot(name) => store.take_snapshot(name) catch NameProblem(:in_use(_)) {}
    :restore(name) => {
      _ = store.restore(name, Span { first: 2, last: 7 }) catch NameProblem(:unknown(_)) { return }
    }
    :drop(name) => store.drop_snapshot(name) catch NameProblem(:unknown(_)) {}
  }
}

// Returns the history that the job should leave.
fn History.after(take self, job: Job) -> History {
  match job {
    :write_ada => {
      @now[1] = long("Ada")
      _ = @now.swap_remove(2)
    }
    :write_bob => {
      @now[7] = long("Bob")
      _ = @now.swap_remove(8)
    }
    :put(card, details) => @now[card] = details
    :put_with_upkeep(card) => @now[card] = "Ada"
    :flush | :merge | :split | :join => {}
    :snapshot(name) => if @find(name) is none { @snapshots.push((name, @now)) }
    :restore(name) => if @find(name) is some(at) { @restore(at, 2, 7) }
    :drop(name) => if @find(name) is some(at) { _ = @snapshots.remove(at) }
  }

  self
}

fn scanned() -> Model {
  var found = Model()
  Store.open("db", :inspect).scan(cards.all_cards, (card, details) => found[card] = details)
  found
}

// Makes two ranges that share a file, and leaves a write in the log.
fn create_shared_store() {
  Store.create("db")
  var store = Store.open("db", :change)
  _ = store.serve(List.filled_by(10, card => Request.put(Card(card), "old")))
  store.flush()
  _ = store.split(0)
  _ = store.serve([:put(3, "new"), :delete(4)])
}

test "damage in one range stops no upkeep in the others" {
  (harmed, harm) = (each(0..3), each(Harm.all))
  Store.create("db")
  var setup = Store.open("db", :change)
  _ = setup.serve(List.filled_by(3, card => Request.put(Card(card), "old")))
  for card in 0..3 {
    _ = setup.split(Card(card)) catch Refusal(_) { continue }
  }

  expect setup.manifest.layout.ranges[..2].map(range => range.span.last) == [0, 1]
  setup.flush()
  name = sorted_files.name(setup.manifest.layout.files_for(Card(harmed))[0])
  _ = take setup
  harm.apply_to(db_folder(), name)

  for round in 1..=12 {
    var store = Store.open("db", :change, Settings { flush_bytes: 1 })
    _ = store.serve(List.filled_by(3, card => Request.put(Card(card), "v{round}")))
    has_failed = {
      store.do_upkeep()
      false
    } catch _ {
      true
    }

    // It's reported once the damaged range has to be merged.
    expect has_failed == (round >= merge_policy.max_references)
    expect traffic.load(db_folder()) == store.traffic
    for at, range in manifest.load(db_folder()).layout.ranges {
      expect at == harmed or range.references.size <= merge_policy.max_references
    }
  }
}

test "a merge that met damage isn't tried again until the store is next opened" {
  Store.create("db")
  var store = Store.open("db", :change, Settings { flush_bytes: 1 })
  for round in 1..=10 {
    _ = store.serve([:put(1, "v{round}")])
    if round <= merge_policy.max_references {
      store.do_upkeep()
      continue
    }

    // The ninth round damages the file, and the tenth repairs it, which only a read would show.
    edit contents = Fs.files.get("db/000002.sorted") else panic("the first flush wrote it")
    contents[0] ^= 1
    expect store.do_upkeep() fails BadFile(:damaged(2))
  }

  _ = take store
  carry_out(:flush)
  expect manifest.load(db_folder()).layout.files().size == 1
  expect scanned().get(1) == "v10"
}

test "a scan shows the store as it was, and holds up no write or merge" {
  create_shared_store()
  before = scanned()
  var found = Model()
  settings = each(Settings {}, Settings { max_handles: 0 })
  Store.open("db", :inspect, settings).scan(cards.all_cards, (card, details) => {
    // This removes the file that the second range has yet to be read from.
    if card == 0 {
      for job in [Job.write_bob, :merge] { carry_out(job) }
    }

    found[card] = details
  })

  expect found == before
  expect scanned() == History { now: before }.after(:write_bob).now
}

// A disk as a job left it, and whether that was by a kill.
data Ending { disk: FakeDisk, is_killed: Bool }

// Returns each way that the job may end: killed at every `stride`th change that it makes, and then
// done. The test's own disk stays as it is.
fn endings_of(
  job: Job,
  stride: Size = 1,
  settings: Settings = Settings {},
  open_limit: Size = system.no_limit,
) -> List<Ending> {
  var endings = List<Ending>(), is_killed = true
  while is_killed {
    with Fs, Disk, FileInfo, FileControl = Disk.at_snapshot() {
      Disk.snapshot_at = endings.size * stride
      with Disk = OpenLimit { limit: open_limit } { carry_out(job, settings) }
      is_killed = Disk.has_snapshot()
      endings.push(Ending { disk: Disk.at_snapshot(), is_killed })
    }
  }

  expect endings.size > 1
  endings
}

// Cuts the power at each of the job's changes, and after its last one. `before` has each state that
// the store may be in.
fn check_power_cuts_during(job: Job, before: [History]) {
  after = before.map(history => history.after(job))
  var changes = 0, is_done = false
  while not is_done {
    with Fs, Disk, FileInfo, FileControl = Disk.at_snapshot() {
      Disk.power_loss_after = changes
      is_done = {
        carry_out(job)
        true
      } catch io.Error(_) {
        false
      }

      // Each seed loses other unsynced changes. Eight were too few to lose only a manifest's
      // rename.
      for seed in 0..32 {
        with Fs, Disk, FileInfo, FileControl = Disk.at_snapshot() {
          Disk.restart(seed)
          found = scanned_history()
          expect after.has(found) or (not is_done and before.has(found))
        }
      }
    }

    changes += 1
  }
}

// A killed job leaves changes that the next one can see, but that a power cut can still take back.
fn check_kill_and_power_cut(killed: Job, next: Job) {
  start = scanned_history()
  states = [start, start.after(killed)]
  for ending in endings_of(killed) {
    with Fs, Disk, FileInfo, FileControl = ending.disk.at_snapshot() {
      check_power_cuts_during(next, if ending.is_killed { states[..] } else { states[1..] })
    }
  }
}

test "a kill, and then a power cut during the next run, lose nothing that was done" {
  set_time_limit(120s)
  jobs: List<Job> = [:write_ada, :write_bob, :flush, :merge, :split, :join]
  (killed, next) = (each(jobs), each(jobs))
  create_shared_store()
  check_kill_and_power_cut(killed, next)
}

test "a kill and then a power cut leave a snapshot, a restore or a drop whole or not made" {
  set_time_limit(120s)
  killed = each(Job.snapshot("monday"), Job.restore("friday"), Job.drop("friday"), Job.merge)
  name: SnapshotName = if killed is :snapshot(_) { "monday" } else { "friday" }
  next = each(Job.snapshot(name), Job.restore(name), Job.drop(name), Job.merge)
  create_shared_store()
  for job in [Job.snapshot("friday"), :write_ada, :merge, :write_bob] { carry_out(job) }
  check_kill_and_power_cut(killed, next)
}

// The disk fails some of the job's changes or its first sync, and may be left as a kill would
// leave it. Returns that disk, and whether the job was reported as done.
fn with_faults(disk: FakeDisk, edit rng: random.Rng, job: Job) -> (FakeDisk, Bool) {
  with Fs, Disk, FileInfo, FileControl = disk.at_snapshot() {
    Disk.failing_changes = List.filled_by(rng.below(3), _ => rng.below(8))
    Disk.failing_syncs = if rng.below(8) == 0 { 1 } else { 0 }
    Disk.snapshot_at = if rng.below(2) == 0 { rng.below(12) } else { -1 }
    has_returned = {
      carry_out(job) catch Refusal(_) {}
      true
    } catch io.Error(_) {
      false
    }

    (Disk.at_snapshot(), has_returned and not Disk.has_snapshot())
  }
}

test "no series of kills, failed calls and power cuts loses a write that was done" {
  var rng = random.new(each(0..100))
  Store.create("db")
  Disk.garbles_torn_writes = rng.below(2) == 0
  Disk.shows_freed_blocks = rng.below(2) == 0
  Disk.truncate_always_writes = rng.below(2) == 0
  var disk = Disk.at_snapshot(), tried = List<Record>(), done = List<Record>()
  for card in 0..60 {
    if rng.below(8) == 0 {
      jobs: List<Job> = [:flush, :merge, :split, :join]
      job = jobs[rng.below(jobs.size)]
      disk = with_faults(disk, edit rng, job).0
    } else {
      // The records cross the disk's blocks, and a few fill one.
      details = Details("x".repeat(1 + rng.below(5_000)))
      record = Record { card: Card(card), details }
      (after, is_done) = with_faults(disk, edit rng, :put(record.card, details))
      disk = after
      tried.push(record)
      if is_done { done.push(record) }
    }

    for seed in [0, rng.below(1_000)] {
      with Fs, Disk, FileInfo, FileControl = disk.at_snapshot() {
        Disk.restart(seed)
        found = all_records(Store.open("db", :inspect))
        expect done.all(each => found.has(each)) and found.all(each => tried.has(each))
      }
    }

    if rng.below(10) == 0 { disk.drop_cache() }
    if rng.below(10) == 0 { disk.restart(rng.below(1_000)) }
  }

  expect done.size > 0

  // Once the disk works again, so does the store.
  with Fs, Disk, FileInfo, FileControl = take disk {
    (Disk.failing_changes, Disk.failing_syncs) = ([], 0)
    carry_out(:write_bob)
  }
}

fn bytes_on_disk() -> Int { Fs.files.values().sum(contents => contents.size) }

// Returns about the smallest disk on which the store could be flushed if it had no unused files.
fn room_for_flush() -> Int {
  var free_bytes = 0
  loop {
    with Fs, Disk, FileInfo, FileControl = Disk.at_snapshot() {
      cleanup.remove_unused(db_folder(), manifest.load(db_folder()))
      room = bytes_on_disk() + free_bytes
      Fs.free_bytes = free_bytes
      free_bytes += 50
      carry_out(:flush) catch io.Error { reason: :full, .. } { continue }
      return room
    }
  }
}

test "whatever a killed run leaves behind, a flush needs no more room for it" {
  killed = each(Job.flush, Job.merge)
  create_shared_store()
  carry_out(:write_ada)
  for ending in endings_of(killed) {
    with Fs, Disk, FileInfo, FileControl = ending.disk.at_snapshot() {
      carry_out(:write_bob)
      Fs.free_bytes = max(room_for_flush() - bytes_on_disk(), 0)
      carry_out(:flush)
    }
  }
}

// Refuses to open a file once the disk has `limit` of them open.
type OpenLimit { limit: Size }

OpenLimit is Disk {
  forward open_like, open_to_change, open_above, save_target, draft, draft_in_turn, draft_like
  forward create_to_replace, publish, copy_range, read_at, read_at_yielding, write_at, sync
  forward sync_yielding, resize, reserve, truncate_and_reopen, size, stat_file, lock, is_locked
  forward sync_parent, unlink, keep_open, free_space, close, real_path

  fn open(self, at: system.At, mode: system.OpenMode, access: system.FileAccess) -> Disk.open {
    if Fs.open_count() >= @limit { :failed(:too_many) } else { Disk.open(at, mode, access) }
  }
}

// Makes a range for each hundred cards, as an older version could for any count. Each round puts a
// new card in every range, and flushes. Returns the records in card order.
fn create_divided_store(range_count: Size, rounds: Size) -> List<Record> {
  Store.create("db")
  var divided = manifest.load(db_folder())
  for at in 0..range_count - 1 { divided.split(at, Card(100 * (at + 1))) }
  manifest.save(db_folder(), divided)

  var store = Store.open("db", :change), records = List<Record>()
  for round in 0..rounds {
    written = List.filled_by(range_count, at => Card(100 * at + round))
    _ = store.serve(written.map(card => Request.put(card, "v{card}")))
    records.append(written.map(card => Record { card, details: "v{card}" }))
    store.flush()
  }

  records.sorted_by(record => record.card)
}

fn all_records(take store: Store) -> List<Record> {
  var found = List<Record>()
  store.scan(cards.all_cards, (card, details) => found.push(Record { card, details }))
  found
}

type Chore = merge | flush | split | balance | get_all | summarize

test "a range of 1,280 files stops no work when only 1,024 may be open" {
  set_time_limit(120s)
  records = create_divided_store(256, 5)
  var joined = manifest.load(db_folder())
  for _ in 0..255 { joined.join(0) }
  manifest.save(db_folder(), joined)

  for chore in Chore.all {
    with Fs, Disk, FileInfo, FileControl = Disk.at_snapshot() {
      with Disk = OpenLimit { limit: 1_024 } {
        var store = Store.open("db", :change)
        match chore {
          :merge => store.merge(cards.all_cards)
          :flush => store.flush()
          :split => _ = store.split(0)
          :balance => {
            for record in records { store.traffic.record(record.card) }
            expect not store.balance().is_empty()
          }
          :get_all => expect store.serve(records.map(each => Request.get(each.card))) == records
          :summarize => expect store.summaries()[0].references.size == 1_280
        }

        store.merge(cards.all_cards)
        expect all_records(store) == records
      }
    }
  }
}

test "a store of 256 ranges that has joined its quiet ones can be flushed and merged" {
  set_time_limit(120s)
  records = create_divided_store(256, 5)
  with Disk = OpenLimit { limit: 1_024 } {
    var reader = Store.open("db", :change)
    for _ in 0..30 {
      _ = reader.serve(List.filled(10_000, Request.get(records[records.size - 1].card)))
      reader.do_upkeep()
    }

    expect reader.manifest.layout.ranges[0].references.size > 1_024
    _ = take reader
    carry_out(each(Job.merge, Job.flush))
    expect all_records(Store.open("db", :inspect)) == records
  }
}

test "a merge of more files than may be open loses nothing, wherever it's killed" {
  _ = create_divided_store(8, 4)
  var setup = Store.open("db", :change)
  _ = setup.serve([:delete(0), :put(101, "new"), :delete(402), :put(703, "new")])
  setup.flush()
  for _ in 0..7 { _ = setup.join(0) }
  _ = setup.serve([:delete(101), :put(402, "newer")])
  records = all_records(setup)

  endings = endings_of(each(Job.merge, Job.flush), settings: tiny, open_limit: 12)
  expect endings.size > 36
  for ending in endings {
    // Seed 0 stands for a kill with no power cut after it.
    for seed in 0..8 {
      with Fs, Disk, FileInfo, FileControl = ending.disk.at_snapshot() {
        if seed > 0 { Disk.restart(seed) }
        expect all_records(Store.open("db", :inspect)) == records
      }
    }
  }
}

test "a balance and then a merge cure a scan that has too many files" {
  records = create_divided_store(100, 2)
  var sampled = Traffic()
  for record in records { sampled.record(record.card) }
  traffic.save(db_folder(), sampled)

  with Disk = OpenLimit { limit: 32 } {
    expect all_records(Store.open("db", :inspect)) fails io.Error { reason: :too_many, .. }

    var store = Store.open("db", :change, tiny)
    _ = store.balance()
    store.merge(cards.all_cards)
    expect all_records(store) == records
  }
}

type Day = friday | monday | sunday

fn Day.snapshot(self) -> SnapshotName { SnapshotName("{@name}") }

type Event = step(Step) | snapshot(Day) | drop(Day) | restore(Day, Slot, Slot)

// A snapshot is a copy of the model. The oldest is first.
data History { now: Model, snapshots: List<(SnapshotName, Model)> = [] }

fn History.find(self, name: SnapshotName) -> Size? { @snapshots.find_where(each => each.0 == name) }

// Restores these cards from the snapshot at position `at`.
fn History.restore(edit self, at: Size, first: Card, last: Card) {
  @now.retain((card, _) => card < first or card > last)
  for card, details in @snapshots[at].1 {
    if first <= card <= last { @now[card] = details }
  }
}

fn History.apply(edit self, edit store: Store, event: Event, version: Details) {
  match event {
    :step(step) => take_step(edit store, edit @now, step, version)
    :snapshot(day) => {
      if @find(day.snapshot()) is not none {
        expect store.take_snapshot(day.snapshot()) fails NameProblem(:in_use(_))
        return
      }

      store.take_snapshot(day.snapshot())
      @snapshots.push((day.snapshot(), @now))
    }
    :drop(day) => {
      at = @find(day.snapshot()) else {
        expect store.drop_snapshot(day.snapshot()) fails NameProblem(:unknown(_))
        return
      }

      store.drop_snapshot(day.snapshot())
      _ = @snapshots.remove(at)
    }
    :restore(day, one, other) => {
      (first, last) = (min(one, other), max(one, other))
      span = Span { first: card_of(first), last: card_of(last) }
      at = @find(day.snapshot()) else {
        expect store.restore(day.snapshot(), span) fails NameProblem(:unknown(_))
        return
      }

      _ = store.restore(day.snapshot(), span)
      @restore(at, span.first, span.last)
    }
  }
}

fn History.expect_snapshots_match(self) {
  expect snapshot_summaries("db").map(summary => summary.name) == @snapshots.map(each => each.0)
  for (name, model) in @snapshots {
    for slot in 0..slot_count {
      card = card_of(slot)
      expect get_at("db", name, card, tiny) == Record { card, details: model.get(card) }
    }

    var found = List<Record>()
    scan_at("db", name, cards.all_cards, (card, details) => found.push(Record { card, details }))
    expect found == records_between(model, 0, cards.last_card)
  }
}

fn bytes_in_sorted_files() -> Int {
  io.list("db").filter(entry => entry.name.ends_with(".sorted")).sum(entry => Int(entry.stat.size))
}

fn check_events(events: [Event]) {
  Store.create("db")
  var history = History { now: Model() }
  for version, event in events {
    (summaries, bytes_before) = (snapshot_summaries("db"), bytes_in_sorted_files())
    dropped = if event is :drop(day) { history.find(day.snapshot()) } else { none }

    var store = Store.open("db", :change, tiny)
    history.apply(edit store, event, "v{version}")
    expect_matches(edit store, history.now)
    _ = take store

    expect_scan_matches(history.now, 0, slot_count - 1)
    history.expect_snapshots_match()
    if dropped is some(at) {
      expect bytes_before - bytes_in_sorted_files() == summaries[at].exclusive_bytes
    }
  }
}

test "a snapshot reads as the store did, and a restore as a write of its span" (
  events: List<Event>,
) {
  check_events(events)
}

test "snapshots and restores match the model over a long history" {
  var rng = random.new(each(0..20))
  check_events(List.filled_by(300, _ => {
    (slot, day) = (Slot(rng.below(slot_count)), Day.all[rng.below(Day.all.size)])
    choices: List<Event> = [
      :snapshot(day),
      :snapshot(day),
      :drop(day),
      :restore(day, slot, slot),
      :restore(day, slot, Slot(rng.below(slot_count))),
    ]

    if rng.below(3) == 0 { choices[rng.below(choices.size)] } else { :step(random_step(edit rng)) }
  }))
}

test "however often snapshots are taken between writes, no range's files pile up" {
  var rng = random.new(each(0..5))
  Store.create("db")
  var store = Store.open("db", :change), model = Model()
  for card in [Card(0), cards.last_card] { _ = store.split(card) }
  for night in 0..60 {
    for _ in 0..=rng.below(3) {
      slot = Slot(rng.below(slot_count))
      choices: List<Step> = [:put(slot), :put_from(slot), :delete(slot)]
      take_step(edit store, edit model, choices[rng.below(choices.size)], "v{night}")
      expect store.manifest.layout.ranges.all(range => range.references.size <= 8)
    }

    store.take_snapshot(SnapshotName("night-{night}"))
    expect_matches(edit store, model)
  }
}

test "wherever a write or its merge is killed, the write after the next snapshot catches up" {
  Store.create("db")
  for card in 0..9 {
    carry_out(:put_with_upkeep(Card(card)))
    carry_out(:snapshot(SnapshotName("night-{card}")))
  }

  expect manifest.load(db_folder()).layout.files().size == 9
  for ending in endings_of(:put_with_upkeep(0)) {
    with Fs, Disk, FileInfo, FileControl = ending.disk.at_snapshot() {
      carry_out(:snapshot("friday"))
      carry_out(:put_with_upkeep(9))
      expect manifest.load(db_folder()).layout.files().size <= 2
      expect scanned() == Model.of_pairs(List.filled_by(10, card => (Card(card), Details("Ada"))))
    }
  }
}

test "a scan of a snapshot holds nobody up, and finishes after the snapshot is dropped" {
  create_shared_store()
  carry_out(:write_bob)  // This gives the second range a file that the first doesn't open.
  before = scanned()
  carry_out(:snapshot("friday"))
  files = manifest.load(db_folder()).files()

  var found = Model()
  scan_at("db", "friday", cards.all_cards, (card, details) => {
    if card == 0 {
      for job in [Job.write_ada, :merge] { carry_out(job) }
      carry_out(:drop("friday"))
      expect files.all(file => not io.exists("db/{sorted_files.name(file)}"))
    }

    found[card] = details
  })

  expect found == before
}

// Returns what the store and each of its snapshots read as.
fn scanned_history() -> History {
  var history = History { now: scanned() }
  for summary in snapshot_summaries("db") {
    var found = Model()
    scan_at("db", summary.name, cards.all_cards, (card, details) => found[card] = details)
    history.snapshots.push((summary.name, found))
  }

  history
}

test "a merge leaves alone a backup that's moved into its store's place" {
  create_shared_store()
  backed_up = scanned()
  io.rename("db", "backup")
  create_shared_store()
  for job in [Job.write_ada, :merge, :write_bob] { carry_out(job) }

  var store = Store.open("db", :change)
  io.rename("db", "aside")
  io.rename("backup", "db")
  store.merge(cards.all_cards)
  _ = take store
  expect scanned() == backed_up
}

// Leaves what another program would, if it were killed while it saved this file. Returns its name.
fn leave_unfinished(name: Str) -> Text {
  elsewhere = io.Folder.open_or_create("drafts/{name}")
  var draft = ""
  elsewhere.save_with(name, _ => draft = elsewhere.list_names()[0])
  io.save("db/{draft}", "mine")
  draft
}

// Adds things that a store can't have made if no command of its own could get past this number.
// Returns their names.
fn add_foreign_names(highest: FileNumber) -> List<Text> {
  var names: List<Text> = [leave_unfinished("notes")]
  for number in [highest + 1, highest + 64, 20_270_108, Int.max_value()] {
    for name in [write_log.name(number), sorted_files.name(number)] {
      io.save("db/{name}", "mine")
      names.append([name, leave_unfinished(name)])
    }
  }

  // A store makes no folder or link, whatever its number.
  io.make_folders("db/000001.log/reports")
  io.make_folders("db/000001.sorted")
  file_details.make_symlink("manifest", "db/000002.log")
  names + ["000001.log", "000001.sorted", "000002.log"]
}

test "cleanup removes all that a killed command left, even after joins, and nothing else" {
  set_time_limit(120s)
  (range_count, stride) = each((1, 1), (3, 1), (max_ranges + 6, 11))
  (killed, is_joined) = (each(Job.flush, Job.merge), each(false, true))
  records = create_divided_store(range_count, 1)
  carry_out(:snapshot("friday"))
  var writer = Store.open("db", :change)
  _ = writer.serve(records.map(record => Request.put(record.card, "new")))
  expected = all_records(writer)

  for ending in endings_of(killed, stride) {
    with Fs, Disk, FileInfo, FileControl = ending.disk.at_snapshot() {
      var store = Store.open("db", :change)

      // A flush writes a file for each range and then a log, before it saves the manifest.
      foreign = add_foreign_names(store.manifest.next_file + range_count)
      while is_joined and store.manifest.layout.ranges.size > 1 { _ = store.join(0) }
      _ = take store
      carry_out(:drop("friday"))

      saved = manifest.load(db_folder())
      own = saved.files().map(file => sorted_files.name(file))
        + [write_log.name(saved.log), "manifest", "receipt"]
      expect io.list_names("db") == (own + foreign).sorted()
      expect all_records(Store.open("db", :inspect)) == expected
    }
  }
}

// Leaves the store as it would be if every other card had been restored, one at a time. Returns its
// records.
fn create_striped_store(restores: Size) -> List<Record> {
  Store.create("db")
  var store = Store.open("db", :change, Settings { block_bytes: 256 })
  for details in [Details("old"), "new"] {
    _ = store.serve(List.filled_by(2 * restores, card => Request.put(Card(card), details)))
    store.take_snapshot(SnapshotName(details))
  }

  // Real restores would each save the whole manifest.
  saved = store.manifest
  [new_file, old_file] = saved.layout.files_for(0) else panic("each snapshot wrote a file")
  var striped = Layout()
  striped.set_references(0, List.filled_by(2 * restores, card => ranges.Reference {
    file: if card % 2 == 0 { old_file } else { new_file },
    clip: Span { first: Card(card), last: Card(card) },
  }))

  LooseManifest { layout: striped, log: saved.log, next_file: saved.next_file }.save(db_folder())
  List.filled_by(2 * restores, card => Record {
    card: Card(card),
    details: if card % 2 == 0 { "old" } else { "new" },
  })
}

// It's the time limit that this tests.
test "after 25,000 one-card restores, a put, a flush and a merge are quick" {
  records = create_striped_store(25_000)
  carry_out(each(Job.put_with_upkeep(cards.last_card), Job.flush, Job.merge))

  expect manifest.load(db_folder()).layout.ranges[0].references.size <= 8
  expect all_records(Store.open("db", :inspect))[..records.size] == records
}

test "after joins, nightly snapshots don't each get a copy of the quiet records" {
  _ = create_divided_store(8, 0)
  var store = Store.open("db", :change)

  // The first range has fewer records than the others.
  _ = store.serve(List.filled_by(730, at => Request.put(Card(70 + at), long("Ada"))))
  store.flush()
  for _ in 0..7 { _ = store.join(0) }

  at_start = bytes_in_sorted_files()
  for night in 0..100 {
    _ = store.serve([:put(0, "v{night}"), :put(799, "v{night}")])
    store.do_upkeep()
    store.take_snapshot(SnapshotName("night-{night}"))
  }

  expect bytes_in_sorted_files() < 3 * at_start
}
