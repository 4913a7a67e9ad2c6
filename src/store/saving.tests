// That kills, power cuts and failed calls lose nothing, and that cleanup removes what they leave.
// ../tests/faults.tests and ../tests/cleanup.tests check the rest through the command.
import file_details
import random
import system { FakeDisk }

with Fs, Disk, FileInfo, FileControl = FakeDisk.new()

// Returns what the store and each of its snapshots read as.
fn scanned_history() -> History {
  var history = History { now: scanned() }
  for summary in snapshot_summaries("db") {
    var found = Model()
    scan_at("db", summary.name, cards.all_cards, (card, details) => found[card] = details)
    history.snapshots.push((summary.name, found))
  }

  history
}

// Cuts the power at each of the job's changes, and after its last one. `before` has each state that
// the store may be in.
fn check_power_cuts_during(job: Job, before: [History]) {
  after = before.map(history => history.after(job))
  var changes = 0, is_done = false
  while not is_done {
    with Fs, Disk, FileInfo, FileControl = Disk.at_snapshot() {
      Disk.power_loss_after = changes
      is_done = {
        carry_out(job)
        true
      } catch io.Error(_) {
        false
      }

      // Each seed loses other unsynced changes. Eight were too few to lose only a manifest's
      // rename.
      for seed in 0..32 {
        with Fs, Disk, FileInfo, FileControl = Disk.at_snapshot() {
          Disk.restart(seed)
          found = scanned_history()
          expect after.has(found) or (not is_done and before.has(found))
        }
      }
    }

    changes += 1
  }
}

// A killed job leaves changes that the next one can see, but that a power cut can still take back.
fn check_kill_and_power_cut(killed: Job, next: Job) {
  start = scanned_history()
  states = [start, start.after(killed)]
  for ending in endings_of(killed) {
    with Fs, Disk, FileInfo, FileControl = ending.disk.at_snapshot() {
      check_power_cuts_during(next, if ending.is_killed { states[..] } else { states[1..] })
    }
  }
}

// The disk fails some of the job's changes or its first sync, and may be left as a kill would
// leave it. Returns that disk, and whether the job was reported as done.
fn with_faults(disk: FakeDisk, edit rng: random.Rng, job: Job) -> (FakeDisk, Bool) {
  with Fs, Disk, FileInfo, FileControl = disk.at_snapshot() {
    Disk.failing_changes = List.filled_by(rng.below(3), _ => rng.below(8))
    Disk.failing_syncs = if rng.below(8) == 0 { 1 } else { 0 }
    Disk.snapshot_at = if rng.below(2) == 0 { rng.below(12) } else { -1 }
    has_returned = {
      carry_out(job) catch Refusal(_) {}
      true
    } catch io.Error(_) {
      false
    }

    (Disk.at_snapshot(), has_returned and not Disk.has_snapshot())
  }
}

fn bytes_on_disk() -> Int { Fs.files.values().sum(contents => contents.size) }

// Returns about the smallest disk on which the store could be flushed if it had no unused files.
fn room_for_flush() -> Int {
  var free_bytes = 0
  loop {
    with Fs, Disk, FileInfo, FileControl = Disk.at_snapshot() {
      cleanup.remove_unused(db_folder(), manifest.load(db_folder()))
      room = bytes_on_disk() + free_bytes
      Fs.free_bytes = free_bytes
      free_bytes += 50
      carry_out(:flush) catch io.Error { reason: :full, .. } { continue }
      return room
    }
  }
}

// Leaves what another program would, if it were killed while it saved this file. Returns its name.
fn leave_unfinished(name: Str) -> Text {
  elsewhere = io.Folder.open_or_create("drafts/{name}")
  var draft = ""
  elsewhere.save_with(name, _ => draft = elsewhere.list_names()[0])
  io.save("db/{draft}", "mine")
  draft
}

// Adds things that a store can't have made if no command of its own could get past this number.
// Returns their names.
fn add_foreign_names(highest: FileNumber) -> List<Text> {
  var names: List<Text> = [leave_unfinished("notes")]
  for number in [highest + 1, highest + 64, 20_270_108, Int.max_value()] {
    for name in [write_log.name(number), sorted_files.name(number)] {
      io.save("db/{name}", "mine")
      names.append([name, leave_unfinished(name)])
    }
  }

  // A store makes no folder or link, whatever its number.
  io.make_folders("db/000001.log/reports")
  io.make_folders("db/000001.sorted")
  file_details.make_symlink("manifest", "db/000002.log")
  names + ["000001.log", "000001.sorted", "000002.log"]
}

test "a kill, and then a power cut during the next run, lose nothing that was done" {
  set_time_limit(120s)
  jobs: List<Job> = [:write_ada, :write_bob, :flush, :merge, :split, :join]
  (killed, next) = (each(jobs), each(jobs))
  create_shared_store()
  check_kill_and_power_cut(killed, next)
}

test "a kill and then a power cut leave a snapshot, a restore or a drop whole or not made" {
  set_time_limit(120s)
  killed = each(Job.snapshot("monday"), Job.restore("friday"), Job.drop("friday"), Job.merge)
  name: SnapshotName = if killed is :snapshot(_) { "monday" } else { "friday" }
  next = each(Job.snapshot(name), Job.restore(name), Job.drop(name), Job.merge)
  create_shared_store()
  for job in [Job.snapshot("friday"), :write_ada, :merge, :write_bob] { carry_out(job) }
  check_kill_and_power_cut(killed, next)
}

test "no series of kills, failed calls and power cuts loses a write that was done" {
  var rng = random.new(each(0..100))
  Store.create("db")
  Disk.garbles_torn_writes = rng.below(2) == 0
  Disk.shows_freed_blocks = rng.below(2) == 0
  Disk.truncate_always_writes = rng.below(2) == 0
  var disk = Disk.at_snapshot(), tried = List<Record>(), done = List<Record>()
  for card in 0..60 {
    if rng.below(8) == 0 {
      jobs: List<Job> = [:flush, :merge, :split, :join]
      job = jobs[rng.below(jobs.size)]
      disk = with_faults(disk, edit rng, job).0
    } else {
      // The records cross the disk's blocks, and a few fill one.
      details = Details("x".repeat(1 + rng.below(5_000)))
      record = Record { card: Card(card), details }
      (after, is_done) = with_faults(disk, edit rng, :put(record.card, details))
      disk = after
      tried.push(record)
      if is_done { done.push(record) }
    }

    for seed in [0, rng.below(1_000)] {
      with Fs, Disk, FileInfo, FileControl = disk.at_snapshot() {
        Disk.restart(seed)
        found = all_records(Store.open("db", :inspect))
        expect done.all(each => found.has(each)) and found.all(each => tried.has(each))
      }
    }

    if rng.below(10) == 0 { disk.drop_cache() }
    if rng.below(10) == 0 { disk.restart(rng.below(1_000)) }
  }

  expect done.size > 0

  // Once the disk works again, so does the store.
  with Fs, Disk, FileInfo, FileControl = take disk {
    (Disk.failing_changes, Disk.failing_syncs) = ([], 0)
    carry_out(:write_bob)
  }
}

test "whatever a killed run leaves behind, a flush needs no more room for it" {
  killed = each(Job.flush, Job.merge)
  create_shared_store()
  carry_out(:write_ada)
  for ending in endings_of(killed) {
    with Fs, Disk, FileInfo, FileControl = ending.disk.at_snapshot() {
      carry_out(:write_bob)
      Fs.free_bytes = max(room_for_flush() - bytes_on_disk(), 0)
      carry_out(:flush)
    }
  }
}

test "cleanup removes all that a killed command left, even after joins, and nothing else" {
  set_time_limit(120s)
  (range_count, stride) = each((1, 1), (3, 1), (max_ranges + 6, 11))
  (killed, is_joined) = (each(Job.flush, Job.merge), each(false, true))
  records = create_divided_store(range_count, 1)
  carry_out(:snapshot("friday"))
  var writer = Store.open("db", :change)
  _ = writer.serve(records.map(record => Request.put(record.card, "new")))
  expected = all_records(writer)

  for ending in endings_of(killed, stride) {
    with Fs, Disk, FileInfo, FileControl = ending.disk.at_snapshot() {
      var store = Store.open("db", :change)

      // A flush writes a file for each range and then a log, before it saves the manifest.
      foreign = add_foreign_names(store.manifest.next_file + range_count)
      while is_joined and store.manifest.layout.ranges.size > 1 { _ = store.join(0) }
      _ = take store
      carry_out(:drop("friday"))

      saved = manifest.load(db_folder())
      own = saved.files().map(file => sorted_files.name(file))
        + [write_log.name(saved.log), "manifest", "receipt"]
      expect io.list_names("db") == (own + foreign).sorted()
      expect all_records(Store.open("db", :inspect)) == expected
    }
  }
}
