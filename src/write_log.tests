import system { FakeDisk }

with Fs, Disk, FileInfo, FileControl = FakeDisk.new()

fn here() -> io.Folder { io.Folder.open_to_edit(".") }

const ada = Record { card: 1, details: "Ada" }
const bob = Record { card: 2, details: "Bob" }
const no_ada = Record { card: 1, details: none }

fn replayed() -> List<Record> {
  var records = List<Record>()
  _ = open(here(), 1, record => records.push(record))
  records
}

// Appends twice, and returns where the second append's records start and end.
fn write_two() -> (Size, Size) {
  var log = create(here(), 1)
  log.append(here(), [ada])
  start = log.size
  log.append(here(), [bob, no_ada])
  (_, end) = batch_at(io.read("000001.log"), 1, start) else panic("the batch is whole")
  (start, end)
}

test "batches are replayed in order" (batches: List<List<Record>>) {
  var log = create(here(), 1)
  for batch in batches { log.append(here(), batch) }
  expect replayed() == batches.flat_map(batch => copy batch)
}

test "a torn batch is dropped whole, and the next one takes its place" {
  (start, end) = write_two()
  whole = io.read("000001.log")[..end]
  for cut in start..end {
    for tail in [List<u8>(), List.filled(whole.size - cut, u8(0))] {
      io.save("000001.log", whole[..cut] + tail)
      WriteLog { number: 1, size: start, in_doubt: none }.write_receipt(here())
      expect replayed() == [ada]

      var log = open(here(), 1, _ => {})
      log.append(here(), [bob])
      expect replayed() == [ada, bob]
    }
  }
}

test "a change to any byte up to the last record is reported" {
  (_, end) = write_two()
  if each(false, true) { Disk.restart(0) }  // This loses all that wasn't synced, like the receipt.

  whole = io.read("000001.log")
  for at in 0..end {
    var changed = copy whole
    changed[at] ^= 1
    io.save("000001.log", changed)
    expect replayed() fails Damaged { name: "000001.log" }
  }
}

test "whatever happens to a finished log's bytes, it's reported" (
  batches: List<List<Record>>,
  at: u16,
  removed: u16,
  inserted: List<u8>,
) {
  var log = create(here(), 1)
  for batch in batches { log.append(here(), batch) }
  whole = io.read("000001.log")
  start = Int(at) % (whole.size + 1)
  changed = whole[..start] + inserted + whole[min(start + removed, whole.size)..]
  io.save("000001.log", changed)

  // Bytes after the end are what a torn append leaves.
  if changed.starts_with(whole) {
    expect replayed() == batches.flat_map(batch => copy batch)
  } else {
    expect replayed() fails Damaged { name: "000001.log" }
  }
}

fn append_in_new_run(record: Record) {
  var log = open(here(), 1, _ => {})
  log.append(here(), [record])
}

// Returns a record whose batch, as the first in the log, ends at this offset.
fn record_ending_at(end: Size) -> Record {
  sample = Batch { records: [Record { card: 3, details: "x".repeat(end) }] }
  overhead = header_bytes + checksums.seal(bytes.encode(sample)).size - end
  Record { card: 3, details: "x".repeat(end - overhead) }
}

// Returns the disk as a kill would leave it after that many of an append's changes, or none if it
// makes no more than that.
fn killed_appending(record: Record, changes: Size) -> FakeDisk? {
  with Fs, Disk, FileInfo, FileControl = Disk.at_snapshot() {
    Disk.snapshot_at = changes
    append_in_new_run(record)
    if Disk.has_snapshot() { Disk.at_snapshot() } else { none }
  }
}

test "an append doesn't build on what a failed sync lost of a killed one" {
  // The disk loses whole blocks of 4,096 bytes. A second one is reached by nothing, by only the
  // empty batch, or by the records.
  killed = record_ending_at(each(1_000, 4_090, 5_000))
  failing_syncs = each(1, 100)
  _ = create(here(), 1)
  var changes = 0
  while killed_appending(killed, changes) is some(disk) {
    with Fs, Disk, FileInfo, FileControl = take disk {
      Disk.failing_syncs = failing_syncs
      expect append_in_new_run(ada) fails io.Error { .. }
      Disk.failing_syncs = 0

      append_in_new_run(bob)
      Disk.restart(0)
      expect replayed() == [bob] or replayed() == [killed, bob]
    }

    changes += 1
  }

  expect changes > 0
}

test "an append doesn't build on a failed sync whose run was killed too" {
  killed = record_ending_at(each(1_000, 4_090, 5_000))
  _ = create(here(), 1)
  var first_changes = 0
  while killed_appending(killed, first_changes) is some(first_disk) {
    for second_changes in 0..12 {
      with Fs, Disk, FileInfo, FileControl = first_disk.at_snapshot() {
        (Disk.failing_syncs, Disk.snapshot_at) = (1, second_changes)
        expect append_in_new_run(ada) fails io.Error { .. }

        with Fs, Disk, FileInfo, FileControl = Disk.at_snapshot() {
          Disk.failing_syncs = 0
          unfinished = replayed()
          append_in_new_run(bob)
          Disk.restart(0)
          expect replayed() == unfinished + [bob]
        }
      }
    }

    first_changes += 1
  }
}

test "a batch that was cut off doesn't come back as damage" {
  first = record_ending_at(each(492, 502, 4_076))  // The empty batch reaches a sector's end.
  var log = create(here(), 1)
  log.append(here(), [first])

  // This is what an append leaves if its sync fails after all of its bytes have reached the disk.
  var appender = io.open_appender("000001.log")
  add_batch(edit appender, 1, Batch { records: [ada] })
  appender.sync()
  appender.cut_to(log.size)
  _ = take appender

  var changes = 0
  while killed_appending(bob, changes) is some(disk) {
    for seed in 0..64 {
      with Fs, Disk, FileInfo, FileControl = disk.at_snapshot() {
        Disk.restart(seed)
        expect replayed() == [first] or replayed() == [first, ada] or replayed() == [first, bob]
      }
    }

    changes += 1
  }
}

test "the log is copied only if its receipt is missing, damaged or out of date" {
  var log = create(here(), 1)
  log.append(here(), [ada])
  earlier = io.read(receipt_name)
  log.append(here(), [bob])
  expect open(here(), 1, _ => {}).in_doubt is none

  if each(false, true) {
    io.remove(receipt_name)
  } else {
    io.save(receipt_name, each(earlier, [], earlier + earlier))
  }

  expect open(here(), 1, _ => {}).in_doubt == io.read("000001.log")

  append_in_new_run(no_ada)
  expect replayed() == [ada, bob, no_ada]
  expect open(here(), 1, _ => {}).in_doubt is none
}

test "a failed sync, and then a power cut, lose no earlier append" {
  var log = create(here(), 1)
  log.append(here(), [ada])
  if each(false, true) {
    log = open(here(), 1, _ => {})
  }

  before = io.read("000001.log")
  Disk.failing_syncs = 1
  expect log.append(here(), [bob]) fails io.Error { .. }
  expect io.read("000001.log") == before

  Disk.restart(each(0..32))
  expect replayed() == [ada]
}
