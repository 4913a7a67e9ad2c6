import system { FakeDisk }

with Fs, Disk, FileInfo, FileControl = FakeDisk.new()

const ada = Record { card: 1, details: "Ada" }
const bob = Record { card: 2, details: "Bob" }
const no_ada = Record { card: 1, details: none }

fn replayed() -> List<Record> {
  var records = List<Record>()
  _ = open(".", 1, record => records.push(record))
  records
}

// Appends twice, and returns where the second append's records start and end.
fn write_two() -> (Size, Size) {
  var log = create(".", 1)
  log.append([ada])
  start = log.size
  log.append([bob, no_ada])
  (_, end) = batch_at(io.read("000001.log"), 1, start) else panic("the batch is whole")
  (start, end)
}

test "batches are replayed in order" (batches: List<List<Record>>) {
  var log = create(".", 1)
  for batch in batches { log.append(batch) }
  expect replayed() == batches.flat_map(batch => copy batch)
}

test "a torn batch is dropped whole, and the next one takes its place" {
  (start, end) = write_two()
  whole = io.read("000001.log")[..end]
  for cut in start..end {
    for tail in [List<u8>(), List.filled(whole.size - cut, u8(0))] {
      io.save("000001.log", whole[..cut] + tail)
      expect replayed() == [ada]

      var log = open(".", 1, _ => {})
      log.append([bob])
      expect replayed() == [ada, bob]
    }
  }
}

test "a change to any byte up to the last record is reported" {
  (_, end) = write_two()
  if each(false, true) { Disk.restart(0) }  // This loses all that wasn't synced.

  whole = io.read("000001.log")
  for at in 0..end {
    var changed = copy whole
    changed[at] ^= 1
    io.save("000001.log", changed)
    expect replayed() fails Damaged { name: "000001.log" }
  }
}
