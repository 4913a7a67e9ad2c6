import system { FakeDisk }

with Fs, Disk, FileInfo, FileControl = FakeDisk.new()

const ada = Record { card: 1, details: "Ada" }
const bob = Record { card: 2, details: "Bob" }
const no_ada = Record { card: 1, details: none }

fn replayed() -> List<Record> {
  var records = List<Record>()
  _ = open(".", 1, record => records.push(record))
  records
}

// Writes two batches, and returns where the first one ends.
fn write_two() -> Size {
  var log = create(".", 1)
  log.append([ada])
  first_end = log.size
  log.append([bob, no_ada])
  first_end
}

test "batches are replayed in order" (batches: List<List<Record>>) {
  var log = create(".", 1)
  for batch in batches { log.append(batch) }
  expect replayed() == batches.flat_map(batch => copy batch)
}

test "a torn batch is dropped whole, and the next one takes its place" {
  first_end = write_two()
  whole = io.read("000001.log")
  for cut in first_end..whole.size {
    for tail in [List<u8>(), List.filled(whole.size - cut, u8(0))] {
      io.save("000001.log", whole[..cut] + tail)
      expect replayed() == [ada]

      var log = open(".", 1, _ => {})
      log.append([bob])
      expect replayed() == [ada, bob]
    }
  }
}

test "a change to any byte before the last batch is reported" {
  first_end = write_two()
  whole = io.read("000001.log")
  for at in 0..first_end {
    var changed = copy whole
    changed[at] ^= 1
    io.save("000001.log", changed)
    expect replayed() fails Damaged { name: "000001.log" }
  }
}
