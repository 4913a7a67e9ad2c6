import system { FakeDisk }

with Fs, Disk, FileInfo, FileControl = FakeDisk.new()

fn here() -> io.Folder { io.Folder.open_to_edit(".") }

fn write_all(records: [Record], block_bytes: Size) -> Span? {
  var left = records.reversed()
  write(here(), 1, block_bytes, () => left.pop())
}

fn read_all(number: FileNumber, clip: Span) -> List<Record> {
  file = open(here(), number)
  (first, end) = file.blocks_in(clip)
  var records = List<Record>()
  for at in first..end { records.append(file.read_block(here(), at, clip)) }
  records
}

fn members(count: Size) -> List<Record> {
  List.filled_by(count, at => Record { card: Card(at * 10), details: "member" })
}

test "a clip shows exactly the records within it" (given: List<Record>, clip: Span, size: u8) {
  var records = given.sorted_by(record => record.card)
  records.dedup_by(record => record.card)
  span = write_all(records, size) else return expect_no_file(records)

  expect span == Span { first: records[0].card, last: records[records.size - 1].card }
  expect read_all(1, clip) == records.filter(record => clip.first <= record.card <= clip.last)
  file = open(here(), 1)
  for record in records { expect file.get(here(), record.card) == record }
}

fn expect_no_file(records: [Record]) { expect records.is_empty() and Fs.files.is_empty() }

test "a card between records, between blocks or past the end isn't found" {
  _ = write_all(members(6), 32)
  expect open(here(), 1).get(here(), each(5, 15, 51, cards.last_card)) is none
}

test "a change to any byte, or a cut at any byte, is reported" {
  _ = write_all(members(6), 32)
  whole = io.read("000001.sorted")
  for at in 0..whole.size {
    var changed = copy whole
    changed[at] ^= 1
    for contents in [changed, copy whole[..at]] {
      io.save("000001.sorted", contents)
      expect read_all(1, cards.all_cards) fails :damaged(1)
    }
  }
}

test "a file under another's name is reported" {
  _ = write_all(members(6), 32)
  io.rename("000001.sorted", "000002.sorted")
  expect read_all(2, cards.all_cards) fails :damaged(2)
}

test "a file without a handle still reads, and is reported if it goes missing" {
  _ = write_all(members(6), 32)
  open_at_start = Disk.open_count()
  var file = open(here(), 1)
  file.drop_handle()
  for record in members(6) { expect file.get(here(), record.card) == record }
  expect Disk.open_count() == open_at_start

  io.remove("000001.sorted")
  expect file.get(here(), 0) fails BadFile(:missing(_))
}

test "the estimates of two halves add up, and follow the records" {
  _ = write_all(members(1000), 256)
  file = open(here(), 1)
  whole = file.estimate_bytes(cards.all_cards)
  file_size = io.read("000001.sorted").size
  expect 9 * file_size / 10 < whole < file_size

  for cut in 1..10_000 by 37 {
    low = file.estimate_bytes(Span { first: 0, last: Card(cut - 1) })
    high = file.estimate_bytes(Span { first: Card(cut), last: cards.last_card })
    expect low + high == whole
    expect (low - whole * cut / 10_000).abs() < whole / 100
  }
}
