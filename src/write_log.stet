// The log has the writes that aren't in a sorted file yet, for all of the ranges. It's a series of
// batches, each after a header that gives its size.
import bytes { Bytes }
import io
import ./cards { Record }
import ./checksums { Damaged, Place }
import ./ranges { FileNumber }

const header_bytes = 8 + checksums.size

// This file has the size of the log when an append last finished, so that much is on the disk. It
// isn't synced itself, and a power cut may leave it out of date or unreadable.
const receipt_name = "receipt"

data Batch { records: List<Record> }
Batch is Bytes { is_saved = true }

// The last whole batch ends at `size`. A crash may have left part of another after it.
pub type WriteLog {
  number: FileNumber,
  pub readonly size: Size,
  in_doubt: List<u8>?,  // All of the batches, unless the receipt says that they're on the disk.
}

pub fn name(number: FileNumber) -> Text { "{number.zero_pad(6)}.log" }

pub fn create(folder: io.Folder, number: FileNumber) -> WriteLog {
  folder.save(name(number), [])
  WriteLog { number, size: 0, in_doubt: none }
}

// Passes each record to `replay`, oldest first.
pub fn open(folder: io.Folder, number: FileNumber, replay: fn(Record)) -> WriteLog {
  contents = folder.read(name(number))
  var size = 0
  while batch_at(contents, number, size) is some((encoded, end)) {
    batch = bytes.try_decode<Batch>(encoded) else fail Damaged { name: name(number) }
    for record in batch.records { replay(record) }
    size = end
  }

  durable = durable_size(folder, number)
  if size < durable { fail Damaged { name: name(number) } }

  // The receipt may be behind. But a crash can only tear the last batch, so a bad one with a whole
  // one after it is damage too.
  for offset in size + 1..contents.size {
    if batch_at(contents, number, offset) is not none { fail Damaged { name: name(number) } }
  }

  WriteLog { number, size, in_doubt: if size > durable { contents[..size] } else { none } }
}

// Returns how much of the log is known to be on the disk. Another log's receipt doesn't unseal.
fn durable_size(folder: io.Folder, number: FileNumber) -> u64 {
  sealed = folder.read(receipt_name) catch io.Error { reason: :missing, .. } { return 0 }
  checksums.unseal(sealed, Place { file: number })?.le64(0) else 0
}

// Returns the encoded batch and where it ends, if there's a whole one at this offset.
fn batch_at(contents: [u8], number: FileNumber, offset: Size) -> ([u8], Size)? {
  place = Place { file: number, offset }
  start = offset + header_bytes
  header = try checksums.unseal(try contents.slice(offset, start), place)
  end = start + try Size.of(try header.le64(0))
  (try checksums.unseal(try contents.slice(start, end), place), end)
}

// Adds all of the records or none, and returns once they would survive a power cut.
pub fn WriteLog.append(edit self, folder: io.Folder, take records: List<Record>) {
  // An earlier run may have left a batch unsynced, or lost it to a failed sync. It still reads back
  // then, but no later sync saves it, and a power cut would take this one with it.
  if @in_doubt is some(contents) { folder.save(name(@number), contents) }

  var appender = folder.open_appender(name(@number))
  appender.cut_to(@size)
  add_batch(edit appender, @number, Batch { records })

  // With an empty batch after them, damage to the records can't be taken for a torn write.
  add_batch(edit appender, @number, Batch { records: [] })
  (@size, @in_doubt) = (appender.size, none)
  @write_receipt(folder)
}

// It's written in place, which is much quicker than a save.
fn WriteLog.write_receipt(self, folder: io.Folder) {
  receipt = checksums.seal(u64(@size).le_bytes(), Place { file: @number })
  var file = folder.open_to_write(receipt_name, durable: false)
  file.write_at(0, receipt)
  file.resize(receipt.size)
}

fn add_batch(edit appender: io.Appender, number: FileNumber, batch: Batch) {
  place = Place { file: number, offset: appender.size }
  body = checksums.seal(bytes.encode(batch), place)
  appender.add(checksums.seal(u64(body.size).le_bytes(), place) + body)
  appender.sync()
}
