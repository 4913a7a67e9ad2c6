// The storage engine. A store is a folder with a manifest, a log and sorted files.
import file_trees
import io
import sorted { SortedMap }
import ./cards { Card, Details, Record }
import ./manifest { Manifest }
import ./write_log { WriteLog }

pub type FolderProblem = no_store | not_empty

pub type Request = put(Card, Details) | delete(Card) | get(Card)

// A store that's open to inspect lets others inspect it too, and mustn't be changed.
pub type Access = inspect | change

// After a call fails, drop the store and open it again, since the disk may be ahead of it.
pub type Store {
  folder: Path,
  lock: io.Lock,
  manifest: Manifest,
  log: WriteLog,
  pending: SortedMap<Card, Record>,  // The newest record in the log for each card.
}

pub fn create(folder: Path) {
  io.make_folders(folder)
  _lock = io.lock("{folder}/")
  first = Manifest()
  for entry in io.list(folder) {
    is_from_killed_create = file_trees.is_unfinished(entry.name)
      or (entry.name == write_log.name(first.log) and entry.stat.size == 0)
    if not is_from_killed_create { fail FolderProblem.not_empty }
  }

  _ = write_log.create(folder, first.log)
  manifest.save(folder, first)
}

// Waits for any other run that's changing the store.
pub fn open(folder: Path, access: Access) -> Store {
  (lock, current) = {
    (io.lock("{folder}/", shared: access is :inspect), manifest.load(folder))
  } catch io.Error { reason: :missing, .. } {
    fail FolderProblem.no_store
  }

  // An earlier run may have been killed before its manifest was durable. Nothing may be built on
  // one that a power cut could take back.
  if access is :change { io.sync(folder) }

  var pending = SortedMap.new<Card, Record>()
  log = write_log.open(folder, current.log, record => { _ = pending.put(record.card, record) })
  Store { folder, lock, manifest: current, log, pending }
}

// Carries out the requests in order, and returns a record for each `get`. When it returns, all of
// the writes are durable. If it fails, either all of them were made or none.
pub fn Store.serve(edit self, requests: [Request]) -> List<Record> {
  var answers = List<Record>(), writes = List<Record>()
  for request in requests {
    match request {
      :put(card, details) => @write(Record { card, details }, edit writes)
      :delete(card) => @write(Record { card, details: none }, edit writes)
      :get(card) => answers.push(@newest_record(card))
    }
  }

  if not writes.is_empty() { @log.append(writes) }
  answers
}

fn Store.write(edit self, record: Record, edit writes: List<Record>) {
  _ = @pending.put(record.card, record)
  writes.push(record)
}

fn Store.newest_record(self, card: Card) -> Record {
  if @pending.get(card) is some(record) { return record }
  Record { card, details: none }
}
