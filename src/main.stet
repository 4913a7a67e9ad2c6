// The command that drives the store.
import cli
import io
import system
import ./cards { Card, Details, Span, all_cards, last_card }
import ./cleanup
import ./failures { NoRecord, NotUtf8 }
import ./file_cache
import ./manifest { SnapshotName }
import ./overview { span_text }
import ./serving { serve_one }
import ./sorted_files
import ./store { Change, Settings, Store }
import ./traffic
import ./turns
import ./write_log

// A path may lead to another store at any moment. So a command opens one folder (see `dispatch`),
// and reaches every file but its input through that.
claim never uses files except [
  io.reader_or_stdin,
  io.Reader.read_all,
  io.make_folders,
  io.Folder.open_to_edit,
  io.Folder.open_to_read,
  turns.wait_and_lock,
  io.Folder.list,
  io.Folder.list_names,
  io.Folder.stat,
  io.Folder.read,
  io.Folder.save,
  io.Folder.save_with,
  io.Folder.remove,
  io.Folder.sync,
  io.Folder.open,
  io.Folder.open_to_write,
  io.Folder.open_appender,
  io.File.size,
  io.File.read_exact,
  io.File.write_at,
  io.File.resize,
  io.Appender.cut_to,
  io.Appender.add,
  io.Appender.sync,
]

// Nothing else changes a file or reads a record, so the claims on these functions cover every
// command.
claim never uses files except [
  files.read,
  io.make_folders,
  io.Folder.open_to_edit,
  turns.wait_and_lock,
  io.Folder.sync,
  manifest.save,
  sorted_files.write,
  write_log.create,
  write_log.WriteLog.append,
  traffic.save,
  cleanup.remove_unused,
]

claim never uses io.Folder.lock except [turns.wait_and_lock]
claim never uses manifest.save except [store.Store.create, store.Store.save_any_manifest]

claim never uses store.Store.save_any_manifest except [
  store.Store.save_reviving_nothing,
  store.Store.take_snapshot,
  store.Store.save_reviving_span,
  store.Store.drop_snapshot,
]

claim never uses store.Store.save_reviving_span except [store.Store.restore]
claim never uses sorted_files.open except [file_cache.FileCache.open]
claim never uses sorted_files.write except [store.Store.add_file]
claim never uses write_log.create except [store.Store.create, store.Store.empty_log]

claim never uses cleanup.remove_unused except [
  store.Store.empty_log,
  store.Store.merge_references,
  store.Store.save_reviving_span,
  store.Store.drop_snapshot,
]

claim never uses sorted_files.SortedFile.read_block except [
  store.Store.serve,
  store.Store.scan,
  store.Store.merge_references,
  store.Store.restore,
  store.get_at,
  store.scan_at,
]

claim never uses sorted_files.SortedFile.decode_block except [sorted_files.SortedFile.read_block]

// Keeps loyalty records in a folder, divided into ranges of card numbers.
data Options {
  store: cli.File,
  flush_bytes: Size?,  // flush the log when it reaches this size, in place of 1 MiB
  command: Command,
}

type Command =
  | init  // make an empty store
  | put(card: Card, details: Details)  // write a card's record
  | get(card: Card, Get)  // print a card's record
  | delete(card: Card)  // delete a card's record
  | run(file: cli.File?)  // carry out a put, get or delete from each line
  | scan(Scan)  // list records in card order
  | ranges  // show the ranges, their sizes and the files that they share
  | split(card: Card)  // split the card's range, where its traffic divides most evenly
  | join(card: Card)  // join the card's range with the next one
  | balance  // split the busy ranges, and join the quiet ones
  | flush  // move the log's writes into sorted files
  | merge(card: Card?)  // give the card's range, or every range, a file of its own
  | snapshot(name: SnapshotName)  // keep every record as it is now
  | snapshots  // list the snapshots, and the room that dropping each would free
  | drop(name: SnapshotName)  // remove a snapshot
  | restore(name: SnapshotName, Restore)  // make cards read as they do in a snapshot

data Get {
  at: SnapshotName?,  // read from this snapshot
}

// A field's comment is its help, so this and Restore each word their own bounds. `span_between`
// checks them for both.
data Scan {
  at: SnapshotName?,     // read from this snapshot
  from: Card = 0,        // the first card to list
  to: Card = last_card,  // the last card to list
}

data Restore {
  from: Card = 0,        // the first card to restore
  to: Card = last_card,  // the last card to restore
}

Options is cli.Cli { store as "STORE", command as "COMMAND" }
Get is cli.Cli { at as "--at NAME" }
Scan is cli.Cli { at as "--at NAME" }

fn span_between(from: Card, to: Card) -> Span {
  claim if from <= to { succeeds and result.first == from and result.last == to } else { fails }

  if from > to { fail cli.invalid("loyalty", "--from is above --to") }
  Span { first: from, last: to }
}

// An argument arrives with any bytes that aren't UTF-8 escaped as private-use characters.
fn as_typed(argument: Details) -> Details {
  Details(system.raw_name_bytes(argument).into_text() else fail NotUtf8 {})
}

spec fn has_opened_no_folder() -> Bool {
  io.Folder.open_to_edit never returned _ and io.Folder.open_to_read never returned _
}

// Carries out the command, and returns its exit code.
fn dispatch(path: Path, settings: Settings, command: Command) -> u8 {
  claim before io.Folder.open_to_edit(_) { has_opened_no_folder() }
  claim before io.Folder.open_to_read(_) { has_opened_no_folder() }

  match command {
    :init => Store.create(path)
    :put(card, details) => _ = serve_one(path, settings, :put(card, as_typed(details)))
    :get(card, options) => get(path, settings, card, options)
    :delete(card) => _ = serve_one(path, settings, :delete(card))
    :run(file) => return serving.run(path, settings, file?.path())
    :scan(options) => io.with_stdout(print => {
      scan(path, options, (card, details) => print("{card} {details}\n"))
    })
    :ranges => io.write_stdout(overview.text(summaries(path)))
    :split(card) => print_change(edit_store(path, settings, (edit store) => store.split(card)))
    :join(card) => print_change(edit_store(path, settings, (edit store) => store.join(card)))
    :balance => {
      changes = edit_store(path, settings, (edit store) => store.balance())
      for change in changes { print_change(change) }
    }
    :flush => edit_store(path, settings, (edit store) => store.flush())
    :merge(card) => {
      span = card.map(only => Span { first: only, last: only }) else all_cards
      edit_store(path, settings, (edit store) => store.merge(span))
    }
    :snapshot(name) => edit_store(path, settings, (edit store) => store.take_snapshot(name))
    :snapshots => io.write_stdout(overview.snapshots_text(store.snapshot_summaries(path)))
    :drop(name) => edit_store(path, settings, (edit store) => store.drop_snapshot(name))
    :restore(name, options) => {
      span = span_between(options.from, options.to)
      print_change(edit_store(path, settings, (edit store) => store.restore(name, span)))
    }
  }

  0
}

fn get(path: Path, settings: Settings, card: Card, options: Get) {
  record = match options.at {
    some(name) => store.get_at(path, name, card, settings)
    none => serve_one(path, settings, :get(card))[0]
  }

  details = record.details else fail NoRecord { card }
  io.write_stdout("{details}\n")
}

fn scan<E>(path: Path, options: Scan, visit: fn(Card, Details) fails E) {
  span = span_between(options.from, options.to)
  match options.at {
    some(name) => store.scan_at(path, name, span, visit)
    none => Store.open(path, :inspect).scan(span, visit)
  }
}

fn summaries(path: Path) -> List<overview.RangeSummary> {
  var store = Store.open(path, :inspect)
  store.summaries()
}

// The store is let go before the result can be printed, so a slow reader holds nobody up.
fn edit_store<T, E>(path: Path, settings: Settings, work: fn(edit Store) -> T fails E) -> T {
  var store = Store.open(path, :change, settings)
  work(edit store)
}

fn print_change(change: Change) {
  io.write_stdout(match change {
    :split(low, high) => "split into {span_text(low)} and {span_text(high)}\n"
    :joined(low, high) => "joined {span_text(low)} and {span_text(high)}\n"
    :restored(span, name) => "restored {span_text(span)} from {name}\n"
  })
}

fn main() -> u8 {
  options = cli.read<Options>("loyalty") catch e { return cli.report(e) }
  var settings = Settings {}
  if options.flush_bytes is some(size) { settings.flush_bytes = size }

  failures.reporting(() => dispatch(options.store.path(), settings, options.command))
}
