// The command that drives the store.
import cli
import io
import system
import ./cards { Card, Details, Record, Span, all_cards, last_card }
import ./checksums { Damaged }
import ./overview { span_text }
import ./request_lines { BadLine, each_request }
import ./store { Change, FolderProblem, NameProblem, Refusal, Request, Settings, Store }
import ./manifest { SnapshotName }
import ./sorted_files { BadFile }
import ./write_log
import ./traffic
import ./cleanup
import ./file_cache
import ./turns

// A path may lead to another store at any moment. So a command opens one folder (see `run`), and
// reaches every file but its input through that.
claim never uses files except [
  io.reader_or_stdin,
  io.Reader.read_all,
  io.make_folders,
  io.Folder.open_to_edit,
  io.Folder.open_to_read,
  turns.wait_and_lock,
  io.Folder.list,
  io.Folder.list_names,
  io.Folder.stat,
  io.Folder.read,
  io.Folder.save,
  io.Folder.save_with,
  io.Folder.remove,
  io.Folder.sync,
  io.Folder.open,
  io.Folder.open_to_write,
  io.Folder.open_appender,
  io.File.size,
  io.File.read_exact,
  io.File.write_at,
  io.File.resize,
  io.Appender.cut_to,
  io.Appender.add,
  io.Appender.sync,
]

// Nothing else changes a file or reads a record, so the claims on these functions cover every
// command.
claim never uses files except [
  files.read,
  io.make_folders,
  io.Folder.open_to_edit,
  turns.wait_and_lock,
  io.Folder.sync,
  manifest.save,
  sorted_files.write,
  write_log.create,
  write_log.WriteLog.append,
  traffic.save,
  cleanup.remove_unused,
]

claim never uses io.Folder.lock except [turns.wait_and_lock]
claim never uses manifest.save except [store.Store.create, store.Store.save_any_manifest]

claim never uses store.Store.save_any_manifest except [
  store.Store.save_reviving_nothing,
  store.Store.take_snapshot,
  store.Store.save_reviving_span,
  store.Store.drop_snapshot,
]

claim never uses store.Store.save_reviving_span except [store.Store.restore]
claim never uses sorted_files.open except [file_cache.FileCache.open]
claim never uses sorted_files.write except [store.Store.add_file]
claim never uses write_log.create except [store.Store.create, store.Store.empty_log]

claim never uses cleanup.remove_unused except [
  store.Store.empty_log,
  store.Store.merge_references,
  store.Store.save_reviving_span,
  store.Store.drop_snapshot,
]

claim never uses sorted_files.SortedFile.read_block except [
  store.Store.serve,
  store.Store.scan,
  store.Store.merge_references,
  store.Store.restore,
  store.get_at,
  store.scan_at,
]

claim never uses sorted_files.SortedFile.decode_block except [sorted_files.SortedFile.read_block]

// `run` syncs the log, and does the store's upkeep, after each group of this many requests.
const group_size = 10_000

// Keeps loyalty records in a folder, divided into ranges of card numbers.
data Options {
  store: cli.File,
  flush_bytes: Size?,  // flush the log when it reaches this size, in place of 1 MiB
  command: Command,
}

type Command =
  | init  // make an empty store
  | put(card: Card, details: Details)  // write a card's record
  | get(card: Card, Get)  // print a card's record
  | delete(card: Card)  // delete a card's record
  | run(file: cli.File?)  // carry out a put, get or delete from each line
  | scan(Scan)  // list records in card order
  | ranges  // show the ranges, their sizes and the files that they share
  | split(card: Card)  // split the card's range, where its traffic divides most evenly
  | join(card: Card)  // join the card's range with the next one
  | balance  // split the busy ranges, and join the quiet ones
  | flush  // move the log's writes into sorted files
  | merge(card: Card?)  // give the card's range, or every range, a file of its own
  | snapshot(name: SnapshotName)  // keep every record as it is now
  | snapshots  // list the snapshots, and the room that dropping each would free
  | drop(name: SnapshotName)  // remove a snapshot
  | restore(name: SnapshotName, Restore)  // make cards read as they do in a snapshot

data Get {
  at: SnapshotName?,  // read from this snapshot
}

data Scan {
  at: SnapshotName?,     // read from this snapshot
  from: Card = 0,        // the first card to list
  to: Card = last_card,  // the last card to list
} where from <= to, "--from is above --to"

data Restore {
  from: Card = 0,        // the first card to restore
  to: Card = last_card,  // the last card to restore
} where from <= to, "--from is above --to"

Options is cli.Cli { store as "STORE", command as "COMMAND" }
Get is cli.Cli { at as "--at NAME" }
Scan is cli.Cli { at as "--at NAME" }

type NoRecord { card: Card }
type NotUtf8 {}

// An argument arrives with any bytes that aren't UTF-8 escaped as private-use characters.
fn as_typed(argument: Details) -> Details {
  Details(system.raw_name_bytes(argument).into_text() else fail NotUtf8 {})
}

spec fn has_opened_no_folder() -> Bool {
  io.Folder.open_to_edit never returned _ and io.Folder.open_to_read never returned _
}

// If a `run` fails after it has finished some groups, `stopped_after` is set to their last line.
fn run(path: Path, settings: Settings, command: Command, edit stopped_after: Size?) {
  claim before io.Folder.open_to_edit(_) { has_opened_no_folder() }
  claim before io.Folder.open_to_read(_) { has_opened_no_folder() }

  match command {
    :init => Store.create(path)
    :put(card, details) => _ = serve(path, settings, :put(card, as_typed(details)))
    :delete(card) => _ = serve(path, settings, :delete(card))
    :get(card, options) => {
      record = match options.at {
        some(name) => store.get_at(path, name, card, settings)
        none => serve(path, settings, :get(card))[0]
      }

      details = record.details else fail NoRecord { card }
      io.write_stdout("{details}\n")
    }
    :run(file) => {
      (store, input) = Store.open_after(path, settings, () => read_checked_input(file))
      var finished = FinishedGroups {}
      serve_lines(store, input, edit finished) catch e {
        stopped_after = finished.last_line
        io.write_stdout(finished.answers) catch lost { _ = report(3, lost.unquoted()) }
        fail e
      }

      io.write_stdout(finished.answers)
    }
    :scan(options) => io.with_stdout(print => {
      scan(path, options, (card, details) => print("{card} {details}\n"))
    })
    :ranges => io.write_stdout(overview.text(summaries(path)))
    :split(card) => reorganize(path, settings, (edit store) => [store.split(card)])
    :join(card) => reorganize(path, settings, (edit store) => [store.join(card)])
    :balance => reorganize(path, settings, (edit store) => store.balance())
    :flush => reorganize(path, settings, (edit store) => {
      store.flush()
      []
    })
    :merge(card) => reorganize(path, settings, (edit store) => {
      store.merge(card.map(only => Span { first: only, last: only }) else all_cards)
      []
    })
    :snapshot(name) => reorganize(path, settings, (edit store) => {
      store.take_snapshot(name)
      []
    })
    :snapshots => io.write_stdout(overview.snapshots_text(store.snapshot_summaries(path)))
    :drop(name) => reorganize(path, settings, (edit store) => {
      store.drop_snapshot(name)
      []
    })
    :restore(name, bounds) => reorganize(path, settings, (edit store) => {
      [store.restore(name, Span { first: bounds.from, last: bounds.to })]
    })
  }
}

// A bad line is found before anything changes.
fn read_checked_input(file: cli.File?) -> List<u8> {
  input = io.reader_or_stdin(file?.path()).read_all()
  each_request(input, (_, _) => {})
  input
}

fn scan<E>(path: Path, options: Scan, visit: fn(Card, Details) fails E) {
  span = Span { first: options.from, last: options.to }
  match options.at {
    some(name) => store.scan_at(path, name, span, visit)
    none => Store.open(path, :inspect).scan(span, visit)
  }
}

fn reorganize<E>(path: Path, settings: Settings, work: fn(edit Store) -> List<Change> fails E) {
  var store = Store.open(path, :change, settings)
  changes = work(edit store)
  _ = take store  // A slow reader mustn't hold the store up.
  for change in changes { io.write_stdout("{change_text(change)}\n") }
}

fn change_text(change: Change) -> Text {
  match change {
    :split(low, high) => "split into {span_text(low)} and {span_text(high)}"
    :joined(low, high) => "joined {span_text(low)} and {span_text(high)}"
    :restored(span, name) => "restored {span_text(span)} from {name}"
  }
}

fn summaries(path: Path) -> List<overview.RangeSummary> {
  var store = Store.open(path, :inspect)
  store.summaries()
}

fn serve(path: Path, settings: Settings, request: Request) -> List<Record> {
  var store = Store.open(path, :change, settings), upkeep = Upkeep {}
  answers = store.serve([request])
  upkeep.after_last_request(store)
  answers
}

// The upkeep that one command does.
data Upkeep { has_met_bad_file: Bool = false }

// The later requests may have no need of a bad file, so it doesn't stop them.
fn Upkeep.after_group(edit self, edit store: Store) {
  store.do_upkeep() catch BadFile(file) {
    if not @has_met_bad_file { warn_of_upkeep("{file}") }
    @has_met_bad_file = true
  }
}

// The requests are done, so this mustn't make them look as if they failed. A later run tries again.
fn Upkeep.after_last_request(edit self, take store: Store) {
  @after_group(edit store) catch e { warn_of_upkeep("{e}") }
}

fn warn_of_upkeep(cause: Str) { io.print_error("loyalty: upkeep was put off: {cause}") }

// The store isn't held while the input is read or the answers are printed, so the other end of a
// pipe may use it too.
fn serve_lines(take store: Store, input: [u8], edit finished: FinishedGroups) {
  var upkeep = Upkeep {}, group = List<Request>(), last_line: Size? = none
  each_request(input, (line, request) => {
    if group.size == group_size {
      finished.add(store.serve(group), last_line)
      upkeep.after_group(edit store)
      group.clear()
    }

    group.push(request)
    last_line = line
  })

  finished.add(store.serve(group), last_line)
  upkeep.after_last_request(store)
}

// There's a line in `answers` for each `get`.
data FinishedGroups { answers: Text = "", last_line: Size? = none }

fn FinishedGroups.add(edit self, answers: [Record], last_line: Size?) {
  for answer in answers {
    @answers.add("{answer.card}")
    if answer.details is some(details) { @answers.add(" {details}") }
    @answers.add("\n")
  }

  @last_line = last_line
}

fn report(exit_code: u8, message: Str) -> u8 {
  io.report(exit_code, "loyalty: {system.unquoted_line(message)}")
}

fn main() -> u8 {
  options = cli.read<Options>("loyalty") catch e { return cli.report(e) }
  var settings = Settings {}
  if options.flush_bytes is some(size) { settings.flush_bytes = size }

  var stopped_after: Size? = none
  run(options.store.path(), settings, options.command, edit stopped_after) catch e {
    exit_code = match e {
      NoRecord(missing) => report(1, "card {missing.card} has no record")
      Refusal(:too_many_ranges) => report(1, "a store can have at most {store.max_ranges} ranges")
      Refusal(:only_one_card) => report(1, "a range of one card can't be split")
      Refusal(:no_next_range) => report(1, "the last range has no next one to join")
      NameProblem(:in_use(name)) => report(1, "there's already a snapshot {name}")
      NameProblem(:unknown(name)) => report(1, "there's no snapshot {name}")
      FolderProblem(:not_empty) => report(1, "a new store needs an empty folder")
      NotUtf8(_) => report(2, "DETAILS must be UTF-8 text")
      BadLine(line) =>
        report(2, "line {line.number} isn't put CARD DETAILS, get CARD or delete CARD")
      FolderProblem(:no_store) => report(3, "there's no store in {options.store}")
      Damaged(file) => report(3, "{file}")
      BadFile(:missing(failure)) => report(3, failure.unquoted())
      BadFile(file) => report(3, "{file}")
      io.Error(failure) => report(3, failure.unquoted())
    }

    line = stopped_after else return exit_code
    return report(exit_code, "stopped after line {line}")
  }

  0
}
