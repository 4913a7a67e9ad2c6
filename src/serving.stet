// Carries out a command's puts, gets and deletes, and the store's upkeep after them.
import io
import ./cards { Record }
import ./failures
import ./request_lines { each_request }
import ./sorted_files { BadFile }
import ./store { Request, Settings, Store }

// `run` syncs the log, and does the store's upkeep, after each group of this many requests.
const group_size = 10_000

// Returns a record if the request is a `get`.
pub fn serve_one(path: Path, settings: Settings, request: Request) -> List<Record> {
  var store = Store.open(path, :change, settings)
  answers = store.serve([request])
  store.do_upkeep() catch e { warn_of_upkeep("{e}") }
  answers
}

// The `run` command, which reads standard input if there's no file. Returns its exit code.
//
// The store isn't held while the input is read or the answers are printed, so the other end of a
// pipe may use it too.
pub fn run(path: Path, settings: Settings, file: Path?) -> u8 {
  (store, input) = Store.open_after(path, settings, () => read_checked_input(file))
  var progress = Progress {}
  progress.serve_lines(store, input) catch e {
    io.write_stdout(progress.answers) catch lost { _ = failures.reporting(() => fail lost) }
    exit_code = failures.reporting(() => fail e)
    line = progress.last_line else return exit_code
    return failures.report(exit_code, "stopped after line {line}")
  }

  io.write_stdout(progress.answers)
  0
}

// A bad line is found before anything changes.
fn read_checked_input(file: Path?) -> List<u8> {
  input = io.reader_or_stdin(file).read_all()
  each_request(input, (_, _) => {})
  input
}

// How far a run has got.
data Progress {
  answers: Text = "",       // There's a line for each `get` in the finished groups.
  last_line: Size? = none,  // The line of their last request.
  has_met_bad_file: Bool = false,
}

fn Progress.serve_lines(edit self, take store: Store, input: [u8]) {
  var group = List<Request>(), group_end: Size? = none
  each_request(input, (line, request) => {
    if group.size == group_size {
      @add_group(store.serve(group), group_end)
      store.do_upkeep() catch BadFile(file) { @warn_once(file) }
      group.clear()
    }

    group.push(request)
    group_end = line
  })

  @add_group(store.serve(group), group_end)
  store.do_upkeep() catch e {
    if e is BadFile(file) { @warn_once(file) } else { warn_of_upkeep("{e}") }
  }
}

fn Progress.add_group(edit self, answers: [Record], last_line: Size?) {
  for answer in answers {
    @answers.add("{answer.card}")
    if answer.details is some(details) { @answers.add(" {details}") }
    @answers.add("\n")
  }

  @last_line = last_line
}

// The later requests may have no need of a bad file, so it doesn't stop them.
fn Progress.warn_once(edit self, file: BadFile) {
  if not @has_met_bad_file { warn_of_upkeep("{file}") }
  @has_met_bad_file = true
}

// Once the requests are done, no failure of upkeep may make them look as if they failed. A later
// command tries again.
fn warn_of_upkeep(cause: Str) { io.print_error("loyalty: upkeep was put off: {cause}") }
