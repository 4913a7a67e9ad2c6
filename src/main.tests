// What the command's tests share. They're in tests/, with a file for each topic, and run the real
// main on a simulated machine.
import server/scenarios { CommandResult, run_command }
import ./tests/harms { Harm }

// --- Running commands.

// Runs a command that has to succeed on the store in db/, and returns what it prints.
pub fn db(command: Str, input: Str = "") -> Text {
  result = run_command("db {command}", input: input)
  expect (result.exit_code, result.stderr) == (0, "")
  result.stdout
}

pub fn with_store(scene: fn()) {
  scenarios.run(main, autostart: false, () => {
    _ = db("init")
    scene()
  })
}

pub fn failure(exit_code: Int, message: Str) -> CommandResult {
  CommandResult { exit_code, stderr: "loyalty: {message}\n" }
}

pub fn stopped_line(line: Int) -> Text { "loyalty: stopped after line {line}\n" }

// Runs a command that has to end this way, and leave every file as it was.
pub fn expect_no_change(command: Str, expected: CommandResult) {
  before = files_in("db")
  expect run_command("db {command}") == expected
  expect files_in("db") == before
}

// --- Input for `run`.

// Returns the input of a `run` that reads these cards in turn.
pub fn gets(first: Int, last: Int, count: Size) -> Text {
  List.filled_by(count, at => "get {first + at % (last - first + 1)}\n").join("")
}

// Returns puts to cards 10 to 99 in turn. By default they fill one group of a `run`.
pub fn puts(details: Str, count: Size = 10_000) -> Text {
  List.filled_by(count, at => "put {10 + at % 90} {details}\n").join("")
}

// Returns that many groups, of which the nth writes n to cards 1 and 2 and reads them back. Each
// has two blank lines, so its last request is on line 10,002 * n - 1.
pub fn numbered_groups(count: Size) -> Text {
  List
    .filled_by(count, at => {
      "put 1 {at + 1}\n".repeat(9_997) + "get 1\r\n\nput 2 {at + 1}\nget 2\n \n"
    })
    .join("")
}

// Checks a run of two such groups against what's on the disk after a power cut, and returns how
// many groups it says are finished.
pub fn check_finished_groups(result: CommandResult) -> Int {
  finished = result.stdout.lines().size / 2
  expect result.stdout == ["", "1 1\n2 1\n", "1 1\n2 1\n1 2\n2 2\n"][finished]
  expect result.exit_code == if finished == 2 { 0 } else { 3 }
  if finished == 1 {
    expect result.stderr.ends_with("\n" + stopped_line(10_001))
  } else {
    expect not result.stderr.contains("stopped")
  }

  scenarios.power_loss()
  states = ["1 old\n2 old\n", "1 1\n2 1\n", "1 2\n2 2\n"]
  found = run_command("db run", input: "get 1\nget 2\n").stdout
  expect found == states[finished] or (finished < 2 and found == states[finished + 1])
  finished
}

// --- Looking at the store.

pub type Files = List<(Text, List<u8>)>

pub fn files_in(folder: Str) -> Files {
  scenarios.main_host()
    .edit_disk(
      disk => disk.files.filter_map(
        (path, contents) => ("{try path.strip_prefix("{folder}/")}", copy contents)
      )
    )
    .sorted()
}

pub fn file_names() -> List<Text> { files_in("db").map(((name, _)) => name) }

pub fn sorted_names() -> List<Text> { file_names().filter(name => name.ends_with(".sorted")) }

pub fn saved_manifest() -> manifest.Manifest {
  scenarios.main_host().run_function(() => manifest.load(io.Folder.open_to_edit("db")))
}

pub fn oldest_file_of(card: Card) -> Text {
  sorted_files.name(saved_manifest().layout.files_for(card).last() else panic("it has no file"))
}

// The first card of each range.
pub fn range_starts() -> List<Text> {
  table = db("ranges").cut_text("\n\n").0.lines()
  table[1..].map(row => "{(row.words().get(1) else panic("a row has its cards")).cut('-').0}")
}

pub fn reference_counts() -> List<Size> {
  saved_manifest().layout.ranges.map(range => Size(range.references.size))
}

// --- Stores to start from.

// Writes cards 1 to 8 to one file, and makes the last two busy.
pub fn start_promotion() {
  for card in 1..=8 { _ = db("put {card} old") }
  _ = db("flush")
  _ = db("run", input: "get 7\nget 8\n".repeat(6))
}

// Forgets the traffic, and then asks for only these two cards. So every cut between them divides
// the traffic evenly.
pub fn sample_only(low: Card, high: Card) {
  scenarios.remove_file("db/traffic")
  _ = db("run", input: "get {low}\nget {high}\n")
}

// Writes a file in which each of these cards has a block of its own.
pub fn write_blocks(written: [Card]) {
  for card in written { _ = db("put {card} {"x".repeat(5_000)}") }
  _ = db("flush")
}

// Gives cards 0-1, 2-3 and 4-5 a range each, with as many files as a range has before it's merged.
pub fn fill_three_ranges() {
  for cut in [Card(2), 4] {
    sample_only(cut - 1, cut)
    _ = db("split {cut}")
  }

  input = List.filled_by(6, card => "put {card} old\n").join("")
  for _ in 0..8 { _ = db("--flush-bytes 1 run", input: input) }
}

// Leaves three ranges that have had a ninth file put in each by this command, and an empty log.
pub fn crowd_three_ranges(command: Str = "snapshot monday") {
  fill_three_ranges()
  _ = db("snapshot friday")
  _ = db("run", input: "put 0 new\nput 2 new\nput 4 new\n")
  _ = db(command)
  expect reference_counts() == [9, 9, 9]
}

// Leaves a snapshot with a file of its own, two ranges, and a write in the log for each.
pub fn move_on_from_friday() {
  for command in [
    "put 1 Ada", "put 5 Di", "snapshot friday", "put 1 Al", "merge", "split 1", "put 2 Bo",
    "put 6 Ed",
  ] {
    _ = db(command)
  }
}

pub const snapshot_reads: List<Text> = ["db scan", "db scan --at friday", "db scan --at monday"]

// --- Damage.

// Harms one of the store's files, and returns the warning that upkeep gives when it needs that.
pub fn inflict(harm: Harm, name: Str) -> Text {
  scenarios.main_host().run_function(() => harm.apply_to(io.Folder.open_to_edit("db"), name))
  "loyalty: upkeep was put off: " + match harm {
    :bad_block | :bad_index | :cut_short => "the store's file {name} is damaged\n"
    :missing => "\"db/{name}\": no such file or folder\n"
  }
}
