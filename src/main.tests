// These tests run the real main on a simulated machine.
import file_details
import shlex
import sim
import server/scenarios { CommandResult, read_file_bytes, run_command, write_file }
import ./tests/harms { Harm }

// Runs a command that has to succeed on the store in db/, and returns what it prints.
pub fn db(command: Str, input: Str = "") -> Text {
  result = run_command("db {command}", input: input)
  expect (result.exit_code, result.stderr) == (0, "")
  result.stdout
}

pub fn with_store(scene: fn()) {
  scenarios.run(main, autostart: false, () => {
    _ = db("init")
    scene()
  })
}

pub fn failure(exit_code: Int, message: Str) -> CommandResult {
  CommandResult { exit_code, stderr: "loyalty: {message}\n" }
}

pub fn stopped_line(line: Int) -> Text { "loyalty: stopped after line {line}\n" }

type Files = List<(Text, List<u8>)>

fn files_in(folder: Str) -> Files {
  scenarios.main_host()
    .edit_disk(
      disk => disk.files.filter_map(
        (path, contents) => ("{try path.strip_prefix("{folder}/")}", copy contents)
      )
    )
    .sorted()
}

pub fn file_names() -> List<Text> { files_in("db").map(((name, _)) => name) }

// Runs a command that has to end this way, and leave every file as it was.
pub fn expect_no_change(command: Str, expected: CommandResult) {
  before = files_in("db")
  expect run_command("db {command}") == expected
  expect files_in("db") == before
}

pub fn sorted_names() -> List<Text> { file_names().filter(name => name.ends_with(".sorted")) }

test "a record is written, replaced and deleted" with scenarios {
  with_store(() => {
    expect db("put 9999999999999999999 Ada") == ""
    expect db("get 9999999999999999999") == "Ada\n"
    _ = db("put 9999999999999999999 'Ada, 5 points'")
    expect db("get 9999999999999999999") == "Ada, 5 points\n"
    _ = db("delete 9999999999999999999")
    expect run_command("db get 9999999999999999999")
      == failure(1, "card 9999999999999999999 has no record")
  })
}

test "what isn't a card or one line of details is refused" with scenarios {
  with_store(() => {
    for bad in ["get 10000000000000000000", "get -1", "get x", "put 1 ''", "put 1 'a\nb'"] {
      expect run_command("db {bad}").exit_code == 2
    }
  })
}

// Returns the argument that the program gets for these bytes.
fn argument(typed: [u8]) -> Text { shlex.join([system.decode_file_name(typed)]) }

test "details that aren't UTF-8 are refused, and not stored as something else" with scenarios {
  with_store(() => {
    _ = db("put 1 José")
    latin_1 = concat(["Jos", [u8(0xe9)]])
    expect run_command("db put 1 {argument(latin_1)}").exit_code == 2
    expect db("get 1") == "José\n"
  })
}

test "put and run both store exactly the bytes that they're given, or refuse them" (
  text: Text,
  odd: u8,
) with scenarios {
  // An argument can't have a NUL. U+10FEE9 is one of the characters that stand for a bad byte.
  typed = concat([each("a", "\u{10fee9}"), text, [odd], "z"]).filter(byte => byte != 0)
  is_one_line = typed.utf8() is not none and not typed.has('\n') and not typed.has('\r')
  with_store(() => {
    expect run_command("db put 1 {argument(typed)}").exit_code == if is_one_line { 0 } else { 2 }
    if not typed.has('\n') { _ = run_command("db run", input: concat(["put 2 ", typed])) }
    expect db("scan").bytes
      == if is_one_line { concat(["1 ", typed, "\n2 ", typed, "\n"]) } else { [] }
  })
}

test "only init makes a store, and never over other files" with scenarios {
  with_store(() => {
    expect run_command("other put 1 Ada") == failure(3, "there's no store in other")
    expect run_command("db init") == failure(1, "a new store needs an empty folder")
    write_file("orphan/000001.log", "writes whose manifest was lost")
    expect run_command("orphan init") == failure(1, "a new store needs an empty folder")
  })
}

test "a newer file or the log hides what an older file has" with scenarios {
  with_store(() => {
    for command in ["put 1 Ada", "put 2 Bob", "put 3 Cy", "flush", "put 1 Di", "delete 2"] {
      _ = db(command)
    }

    if each(false, true) { _ = db("flush") }
    expect (db("get 1"), db("get 3")) == ("Di\n", "Cy\n")
    expect run_command("db get 2").exit_code == 1
  })
}

test "a scan lists the files' records and the log's in card order" with scenarios {
  with_store(() => {
    for command in ["put 30 Cy", "put 1 Ada", "put 4 Di", "flush", "put 2 Bob", "delete 4"] {
      _ = db(command)
    }

    expect db("scan") == "1 Ada\n2 Bob\n30 Cy\n"
    expect db("scan --from 2 --to 29") == "2 Bob\n"
    expect run_command("db scan --from 2 --to 1").exit_code == 2
  })
}

test "run answers each get as of its own line" with scenarios {
  with_store(() => {
    expect db("run", input: "get 1\nput 1 Ada L\nget 1\ndelete 1\nget 1\n") == "1\n1 Ada L\n1\n"
    write_file("requests", "put 2 Bob\nget 2")
    expect db("run requests") == "2 Bob\n"
    expect db("run") == ""
  })
}

test "run changes nothing if a line is bad" with scenarios {
  with_store(() => {
    expect run_command("db run", input: "put 1 Ada\nput x Bob\n")
      == failure(2, "line 2 isn't put CARD DETAILS, get CARD or delete CARD")
    expect db("scan") == ""
  })
}

// Puts and gets take turns, so a group's first line reads what the line before it wrote.
test "run answers every get in order, however its lines fall into groups" with scenarios {
  line_count = each(9_999, 10_000, 10_001, 20_001)
  var input = "", answers = "", records = ""
  for line in 0..line_count {
    if line % 2 == 1 {
      input.add("put {line} v{line}\n")
      records.add("{line} v{line}\n")
    } else if line == 0 {
      input.add("get 0\n")
      answers.add("0\n")
    } else {
      input.add("get {line - 1}\n")
      answers.add("{line - 1} v{line - 1}\n")
    }
  }

  with_store(() => {
    expect db("run", input: input) == answers
    expect db("scan") == records
  })
}

test "run changes nothing if a line after its first group is bad" with scenarios {
  with_store(() => {
    before = (file_names(), db("ranges"))
    expect run_command("db run", input: "put 1 Ada\n".repeat(20_001) + "put x Bob\n")
      == failure(2, "line 20002 isn't put CARD DETAILS, get CARD or delete CARD")
    expect db("scan") == ""
    expect (file_names(), db("ranges")) == before
  })
}

test "a flush on a full disk uses the room that a killed merge left behind" with scenarios {
  with_store(() => {
    write_blocks([1, 2])
    old_file = read_file_bytes("db/000002.sorted") else panic("the flush wrote it")
    for command in ["delete 1", "merge", "put 3 Cy"] { _ = db(command) }

    // The merge saved its manifest, and was killed before it removed this.
    write_file("db/000002.sorted", old_file)
    scenarios.main_host().edit_disk((edit disk) => disk.free_bytes = 0)
    expect db("flush") == ""
  })
}

// The first version wrote this store. It has a shared file, a deletion in a file, and a log.
const first_version = embed "golden/"

test "a store that the first version wrote still reads" with scenarios {
  with_store(() => {
    for (name, contents) in first_version { write_file("db/{name}", contents) }
    expect range_starts() == ["0", "5"]
    for command in ["ranges", "join 1", "merge"] {
      _ = db(command)
      expect db("scan") == "1 old\n3 new\n4 old\n5 old\n6 old\n8 newer\n"
    }
  })
}

// Writes cards 1 to 8 to one file, and makes the last two busy.
pub fn start_promotion() {
  for card in 1..=8 { _ = db("put {card} old") }
  _ = db("flush")
  _ = db("run", input: "get 7\nget 8\n".repeat(6))
}

// Forgets the traffic, and then asks for only these two cards. So every cut between them divides
// the traffic evenly.
pub fn sample_only(low: Card, high: Card) {
  scenarios.remove_file("db/traffic")
  _ = db("run", input: "get {low}\nget {high}\n")
}

// Writes a file in which each of these cards has a block of its own.
pub fn write_blocks(members: [Card]) {
  for card in members { _ = db("put {card} {"x".repeat(5_000)}") }
  _ = db("flush")
}

// Returns the input of a `run` that reads these cards in turn.
pub fn gets(first: Int, last: Int, count: Size) -> Text {
  List.filled_by(count, at => "get {first + at % (last - first + 1)}\n").join("")
}

// The first card of each range.
pub fn range_starts() -> List<Text> {
  table = db("ranges").cut_text("\n\n").0.lines()
  table[1..].map(row => "{(row.words().get(1) else panic("a row has its cards")).cut('-').0}")
}

// Returns puts to cards 10 to 99 in turn. By default they fill one group of a `run`.
pub fn puts(details: Str, count: Size = 10_000) -> Text {
  List.filled_by(count, at => "put {10 + at % 90} {details}\n").join("")
}

pub fn saved_manifest() -> manifest.Manifest {
  scenarios.main_host().run_function(() => manifest.load(io.Folder.open_to_edit("db")))
}

// Gives cards 0-1, 2-3 and 4-5 a range each, with as many files as a range has before it's merged.
pub fn fill_three_ranges() {
  for cut in [Card(2), 4] {
    sample_only(cut - 1, cut)
    _ = db("split {cut}")
  }

  input = List.filled_by(6, card => "put {card} old\n").join("")
  for _ in 0..8 { _ = db("--flush-bytes 1 run", input: input) }
}

pub fn oldest_file_of(card: Card) -> Text {
  sorted_files.name(saved_manifest().layout.files_for(card).last() else panic("it has no file"))
}

// Harms one of the store's files, and returns the warning that upkeep gives when it needs that.
pub fn inflict(harm: Harm, name: Str) -> Text {
  scenarios.main_host().run_function(() => harm.apply_to(io.Folder.open_to_edit("db"), name))
  "loyalty: upkeep was put off: " + match harm {
    :bad_block | :bad_index | :cut_short => "the store's file {name} is damaged\n"
    :missing => "\"db/{name}\": no such file or folder\n"
  }
}

// Returns that many groups, of which the nth writes n to cards 1 and 2 and reads them back. Each
// has two blank lines, so its last request is on line 10,002 * n - 1.
pub fn numbered_groups(count: Size) -> Text {
  List
    .filled_by(count, at => {
      "put 1 {at + 1}\n".repeat(9_997) + "get 1\r\n\nput 2 {at + 1}\nget 2\n \n"
    })
    .join("")
}

// Checks a run of two such groups against what's on the disk after a power cut, and returns how
// many groups it says are finished.
pub fn check_finished_groups(result: CommandResult) -> Int {
  finished = result.stdout.lines().size / 2
  expect result.stdout == ["", "1 1\n2 1\n", "1 1\n2 1\n1 2\n2 2\n"][finished]
  expect result.exit_code == if finished == 2 { 0 } else { 3 }
  if finished == 1 {
    expect result.stderr.ends_with("\n" + stopped_line(10_001))
  } else {
    expect not result.stderr.contains("stopped")
  }

  scenarios.power_loss()
  states = ["1 old\n2 old\n", "1 1\n2 1\n", "1 2\n2 2\n"]
  found = run_command("db run", input: "get 1\nget 2\n").stdout
  expect found == states[finished] or (finished < 2 and found == states[finished + 1])
  finished
}

test "a store that the first version wrote has no snapshots, and can take one" with scenarios {
  with_store(() => {
    for (name, contents) in first_version { write_file("db/{name}", contents) }
    expect db("snapshots") == ""
    for command in ["snapshot a", "put 2 Bob", "delete 8", "merge", "restore a"] { _ = db(command) }
    expect db("scan") == "1 old\n3 new\n4 old\n5 old\n6 old\n8 newer\n"
  })
}

// Leaves a snapshot with a file of its own, two ranges, and a write in the log for each.
pub fn move_on_from_friday() {
  for command in [
    "put 1 Ada", "put 5 Di", "snapshot friday", "put 1 Al", "merge", "split 1", "put 2 Bo",
    "put 6 Ed",
  ] {
    _ = db(command)
  }
}

pub const snapshot_reads: List<Text> = ["db scan", "db scan --at friday", "db scan --at monday"]

test "a file that a killed drop left goes at the next cleanup" with scenarios {
  with_store(() => {
    move_on_from_friday()
    left = read_file_bytes("db/000002.sorted") else panic("the snapshot holds it")
    for command in ["snapshot monday", "drop friday"] { _ = db(command) }
    write_file("db/000002.sorted", left)

    expect_no_change("drop friday", failure(1, "there's no snapshot friday"))
    _ = db(each("flush", "merge", "snapshot sunday", "restore monday", "drop monday"))
    expect not sorted_names().has("000002.sorted")
  })
}

pub fn reference_counts() -> List<Size> {
  saved_manifest().layout.ranges.map(range => Size(range.references.size))
}

// Leaves three ranges that have had a ninth file put in each by this command, and an empty log.
pub fn crowd_three_ranges(command: Str = "snapshot monday") {
  fill_three_ranges()
  _ = db("snapshot friday")
  _ = db("run", input: "put 0 new\nput 2 new\nput 4 new\n")
  _ = db(command)
  expect reference_counts() == [9, 9, 9]
}

fn write_files(folder: Str, files: Files) {
  for (name, contents) in files { write_file("{folder}/{name}", contents) }
}

// The ways to put the store in other/ in place of the one at live.
table Swap | other_after: Str {
  move     | "live"
  relink   | "other"
}

fn Swap.prepare(self, own: Files, other: Files) {
  scenarios.main_host().run_function(() => {
    for name in ["own", "other", "live"] { io.remove_tree("./{name}") }
  })

  write_files(if self is :move { "live" } else { "own" }, own)
  write_files("other", other)
  if self is :relink {
    scenarios.main_host().run_function(() => file_details.make_symlink("own", "live"))
  }
}

fn Swap.make(self) {
  scenarios.main_host().run_function(() => match self {
    :move => {
      io.rename("live", "own")
      io.rename("other", "live")
    }
    :relink => {
      io.remove("live")
      file_details.make_symlink("other", "live")
    }
  })
}

test "whenever another store takes its place, a command finishes on its own" with scenarios {
  set_time_limit(120s)
  swap = each(Swap.all)
  command = each(
    "--flush-bytes 1 put 1 Bob",
    "get 1",
    "delete 1",
    "run",
    "run requests",
    "scan",
    "ranges",
    "split 1",
    "join 1",
    "balance",
    "flush",
    "merge",
    "snapshot monday",
    "snapshots",
    "get 1 --at friday",
    "scan --at friday",
    "restore friday",
    "drop friday",
  )

  with_store(() => {
    input = "get 1\nput 5 Cy\nget 5\n"
    write_file("requests", input)
    move_on_from_friday()
    own = files_in("db")
    expected = (run_command("db {command}", input: input), files_in("db"))

    // Its files have names that the first store uses too, for other records.
    for step in ["init", "put 1 Zebedee", "snapshot friday", "put 5 Yo", "merge"] {
      expect run_command("backup {step}").exit_code == 0
    }

    // The first operation opens the store, so until then the command has none.
    var operation = 2
    loop {
      swap.prepare(own, files_in("backup"))
      (result, swapped) = sim.pause_at_file_operation(
        operation,
        1m,
        () => run_command("live {command}", input: input),
        _ => swap.make(),
      )
      if swapped is none { break }

      expect files_in(swap.other_after) == files_in("backup")
      expect (result, files_in("own")) == expected
      operation += 1
    }

    expect operation > 2
  })
}

test "files and folders that are named by a date are left in the store's folder" with scenarios {
  with_store(() => {
    write_file(
      "db/20270108.log",
      "put 2 Bob, 25 points\ndelete 1\nput 3 Cy, 0 points\nget 1\nget 2\n",
    )
    write_file("db/270109.sorted", "get 1\nget 2\nget 3\n")
    write_file("db/202701.log/checks.txt", "get 3\nget 4\n")
    _ = db("run", input: "put 1 Ann, 10 points\nput 2 Bob, 20 points\n")
    _ = db("snapshot night")
    expect db("--flush-bytes 1 run db/20270108.log") == "1\n2 Bob, 25 points\n"
    _ = db("merge")
    expect db("restore night --to 1") == "restored 0-1 from night\n"
    expect db("run db/270109.sorted") == "1 Ann, 10 points\n2 Bob, 25 points\n3 Cy, 0 points\n"
    expect db("run db/202701.log/checks.txt") == "3 Cy, 0 points\n4\n"
  })
}

test "a bad line is reported before a missing store, and blank lines are counted" with scenarios {
  with_store(() => {
    expect run_command("shop run", input: "put 1000 Ann, 10 points\n\nget 1000 5000\n")
      == failure(2, "line 3 isn't put CARD DETAILS, get CARD or delete CARD")
  })
}

test "run needs no store until it has read and checked its input" with scenarios {
  with_store(() => {
    expect run_command("new run", input: "put x\n").exit_code == 2
    early = scenarios.start_command("new run")
    expect early.wait_for_exit(1s) is none
    expect run_command("new init").exit_code == 0
    early.type_text("put 1 Ada\n")
    early.close_input()
    expect early.wait_for_exit(1s) == 0
    expect run_command("new get 1").stdout == "Ada\n"
  })
}
