// Damaged and missing files. ../store/upkeep.tests has two more tests, of the engine alone.
import server/scenarios { CommandResult, read_file_bytes, run_command, write_file }
import ../cards { Card }
import ../main {
  check_finished_groups, crowd_three_ranges, db, expect_no_change, failure, fill_three_ranges, gets,
  inflict, numbered_groups, oldest_file_of, puts, range_starts, saved_manifest, sorted_names,
  start_promotion, stopped_line, with_store, write_blocks,
}
import ../sorted_files
import ./harms { Harm }

fn damage(path: Str, at: Size) {
  var contents = read_file_bytes(path) else panic("{path} is missing")
  contents[at] ^= 1
  write_file(path, contents)
}

// Leaves an old record for card 1 in file 2, its last one in file 4, and a write in log 5.
fn overwrite_in_a_second_file() {
  for command in ["put 1 old", "flush", "put 1 new", "flush", "put 2 Bob"] { _ = db(command) }
}

const file_2_warning = "loyalty: upkeep was put off: the store's file 000002.sorted is damaged\n"

fn ruin_the_only_file() {
  input = "put 1 Ann\nput 7 Bob\nput 0900 Cy\nget 900\n"
  expect db("--flush-bytes 1 run", input: input) == "900 Cy\n"
  write_file("db/000002.sorted", "This is no longer a sorted file.\n")
}

// --- Reads and merges.

test "a damaged manifest is reported" with scenarios {
  with_store(() => {
    damage("db/manifest", 9)
    expect run_command("db get 1") == failure(3, "the store's file manifest is damaged")
  })
}

test "a damaged sample is reported, and the records are still served" with scenarios {
  with_store(() => {
    _ = db("put 1 Ada")
    damage("db/traffic", 5)
    warning = "loyalty: the store's file traffic is damaged, so sampling starts again\n"
    expect run_command("db get 1") == CommandResult { stdout: "Ada\n", stderr: warning }
    expect db("get 1") == "Ada\n"
  })
}

test "a damaged sorted file is reported" with scenarios {
  with_store(() => {
    _ = db("--flush-bytes 1 put 1 Ada")
    damage("db/000002.sorted", 9)
    expect run_command("db get 1") == failure(3, "the store's file 000002.sorted is damaged")
  })
}

test "a missing file is reported, and not taken for an empty one" with scenarios {
  with_store(() => {
    overwrite_in_a_second_file()
    path = each("db/000004.sorted", "db/000005.log")
    scenarios.remove_file(path)
    expect run_command("db {each("get 1", "scan", "ranges", "merge")}")
      == failure(3, "{path}: no such file or folder")
  })
}

test "a log whose end is lost is reported, and no deleted record comes back" with scenarios {
  with_store(() => {
    for command in ["put 1 Ada", "flush", "put 2 Bob", "delete 1"] { _ = db(command) }
    whole = read_file_bytes("db/000003.log") else panic("the log is missing")
    write_file("db/000003.log", whole[..whole.size - 30] + List.filled(each(0, 30), u8(0)))
    expect run_command("db {each("get 1", "scan", "put 3 Cy", "flush")}")
      == failure(3, "the store's file 000003.log is damaged")

    write_file("db/000003.log", whole)
    expect db("scan") == "2 Bob\n"
  })
}

test "damage to a newer file fails a read or a merge, and no older record stands in"
    with scenarios {
  with_store(() => {
    overwrite_in_a_second_file()
    damage("db/000004.sorted", 9)
    expect run_command("db {each("get 1", "scan", "merge")}")
      == failure(3, "the store's file 000004.sorted is damaged")

    // Nothing was thrown away, so a restored file brings the store back.
    damage("db/000004.sorted", 9)
    expect db("scan") == "1 new\n2 Bob\n"
  })
}

// --- Upkeep.

test "a damaged index doesn't fail a flush that has no need of it" with scenarios {
  with_store(() => {
    start_promotion()
    damage("db/000002.sorted", 60)
    _ = db("put 20 a")
    expect db("flush") == ""
  })
}

test "the log is still flushed while a damaged index stops the balancing" with scenarios {
  with_store(() => {
    start_promotion()
    damage("db/000002.sorted", 60)
    result = run_command("db --flush-bytes 1 run", input: "put 20 a\nput 21 b\n".repeat(5_000))
    expect result.stderr.contains("000002.sorted is damaged")
    expect read_file_bytes("db/000003.log") is none

    // The balance is still due.
    warning = "loyalty: upkeep was put off: the store's file 000002.sorted is damaged\n"
    expect run_command("db get 21") == CommandResult { stdout: "b\n", stderr: warning }
  })
}

test "requests are still sampled while a damaged index stops the balancing" with scenarios {
  with_store(() => {
    start_promotion()
    damage("db/000002.sorted", 60)
    before = read_file_bytes("db/traffic")
    expect run_command("db run", input: gets(20, 21, 10_000)).stderr.contains("is damaged")
    expect read_file_bytes("db/traffic") != before
  })
}

test "ranges are still balanced while a damaged block fails every flush" with scenarios {
  with_store(() => {
    fill_three_ranges()
    warning = inflict(:bad_block, oldest_file_of(4))
    expect run_command("db --flush-bytes 1 run", input: puts("x")).stderr == warning
    expect range_starts().size >= 5
  })
}

test "if a write's merge meets a harmed file, it warns once and merges the other ranges"
    with scenarios {
  with_store(() => {
    crowd_three_ranges()
    warning = inflict(each(Harm.all), oldest_file_of(0))
    expect run_command("db run", input: "put 2 Bob\n".repeat(each(1, 20_001)) + "get 2\n")
      == CommandResult { stdout: "2 Bob\n", stderr: warning }
    expect saved_manifest().layout.files_for(1).size == 8
    expect saved_manifest().layout.files_for(2).size == 1
    _ = db("put 1 Ada")
  })
}

// --- Runs.

test "a run goes on past a damaged file that only its upkeep needs" with scenarios {
  with_store(() => {
    ruin_the_only_file()
    expect run_command("db run", input: puts("x") + "put 7 Bob, 5 points\nget 7\n")
      == CommandResult { stdout: "7 Bob, 5 points\n", stderr: file_2_warning }
    expect run_command("db get 0007")
      == CommandResult { stdout: "Bob, 5 points\n", stderr: file_2_warning }
    expect run_command("db get 900") == failure(3, "the store's file 000002.sorted is damaged")
  })
}

test "whatever file is harmed, a run that doesn't need it is made in full, with one warning"
    with scenarios {
  // With a step of 2, a range has only one busy card, so the balancing leaves it alone.
  (harmed, harm, step) = (each(0, 2, 4), each(Harm.all), each(1, 2))
  var input = "", answers = ""
  for round in 1..=2_000 * step {
    for card in 0..6 by step {
      input.add("put {card} v{round}\nget {card}\n")
      answers.add("{card} v{round}\n")
    }
  }

  with_store(() => {
    fill_three_ranges()
    name = oldest_file_of(Card(harmed))
    warning = inflict(harm, name)
    expect run_command("db --flush-bytes 1 run", input: input)
      == CommandResult { stdout: answers, stderr: warning }

    scenarios.power_loss()
    for card in 0..6 by step {
      expect run_command("db get {card}").stdout == "v{2_000 * step}\n"
    }

    for range in saved_manifest().layout.ranges {
      is_harmed = range.references.any(reference => sorted_files.name(reference.file) == name)
      expect is_harmed == (harmed <= range.span.first <= harmed + 1)
      expect is_harmed or range.references.size <= 8
    }
  })
}

test "a run that fails keeps its earlier groups, and prints their answers" with scenarios {
  with_store(() => {
    _ = db("--flush-bytes 1 put 9 Zed")
    damage("db/000002.sorted", 9)
    input = "put 1 Ada\nget 1\n".repeat(5_000) + "put 2 Bob\nget 9\n"
    expect run_command("db run", input: input) == CommandResult {
      exit_code: 3,
      stdout: "1 Ada\n".repeat(5_000),
      stderr: "loyalty: the store's file 000002.sorted is damaged\n" + stopped_line(10_000),
    }

    expect db("scan --to 8") == "1 Ada\n"
  })
}

test "a get that needs the damaged file stops a run, which says how far it got" with scenarios {
  with_store(() => {
    ruin_the_only_file()
    _ = run_command("db run", input: puts("x") + "put 7 Bob, 5 points\nget 7\n")
    first_group = "get 7\n" + puts("y", 9_998) + "put 8 Di\n"
    cause = "loyalty: the store's file 000002.sorted is damaged\n"
    expect run_command("db run", input: first_group + "put 7 Bob, 9 points\nget 8\nget 900\n")
      == CommandResult {
        exit_code: 3,
        stdout: "7 Bob, 5 points\n",
        stderr: file_2_warning + cause + stopped_line(10_000),
      }

    expect run_command("db run", input: "get 7\nget 8\nget 99\n")
      == CommandResult { stdout: "7 Bob, 5 points\n8 Di\n99 y\n", stderr: file_2_warning }
  })
}

test "a run that has gone past a damaged file still stops for any other failure of its upkeep"
    with scenarios {
  with_store(() => {
    fill_three_ranges()
    _ = inflict(:bad_block, oldest_file_of(0))
    path = "db/{oldest_file_of(2)}"
    scenarios.main_host().edit_disk((edit disk) => disk.denied = [path])
    result = run_command("db --flush-bytes 1 run", input: numbered_groups(2))
    expect result.stderr.starts_with("loyalty: {path}: ")
    expect check_finished_groups(result) == 1
  })
}

// --- Snapshots and restores.

test "a snapshot neither merges nor reads a sorted file" with scenarios {
  with_store(() => {
    ruin_the_only_file()
    for round in 1..=10 {
      // It's the put that tries a merge, once the range has nine files.
      expect run_command("db put 1 v{round}")
        == CommandResult { stderr: if round > 8 { file_2_warning } else { "" } }
      _ = db("snapshot s{round}")
    }

    expect sorted_names().size == 11
    expect db("get 1 --at s4") == "v4\n"
    expect run_command("db {each("get 7", "scan")} --at s4")
      == failure(3, "the store's file 000002.sorted is damaged")
  })
}

test "reading a snapshot isn't traffic, and doesn't need the log" with scenarios {
  with_store(() => {
    for command in ["put 1 Ada", "snapshot friday", "put 1 Bob"] { _ = db(command) }
    if each(false, true) { damage("db/000003.log", 0) }
    expect_no_change("get 1 --at friday", CommandResult { stdout: "Ada\n" })
    expect_no_change("scan --at friday", CommandResult { stdout: "1 Ada\n" })
    expect_no_change("snapshots", CommandResult { stdout: "friday 0 B\n" })
  })
}

test "a snapshot whose file is harmed can be listed and dropped" with scenarios {
  (harm, size) =
    each((Harm.bad_block, 53), (Harm.bad_index, 8), (Harm.cut_short, 10), (Harm.missing, 0))
  with_store(() => {
    for command in ["put 1 Ada", "snapshot a", "delete 1", "merge"] { _ = db(command) }
    _ = inflict(harm, "000002.sorted")
    expect db("snapshots") == "a {size} B\n"
    _ = db("drop a")
    expect sorted_names() == []
  })
}

test "a restore from a harmed file names it, and changes nothing" with scenarios {
  // File 4 hides all that file 2 has for the span, but a scan would still need file 2.
  (harm, name) = (each(Harm.all), each("000002.sorted", "000004.sorted"))
  with_store(() => {
    overwrite_in_a_second_file()
    for command in ["snapshot friday", "merge", "put 3 Cy"] { _ = db(command) }
    _ = inflict(harm, name)
    message = match harm {
      :bad_block | :bad_index | :cut_short => "the store's file {name} is damaged"
      :missing => "db/{name}: no such file or folder"
    }

    expect_no_change("restore friday", failure(3, message))
    expect db("restore friday --from 2 --to 3") == "restored 2-3 from friday\n"
  })
}

test "a restore checks each block in its span, and no other" with scenarios {
  with_store(() => {
    write_blocks([1, 2, 3])
    _ = db("snapshot friday")
    damage("db/000002.sorted", 7_500)
    for bounds in ["", "--to 2", "--from 2"] {
      expect_no_change(
        "restore friday {bounds}",
        failure(3, "the store's file 000002.sorted is damaged"),
      )
    }

    for bounds in ["--to 1", "--from 3"] { _ = db("restore friday {bounds}") }
  })
}

test "restoring all of a harmed file's cards cures the store" with scenarios {
  with_store(() => {
    for command in [
      "put 1 Ada", "put 2 Bob", "snapshot friday", "put 2 Cy", "put 3 Di", "flush", "put 4 Ed",
    ] {
      _ = db(command)
    }

    _ = inflict(each(Harm.all), "000004.sorted")
    _ = db("restore friday --from 2 --to 2")
    expect (db("get 2"), run_command("db get 3").exit_code) == ("Bob\n", 3)

    for command in ["restore friday --from 2 --to 3", "ranges", "merge"] {
      _ = db(command)
      expect db("scan") == "1 Ada\n2 Bob\n4 Ed\n"
      expect not sorted_names().has("000004.sorted")
    }
  })
}
