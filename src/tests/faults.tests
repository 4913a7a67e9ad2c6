// Kills, power cuts, and a disk that fails or fills. ../store/saving.tests tries series of them.
import server/scenarios { check_all_or_nothing, read_file_bytes, run_command }
import ../main {
  check_finished_groups, crowd_three_ranges, db, fill_three_ranges, gets, inflict,
  move_on_from_friday, numbered_groups, oldest_file_of, reference_counts, snapshot_reads,
  start_promotion, with_store,
}

// A write that's tried again may be in the log twice, so its size may differ.
const log_size: List<Text> = ["db/receipt"]

// --- A fault at each file operation in turn.

test "whatever fails, a store is made whole or not at all" with scenarios {
  with_store(() => check_all_or_nothing("new init", reads: ["new get 1"]))
}

test "whatever fails, a write is made whole or not at all" with scenarios {
  with_store(() => {
    _ = db("put 1 Ada")
    _ = db("put 2 Bob")
    command = each("db put 1 Cy", "db delete 1")
    check_all_or_nothing(command, reads: ["db get 1", "db get 2"], ignored_files: log_size)
  })
}

test "whatever fails, a group of writes is made whole or not at all" with scenarios {
  with_store(() => {
    _ = db("put 1 Ada")
    input = "delete 1\nput 2 {"Bob".repeat(400)}\nput 3 Cy\n"
    check_all_or_nothing("db run", input: input, reads: ["db scan"], ignored_files: log_size)
  })
}

test "whatever fails, a flush loses nothing" with scenarios {
  with_store(() => {
    for command in ["put 1 Ada", "flush", "put 2 Bob", "delete 1"] { _ = db(command) }
    check_all_or_nothing("db flush", reads: ["db get 1", "db get 2"])
  })
}

test "whatever fails, a split or a join is made whole or not at all" with scenarios {
  with_store(() => {
    start_promotion()
    _ = db("split 1")
    _ = db("put 3 new")
    check_all_or_nothing(each("db split 1", "db join 1"), reads: ["db ranges", "db scan"])
  })
}

test "whatever fails, a merge loses nothing and brings nothing back" with scenarios {
  with_store(() => {
    start_promotion()
    for command in ["split 1", "delete 2", "put 8 new"] { _ = db(command) }
    check_all_or_nothing("db merge", reads: ["db scan"])
  })
}

test "whatever fails, a balance loses nothing" with scenarios {
  with_store(() => {
    start_promotion()
    _ = db("run", input: gets(1, 8, 104))
    check_all_or_nothing("db balance", reads: ["db scan"])
  })
}

test "whatever fails, a write that sets off a flush and a merge is safe" with scenarios {
  with_store(() => {
    for card in 1..=8 { _ = db("--flush-bytes 1 put {card} old") }
    check_all_or_nothing("db --flush-bytes 1 delete 1", reads: ["db scan"], ignored_files: log_size)
  })
}

test "whatever fails, a write that sets off a merge after a snapshot is safe" with scenarios {
  with_store(() => {
    for card in 1..=8 { _ = db("--flush-bytes 1 put {card} old") }
    for command in ["delete 2", "snapshot friday"] { _ = db(command) }

    // As with a flush, a merge that was missed waits until the log is next emptied. So trying the
    // write again may leave another manifest. ../store/upkeep.tests checks that the merge does
    // catch up.
    check_all_or_nothing(
      "db delete 1",
      reads: ["db scan", "db scan --at friday"],
      ignored_files: log_size + ["db/manifest"],
    )
  })
}

test "whatever fails, a snapshot, a restore or a drop is made whole or not at all" with scenarios {
  with_store(() => {
    move_on_from_friday()
    command = each("db snapshot monday", "db restore friday --to 5", "db drop friday")

    // A drop may be stopped once it's made, but before it has removed its file. Trying it again is
    // then refused, and a refusal has to change nothing.
    leftovers: List<Text> = if command == "db drop friday" { ["db/000002.sorted"] } else { [] }
    check_all_or_nothing(command, reads: snapshot_reads, ignored_files: leftovers)
  })
}

test "whichever change to the disk fails, a run's answers and its last line match what it made"
    with scenarios {
  set_time_limit(120s)
  (is_damaged, input) = (each(false, true), numbered_groups(2))
  var outcomes = List<Int>(), has_met_fault = true
  while has_met_fault {
    with_store(() => {
      fill_three_ranges()
      if is_damaged { _ = inflict(:bad_block, oldest_file_of(0)) }
      scenarios.main_host().edit_disk((edit disk) => disk.failing_changes = [outcomes.size])
      result = run_command("db --flush-bytes 1 run", input: input)
      has_met_fault = scenarios.main_host()
        .edit_disk((edit disk) => replace(edit disk.failing_changes, []).is_empty())
      outcomes.push(check_finished_groups(result))
    })
  }

  expect Set.of(outcomes) == Set.of([0, 1, 2])
}

// --- A disk that is full, or refuses a file.

test "a full disk refuses writes, and still serves reads" with scenarios {
  with_store(() => {
    _ = db("put 1 Ada")
    scenarios.main_host().edit_disk((edit disk) => disk.free_bytes = 0)
    expect run_command("db put 1 Bob").exit_code == 3
    read = run_command("db get 1")
    expect (read.exit_code, read.stdout) == (0, "Ada\n")
    expect read.stderr.starts_with("loyalty: upkeep was put off: ")
  })
}

test "a disk that fills during a run's upkeep stops it after that group" with scenarios {
  with_store(() => {
    _ = db("run", input: numbered_groups(1))
    log = read_file_bytes("db/000001.log") else panic("the log is missing")
    _ = db("run", input: "put 1 old\nput 2 old\n")

    // There's room to log one more group, but not to save the sample after it.
    scenarios.main_host().edit_disk((edit disk) => disk.free_bytes = log.size)
    result = run_command("db run", input: numbered_groups(1) + "get 1\n")
    expect result.stderr.contains("loyalty: db/traffic: the disk is full\n")
    expect check_finished_groups(result) == 1
  })
}

test "if a write's merge fails otherwise, a put warns, a run stops, and a later merge catches up"
    with scenarios {
  with_store(() => {
    crowd_three_ranges()
    path = "db/{oldest_file_of(0)}"
    scenarios.main_host().edit_disk((edit disk) => disk.denied = [path])
    if each(false, true) {
      result = run_command("db put 1 1")
      expect result.exit_code == 0
      expect result.stderr.starts_with("loyalty: upkeep was put off: \"{path}\": ")
    } else {
      result = run_command("db run", input: numbered_groups(2))
      expect result.stderr.starts_with("loyalty: {path}: ")
      expect check_finished_groups(result) == 1
    }

    scenarios.main_host().edit_disk((edit disk) => disk.denied = [])
    for command in ["snapshot sunday", "put 0 Ada"] { _ = db(command) }
    expect reference_counts().all(count => count <= 8) and db("get 1") == "1\n"
  })
}
