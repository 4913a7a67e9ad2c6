// Making a store, opening an old one, and staying with the one that was opened.
import file_details
import io
import sim
import server/scenarios { run_command, write_file }
import ../main { Files, db, failure, files_in, move_on_from_friday, range_starts, with_store }

// The first version wrote this store. It has a shared file, a deletion in a file, and a log.
const first_version = embed "../golden/"

fn write_files(folder: Str, files: Files) {
  for (name, contents) in files { write_file("{folder}/{name}", contents) }
}

// The ways to put the store in other/ in place of the one at live.
table Swap | other_after: Str {
  move     | "live"
  relink   | "other"
}

fn Swap.prepare(self, own: Files, other: Files) {
  scenarios.main_host().run_function(() => {
    for name in ["own", "other", "live"] { io.remove_tree("./{name}") }
  })

  write_files(if self is :move { "live" } else { "own" }, own)
  write_files("other", other)
  if self is :relink {
    scenarios.main_host().run_function(() => file_details.make_symlink("own", "live"))
  }
}

fn Swap.make(self) {
  scenarios.main_host().run_function(() => match self {
    :move => {
      io.rename("live", "own")
      io.rename("other", "live")
    }
    :relink => {
      io.remove("live")
      file_details.make_symlink("other", "live")
    }
  })
}

test "only init makes a store, and never over other files" with scenarios {
  with_store(() => {
    expect run_command("other put 1 Ada") == failure(3, "there's no store in other")
    expect run_command("db init") == failure(1, "a new store needs an empty folder")
    write_file("orphan/000001.log", "writes whose manifest was lost")
    expect run_command("orphan init") == failure(1, "a new store needs an empty folder")
  })
}

test "a store that the first version wrote still reads" with scenarios {
  with_store(() => {
    for (name, contents) in first_version { write_file("db/{name}", contents) }
    expect range_starts() == ["0", "5"]
    for command in ["ranges", "join 1", "merge"] {
      _ = db(command)
      expect db("scan") == "1 old\n3 new\n4 old\n5 old\n6 old\n8 newer\n"
    }
  })
}

test "a store that the first version wrote has no snapshots, and can take one" with scenarios {
  with_store(() => {
    for (name, contents) in first_version { write_file("db/{name}", contents) }
    expect db("snapshots") == ""
    for command in ["snapshot a", "put 2 Bob", "delete 8", "merge", "restore a"] { _ = db(command) }
    expect db("scan") == "1 old\n3 new\n4 old\n5 old\n6 old\n8 newer\n"
  })
}

test "whenever another store takes its place, a command finishes on its own" with scenarios {
  set_time_limit(120s)
  swap = each(Swap.all)
  command = each(
    "--flush-bytes 1 put 1 Bob",
    "get 1",
    "delete 1",
    "run",
    "run requests",
    "scan",
    "ranges",
    "split 1",
    "join 1",
    "balance",
    "flush",
    "merge",
    "snapshot monday",
    "snapshots",
    "get 1 --at friday",
    "scan --at friday",
    "restore friday",
    "drop friday",
  )

  with_store(() => {
    input = "get 1\nput 5 Cy\nget 5\n"
    write_file("requests", input)
    move_on_from_friday()
    own = files_in("db")
    expected = (run_command("db {command}", input: input), files_in("db"))

    // Its files have names that the first store uses too, for other records.
    for step in ["init", "put 1 Zebedee", "snapshot friday", "put 5 Yo", "merge"] {
      expect run_command("backup {step}").exit_code == 0
    }

    // The first operation opens the store, so until then the command has none.
    var operation = 2
    loop {
      swap.prepare(own, files_in("backup"))
      (result, swapped) = sim.pause_at_file_operation(
        operation,
        1m,
        () => run_command("live {command}", input: input),
        _ => swap.make(),
      )
      if swapped is none { break }

      expect files_in(swap.other_after) == files_in("backup")
      expect (result, files_in("own")) == expected
      operation += 1
    }

    expect operation > 2
  })
}
