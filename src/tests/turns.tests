// Commands that use one store at the same time.
import file_details
import io
import server/scenarios { CommandResult, check_concurrent, run_command, write_file }
import ../main {
  crowd_three_ranges, db, expect_no_change, file_names, gets, move_on_from_friday, snapshot_reads,
  with_store,
}
import ../store { Access, Store }

table Concurrent | arguments: Str {
  put            | "db put 1 Bob"
  put_other      | "db put 2 Cy"
  delete         | "db delete 1"
  get            | "db get 1"
  flush          | "db flush"
  scan           | "db scan"
  split          | "db split 1"
  join           | "db join 1"
  ranges         | "db ranges"
  merge          | "db merge"
}

type Visit = put | get | scan

data Visitor { visit: Visit, is_killed: Bool }

type Visitors = List<Visitor> where it.size <= 24

// --- They act as if they took turns.

test "two commands at once act as if one ran after the other" (
  first: Concurrent,
  second: Concurrent,
) with scenarios {
  with_store(() => {
    for command in ["put 1 Ada", "put 5 Di", "flush", "split 1", "put 6 Ed"] { _ = db(command) }
    check_concurrent(first.arguments, second.arguments, reads: ["db ranges", "db scan"])
  })
}

test "a run or a balance takes turns with a write" with scenarios {
  with_store(() => {
    _ = db("run", input: gets(1, 2, 100))
    write_file("requests", "get 1\nput 1 Ada\nput 3 Cy\n")
    first = each("db run requests", "db balance")
    check_concurrent(first, "db --flush-bytes 1 put 1 Bob", reads: ["db ranges", "db scan"])
  })
}

test "of two inits at once, only one succeeds" with scenarios {
  with_store(() => check_concurrent("new init", "new init", reads: ["new ranges"]))
}

test "two runs at once lose neither's writes" with scenarios {
  with_store(() => {
    check_concurrent(
      "db run",
      "db run",
      reads: ["db scan"],
      first_input: "get 2\nput 1 Ada\n",
      second_input: "get 1\nput 2 Bob\n",
    )
  })
}

test "a command on a snapshot takes turns with one that changes the store" with scenarios {
  set_time_limit(120s)
  first = each(
    "snapshot monday",
    "restore friday --to 5",
    "drop friday",
    "snapshots",
    "get 1 --at friday",
    "scan --at friday",
  )
  second = each("snapshot monday", "restore friday", "drop friday", "put 1 Bob", "merge")
  with_store(() => {
    move_on_from_friday()
    check_concurrent("db {first}", "db {second}", reads: snapshot_reads + ["db snapshots"])
  })
}

test "a write that merges after a snapshot takes turns with other commands" with scenarios {
  set_time_limit(120s)
  second = each("put 1 Bob", "snapshot sunday", "restore friday", "drop friday", "scan")
  with_store(() => {
    crowd_three_ranges()
    check_concurrent("db put 1 Ada", "db {second}", reads: snapshot_reads + ["db ranges"])
  })
}

// --- Who waits for whom.

test "a scan or a list of ranges doesn't wait for another reader" with scenarios {
  with_store(() => {
    _ = db("put 1 Ada")
    _reader = scenarios.main_host().run_function(() => Store.open("db", :inspect))
    expect scenarios.start_command("db {each("scan", "ranges")}").wait_for_exit(1s) == 0
    expect scenarios.start_command("db flush").wait_for_exit(1s) is none
  })
}

test "a scan that starts later doesn't get ahead of a waiting put" with scenarios {
  with_store(() => {
    reader = scenarios.main_host().run_function(() => Store.open("db", :inspect))
    put = scenarios.start_command("db put 1 Ada")
    expect put.wait_for_exit(1s) is none
    later = scenarios.start_command("db scan")
    expect later.wait_for_exit(1s) is none

    _ = take reader
    expect (put.wait_for_exit(1s), later.wait_for_exit(1s)) == (0, 0)
    expect later.stdout() == "1 Ada\n"
  })
}

test "waiting commands go in the order that they came, and a killed one holds nobody up" (
  first: Access,
  visitors: Visitors,
) with scenarios {
  with_store(() => {
    _ = db("put 1 old")
    holder = scenarios.main_host().run_function(() => Store.open("db", first))
    var waiting = List<(scenarios.HostProcess, Text)>(), doomed = List<scenarios.HostProcess>()
    var details = "old", must_wait = first is :change
    for at, visitor in visitors {
      (command, output) = match visitor.visit {
        :put => ("put 1 v{at}", "")
        :get => ("get 1", "{details}\n")
        :scan => ("scan", "1 {details}\n")
      }

      process = scenarios.start_command("db {command}")
      if visitor.visit is not :scan { must_wait = true }
      expect (process.wait_for_exit(100ms) is none) == must_wait
      if visitor.is_killed {
        doomed.push(process)
      } else {
        waiting.push((process, output))
        if visitor.visit is :put { details = "v{at}" }
      }
    }

    for process in doomed { process.signal(:kill) }
    _ = take holder
    for (process, output) in waiting {
      expect (process.wait_for_exit(1s), process.stdout()) == (0, output)
    }
  })
}

test "each command that has waited for 10 s says so" with scenarios {
  with_store(() => {
    _holder = scenarios.main_host().run_function(() => Store.open("db", :change))
    waiting = ["put 1 Ada", "scan"].map(command => scenarios.start_command("db {command}"))
    expect waiting[0].wait_for_exit(9s) is none
    expect waiting.all(process => process.stderr() == "")
    expect waiting[0].wait_for_exit(2s) is none
    expect waiting.all(process => process.stderr().count("waiting for the lock on db") == 1)
  })
}

test "a reader needs no permission to write" with scenarios {
  with_store(() => {
    move_on_from_friday()
    command = each("scan", "ranges", "snapshots", "get 1 --at friday", "scan --at friday")
    stdout = db(command)
    names = file_names()
    scenarios.main_host().run_function(() => {
      folder = io.Folder.open_to_edit("db")
      for name in names { file_details.set_metadata(folder, name, mode: 0o444) }
      file_details.set_metadata(folder, mode: 0o555)
    })

    expect run_command("db put 1 Bob").exit_code == 3
    expect_no_change(command, CommandResult { stdout })
  })
}
