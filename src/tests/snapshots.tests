// Taking, reading, listing and dropping snapshots. ../store/snapshots.tests compares them with a
// model.
import server/scenarios { read_file_bytes, run_command }
import ../main { db, expect_no_change, failure, sorted_names, with_store, write_blocks }

// Each is followed by the name of a snapshot that has to be there.
const uses_of_a_name: List<Text> = ["get 1 --at", "scan --at", "drop", "restore"]

test "a snapshot keeps the files' records and the log's, whatever comes after" with scenarios {
  with_store(() => {
    for command in ["put 1 Ada", "put 2 Bob", "flush", "delete 2", "put 3 Cy"] { _ = db(command) }
    expect db("snapshot friday") == ""
    for command in ["put 1 Di", "put 2 Ed", "delete 3", "split 1", "merge", "join 1", "merge"] {
      _ = db(command)
      expect db("scan --at friday") == "1 Ada\n3 Cy\n"
      expect db("scan --at friday --from 2 --to 3") == "3 Cy\n"
      expect db("get 1 --at friday") == "Ada\n"
      expect run_command("db get --at friday 2") == failure(1, "card 2 has no record")
    }

    expect db("scan") == "1 Di\n2 Ed\n"
  })
}

test "a snapshot of a split store still reads once its ranges are joined" with scenarios {
  with_store(() => {
    input = """
      put 1000 Ann, 10 points
      put 4999 Bob, 20 points
      put 5000 Cy, 30 points
      put 9000 Di, 40 points
      delete 9000
      get 1000
      """
    expect db("--flush-bytes 1 run", input: input) == "1000 Ann, 10 points\n"
    expect db("split 9000") == "split into 0-4999 and 5000-9999999999999999999\n"
    expect db("ranges") == """
      RANGE  CARDS                     TRAFFIC  SIZE  IN LOG  FILES
          1  0-4999                        50%  34 B       0  2
          2  5000-9999999999999999999      50%  36 B       0  2

      SHARED FILE    RANGE  CLIPPED TO  SIZE
      000002.sorted      1  1000-4999   34 B
      000002.sorted      2  5000-9000   36 B

      """
    expect db("snapshot friday") == ""
    expect db("join 4999") == "joined 0-4999 and 5000-9999999999999999999\n"
    expect db("get 05000 --at friday") == "Cy, 30 points\n"
  })
}

test "a name is 1 to 40 small letters, digits and dashes, and starts with no dash" with scenarios {
  with_store(() => {
    for good in ["a", "0", "z9-", "help", "manifest", "x".repeat(40)] { _ = db("snapshot {good}") }
    for bad in ["''", "-", "-a", "-1", "A", "a_b", "a.b", "a/b", "'a b'", "é", "x".repeat(41)] {
      for command in uses_of_a_name + ["snapshot", "snapshot --"] {
        expect run_command("db {command} {bad}").exit_code == 2
      }
    }
  })
}

test "a name that's in use or unknown is refused, and not even the log is flushed" with scenarios {
  with_store(() => {
    for command in ["put 1 Ada", "snapshot friday", "put 1 Bob"] { _ = db(command) }
    expect_no_change("snapshot friday", failure(1, "there's already a snapshot friday"))
    for command in uses_of_a_name {
      expect_no_change("{command} fri", failure(1, "there's no snapshot fri"))
    }
  })
}

test "snapshots are listed oldest first, and a dropped one's name can be used again"
    with scenarios {
  with_store(() => {
    expect db("snapshots") == ""
    for name in ["d", "b", "c", "a"] { _ = db("snapshot {name}") }
    expect db("drop d") == ""
    expect run_command("db scan --at d") == failure(1, "there's no snapshot d")

    for command in ["put 1 Ada", "snapshot d"] { _ = db(command) }
    expect db("snapshots") == "b 0 B\nc 0 B\na 0 B\nd 0 B\n"
    expect (db("scan --at a"), db("scan --at d")) == ("", "1 Ada\n")
  })
}

test "a snapshot's size is that of the files which only it holds, and a drop removes those"
    with scenarios {
  with_store(() => {
    write_blocks([1, 2])
    for command in ["split 1", "snapshot a", "put 1 Ada", "snapshot b", "merge 1"] {
      _ = db(command)
    }

    // The upper range still refers to a part of file 2.
    expect read_file_bytes("db/000004.sorted")?.size == 53
    expect db("snapshots") == "a 0 B\nb 53 B\n"
    _ = db("merge")
    expect db("snapshots") == "a 0 B\nb 53 B\n"

    _ = db("drop b")
    expect db("snapshots") == "a 9.8 KiB\n"
    expect sorted_names() == ["000002.sorted", "000006.sorted", "000007.sorted"]
    _ = db("drop a")
    expect sorted_names() == ["000006.sorted", "000007.sorted"]
  })
}

test "a snapshot, a restore and a drop aren't traffic" with scenarios {
  with_store(() => {
    _ = db("put 1 Ada")
    before = read_file_bytes("db/traffic")
    for command in ["snapshot a", "restore a", "drop a"] { _ = db(command) }
    expect read_file_bytes("db/traffic") == before
  })
}
