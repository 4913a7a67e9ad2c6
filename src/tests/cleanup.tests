// Which files are removed. ../store/saving.tests tries that after each kill.
import server/scenarios { read_file_bytes, write_file }
import ../main {
  db, expect_no_change, failure, move_on_from_friday, sorted_names, with_store, write_blocks,
}

test "files and folders that are named by a date are left in the store's folder" with scenarios {
  with_store(() => {
    write_file(
      "db/20270108.log",
      "put 2 Bob, 25 points\ndelete 1\nput 3 Cy, 0 points\nget 1\nget 2\n",
    )
    write_file("db/270109.sorted", "get 1\nget 2\nget 3\n")
    write_file("db/202701.log/checks.txt", "get 3\nget 4\n")
    _ = db("run", input: "put 1 Ann, 10 points\nput 2 Bob, 20 points\n")
    _ = db("snapshot night")
    expect db("--flush-bytes 1 run db/20270108.log") == "1\n2 Bob, 25 points\n"
    _ = db("merge")
    expect db("restore night --to 1") == "restored 0-1 from night\n"
    expect db("run db/270109.sorted") == "1 Ann, 10 points\n2 Bob, 25 points\n3 Cy, 0 points\n"
    expect db("run db/202701.log/checks.txt") == "3 Cy, 0 points\n4\n"
  })
}

test "a file that a killed drop left goes at the next cleanup" with scenarios {
  with_store(() => {
    move_on_from_friday()
    left = read_file_bytes("db/000002.sorted") else panic("the snapshot holds it")
    for command in ["snapshot monday", "drop friday"] { _ = db(command) }
    write_file("db/000002.sorted", left)

    expect_no_change("drop friday", failure(1, "there's no snapshot friday"))
    _ = db(each("flush", "merge", "snapshot sunday", "restore monday", "drop monday"))
    expect not sorted_names().has("000002.sorted")
  })
}

test "a flush on a full disk uses the room that a killed merge left behind" with scenarios {
  with_store(() => {
    write_blocks([1, 2])
    old_file = read_file_bytes("db/000002.sorted") else panic("the flush wrote it")
    for command in ["delete 1", "merge", "put 3 Cy"] { _ = db(command) }

    // The merge saved its manifest, and was killed before it removed this.
    write_file("db/000002.sorted", old_file)
    scenarios.main_host().edit_disk((edit disk) => disk.free_bytes = 0)
    expect db("flush") == ""
  })
}
