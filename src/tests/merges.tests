// The `merge` command, and the flushes and merges that the store does by itself.
import server/scenarios { write_file }
import ../main {
  crowd_three_ranges, db, file_names, fill_three_ranges, puts, reference_counts, sample_only,
  saved_manifest, sorted_names, start_promotion, with_store, write_blocks,
}

test "a shared file stays until the last range that refers to it is merged" with scenarios {
  with_store(() => {
    start_promotion()
    records = db("scan")
    _ = db("split 1")

    _ = db("merge 8")
    expect db("ranges").ends_with("No files are shared.\n")
    expect sorted_names() == ["000002.sorted", "000004.sorted"]

    for _ in 0..2 {
      _ = db("merge")  // The second has nothing to do.
      expect sorted_names() == ["000004.sorted", "000005.sorted"]
    }

    expect db("scan") == records
  })
}

test "merging a store whose records are all deleted leaves no sorted file" with scenarios {
  with_store(() => {
    for command in ["put 1 Ada", "flush", "delete 1", "merge"] { _ = db(command) }
    expect sorted_names() == []
  })
}

test "a full log is flushed, and the old one removed" with scenarios {
  with_store(() => {
    _ = db("--flush-bytes 100 put 1 Ada")
    expect file_names() == ["000001.log", "manifest", "receipt", "traffic"]
    _ = db("--flush-bytes 100 put 2 Bob")
    expect file_names() == ["000002.sorted", "000003.log", "manifest", "receipt", "traffic"]
  })
}

test "a log is flushed at 1 MiB unless another size is given" with scenarios {
  with_store(() => {
    _ = db("run", input: "put 1 {"x".repeat(1_048_000)}")
    expect sorted_names() == []
    _ = db("put 2 {"x".repeat(576)}")
    expect sorted_names() == ["000002.sorted"]
  })
}

test "later writes alone lead to merges that end the sharing" with scenarios {
  with_store(() => {
    start_promotion()
    _ = db("split 1")
    for round in 1..=7 {
      _ = db("--flush-bytes 1 run", input: "put 1 v{round}\nput 8 v{round}")
    }

    expect sorted_names().size == 15 and db("ranges").contains("SHARED FILE")

    _ = db("--flush-bytes 1 run", input: "put 1 v8\nput 8 v8")
    expect sorted_names().size == 2 and db("ranges").ends_with("No files are shared.\n")
    expect db("scan") == "1 v8\n2 old\n3 old\n4 old\n5 old\n6 old\n7 old\n8 v8\n"
  })
}

test "small new files are merged apart from a large one, and still hide its records"
    with scenarios {
  with_store(() => {
    write_blocks([1, 2])
    _ = db("--flush-bytes 1 delete 1")
    for round in 1..=7 { _ = db("--flush-bytes 1 put 2 v{round}") }
    expect sorted_names() == ["000002.sorted", "000020.sorted"]
    expect db("scan") == "2 v7\n"
  })
}

test "after a join, small files are merged apart from a large one that's newer" with scenarios {
  with_store(() => {
    sample_only(2, 3)
    _ = db("split 0")
    for round in 1..=8 { _ = db("--flush-bytes 1 put 3 v{round}") }
    write_blocks([1, 2])
    for command in ["join 1", "flush"] { _ = db(command) }
    expect sorted_names() == ["000018.sorted", "000020.sorted"]
    expect db("get 3") == "v8\n"
  })
}

test "the next write after a snapshot or a restore merges in every crowded range" with scenarios {
  with_store(() => {
    crowd_three_ranges(each("snapshot monday", "restore friday --from 9"))
    write_file("requests", "get 0\n".repeat(each(0, 10_000)) + "put 1 Ada\n")
    (write, record) = each(("put 1 Ada", "1 Ada\n"), ("delete 1", ""), ("run requests", "1 Ada\n"))
    log = saved_manifest().log
    _ = db(write)

    expect reference_counts().all(count => count <= 2) and saved_manifest().log == log
    expect db("scan") == "0 new\n{record}2 new\n3 old\n4 new\n5 old\n"
    expect db("scan --at friday") == "0 old\n1 old\n2 old\n3 old\n4 old\n5 old\n"
  })
}

test "other commands merge nothing after a snapshot, and leave that to the write" with scenarios {
  with_store(() => {
    crowd_three_ranges()
    for command in ["get 1", "scan", "snapshot sunday", "restore monday", "drop monday"] {
      _ = db(command)
    }

    _ = db("run", input: "get 1\n")
    expect reference_counts() == [9, 9, 9]
    _ = db("put 1 Ada")
    expect reference_counts() == [1, 1, 1]
  })
}

test "a write merges no range of 8 references, and none if the log has other writes"
    with scenarios {
  with_store(() => {
    fill_three_ranges()
    for command in ["snapshot friday", "put 1 Ada", "join 0", "put 1 Bob"] { _ = db(command) }
    expect reference_counts() == [16, 8]
  })
}

test "the clips that restores leave are merged too" with scenarios {
  with_store(() => {
    _ = db("run", input: puts("old", 90))
    _ = db("snapshot friday")
    _ = db("run", input: puts("new", 90))
    for card in 20..40 by 2 { _ = db("restore friday --from {card} --to {card}") }
    records = db("scan")
    expect reference_counts()[0] > 8

    _ = db("put 100 Ada")
    expect reference_counts()[0] <= 8 and db("scan") == records + "100 Ada\n"
  })
}
