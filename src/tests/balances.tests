// The splits and joins that follow the traffic.
import server/scenarios { run_command }
import ../main { db, gets, range_starts, sample_only, with_store }

test "balance splits until no range is busy" with scenarios {
  with_store(() => {
    _ = db("run", input: gets(1, 8, 104))
    expect db("balance") == """
      split into 0-4 and 5-9999999999999999999
      split into 0-2 and 3-4
      split into 5-6 and 7-9999999999999999999

      """
    expect db("balance") == ""
  })
}

test "balance joins quiet neighbors, and leaves the others" with scenarios {
  with_store(() => {
    sample_only(1, 2)
    _ = db("split 1")
    sample_only(2, 3)
    _ = db("split 2")
    sample_only(3, 4)
    _ = db("split 3")
    _ = db("run", input: gets(1, 2, 100))
    expect db("balance") == "joined 3-3 and 4-9999999999999999999\n"
  })
}

// A cut at 4000 or 5000 would take nothing off the range, so the balance would never be done.
test "a promotion within one batch is still divided evenly" with scenarios {
  with_store(() => {
    _ = db("run", input: gets(4_400, 4_799, 400))
    _ = db("balance")
    expect range_starts() == ["0", "4500", "4600", "4700"]
  })
}

test "the store's own balance rounds its splits, and leaves the bounds that it had" with scenarios {
  with_store(() => {
    sample_only(14_299, 14_300)
    _ = db("split 0")
    _ = db("run", input: "get 1200\nget 8000\nget 20600\nget 31100\n".repeat(2_500))
    expect range_starts() == ["0", "5000", "14300", "26000"]
  })
}

test "a split that's made by hand lasts until the next balance is due" with scenarios {
  with_store(() => {
    _ = db("run", input: gets(1, 1, 10_000))
    for _ in 0..2 { _ = db("split 9999999999999999999") }
    _ = db("run", input: gets(1, 1, 9_999))
    expect range_starts().size == 3
    _ = db("run", input: gets(1, 1, 1))
    expect range_starts().size == 2
  })
}

test "the ranges follow a promotion by themselves" with scenarios {
  with_store(() => {
    _ = db("run", input: gets(1, 3, 9_999))
    expect range_starts() == ["0"]
    _ = run_command("db get 1")
    expect range_starts() == ["0", "2", "3"]

    _ = db("run", input: gets(101, 103, 80_000))
    starts = range_starts()
    expect starts.has("102") and starts.has("103") and not starts.has("2") and not starts.has("3")
  })
}
