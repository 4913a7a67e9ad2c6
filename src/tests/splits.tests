// Splits and joins that are asked for, and what `ranges` shows.
import io
import server/scenarios { run_command }
import ../cards { Card }
import ../main {
  db, expect_no_change, failure, file_names, gets, range_starts, sample_only, saved_manifest,
  sorted_names, start_promotion, with_store, write_blocks,
}
import ../manifest

// Gives each of the first cards a range, as an older version could for any count.
fn divide_into(count: Size) {
  var divided = saved_manifest()
  for at in 0..count - 1 { divided.split(at, Card(at + 1)) }
  scenarios.main_host().run_function(() => manifest.save(io.Folder.open_to_edit("db"), divided))
}

fn expect_split_refused(card: Card) {
  expect_no_change("split {card}", failure(1, "a store can have at most 64 ranges"))
}

test "a new store has one range, of every card" with scenarios {
  with_store(() => {
    expect db("ranges") == """
      RANGE  CARDS                  TRAFFIC  SIZE  IN LOG  FILES
          1  0-9999999999999999999        -   0 B       0  -

      No files are shared.

      """
  })
}

test "each range counts only its own cards in the log, and each of them once" with scenarios {
  with_store(() => {
    start_promotion()
    _ = db("split 1")
    _ = db("run", input: "put 0 a\nput 7 b\nput 7 c\ndelete 3\nput 8 d\n")
    expect db("ranges").lines()[..3] == [
      "RANGE  CARDS                  TRAFFIC  SIZE  IN LOG  FILES",
      "    1  0-7                        68%  46 B       3  2",
      "    2  8-9999999999999999999      32%   7 B       1  2",
    ]
  })
}

test "a joined range's size leaves out what a merge dropped from a shared file" with scenarios {
  with_store(() => {
    write_blocks([1, 2, 3, 4])
    for command in ["split 1", "delete 1", "delete 2", "merge 1", "join 1"] { _ = db(command) }
    expect db("ranges").lines()[1] == "    1  0-9999999999999999999     100%  9.8 KiB       0  2"
  })
}

test "a split follows the traffic, and a join undoes it, with no file rewritten" with scenarios {
  with_store(() => {
    start_promotion()
    (files, records, whole) = (file_names(), db("scan"), db("ranges"))

    expect db("split 1") == "split into 0-7 and 8-9999999999999999999\n"
    expect db("ranges") == """
      RANGE  CARDS                  TRAFFIC  SIZE  IN LOG  FILES
          1  0-7                        65%  46 B       0  2
          2  8-9999999999999999999      35%   7 B       0  2

      SHARED FILE    RANGE  CLIPPED TO  SIZE
      000002.sorted      1  1-7         46 B
      000002.sorted      2  8-8          7 B

      """
    expect (file_names(), db("scan")) == (files, records)

    expect db("join 7") == "joined 0-7 and 8-9999999999999999999\n"
    expect (file_names(), db("scan"), db("ranges")) == (files, records, whole)
  })
}

test "a join doesn't bring back a record that a merge dropped" with scenarios {
  with_store(() => {
    start_promotion()
    for command in ["split 1", "delete 2", "put 3 new", "merge 1", "join 1"] { _ = db(command) }

    // The first file still has the old 2 and 3, and the joined range refers to it for card 8.
    expect sorted_names().has("000002.sorted")
    expect run_command("db get 2").exit_code == 1
    expect db("scan") == "1 old\n3 new\n4 old\n5 old\n6 old\n7 old\n8 old\n"
  })
}

test "where the traffic leaves a choice, a split halves the data in the range's clips"
    with scenarios {
  with_store(() => {
    write_blocks([11, 12, 13, 14, 15, 16])
    write_blocks([91, 92])
    sample_only(0, 100)
    expect db("split 0") == "split into 0-14 and 15-9999999999999999999\n"

    // The first file's cards 15 and 16 belong to the other range now.
    expect db("split 0") == "split into 0-12 and 13-14\n"
  })
}

test "new ranges start on a multiple of 1,000, if the range has one" with scenarios {
  members = [(1_200, "Ann"), (8_000, "Bob"), (20_600, "Cy"), (31_100, "Di")]
  var input = ""
  for points in 1..=25 {
    for (card, name) in members { input.add("put {card} {name}, {points} points\n") }
  }

  with_store(() => {
    _ = db("run", input: input)
    expect db("balance") == """
      split into 0-13999 and 14000-9999999999999999999
      split into 0-4999 and 5000-13999
      split into 14000-25999 and 26000-9999999999999999999

      """
    expect db("split 1200") == "split into 0-1999 and 2000-4999\n"
    expect db("split 2000") == "split into 2000-2999 and 3000-4999\n"
    expect db("split 2999") == "split into 2000-2499 and 2500-2999\n"
    expect db("split 0") == "split into 0-999 and 1000-1999\n"
    expect db("scan")
      == "1200 Ann, 25 points\n8000 Bob, 25 points\n20600 Cy, 25 points\n31100 Di, 25 points\n"
  })
}

test "a split is rounded from the middle of the data, and rewrites none of it" with scenarios {
  with_store(() => {
    write_blocks([1_100, 2_300, 4_599, 4_600, 7_000, 90_000])
    sample_only(0, 100_000)
    (files, records) = (file_names(), db("scan"))
    expect db("split 0") == "split into 0-4999 and 5000-9999999999999999999\n"
    expect (file_names(), db("scan")) == (files, records)
  })
}

test "one card can't be split, and the last range can't be joined" with scenarios {
  with_store(() => {
    _ = db("run", input: "get 0\nget 1\n")
    expect db("split 0") == "split into 0-0 and 1-9999999999999999999\n"
    expect run_command("db split 0") == failure(1, "a range of one card can't be split")
    expect run_command("db join 1") == failure(1, "the last range has no next one to join")
  })
}

test "a split makes a 64th range, but no more until some are joined" with scenarios {
  with_store(() => {
    divide_into(63)
    for command in ["put 100 Ada", "split 100"] { _ = db(command) }
    expect range_starts().size == 64
    expect_split_refused(each(0, 100))
    for command in ["join 0", "split 100"] { _ = db(command) }
  })
}

test "an older store with over 64 ranges can do all but split" with scenarios {
  with_store(() => {
    divide_into(70)
    expect_split_refused(100)
    for command in [
      "put 5 Ada", "put 68 Bob", "flush", "put 100 Cy", "delete 5", "join 0", "merge",
    ] {
      _ = db(command)
    }

    expect (range_starts().size, db("get 68")) == (69, "Bob\n")

    // A balance joins before it splits, so the limit never refuses it.
    _ = db("run", input: gets(100, 107, 800))
    expect db("balance").contains("split into")
    expect range_starts().size < 20
    expect db("scan") == "68 Bob\n100 Cy\n"
  })
}
