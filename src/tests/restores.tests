// Restoring from a snapshot. damage.tests has the restores that meet damage, or cure it.
import server/scenarios { run_command }
import ../main { db, sorted_names, start_promotion, with_store }

test "a wrong promotion is undone within a span, and the other cards are left" with scenarios {
  with_store(() => {
    members = """
      put 4 Ann, 10 points
      put 5 Bob, 20 points
      put 6 Cy, 30 points
      put 8 Di, 40 points
      put 9 Ed, 50 points
      put 10 Flo, 60 points
      delete 6
      """
    promotion = """
      put 4 Ann, 11 points
      put 5 Bob, 999 points
      put 6 Cy, 999 points
      put 7 Stray, 999 points
      delete 8
      delete 9
      put 11 Gus, 0 points
      get 5
      get 8
      """
    expect db("run", input: members) == ""
    expect db("snapshot before-promo") == ""
    expect db("run", input: promotion) == "5 Bob, 999 points\n8\n"

    _ = db(each("merge", "flush", "split 5"))  // A split leaves the promotion in the log.
    expect db("restore before-promo --from 005 --to 8") == "restored 5-8 from before-promo\n"
    expect db("scan")
      == "4 Ann, 11 points\n5 Bob, 20 points\n8 Di, 40 points\n10 Flo, 60 points\n11 Gus, 0 points\n"
    expect db("scan --at before-promo --to 9")
      == "4 Ann, 10 points\n5 Bob, 20 points\n8 Di, 40 points\n9 Ed, 50 points\n"
  })
}

test "a restore can be undone from a newer snapshot, and later writes win over it" with scenarios {
  with_store(() => {
    for command in ["put 1 Ada", "snapshot old", "delete 1", "put 2 Bob", "snapshot new"] {
      _ = db(command)
    }

    expect run_command("db restore old --from 2 --to 1").exit_code == 2
    expect db("restore old") == "restored 0-9999999999999999999 from old\n"
    expect db("scan") == "1 Ada\n"
    _ = db("restore new")
    expect db("scan") == "2 Bob\n"
    for command in ["put 2 Cy", "flush", "drop old", "drop new", "merge"] {
      _ = db(command)
      expect db("scan") == "2 Cy\n"
    }
  })
}

test "a restore gives today's ranges clips of the snapshot's files, and writes no file"
    with scenarios {
  with_store(() => {
    start_promotion()
    for command in ["snapshot friday", "split 1", "merge"] { _ = db(command) }
    _ = db("restore friday --from 7")
    expect sorted_names() == ["000002.sorted", "000004.sorted"]
    expect db("ranges") == """
      RANGE  CARDS                  TRAFFIC  SIZE  IN LOG  FILES
          1  0-7                        65%  48 B       0  2 4
          2  8-9999999999999999999      35%   7 B       0  2

      SHARED FILE    RANGE  CLIPPED TO  SIZE
      000002.sorted      1  7-7          7 B
      000002.sorted      2  8-8          7 B

      """

    _ = db("merge 1")
    expect db("ranges").ends_with("No files are shared.\n")
  })
}
