// Putting, getting, deleting and scanning records.
import shlex
import system
import server/scenarios { run_command }
import ../main { db, failure, with_store }

// Returns the argument that the program gets for these bytes.
fn argument(typed: [u8]) -> Text { shlex.join([system.decode_file_name(typed)]) }

test "a record is written, replaced and deleted" with scenarios {
  with_store(() => {
    expect db("put 9999999999999999999 Ada") == ""
    expect db("get 9999999999999999999") == "Ada\n"
    _ = db("put 9999999999999999999 'Ada, 5 points'")
    expect db("get 9999999999999999999") == "Ada, 5 points\n"
    _ = db("delete 9999999999999999999")
    expect run_command("db get 9999999999999999999")
      == failure(1, "card 9999999999999999999 has no record")
  })
}

test "what isn't a card or one line of details is refused" with scenarios {
  with_store(() => {
    for bad in ["get 10000000000000000000", "get -1", "get x", "put 1 ''", "put 1 'a\nb'"] {
      expect run_command("db {bad}").exit_code == 2
    }
  })
}

test "details that aren't UTF-8 are refused, and not stored as something else" with scenarios {
  with_store(() => {
    _ = db("put 1 José")
    latin_1 = concat(["Jos", [u8(0xe9)]])
    expect run_command("db put 1 {argument(latin_1)}").exit_code == 2
    expect db("get 1") == "José\n"
  })
}

test "put and run both store exactly the bytes that they're given, or refuse them" (
  text: Text,
  odd: u8,
) with scenarios {
  // An argument can't have a NUL. U+10FEE9 is one of the characters that stand for a bad byte.
  typed = concat([each("a", "\u{10fee9}"), text, [odd], "z"]).filter(byte => byte != 0)
  is_one_line = typed.utf8() is not none and not typed.has('\n') and not typed.has('\r')
  with_store(() => {
    expect run_command("db put 1 {argument(typed)}").exit_code == if is_one_line { 0 } else { 2 }
    if not typed.has('\n') { _ = run_command("db run", input: concat(["put 2 ", typed])) }
    expect db("scan").bytes
      == if is_one_line { concat(["1 ", typed, "\n2 ", typed, "\n"]) } else { [] }
  })
}

test "a newer file or the log hides what an older file has" with scenarios {
  with_store(() => {
    for command in ["put 1 Ada", "put 2 Bob", "put 3 Cy", "flush", "put 1 Di", "delete 2"] {
      _ = db(command)
    }

    if each(false, true) { _ = db("flush") }
    expect (db("get 1"), db("get 3")) == ("Di\n", "Cy\n")
    expect run_command("db get 2").exit_code == 1
  })
}

test "a scan lists the files' records and the log's in card order" with scenarios {
  with_store(() => {
    for command in ["put 30 Cy", "put 1 Ada", "put 4 Di", "flush", "put 2 Bob", "delete 4"] {
      _ = db(command)
    }

    expect db("scan") == "1 Ada\n2 Bob\n30 Cy\n"
    expect db("scan --from 2 --to 29") == "2 Bob\n"
    expect run_command("db scan --from 2 --to 1").exit_code == 2
  })
}
