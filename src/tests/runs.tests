// The `run` command. damage.tests and faults.tests have the runs that stop partway.
import server/scenarios { run_command, write_file }
import ../main { db, failure, file_names, with_store }

test "run answers each get as of its own line" with scenarios {
  with_store(() => {
    expect db("run", input: "get 1\nput 1 Ada L\nget 1\ndelete 1\nget 1\n") == "1\n1 Ada L\n1\n"
    write_file("requests", "put 2 Bob\nget 2")
    expect db("run requests") == "2 Bob\n"
    expect db("run") == ""
  })
}

// Puts and gets take turns, so a group's first line reads what the line before it wrote.
test "run answers every get in order, however its lines fall into groups" with scenarios {
  line_count = each(9_999, 10_000, 10_001, 20_001)
  var input = "", answers = "", records = ""
  for line in 0..line_count {
    if line % 2 == 1 {
      input.add("put {line} v{line}\n")
      records.add("{line} v{line}\n")
    } else if line == 0 {
      input.add("get 0\n")
      answers.add("0\n")
    } else {
      input.add("get {line - 1}\n")
      answers.add("{line - 1} v{line - 1}\n")
    }
  }

  with_store(() => {
    expect db("run", input: input) == answers
    expect db("scan") == records
  })
}

test "run changes nothing if a line is bad" with scenarios {
  with_store(() => {
    expect run_command("db run", input: "put 1 Ada\nput x Bob\n")
      == failure(2, "line 2 isn't put CARD DETAILS, get CARD or delete CARD")
    expect db("scan") == ""
  })
}

test "run changes nothing if a line after its first group is bad" with scenarios {
  with_store(() => {
    before = (file_names(), db("ranges"))
    expect run_command("db run", input: "put 1 Ada\n".repeat(20_001) + "put x Bob\n")
      == failure(2, "line 20002 isn't put CARD DETAILS, get CARD or delete CARD")
    expect db("scan") == ""
    expect (file_names(), db("ranges")) == before
  })
}

test "a bad line is reported before a missing store, and blank lines are counted" with scenarios {
  with_store(() => {
    expect run_command("shop run", input: "put 1000 Ann, 10 points\n\nget 1000 5000\n")
      == failure(2, "line 3 isn't put CARD DETAILS, get CARD or delete CARD")
  })
}

test "run needs no store until it has read and checked its input" with scenarios {
  with_store(() => {
    expect run_command("new run", input: "put x\n").exit_code == 2
    early = scenarios.start_command("new run")
    expect early.wait_for_exit(1s) is none
    expect run_command("new init").exit_code == 0
    early.type_text("put 1 Ada\n")
    early.close_input()
    expect early.wait_for_exit(1s) == 0
    expect run_command("new get 1").stdout == "Ada\n"
  })
}
