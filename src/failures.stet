// What the command says about each failure, and the code that it then exits with.
import cli
import io
import system
import ./cards { Card }
import ./checksums { Damaged }
import ./request_lines { BadLine }
import ./sorted_files { BadFile }
import ./store { FolderProblem, NameProblem, Refusal, max_ranges }

pub data NoRecord { card: Card }
pub data NotUtf8 {}

// Does the work, and reports any failure. Returns the exit code.
pub fn reporting(
  work: fn() -> u8 fails cli.Error | NotUtf8 | BadLine | NoRecord  // These are the command's own.
    | Refusal | NameProblem | FolderProblem | Damaged | BadFile | io.Error,
) -> u8 {
  work() catch e {
    match e {
      NoRecord(missing) => report(1, "card {missing.card} has no record")
      Refusal(:too_many_ranges) => report(1, "a store can have at most {max_ranges} ranges")
      Refusal(:only_one_card) => report(1, "a range of one card can't be split")
      Refusal(:no_next_range) => report(1, "the last range has no next one to join")
      NameProblem(:in_use(name)) => report(1, "there's already a snapshot {name}")
      NameProblem(:unknown(name)) => report(1, "there's no snapshot {name}")
      FolderProblem(:not_empty) => report(1, "a new store needs an empty folder")
      cli.Error(usage) => cli.report(usage)
      NotUtf8(_) => report(2, "DETAILS must be UTF-8 text")
      BadLine(line) =>
        report(2, "line {line.number} isn't put CARD DETAILS, get CARD or delete CARD")
      FolderProblem(:no_store(path)) => report(3, "there's no store in {path}")
      Damaged(file) => report(3, "{file}")
      BadFile(:missing(failure)) => report(3, failure.unquoted())
      BadFile(file) => report(3, "{file}")
      io.Error(failure) => report(3, failure.unquoted())
    }
  }
}

pub fn report(exit_code: u8, message: Str) -> u8 {
  io.report(exit_code, "loyalty: {system.unquoted_line(message)}")
}
