// The command that drives the store.
import cli
import io
import system
import ./cards { Card, Details, Span, last_card }
import ./checksums { Damaged }
import ./store { FolderProblem, Request, Settings }

// Keeps loyalty records in a folder, divided into ranges of card numbers.
data Options {
  folder: cli.File,
  flush_bytes: Size?,  // flush the log when it reaches this size, in place of 1 MiB
  command: Command,
}

type Command =
  | init                               // make an empty store
  | put(card: Card, details: Details)  // write a card's record
  | get(card: Card)                    // print a card's record
  | delete(card: Card)                 // delete a card's record
  | scan(Bounds)                       // list records in card order
  | flush                              // move the log's writes into sorted files

data Bounds {
  from: Card = 0,        // the first card to list
  to: Card = last_card,  // the last card to list
} where from <= to, "--from is above --to"

Options is cli.Cli { folder as "STORE", command as "COMMAND" }

// The store is fine, but it doesn't have or can't do what was asked.
type Refused { why: Text }

fn run(folder: Path, settings: Settings, command: Command) {
  match command {
    :init => store.create(folder)
    :put(card, details) => _ = serve(folder, settings, [:put(card, details)])
    :delete(card) => _ = serve(folder, settings, [:delete(card)])
    :get(card) => {
      answers = serve(folder, settings, [:get(card)])
      Console.print(answers[0].details else fail Refused { why: "card {card} has no record" })
    }
    :scan(bounds) => io.with_stdout(print => {
      span = Span { first: bounds.from, last: bounds.to }
      store.open(folder, :inspect).scan(span, (card, details) => print("{card} {details}\n"))
    })
    :flush => {
      var members = store.open(folder, :change, settings)
      members.flush()
    }
  }
}

fn serve(folder: Path, settings: Settings, requests: [Request]) -> List<cards.Record> {
  var members = store.open(folder, :change, settings)
  answers = members.serve(requests)

  // The requests are done, so this mustn't make them look as if they failed. A later run tries
  // again.
  members.maintain() catch e { io.print_error("loyalty: upkeep was put off: {e}") }

  answers
}

fn report(exit_code: u8, message: Str) -> u8 {
  io.report(exit_code, "loyalty: {system.unquoted_line(message)}")
}

fn main() -> u8 {
  options = cli.read<Options>("loyalty") catch e { return cli.report(e) }
  var settings = Settings {}
  if options.flush_bytes is some(size) { settings.flush_bytes = size }

  run(options.folder.path(), settings, options.command) catch e {
    return match e {
      Refused(refused) => report(1, refused.why)
      FolderProblem(:not_empty) => report(1, "a new store needs an empty folder")
      FolderProblem(:no_store) => report(3, "there's no store in {options.folder}")
      Damaged(file) => report(3, "{file}")
      io.Error(failure) => report(3, failure.unquoted())
    }
  }

  0
}
