// That reads and scans match the model, whatever is done to the store between them.
import random
import system { FakeDisk }

with Fs, Disk, FileInfo, FileControl = FakeDisk.new()

fn check_steps(steps: [Step], first: Slot, last: Slot) {
  Store.create("db")
  var model = Model(), version = 0
  for session in steps.split_where(step => step is :reopen) {
    var store = Store.open("db", :change, tiny)
    for step in session {
      version += 1
      take_step(edit store, edit model, step, "v{version}")
      expect_matches(edit store, model)
    }

    _ = take store
    expect_scan_matches(model, 0, slot_count - 1)
    expect_scan_matches(model, min(first, last), max(first, last))
  }
}

test "every card reads as it was last written" (steps: List<Step>, first: Slot, last: Slot) {
  check_steps(steps, first, last)
}

// Generated lists of steps are short, and it takes many to leave clips with gaps between them.
test "every card reads as it was last written, over a long history" {
  var rng = random.new(each(0..10))
  check_steps(List.filled_by(300, _ => random_step(edit rng)), 3, 12)
}

test "puts, gets and deletes are sampled from one run to the next" {
  Store.create("db")
  requests: List<Request> = [:put(1, "Ada"), :get(2), :delete(3)]
  for request in requests {
    var store = Store.open("db", :change)
    _ = store.serve([request])
    store.do_upkeep()
  }

  expect Store.open("db", :inspect).traffic.sample == [1, 2, 3]
}

test "a scan shows the store as it was, and holds up no write or merge" {
  create_shared_store()
  before = scanned()
  var found = Model()
  settings = each(Settings {}, Settings { max_handles: 0 })
  Store.open("db", :inspect, settings).scan(cards.all_cards, (card, details) => {
    // This removes the file that the second range has yet to be read from.
    if card == 0 {
      for job in [Job.write_bob, :merge] { carry_out(job) }
    }

    found[card] = details
  })

  expect found == before
  expect scanned() == History { now: before }.after(:write_bob).now
}
