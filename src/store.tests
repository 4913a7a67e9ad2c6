import random
import system { FakeDisk }

with Fs, Disk, FileInfo, FileControl = FakeDisk.new()

// With so few cards, and blocks of three records, clips often end inside a block.
const card_count = 16
const tiny = Settings { flush_bytes: 200, block_bytes: 32 }

type Member = Int where 0 <= it < card_count

type Step =
  | put(Member)
  | put_from(Member)
  | delete(Member)
  | get(Member)
  | split(Member)
  | join(Member)
  | merge(Member)
  | merge_newest(Member, u8)
  | flush
  | reopen

// The cards are spread out, and include both ends of the card numbers.
fn card_of(member: Member) -> Card {
  if member == card_count - 1 { cards.last_card } else { Card(member * 2) }
}

// The model is a slot for each member.
type Model = List<Details?>

fn take_step(edit members: Store, edit model: Model, step: Step, version: Details) {
  match step {
    :put(member) => {
      _ = members.serve([:put(card_of(member), version)])
      model[member] = version
    }
    :put_from(first) => for member in first..card_count {
      _ = members.serve([:put(card_of(member), version)])
      model[member] = version
    }
    :delete(member) => {
      _ = members.serve([:delete(card_of(member))])
      model[member] = none
    }
    :get(member) => _ = members.serve([:get(card_of(member))])
    :split(member) => _ = members.split(card_of(member)) catch Refusal(_) { return }
    :join(member) => _ = members.join(card_of(member)) catch Refusal(_) { return }
    :merge(member) => members.merge(Span { first: card_of(member), last: card_of(member) })
    :merge_newest(member, count) => {
      at = members.manifest.layout.find(card_of(member))
      members.merge_newest(
        at,
        Int(count) % (members.manifest.layout.ranges[at].references.size + 1),
      )
    }
    :flush => members.flush()
    :reopen => {}
  }

  members.maintain()
}

fn expect_matches(edit members: Store, model: Model) {
  for member in 0..card_count {
    expect members.newest_record(card_of(member)).details == model[member]
  }
}

fn expect_scan_matches(model: Model, first: Member, last: Member) {
  var expected = List<Record>(), found = List<Record>()
  for member in first..=last {
    if model[member] is some(details) { expected.push(Record { card: card_of(member), details }) }
  }

  span = Span { first: card_of(first), last: card_of(last) }
  open("db", :inspect).scan(span, (card, details) => found.push(Record { card, details }))
  expect found == expected
}

fn check_steps(steps: [Step], first: Member, last: Member) {
  create("db")
  var model: Model = List.filled(card_count, none), version = 0
  for session in steps.split_where(step => step is :reopen) {
    var members = open("db", :change, tiny)
    for step in session {
      version += 1
      take_step(edit members, edit model, step, "v{version}")
      expect_matches(edit members, model)
    }

    _ = take members
    expect_scan_matches(model, 0, card_count - 1)
    expect_scan_matches(model, min(first, last), max(first, last))
  }
}

test "every card reads as it was last written" (steps: List<Step>, first: Member, last: Member) {
  check_steps(steps, first, last)
}

// Generated lists of steps are short, and it takes many to leave clips with gaps between them.
test "every card reads as it was last written, over a long history" {
  var rng = random.new(each(0..10))
  steps = List.filled_by(300, _ => {
    member = Member(rng.below(card_count))
    choices: List<Step> = [
      :put(member),
      :put_from(member),
      :delete(member),
      :delete(member),
      :get(member),
      :split(member),
      :split(member),
      :join(member),
      :join(member),
      :merge(member),
      :merge_newest(member, 2),
      :flush,
      :reopen,
    ]
    choices[rng.below(choices.size)]
  })

  check_steps(steps, 3, 12)
}

test "puts, gets and deletes are sampled from one run to the next" {
  create("db")
  requests: List<Request> = [:put(1, "Ada"), :get(2), :delete(3)]
  for request in requests {
    var members = open("db", :change)
    _ = members.serve([request])
    members.maintain()
  }

  expect open("db", :inspect).traffic.sample == [1, 2, 3]
}
