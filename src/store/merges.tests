// Merges, and the other work on ranges that have very many files or clips.
import system { FakeDisk }
import ../manifest { LooseManifest }

with Fs, Disk, FileInfo, FileControl = FakeDisk.new()

type Chore = merge | flush | split | balance | get_all | summarize

// Leaves the store as it would be if every other card had been restored, one at a time. Returns its
// records.
fn create_striped_store(restores: Size) -> List<Record> {
  Store.create("db")
  var store = Store.open("db", :change, Settings { block_bytes: 256 })
  for details in [Details("old"), "new"] {
    _ = store.serve(List.filled_by(2 * restores, card => Request.put(Card(card), details)))
    store.take_snapshot(SnapshotName(details))
  }

  // Real restores would each save the whole manifest.
  saved = store.manifest
  [new_file, old_file] = saved.layout.files_for(0) else panic("each snapshot wrote a file")
  var striped = Layout()
  striped.set_references(0, List.filled_by(2 * restores, card => ranges.Reference {
    file: if card % 2 == 0 { old_file } else { new_file },
    clip: Span { first: Card(card), last: Card(card) },
  }))

  LooseManifest { layout: striped, log: saved.log, next_file: saved.next_file }.save(db_folder())
  List.filled_by(2 * restores, card => Record {
    card: Card(card),
    details: if card % 2 == 0 { "old" } else { "new" },
  })
}

test "a flush writes each record once, and a merge closes the files that it removes" {
  Store.create("db")
  var store = Store.open("db", :change)
  open_at_start = Disk.open_count()
  for card in 1..=2 {
    _ = store.serve([:put(Card(card), "Ada")])
    store.flush()
  }

  expect store.manifest.layout.files_for(1) == [2]

  store.merge(cards.all_cards)
  expect Disk.open_count() == open_at_start
}

test "a range of 1,280 files stops no work when only 1,024 may be open" {
  set_time_limit(120s)
  records = create_divided_store(256, 5)
  var joined = manifest.load(db_folder())
  for _ in 0..255 { joined.join(0) }
  manifest.save(db_folder(), joined)

  for chore in Chore.all {
    with Fs, Disk, FileInfo, FileControl = Disk.at_snapshot() {
      with Disk = OpenLimit { limit: 1_024 } {
        var store = Store.open("db", :change)
        match chore {
          :merge => store.merge(cards.all_cards)
          :flush => store.flush()
          :split => _ = store.split(0)
          :balance => {
            for record in records { store.traffic.record(record.card) }
            expect not store.balance().is_empty()
          }
          :get_all => expect store.serve(records.map(each => Request.get(each.card))) == records
          :summarize => expect store.summaries()[0].references.size == 1_280
        }

        store.merge(cards.all_cards)
        expect all_records(store) == records
      }
    }
  }
}

test "a store of 256 ranges that has joined its quiet ones can be flushed and merged" {
  set_time_limit(120s)
  records = create_divided_store(256, 5)
  with Disk = OpenLimit { limit: 1_024 } {
    var reader = Store.open("db", :change)
    for _ in 0..30 {
      _ = reader.serve(List.filled(10_000, Request.get(records[records.size - 1].card)))
      reader.do_upkeep()
    }

    expect reader.manifest.layout.ranges[0].references.size > 1_024
    _ = take reader
    carry_out(each(Job.merge, Job.flush))
    expect all_records(Store.open("db", :inspect)) == records
  }
}

test "a merge of more files than may be open loses nothing, wherever it's killed" {
  _ = create_divided_store(8, 4)
  var setup = Store.open("db", :change)
  _ = setup.serve([:delete(0), :put(101, "new"), :delete(402), :put(703, "new")])
  setup.flush()
  for _ in 0..7 { _ = setup.join(0) }
  _ = setup.serve([:delete(101), :put(402, "newer")])
  records = all_records(setup)

  endings = endings_of(each(Job.merge, Job.flush), settings: tiny, open_limit: 12)
  expect endings.size > 36
  for ending in endings {
    // Seed 0 stands for a kill with no power cut after it.
    for seed in 0..8 {
      with Fs, Disk, FileInfo, FileControl = ending.disk.at_snapshot() {
        if seed > 0 { Disk.restart(seed) }
        expect all_records(Store.open("db", :inspect)) == records
      }
    }
  }
}

test "a balance and then a merge cure a scan that has too many files" {
  records = create_divided_store(100, 2)
  var sampled = Traffic()
  for record in records { sampled.record(record.card) }
  traffic.save(db_folder(), sampled)

  with Disk = OpenLimit { limit: 32 } {
    expect all_records(Store.open("db", :inspect)) fails io.Error { reason: :too_many, .. }

    var store = Store.open("db", :change, tiny)
    _ = store.balance()
    store.merge(cards.all_cards)
    expect all_records(store) == records
  }
}

// It's the time limit that this tests.
test "after 25,000 one-card restores, a put, a flush and a merge are quick" {
  records = create_striped_store(25_000)
  carry_out(each(Job.put_with_upkeep(cards.last_card), Job.flush, Job.merge))

  expect manifest.load(db_folder()).layout.ranges[0].references.size <= 8
  expect all_records(Store.open("db", :inspect))[..records.size] == records
}
