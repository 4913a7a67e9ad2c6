// That an open store stays the same store. ../tests/opening.tests tries that with every command.
import system { FakeDisk }

with Fs, Disk, FileInfo, FileControl = FakeDisk.new()

test "a merge leaves alone a backup that's moved into its store's place" {
  create_shared_store()
  backed_up = scanned()
  io.rename("db", "backup")
  create_shared_store()
  for job in [Job.write_ada, :merge, :write_bob] { carry_out(job) }

  var store = Store.open("db", :change)
  io.rename("db", "aside")
  io.rename("backup", "db")
  store.merge(cards.all_cards)
  _ = take store
  expect scanned() == backed_up
}
