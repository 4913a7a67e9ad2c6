# loyalty

A storage engine for a supermarket's loyalty records, with a command that drives it. The records are
divided by card number into ranges. Busy ranges are split and quiet neighbors are joined without
rewriting a record: ranges hold clipped references to immutable sorted files, which they share until
a later merge gives each one files of its own. Snapshots share the same files, so that a span of cards can
be put back as it was.

## Try it
Build it with `stet build`, and put tmp/main on your PATH as `loyalty`. Then load 2,000 members, and
run a promotion on a hundred of them.

```console
$ loyalty members init
$ seq 1000 2999 | sed 's/.*/put & Member &, 0 points/' | loyalty members run
$ loyalty members flush
$ for i in $(seq 60); do seq 2500 2599; done | sed 's/^/get /' | loyalty members run > /dev/null
$ loyalty members split 2500
split into 0-2539 and 2540-9999999999999999999
$ loyalty members ranges
RANGE  CARDS                     TRAFFIC      SIZE  IN LOG  FILES
    1  0-2539                        50%  37.8 KiB       0  2
    2  2540-9999999999999999999      50%  11.3 KiB       0  2

SHARED FILE    RANGE  CLIPPED TO      SIZE
000002.sorted      1  1000-2539   37.8 KiB
000002.sorted      2  2540-2999   11.3 KiB
```

Delete a member, merge only the lower range, and join the two again. File 2 still has the deleted
record, but outside the clip that's left.

```console
$ loyalty members delete 1001
$ loyalty members merge 1001
$ loyalty members join 1001
joined 0-2539 and 2540-9999999999999999999
$ loyalty members scan --to 1002
1000 Member 1000, 0 points
1002 Member 1002, 0 points
```

## Undo a promotion
Take a snapshot before the promotion. This one spoils a record and adds a stray card, so restore its
span. The other cards keep what has been written since.

```console
$ loyalty members snapshot before-promo
$ printf 'put 2999 Member 2999, 999 points\nput 3000 Stray, 999 points\n' | loyalty members run
$ loyalty members put 2998 'Member 2998, 5 points'
$ loyalty members restore before-promo --from 2999 --to 3000
restored 2999-3000 from before-promo
$ loyalty members scan --from 2998
2998 Member 2998, 5 points
2999 Member 2999, 0 points
$ loyalty members snapshots
before-promo 0 B
$ loyalty members drop before-promo
```

A restore keeps every snapshot, so take one first if you may want to undo the restore.

`snapshot` and `restore` empty the log into small files, and merge none. The upkeep after the next `put`,
`delete` or `run` that writes merges in any range with more than 8 references, as a flush would, so you
needn't run `flush`. A snapshot still holds the files that were merged, until it's dropped. So a
nightly snapshot costs about what was written that day, with a larger merge now and then, as after joins.
With 3 million members in 61 MiB, 200 nights of 2,000 puts ended at 132 to 140 MiB.

**A snapshot is no backup.** It shares the store's files, so if one of those is lost or damaged, the
snapshot loses it too.

## Commands
Each follows `loyalty STORE`, where STORE is a folder.

| Command | What it does |
|-|-|
| `init` | Makes an empty store |
| `put CARD DETAILS`, `get CARD`, `delete CARD` | Writes, prints or deletes a record |
| `run [FILE]` | Carries out one of those three from each line of the file or standard input. For a `get` it prints `CARD DETAILS`, or just `CARD` if there's no record |
| `scan [--from CARD] [--to CARD]` | Lists records in card order |
| `ranges` | Shows the ranges, their traffic and estimated sizes, and the files that they share |
| `split CARD` | Splits the card's range where its sampled traffic divides most evenly. Among such points, the file indexes choose the one nearest the middle of its data, which is then rounded, as below. It's refused if the store has 64 ranges or more |
| `join CARD` | Joins the card's range with the next one |
| `balance` | Splits the busy ranges and joins the quiet ones. The store does this itself every 10,000 requests |
| `flush` | Moves the log's writes into sorted files. The store does this itself at 1 MiB, or at `--flush-bytes N` |
| `merge [CARD]` | Rewrites the card's range, or every range, as one file of its own |
| `snapshot NAME` | Keeps every record as it is now. A name has 1 to 40 characters from a-z, 0-9 and `-`, and doesn't begin with `-` |
| `get CARD --at NAME`, `scan --at NAME` | Answers as it would have when the snapshot was taken |
| `snapshots` | Lists the snapshots, oldest first, each with the size of the files that dropping only that one would remove |
| `restore NAME [--from CARD] [--to CARD]` | Makes each card in the span read as in the snapshot. It first checks the snapshot's data for the span, and changes nothing if any is damaged or missing. It doesn't need the files that it replaces, so restoring all the cards of a newer file that's damaged or missing cures the store |
| `drop NAME` | Removes the snapshot, and the files that only it refers to |

It exits with 1 if there's no such record or the command is refused, with 2 for a bad command or
line, and with 3 if the store is missing or damaged or a file or the output can't be read or
written. A `scan` whose reader closes the pipe ends quietly with 141.

**A new range starts on a multiple of 1,000** where it can, whether `split` or a balance makes it. The
split point moves to the nearest multiple that divides the sampled traffic just as evenly, or to the lower
of two that are equally near. So 4600 becomes 5000, or 4000 if only that is as even. A new range doesn't
start on a round number when:
- no multiple would leave each half a card number, as in the range 2000-2999.
- every multiple would divide the traffic less evenly. That's usual when the busy cards are close
  together, as in the promotion above, which is split at 2540, or during a load in card order.

The lower half keeps the range's first card, and the bounds that a store already has aren't rounded.

A `run` is made in groups of 10,000 requests. If the upkeep between them meets a damaged or missing
sorted file, it warns once that upkeep was put off, and goes on. A `get` that needs the damaged bytes
stops it with 3, and that group isn't made. Any other failure, such as a full disk, stops it too. If it
has finished some groups, it prints their answers, and says `loyalty: stopped after line N` on standard
error, where N is the line of their last request. The next group is whole or not made, and nothing
later is made.

**Commands take turns in the order that they came.** `scan`, `ranges`, `snapshots` and `get --at` run
together, and need no permission to write, but they don't get ahead of a command that's already waiting.
One that's killed while it waits holds nobody up.

**A command stays with the folder that it opened,** even if that's moved, or a link to it is repointed,
while the command reads its input, waits or works. If the folder is removed, the command may stop with 3.
STORE may be a link, but a link in place of one of the store's own files is refused, with 3.

On one machine, ten million records took about 450 MB of disk and under 10 s to load, in random order
or in card order. A split of that store took 4 ms, and merging all of it took 1 s. On a slower
machine, a snapshot of it took 14 ms, restoring 30,000 cards 5 ms, and restoring them all 0.5 s.

## Limits
A store can have at most 64 ranges. An older one with more can do everything but `split`.

`scan` keeps every file of the cards that it lists open, so it exits with 3 and "too many files are
open" if they're more than the system's hard limit (`ulimit -Hn`), which is often 1,024. The other
commands keep at most 512 sorted files open, and work under that limit however many there are.

**The cure is `balance`, and then `merge`,** which leaves under 20 ranges with at most one file each.
A balance needs a sample of 100 requests. So if an older store with over a thousand ranges has lost its
sample, `run` that many gets first. A snapshot's files are never merged, so if it has too many,
scan it in parts with `--from` and `--to`.

**Damage isn't always found, and can get in the way of other work.**
- `merge` stops at the first damaged range, and leaves the later ones unmerged. `merge CARD` still works on
  a sound range, and a flush and the upkeep merge the sound ranges before they report the damage.
- A sorted file that's cut short stops `ranges`. If its range is busy, it also stops a balance, though
  `split` still works on other ranges.
- `snapshot` doesn't check the store's files. So if one has been lost or damaged, a later `drop` of an older
  snapshot can remove the last sound copy of a record, with no warning.
- A sorted file with the same name from another store is read as this one's. So when you put a file back,
  make sure that it comes from this store's own backup.
- A damaged log blocks `restore`, though `scan --at` still gets a snapshot's records out.

**A copy made with hard links is no backup.** After `cp -al`, the two stores share their log, so a write to
either one changes both. Make a real copy, and only while no command is changing the store, or the copy may
be reported as damaged.

**`drop` needs a little free room on the disk,** since it saves the manifest before it removes any file. On
a disk that's quite full, it exits with 3 and keeps the snapshot.

Stores from every older version open. Once this version has saved a store's manifest, older versions
report that as damaged, so they can't remove a snapshot's files, or yours.

## How it's stored
- `manifest` has the ranges and their references, and a copy of those for each snapshot. It's replaced
  in one step, and it's all that a split or a join writes.
- `NNNNNN.sorted` has blocks of records and an index. A higher number is newer.
- `NNNNNN.log` has the writes since the last flush.
- `receipt` has the log's size when a write last finished. A shorter log is damaged. If it's longer,
  as after a crash, the next write first saves a new copy of it.
- `traffic` has a sample of up to 1,024 recent requests.

**The store takes these names for its own,** and may replace or remove a file that has one:
- `manifest`, `receipt` and `traffic`.
- `NNNNNN.log` and `NNNNNN.sorted`, padded with zeros to six digits, from 000001 up to the highest number
  that a killed command could have used. That's the store's next number plus its count of ranges, and a
  join doesn't lower it. So with at most 64 ranges, it's at most 65 above the last number that was used.
- `.NAME.*.saving~`, the unfinished save of one of those.

Nothing else is removed, and nor is a folder or a link of any name. But the numbers rise by one for each
file that's written, so an old, busy store could reach `202701.log`. It would then take a file of that
name, and a folder would fail the flush or merge that needs its name until you moved it. A name like
`2027-01.log` is always safe.

src/store.stet is the engine, and src/snapshots.stet is its part for snapshots. src/ranges.stet,
src/layout.stet and src/split_point.stet have the rules for splits, joins and restores.

## What's proved
The proofs are about which files are read, written and removed, and what the manifest says of them.
They don't cover the bytes in those files, or the time and the disk space that the work takes, and they
don't show that a command succeeds or never panics. They rely on three things that are only tested: that
a command passes on the cards and names that you gave it, that commands take turns, and that `init`
refuses a folder which already has a store.

A *reference* lets a range read one sorted file, and its *clip* is the cards that it may read there.

- **One store.** A command opens at most one folder, and reaches every file but `run`'s input through
  that, and never by a path.
- **Ranges.** Every card number is in exactly one range, in any layout that the program holds or saves,
  and each reference lies within its range.
- **Splits and joins** leave every card with exactly the same files to be read from, so a join exposes
  nothing new and loses nothing. They write no file but the manifest, and save that at most once. What
  a join saves has the card's range and the next as one.
- **The limit on ranges.** A split is refused for having too many exactly when the store has 64 or more,
  and never saves more than 64.
- **The split point.** No other point in the range divides its sampled traffic more evenly. If a
  multiple of 1,000 is just as even, the split is on such a multiple.
- **Ties between split points** are settled in two steps, and each is proved by itself. The first takes
  the point nearest the middle of the data, by size estimates that must never fall as the point rises.
  The second moves it to the nearest multiple of 1,000 that's just as even, or the lower of two, if
  there's one. The estimates, and that a split feeds them through both steps, are only tested.
- **Reads.** A `get`, a scan and a merge take from each file only the cards that the manifest's clips
  of that file cover. With `--at`, and in a restore's check, those are the snapshot's clips. Nothing
  else calls the code that decodes a file's records. The files listed for a card's lookup are
  exactly those whose clips cover it, newest first. That a read finds every record within the clips,
  and keeps the newest, is only tested.
- **Flushes.** Moving the log into files keeps every range's bounds and every card's files, and adds
  only new ones. That those hold the log's writes, and that the log on the disk is then empty, is only
  tested. Snapshots and restores rely on both, since they move the log into files too.
- **Merges.** Merging a range changes no bounds and no other range's references. It drops only
  references that it took as input, and no card keeps a file that's newer than one that it loses. That
  the merged file has the right records and deletions is only tested.
- **Files don't pile up in a range.** No range has more than 8 references after a flush that succeeds.
  The same goes for the merge in the upkeep after the first write to an empty log, as after a snapshot or
  a restore. If that upkeep succeeds, it has made the merge. That each command does its upkeep is only
  tested. A join may then make a range with more, and nothing limits the files that snapshots hold.
- **Old records.** No change to the manifest but a restore lets a card be read from an existing file
  that it wasn't read from before.
- **Snapshots.** A snapshot gets exactly the store's ranges and references, once the log has been
  moved into files. No command changes them, and only its own `drop` removes them. Taking or
  dropping one loses none of a card's files, and reports success only once its manifest is saved.
- **Restores.** Once the log has been moved into files, a restore gives each card in its span exactly the
  snapshot's files. Every other card keeps its files, and the ranges keep their bounds. A restore writes
  nothing until its check has passed. That the check finds all damage in the span is only tested.
- **File numbers.** A flush or a merge gives each new file a number above every number in use, even by
  a snapshot, and sorted files with different numbers have different names. So none replaces a shared
  file.
- **Open files.** The cache of sorted files never keeps more of them open than the number that it's
  given. That this fits the system's limit is only tested, and for a `scan` it may not (see Limits).
- **Cleanup** never removes the log or a sorted file that a range or a snapshot refers to, and goes by a
  new manifest only once that's saved. It removes no log or sorted file that's numbered beyond the store's
  own names. Moving the log into files stays within those names, and a join keeps them. That they reach
  no further than a killed flush could, and that cleanup removes the unused files, and leaves folders,
  links and other kinds of name, is only tested.

## What's checked as it runs
- A manifest is checked for the rules on ranges and file numbers whenever it's loaded, and is reported
  as damaged if it breaks one.
- The manifest, the sample, the receipt, and each block, index and batch of the log are checked against their
  checksums as they're read.

## What's only tested
- That cards read as they were last written, through flushes, splits, joins, merges and restarts.
  This is compared with a simple model, and a script runs a million members through the built program.
- That a kill, a power cut or a failing disk at any file operation leaves a split, a join or a write
  whole or not made, and loses nothing in a flush, a merge or a balance. These run on a simulated disk.
- That a snapshot's records read as the store's did, and a restore's as a write of its span, whatever
  is done later, and that `snapshots` shows what a drop then frees. These are compared with the model
  too, and a script undoes a promotion among 3 million members.
- That a kill, a power cut or a failing disk leaves a snapshot, a restore or a drop whole or not made,
  and that one that's done survives.
- That a snapshot and a restore merge nothing, that a merge which fails or is killed after them loses
  nothing, and that the write after the next snapshot catches up. A script takes a snapshot after each
  2,000 puts, 200 times, and then scans with 1,024 files allowed.
- That nightly snapshots don't keep rewriting quiet records, whatever files joins have left. A model of the
  files' sizes runs three years of nights, and a script runs 200 on 3 million members.
- That a `put`, a `flush` and a `merge` are quick after 25,000 one-card restores, and that a join's or a
  restore's work on the ranges is quick with a million clips.
- That a restore cures damage to the files that it replaces, that a scan outlives its snapshot, and that
  nothing to do with a snapshot counts as traffic.
- That a write that's done survives a power cut, whatever series of kills, failed syncs and other
  failed calls came before it.
- That a command finishes on its own store, at whichever file operation another is moved or linked into
  its place.
- That commands which run at once act as if they took turns, and that a scan holds nobody up while it
  prints.
- That waiting commands go in order, even if some are killed, and that readers need no permission to
  write. A script runs a `put` and a `get` beside 16 workers that scan, and a scan beside 16 that put.
- That a changed byte in any file but the receipt, a log that has lost its end, a missing log or a
  missing sorted file is reported, and that a store from the first version still reads.
- That details are stored exactly as they were given, or refused.
- That a load in card order rewrites each record only a few times, that damage in one range doesn't stop
  a flush or the upkeep from merging another, and that a flush gets back the room that a killed run left.
- That `run` answers every `get` in order across its groups, and changes nothing if any line is bad.
- That `run` goes on past a damaged or missing sorted file with one warning, and stops for any other
  failure. Whichever change to the disk fails, its answers and the line that it names match what
  survives a power cut.
- That a merge, a flush, a split, a balance, gets and `ranges` work on more files than may be open, that
  such a merge loses nothing wherever it's killed, and that a balance and a merge cure a scan.
- The sampling, what `ranges` shows, which ranges count as busy or quiet, and when the store flushes,
  merges and balances by itself.
