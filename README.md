# loyalty

`loyalty` keeps a supermarket's loyalty records in a folder, with one line of text for each card number.
It's a storage engine, with a command that drives it.

The records are divided by card number into *ranges*, and a promotion can make one range far busier than
the others. The store then splits that range in two, and later joins quiet neighbors again. Neither
rewrites a record, so both are nearly instant. The ranges share the same files until a later *merge*
gives each one files of its own. *Snapshots* share those files too, so that you can put a span of cards
back as it was.

## Try it
Run these lines at the top of the project. They build the program, and take you to a scratch folder
where it's on your PATH as `loyalty`.

```sh
stet build
demo=$(mktemp -d) && cp tmp/main "$demo/loyalty" && cd "$demo" && PATH="$demo:$PATH"
```

Make a store called `members`, load 2,000 records, and run a promotion on a hundred of them. Then split
the busy range. Each half gets half of the traffic, and both read the same file.

```console
$ loyalty members init
$ seq 1000 2999 | sed 's/.*/put & Member &, 0 points/' | loyalty members run
$ loyalty members flush
$ for i in $(seq 60); do seq 2500 2599; done | sed 's/^/get /' | loyalty members run > /dev/null
$ loyalty members split 2500
split into 0-2539 and 2540-9999999999999999999
$ loyalty members ranges
RANGE  CARDS                     TRAFFIC      SIZE  IN LOG  FILES
    1  0-2539                        50%  37.8 KiB       0  2
    2  2540-9999999999999999999      50%  11.3 KiB       0  2

SHARED FILE    RANGE  CLIPPED TO      SIZE
000002.sorted      1  1000-2539   37.8 KiB
000002.sorted      2  2540-2999   11.3 KiB
```

Now delete a member, merge only the lower range, and join the two again. File 2 still has the deleted
record, but no range may read that part of it, so the record doesn't come back.

```console
$ loyalty members delete 1001
$ loyalty members merge 1001
$ loyalty members join 1001
joined 0-2539 and 2540-9999999999999999999
$ loyalty members scan --to 1002
1000 Member 1000, 0 points
1002 Member 1002, 0 points
```

You don't have to split, join or merge by hand, since the store does all three by itself as it's used.

### Undo a promotion
Take a snapshot before the promotion. This one spoils a record and adds a stray card, so restore its
span. The other cards keep what has been written since.

```console
$ loyalty members snapshot before-promo
$ printf 'put 2999 Member 2999, 999 points\nput 3000 Stray, 999 points\n' | loyalty members run
$ loyalty members put 2998 'Member 2998, 5 points'
$ loyalty members restore before-promo --from 2999 --to 3000
restored 2999-3000 from before-promo
$ loyalty members scan --from 2998
2998 Member 2998, 5 points
2999 Member 2999, 0 points
$ loyalty members snapshots
before-promo 0 B
$ loyalty members drop before-promo
```

A restore keeps every snapshot, so take one first if you may want to undo the restore.

## Commands
Each command follows `loyalty STORE`, where STORE is the store's folder.

| Command | What it does |
|-|-|
| `init` | Makes an empty store. |
| `put CARD DETAILS` | Writes the card's record. |
| `get CARD [--at NAME]` | Prints the card's record, as it is now or in a snapshot. |
| `delete CARD` | Deletes the card's record. |
| `run [FILE]` | Carries out a `put`, `get` or `delete` from each line of the file or standard input. |
| `scan [--from CARD] [--to CARD] [--at NAME]` | Lists records in card order, as they are now or in a snapshot. |
| `ranges` | Shows the ranges, their traffic and estimated sizes, and the files that they share. |
| `split CARD` | Splits the card's range where its sampled traffic divides most evenly. |
| `join CARD` | Joins the card's range with the next one. |
| `balance` | Splits the busy ranges, and joins the quiet ones. |
| `flush` | Moves the latest writes from the log into sorted files. |
| `merge [CARD]` | Rewrites the card's range, or every range, as one file of its own. |
| `snapshot NAME` | Keeps every record as it is now. |
| `snapshots` | Lists the snapshots, oldest first, with the room that dropping each one alone would free. |
| `restore NAME [--from CARD] [--to CARD]` | Makes each card in the span read as it does in the snapshot. |
| `drop NAME` | Removes the snapshot, and the files that only it refers to. |

A command exits with 1 if there's no such record or the command is refused, with 2 for a bad command or
line, and with 3 if the store is missing or damaged or a file or the output can't be read or written. A
`scan` whose reader closes the pipe ends quietly with 141.

## How it works
NOTES.md has the finer rules.

**Files.** A write goes to the *log*, and a *flush* moves the log's writes into *sorted files*, which
never change. A *reference* lets a range read one sorted file, and its *clip* is the cards that it may
read there. The *manifest* lists the ranges and their references, and a copy of those for each snapshot.
It's replaced in one step, and it's all that a split or a join writes. The *receipt* has the log's size
when a write last finished, so a shorter log is known to be damaged.

**Upkeep.** After a `put`, `get`, `delete` or `run`, the store does any *upkeep* that's due. It flushes
the log at 1 MiB, or at the size that you give with `--flush-bytes N`, and then merges some files of any
range that has more than 8 references. It balances the ranges every 10,000 requests.

**Split points.** The store keeps a sample of up to 1,024 recent requests, and a split divides a range's
share of those as evenly as it can. If several points would do, it takes the one nearest the middle of
the range's data. It then moves to a multiple of 1,000 if one is just as even. None was in the example
above, so that split came at 2540.

**Runs.** For each `get`, a `run` prints `CARD DETAILS`, or just `CARD` if there's no record. It works
in groups of 10,000 requests, and each group is made whole or not at all. If it fails after it has
finished some groups, it prints their answers, and says `loyalty: stopped after line N` on standard
error.

**Snapshots.** A snapshot's name has 1 to 40 characters from a-z, 0-9 and `-`, and doesn't begin with
`-`. You can take snapshots as often as you like, and needn't run `flush`. A snapshot holds its files
until it's dropped, so a nightly one costs about what was written that day, with a larger merge now and
then. A restore first checks the snapshot's data for its span, and changes nothing if any is damaged or
missing. It doesn't need the files that it replaces, so restoring all the cards of a damaged or missing
newer file cures the store.

**Several commands at once.** Commands take turns in the order that they came. `scan`, `ranges`,
`snapshots` and `get --at` can run together, and need no permission to write.

**Speed.** On one machine, ten million records took about 450 MB of disk and under 10 s to load, in
random order or in card order. A split of that store took 4 ms, and merging all of it took 1 s. On a
slower machine, a snapshot of it took 14 ms, restoring 30,000 cards 5 ms, and restoring them all 0.5 s.
With 3 million members in 61 MiB, 200 nightly snapshots, each after 2,000 puts, ended at 132 to 140 MiB.

## Limits
**A snapshot is no backup.** It shares the store's files, so if one of those is lost or damaged, the
snapshot loses it too.

**A copy made with hard links is no backup.** After `cp -al`, the two stores share their log, so a write
to either one changes both. Make a real copy, and only while no command is changing the store, or the
copy may be reported as damaged.

**Damage isn't always found, and can get in the way of other work.**
- `merge` stops at the first damaged range, and leaves the later ones unmerged. `merge CARD` still works
  on a sound range, and a flush and the upkeep merge the sound ranges before they report the damage.
- A sorted file that's cut short stops `ranges`. If its range is busy, it also stops a balance, though
  `split` still works on other ranges.
- `snapshot` doesn't check the store's files. So if one has been lost or damaged, a later `drop` of an
  older snapshot can remove the last sound copy of a record, with no warning.
- A sorted file with the same name from another store is read as this one's. So when you put a file
  back, make sure that it comes from this store's own backup.
- A damaged log blocks `restore`, though `scan --at` still gets a snapshot's records out.

**`drop` needs a little free room on the disk,** since it saves the manifest before it removes any file.
On a disk that's quite full, it exits with 3 and keeps the snapshot.

**A store can have at most 64 ranges.** An older one with more can do everything but `split`.

**A `scan` can need too many files.** It keeps every file of the cards that it lists open, so it exits
with 3 and "too many files are open" if they're more than the system's hard limit (`ulimit -Hn`), which
is often 1,024. The other commands keep at most 512 sorted files open, and work under that limit however
many there are.

The cure is `balance`, and then `merge`, which leaves under 20 ranges with at most one file each. A
balance needs a sample of 100 requests. So if an older store with over a thousand ranges has lost its
sample, `run` that many gets first. A snapshot's files are never merged, so if it has too many, scan it
in parts with `--from` and `--to`.

**Upgrade every copy of the program together.** Stores from every older version open. But once this
version has saved a store's manifest, older versions report that as damaged, so they can't remove a
snapshot's files, or yours.

**The store takes some names in its folder for its own,** and may replace or remove a file that has one.
They're `manifest`, `receipt` and `traffic`, numbered names such as `000002.log` and `000002.sorted`,
and the unfinished saves of all those. The numbers keep rising, so an old, busy store could reach
`202701.log`. A name like `2027-01.log` is always safe.

## What's proved and what's only tested
A proof holds for every input. The proofs here are about which files are read, written and removed, and
what the manifest says of them. They don't cover the bytes in those files, or the time and the disk
space that the work takes, and they don't show that a command succeeds or never panics. They rely on
three things that are only tested: that a command passes on the cards and names that you gave it, that
commands take turns, and that `init` refuses a folder which already has a store.

Each rule below names its main test files, which are in src/. Those in src/tests/ run the whole command
on a simulated machine, and those in src/store/ run the engine on a simulated disk. The scripts in test/
run the built program at full size.

### Every card is in exactly one range
- **Proved.** Every card number is in exactly one range, in any layout that the program holds or saves,
  and each reference lies within its range. A split is refused for having too many ranges exactly when
  the store has 64 or more, and never saves more than 64.
- **Checked as it runs.** A manifest that breaks the rules on ranges or on file numbers is reported as
  damaged when it's loaded.
- **Only tested.** `ranges` shows the right figures (tests/splits.tests).

### Splits and joins rewrite nothing, and bring nothing back
- **Proved.** A split or a join leaves every card with exactly the same files to be read from, so a join
  exposes nothing new and loses nothing. It writes no file but the manifest, and saves that at most
  once. What a join saves has the card's range and the next as one. No change to the manifest but a
  restore lets a card be read from an existing file that it wasn't read from before.
- **Only tested.** A join's work on the ranges is quick with a million clips, and so is a restore's
  (layout.tests).

### A split divides the traffic as evenly as it can
- **Proved.** No other point in the range divides its sampled traffic more evenly. If a multiple of
  1,000 is just as even, the split is on such a multiple. Ties are settled in two steps, and each is
  proved by itself. The first takes the point nearest the middle of the data, by size estimates that
  must never fall as the point rises. The second moves it to the nearest multiple of 1,000 that's just
  as even, or the lower of two, if there's one.
- **Only tested.** The sample follows the requests, the size estimates are sound, and a split feeds them
  through both steps. The store picks the right ranges as busy or quiet, and balances them when that's
  due (traffic.tests, tests/splits.tests, tests/balances.tests).

### A card reads as it was last written
- **Proved of reads.** A `get`, a scan and a merge take from each file only the cards that the
  manifest's clips of that file cover. With `--at`, and in a restore's check, those are the snapshot's
  clips. Nothing else calls the code that decodes a file's records. The files listed for a card's lookup
  are exactly those whose clips cover it, newest first.
- **Proved of flushes and merges.** Moving the log into files keeps every range's bounds and every
  card's files, and adds only new ones. Merging a range changes no bounds and no other range's
  references. It drops only references that it took as input, and no card keeps a file that's newer than
  one that it loses.
- **Only tested.** A read finds every record within the clips, and keeps the newest. A flush's files
  hold the log's writes, and the log on the disk is then empty, which snapshots and restores rely on
  too. A merged file has the right records and deletions. All of this is compared with a simple model,
  through flushes, splits, joins, merges and restarts, and a script runs a million members
  (store/requests.tests).
- **Only tested.** Details are stored exactly as they were given, or refused. `run` answers every `get`
  in order across its groups, and changes nothing if any line is bad (tests/records.tests,
  tests/runs.tests).

### A snapshot never changes, and a restore changes only its span
- **Proved of snapshots.** A snapshot gets exactly the store's ranges and references, once the log has
  been moved into files. No command changes them, and only its own `drop` removes them. Taking or
  dropping one loses none of a card's files, and reports success only once its manifest is saved.
- **Proved of restores.** Once the log has been moved into files, a restore gives each card in its span
  exactly the snapshot's files. Every other card keeps its files, and the ranges keep their bounds. A
  restore writes nothing until its check has passed.
- **Only tested.** A snapshot's records read as the store's did, and a restore's as a write of its span,
  whatever is done later. `snapshots` shows what a drop then frees. These are compared with the model
  too, and a script undoes a promotion among 3 million members. A scan outlives its snapshot, and
  nothing to do with a snapshot counts as traffic (store/snapshots.tests, tests/snapshots.tests,
  tests/restores.tests).

### A crash loses nothing that was done
- **Only tested.** A kill, a power cut or a failing disk at any file operation leaves a write, a split,
  a join, a snapshot, a restore or a drop whole or not made, and loses nothing in a flush, a merge or a
  balance. What was reported as done survives a power cut, and a write does so whatever series of kills
  and failed calls came before it. Whichever change to the disk fails, a `run`'s answers and the line
  that it names match what survives a power cut (tests/faults.tests, store/saving.tests).

### Damage is reported
- **Checked as it runs.** The manifest, the sample, the receipt, and each block, index and batch of the
  log are checked against their checksums as they're read.
- **Only tested.** A changed byte in any file but the receipt is reported, and so is a log that has lost
  its end, a missing log or a missing sorted file. Damage in one range doesn't stop a flush or the
  upkeep from merging another. A `run` goes on past a damaged or missing sorted file that only its
  upkeep needs, with one warning, and stops for any other failure. A restore's check finds all damage in
  its span, and a restore cures damage to the files that it replaces (tests/damage.tests,
  store/upkeep.tests).

### Files don't pile up
- **Proved.** No range has more than 8 references after a flush that succeeds. The same goes for the
  merge in the upkeep after the first write to an empty log, as after a snapshot or a restore. If that
  upkeep succeeds, it has made the merge. A join may then make a range with more, and nothing limits the
  files that snapshots hold.
- **Only tested.** Each command does its upkeep, and flushes and merges when that's due. A snapshot and
  a restore merge nothing. A merge that fails or is killed after them loses nothing, and the write after
  the next snapshot catches up. A script takes a snapshot after each 2,000 puts, 200 times, and then
  scans with 1,024 files allowed (tests/merges.tests, store/upkeep.tests).
- **Only tested.** A load in card order rewrites each record only a few times. Nightly snapshots don't
  keep rewriting quiet records, whatever files joins have left. A model of the files' sizes runs three
  years of nights, and a script runs 200 on 3 million members. A `put`, a `flush` and a `merge` are
  quick after 25,000 one-card restores (merge_policy.tests, store/upkeep.tests, store/merges.tests).

### Only a scan can need too many open files
- **Proved.** The cache of sorted files never keeps more of them open than the number that it's given.
- **Only tested.** That number fits the system's limit, though for a `scan` it may not (see Limits). A
  merge, a flush, a split, a balance, gets and `ranges` work on more files than may be open, and such a
  merge loses nothing wherever it's killed. A balance and a merge cure a scan (store/merges.tests).

### No file is lost that's needed, or that's someone else's
- **Proved of new files.** A flush or a merge gives each new file a number above every number in use,
  even by a snapshot, and sorted files with different numbers have different names. So none replaces a
  shared file.
- **Proved of cleanup.** It never removes the log or a sorted file that a range or a snapshot refers to,
  and goes by a new manifest only once that's saved. It removes no log or sorted file that's numbered
  beyond the store's own names. Moving the log into files stays within those names, and a join keeps
  them.
- **Only tested.** Those names reach no further than a killed flush could. Cleanup removes the unused
  files, and leaves folders, links and other kinds of name. A flush gets back the room that a killed
  command left (tests/cleanup.tests, store/saving.tests).

### A command stays with one store
- **Proved.** A command opens at most one folder, and reaches every file but `run`'s input through that,
  and never by a path.
- **Only tested.** A command finishes on its own store, at whichever file operation another is moved or
  linked into its place. A store from the first version still reads (tests/opening.tests).

### Commands take turns
- **Only tested.** Commands that run at once act as if they took turns, and a scan holds nobody up while
  it prints. Waiting commands go in order, even if some are killed, and readers need no permission to
  write. A script runs a `put` and a `get` beside 16 workers that scan, and a scan beside 16 that put
  (tests/turns.tests, store/requests.tests).

## Working on the code
Run `stet test` after an edit. A change has to pass `stet prove --thorough`, and then
`stet test --thorough --scripts`.

| Files in src/ | What they do |
|-|-|
| main.stet, serving.stet, failures.stet | They read the command line, carry out requests and `run`, and word the failures. |
| store.stet and store/ | They are the engine, with a part for each of its jobs. |
| ranges.stet, layout.stet, manifest.stet | They hold the ranges and references, and the rules for changing them. |
| split_point.stet, balance_policy.stet, merge_policy.stet | They decide where to split, when to split or join, and what to merge. |
| sorted_files.stet, write_log.stet, traffic.stet | They read and write the store's other files. |

A sorted file has blocks of records and an index, and one with a higher number is newer. If the log is
longer than its receipt says, as after a crash, the next write first saves a new copy of it.
