# Reviews

## 2027-01-08, of e72aa7f
I found three bugs. None gives a wrong record or loses one of the store's.

### What I tried
All of it was on the built program.
- About 29,000 random runs, splits, joins, balances, flushes, merges, snapshots, restores and drops,
  with a SIGKILL sent to a fifth of them, near the lowest and the highest cards. After each, the records,
  the ranges and a snapshot matched a model.
- Four writers at once, a scan piped into its own store, closed and full output, odd card numbers, details
  and names, and a record of 300 MB.
- Each file cut short or removed, a file from another store, links, and other files and another store
  inside the folder.
- 200 nightly snapshots of 3 million members under several patterns of traffic, 1,100 snapshots of a
  small store, and up to 25,000 restores.

### Bug 1: nightly snapshots can fill the disk with copies of records that haven't changed
A promotion gives the store nine ranges. Then the traffic moves to new cards, and the store joins the old
ranges by itself. Of each day's 2,000 puts, 50 are for old members.

```sh
loyalty s init
seq 0 2999999 | awk '{ print "put", $1 * 7919 % 3000000, "Member, 0 points" }' | loyalty s run
seq 100000 | awk '{ print "get", $1 % 4 ? $1 * 7919 % 3000000 : 600000 + $1 * 7919 % 300000 }' |
  loyalty s run > /dev/null
loyalty s merge
du -sm s  # 61
for day in $(seq 200); do
  seq $((day * 2000)) $((day * 2000 + 1999)) |
    awk '{ print "put", $1 % 40 ? 5000000 + $1 * 7919 % 10000 : $1 * 7919 % 3000000, "Member, 5 points" }' |
    loyalty s run
  loyalty s snapshot night-$day
done
du -sm s  # 471
loyalty s snapshots
```

- **Right:** a night costs about as much disk as was written, which is some 40 KB, with a larger merge
  now and then. Snapshots are meant to share the store's files, and the ticket wants them taken at any
  rate with no upkeep by hand.
- **Seen:** from night 26 on, every day rewrites over 2 MiB of the quiet range for about 1 KB of changes
  to it, and `snapshots` shows each night holding its own copy. The store grows by 410 MiB for about 8 MB
  of writes, with no warning, and is still growing that fast on night 200. With one `merge` by hand on
  day 30 it ends at 151 MiB, and its last nights hold under 40 KiB each.
- It happened for 5 of the 14 places that I tried for the promotion (600000 above).

### Bug 2: after many small restores, one write holds up the whole store for minutes
This undoes a promotion for a list of 25,000 members, in a store of under 3 MiB of records.

```sh
loyalty q init
seq 100000 199999 | sed 's/.*/put & Member &, 0 points/' | loyalty q run
loyalty q snapshot before
seq 100000 199999 | sed 's/.*/put & Member &, 9 points/' | loyalty q run
loyalty q merge
for c in $(seq 100000 2 149999); do loyalty q restore before --from $c --to $c; done > /dev/null
time loyalty q put 5 x
```

- **Right:** a second or so. A `scan` reads the same store in 0.5 s, and each restore took about 8 ms.
- **Seen:** the `put` took 3 min 19 s. In a second trial, a `get` that was started a second after it
  waited 3 min 37 s. Running `merge` in its place took 1 min 46 s. The records were right afterward.
- Twice the restores take four times as long: 3 s after 3,000, 12 s after 6,000, and 32 s after 10,000.

### Bug 3: someone else's file is deleted if it's named like a dated log

```sh
loyalty x init
loyalty x put 1 Ann
echo 'get 1' | loyalty x run > x/20270108.log
loyalty x snapshot night
ls x
```

- **Right:** 20270108.log stays, as 2027-01-08.log does. README.md says that cleanup leaves every other
  file in the folder, and this store has never numbered a file above 3.
- **Seen:** it's gone, with no message and exit code 0. A `flush` removes it too, and 202701.log as well.
  If 202701.log is a folder with something in it, `flush` and `snapshot` fail with 3.

### For the owner to decide
These look deliberate, or nothing rules them out, but each could hurt.
1. **Many splits still aren't round.** After 50 puts each to cards 4500 and 4700, `split 4500` starts the
   upper half at 4600, where the ticket asks for 5000. That would leave all the traffic in one half, which
   SPEC.md rules out. It's the open question in NOTES.md.
2. **A sorted file from another store is read as this one's.** I loaded the same cards into two stores,
   and copied one's 000002.sorted over the other's. `get` printed the other store's record, and exited
   with 0. Putting a file back is a cure for damage, so taking it from the wrong backup goes unnoticed.
3. **A damaged log blocks `restore`,** even of every card from a sound snapshot. With one byte changed early
   in the log, it exits with 3, with or without the receipt. `scan --at` still gets the records out.
4. **Removing `receipt` hides a log that's cut short.** A card that had been written then has no record,
   with no warning. NOTES.md says that a power cut can leave the receipt missing too.
5. **A damaged file lets its range's files pile up,** by one for each snapshot that follows a write to
   it. After 30 there were 31. The writes warn but exit with 0, so a nightly job may not notice.

## 2027-01-08, a second review, of 8492249
The code is the same, so the bugs above are still open. I looked elsewhere, and found three more, which
are numbered on from those. The first of them loses data.

### What I tried
All of it was on the built program.
- Replacing the store's folder, repointing a link to it, and cutting or removing its log, each while a
  command ran, and a copy made with hard links.
- Up to 16 readers beside a writer, and `merge`, `balance`, `snapshot` and `drop` on a damaged store.
- An I/O error at each file call in turn, in 11 commands on two stores, or 2,406 runs. Each exited with 0
  or 3, and left its change whole or not made. Each that exited with 0 had the right answer.
- Every Unicode character as details, details and names that look like options, odd paths, SIGTERM,
  SIGINT and SIGHUP, a group of 2.2 GB, and a restore in the first version's store. All were right.
- Five patterns of traffic over records of unequal size. The shares in `ranges` were within 3 points of
  the true ones, and the sizes were close.

### Bug 4: a command that's still running destroys a store that's moved into its store's place
This puts a backup in place of a spoiled store, while a `merge` of the spoiled one hasn't finished.

```sh
load() { seq 0 2999999 | awk -v d="$2" '{ print "put", $1 * 7919 % 3000000, d }' | loyalty $1 run; }
loyalty live init
load live 'Member, 0 points'
cp -a live backup
loyalty backup scan | wc -l  # 3000000
load live 'Member, spoiled'
loyalty live merge & sleep 0.1
mv live spoiled; mv backup live; wait
ls live
```

- **Right:** the backup keeps its 3 million records. The merge may finish on the store that it began
  with, or fail. Rule 6 says that no file is removed while a range refers to it. The backup was copied
  while no command ran, as NOTES.md asks, and nothing warns against moving it.
- **Seen:** all eight of the backup's sorted files and its log are deleted, and its manifest is
  overwritten. Only `manifest`, `receipt` and `traffic` are left. The merge exits with 3, and says only
  that a sorted file is missing. It happened in all 10 trials, with waits from 0.05 s to 0.35 s.
- A `run` of nothing but gets does harm too, with `mv` or with `ln -sfn` on a link to the store. It exits
  with 0 and no warning, and the other store then fails to open, for want of a log that it never had
  (13 of 13 trials, with a million gets).
- A `run` of puts usually stops with 3 and spares the backup. But in 4 of 20 trials it warned that upkeep
  was put off, exited with 0, and left a store that can't be scanned.

### Bug 5: short scans that overlap keep out every `put` and `get` for as long as they go on
This stands for a report that lists one batch of cards at a time, with eight workers, on four cores.
`load` is as above.

```sh
loyalty s init
load s 'Member, 0 points'
loyalty s flush
seq 0 39999 | awk '{ print "put", $1 * 7919 % 3000000, "Member, 5 points" }' | loyalty s run
for i in $(seq 8); do
  timeout 180 sh -c 'while :; do loyalty s scan --from 5000 --to 5999; done' > /dev/null &
done
sleep 1; time loyalty s get 1
```

- **Right:** a second or so. Alone, the `get` and each scan take about 20 ms. NOTES.md says that commands
  take turns, and README.md that a scan holds nobody up.
- **Seen:** the `get` took 2 min 59 s, and so did a `put` beside it. Neither ran until the scans had
  stopped, while scans that began long after them went ahead. Each said that it was waiting for the lock.
- With 8 to 16 workers, a `put` was still waiting after 100 s in all four other trials. With four workers
  the wait was under 3 s, and so it was with eight and a log of 600 KB in place of this one's 840 KB.

### Bug 6: one damaged range stops `merge` from merging the sound ranges after it

```sh
loyalty m init
printf 'put 1 Ann\nput 9000 Bob\nput 9001 Cy\nget 1\n' | loyalty m run
loyalty m split 1
loyalty m flush
loyalty m delete 9000
truncate -s 10 m/000002.sorted  # only the lower range refers to it
loyalty m merge
grep -l Bob m/*
```

- **Right:** it merges the upper range, and exits with 3 for the lower. README.md says that "damage in
  one range stops no merge in another", and a flush works that way.
- **Seen:** it exits with 3 and leaves the upper range unmerged, so Bob's deleted record stays on the
  disk. Running it again does the same. `merge 9000` works.

### For the owner to decide
1. **`snapshot` succeeds on a store that has lost a file.** I took `mon`, wrote, merged, and removed the
   merged file. `snapshot tue` and `drop mon` both exited with 0 and no warning, and the drop removed the
   last sound copy of a record. A nightly job that keeps only recent snapshots would do that.
2. **A copy made with hard links isn't a separate store.** After `cp -al`, a card that's deleted in either
   is gone from both, with no warning, since they share a log. NOTES.md's line on copying doesn't say so.
3. **`drop` can't free room on a disk that's quite full.** With its first write refused for lack of space,
   it exits with 3 and keeps the snapshot. Bug 1 makes a full disk more likely.
4. **A sorted file that's cut short stops `ranges` altogether,** so it can't show which cards to restore.
   If that file's range is busy, it also stops the balancing of later ranges. A sound one with two thirds
   of the traffic wasn't split in 100,000 requests, nor by `balance`, though `split` worked.
