# Notes

## Rules that must always hold
1. Every possible card number belongs to exactly one range, even after a kill during a split. A flush, a
   merge or a restore moves no range's bounds, and merging a range leaves the others' references alone.
2. A split divides the range's sampled traffic as evenly as any split could, even if the new range then
   starts on no round number. No split leaves a store with more than 64 ranges.
3. A card reads as what was last written for it, whatever was split, joined or merged since, however
   many files a merge took, and wherever it was killed. A restore counts as a write of what the snapshot
   shows to each card in its span, and to no other. Nothing else brings an old record back, so a join
   never exposes one from outside a reference's clipped bounds.
4. Until it's dropped, a snapshot reads exactly as the store did when it was taken, whatever is written,
   split, joined, merged, restored or dropped since.
5. After a kill or a power cut, a write, a snapshot, a restore or a drop is whole or not made, and one
   that was reported as done survives. That includes every write of a run that exits with 0, or up to
   the line that a stopped run names.
6. A split or a join rewrites no records, and a snapshot or a restore only those in the log.
7. No file is removed while a range or a snapshot refers to it, and a new file's number is above every
   number that they use. No command removes a file that its store can't have made.
8. A damaged file is reported, and never read as records or passed over for an older record. A restore
   changes nothing if the snapshot's data for its span is damaged or missing, and it needs none of the
   sorted files that it replaces.
9. However often snapshots are taken between writes, an undamaged store's ranges don't pile up files,
   and nobody has to run `flush` for that.
10. A command works on one store from start to end. It never changes a store that was put in its own
    store's place, or answers from it.
11. Scans, however they overlap, never keep a `put` or a `get` waiting without end, nor puts a scan.

## Other rules

### Records and commands
- A card number is a whole number of up to 19 digits, so 0042 and 42 are the same card.
- A record is one line of UTF-8 text, which the engine doesn't look into.
- `init` needs a folder that's empty or missing. Deleting a card that has no record succeeds.
- `run` reads all of its input into memory, changes nothing if a line is bad, and prints its answers at
  the end. If only that printing fails, it exits with 3 and names no line, since every request was
  carried out.
- A `get` that needs damaged bytes stops a `run` with 3, and that group isn't made. A stopped run names
  the line of the finished groups' last request. The next group is whole or not made, and nothing later
  is made.
- A write, a snapshot, a restore or a drop that's reported as failed by the disk may still have been
  made.
- A scan shows the store as it was at its start, and holds nobody up while it prints.
- A reader doesn't get ahead of a command that's already waiting. A command that's killed while it waits
  holds nobody up. One that's suspended, as by Ctrl-Z, keeps its place, and holds up those behind it.
- A command stays with its folder even if that's moved, or a link to it is repointed, while the command
  reads its input, waits or works. If the folder is removed, the command may stop with 3.
- STORE may be a link, but a link in place of one of the store's own files is refused, with 3.

### Traffic, splits and joins
- Each `put`, `get` and `delete` counts as traffic, and a `scan` doesn't, nor anything to do with a
  snapshot, even `get --at`. A request stays in the sample for about 20,000 later ones.
- A range is busy if it has over 25% of the sample, and is split if that takes at least 2% off it. Two
  neighbors are quiet if they have at most 10% between them. These are shares, and not rates, so a store
  that nobody uses keeps its ranges. A sample of under 100 changes nothing.
- A balance may undo a split or a join that was made by hand. Size alone never causes a split.
- A store with 64 ranges or more gives that as its reason to refuse every `split`, even in a range of
  one card. A balance joins before it splits, so it's never refused.
- If neither traffic nor data prefers a split point, it's midway between those that would do, before
  it's rounded.
- `split` and a balance round alike, to the nearest multiple of 1,000 that's just as even and leaves
  each half a card number, or to the lower of two. So 4600 becomes 5000, or 4000 if only that is as
  even, and a split of 2000-2999 isn't rounded. The lower half keeps its first card, and a store's other
  bounds aren't rounded.
- A range's estimated size counts its clips of sorted files, with their overwritten and deleted records.
  Writes that are still in the log are counted apart, under IN LOG.

### Merges and upkeep
- Only writes or the `merge` command end sharing, so ranges that are only read go on sharing files.
- `snapshot` and `restore` empty the log into small files, and merge none.
- A range with more than 8 references has some of them merged after a flush, and in the upkeep after the
  first write to an empty log, which stays in the log. It takes the newest, and of those that have no
  card in common, the smallest. The larger the merged file would be, the more it takes in.
- That merge comes before any balance. If it fails, or its command fails or is killed first, it isn't
  tried again until the log is next emptied.
- If upkeep fails after a command's last request, as on a full disk, the command warns and succeeds. If
  it fails between two groups of a `run`, the run stops there and fails, unless the cause is a damaged
  or missing sorted file. Then it goes on, and warns only of the first such file, once.

### Damage
- A damaged traffic sample is reported and started again. Any other damage fails the work that needs
  those bytes, and nothing repairs it.
- A flush merges the other ranges before it reports one that it can't read, and a balance that's due is
  still tried. That range's files pile up until the damaged one is put back, or a `restore` covers every
  card from its first to its last. A `run` doesn't repeat a merge that met damage partway, unless the
  range's bounds change.
- A log that has lost its end is reported only if `receipt` shows that. From a power cut until the next
  write, the receipt may be missing or behind, and such a loss then looks like a crash. Removing the
  receipt accepts the loss. A damaged one counts as missing, and isn't reported.
- `snapshots` and reads with `--at` don't need the log, so they work if it's damaged. `snapshot` and
  `drop` need it.
- `snapshots` counts whole files by their sizes on the disk, without reading them. A missing one counts
  as nothing, so the names can still be listed in a damaged store.
- A restore checks the index of each of the snapshot's files that reaches into its span, and each block
  that does, even if newer records hide all of that block's. Damage elsewhere doesn't stop it.

### The store's own files
- Its numbered names are padded with zeros to six digits, and go from 000001 up to the highest number
  that a killed command could have used. That's the store's next number plus its count of ranges, and a
  join doesn't lower it. So with at most 64 ranges, it's at most 65 above the last number that was used.
  An unfinished save is called `.NAME.*.saving~`.
- No folder or link is removed, whatever its name. A folder that has a name which a flush or a merge
  needs fails that work until it's moved.
- If a drop or a restore is killed once it's made, the files that it had yet to remove go at the next
  flush, merge, snapshot, restore or drop.
- If an older version joined ranges after a killed flush, some of that flush's files may stay until the
  store's numbers reach theirs.
