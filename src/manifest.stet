// The manifest says what the store is made of. It's replaced whole, so a change to the ranges or
// their files takes effect in one step, or not at all.
import bytes { Bytes }
import io
import ./cards { Card, Span }
import ./checksums { Damaged }
import ./layout { Layout, differs_only_at, has_same_bounds }
import ./merge_policy { merge_order }
import ./ranges { FileNumber, Reference, exposes }

pub const name = "manifest"

pub type SnapshotName = Text
  where is_snapshot_name(it), "must be 1 to 40 of a-z, 0-9 and -, and not begin with -"

fn is_snapshot_name(text: Str) -> Bool {
  1 <= text.size <= 40
    and not text.starts_with("-")
    and text.bytes.all(byte => byte is 'a'..='z' | '0'..='9' | '-')
}

// Logs and sorted files are numbered in one series. A new file's number is above every number in
// use, so its records count as the newest, and it never takes the name of a file that's needed.
pub type Manifest {
  pub readonly layout: Layout,
  pub readonly log: FileNumber,
  pub readonly next_file: FileNumber,

  // A snapshot is the layout from a time when the log was empty. The oldest is first.
  pub readonly snapshots: Map<SnapshotName, Layout> = Map(),

  // What `highest_number` was at the last join, which would otherwise lower it.
  highest_at_join: FileNumber = 1,
}
  claim @log < @next_file
  claim every range in @layout.ranges {
    every reference in range.references { reference.file < @next_file }
  }
  claim every _, snapshot in @snapshots {
    every range in snapshot.ranges {
      every reference in range.references { reference.file < @next_file }
    }
  }

Manifest is Bytes { is_saved = true }

pub fn Manifest.new() -> Manifest { Manifest { layout: Layout(), log: 1, next_file: 2 } }

// No command has given a file a higher number than this, even one that was killed. A flush may
// write a file for each range, and then a log, before it saves a manifest that names them.
pub fn Manifest.highest_number(self) -> FileNumber {
  max(@next_file + @layout.ranges.size, @highest_at_join)
}

// Whether the number is above the log's, and that of every file that a range or a snapshot refers
// to.
pub spec fn Manifest.is_below(self, number: FileNumber) -> Bool {
  @log < number
    and @layout.is_below(number)
    and every _, snapshot in @snapshots { snapshot.is_below(number) }
}

// Each card is read from the same log and the same files.
pub spec fn shows_the_same(before: Manifest, after: Manifest) -> Bool {
  before.log == after.log and every file: FileNumber, card: Card {
    before.layout.exposes(file, card) == after.layout.exposes(file, card)
  }
}

// Whatever a card is read from that it wasn't before is a file that has been written since.
pub spec fn revives_nothing(before: Manifest, after: Manifest) -> Bool {
  before.next_file <= after.next_file and every file: FileNumber, card: Card {
    if after.layout.exposes(file, card) {
      before.layout.exposes(file, card) or file >= before.next_file
    }
  }
}

// The ranges have the same bounds, and each card is read from the same files, and any new ones.
pub spec fn only_adds_files(before: Manifest, after: Manifest) -> Bool {
  has_same_bounds(before.layout, after.layout)
    and revives_nothing(before, after)
    and every file: FileNumber, card: Card {
      if before.layout.exposes(file, card) { after.layout.exposes(file, card) }
    }
}

// Every snapshot but this one is as it was, and there's no other new one.
pub spec fn keeps_other_snapshots(
  before: Manifest,
  after: Manifest,
  changed: SnapshotName,
) -> Bool {
  every other: SnapshotName {
    other == changed or after.snapshots.get(other) == before.snapshots.get(other)
  }
}

// Each card in the span is read from just the files that it had in the snapshot, and each other
// card from the files that it had before.
pub spec fn restores_only(before: Layout, after: Layout, snapshot: Layout, span: Span) -> Bool {
  has_same_bounds(before, after) and every file: FileNumber, card: Card {
    if span.has(card) {
      after.exposes(file, card) == snapshot.exposes(file, card)
    } else {
      after.exposes(file, card) == before.exposes(file, card)
    }
  }
}

pub fn Manifest.split(edit self, at: Size, cut: Card) {
  claim shows_the_same(old self, self) and @next_file == old @next_file
  claim @layout.ranges.size == old @layout.ranges.size + 1
  claim @layout.ranges.size > at + 1 and @layout.ranges[at + 1].span.first == cut

  @layout.split(at, cut)
  proof exposes_every_file(@layout)
}

pub fn Manifest.join(edit self, at: Size) {
  claim shows_the_same(old self, self) and @next_file == old @next_file
  claim @layout.ranges.size == old @layout.ranges.size - 1
  claim @layout.ranges[at].span.first == old @layout.ranges[at].span.first
  claim @layout.ranges[at].span.last == old @layout.ranges[at + 1].span.last
  claim @highest_number() == (old self).highest_number()

  @highest_at_join = @highest_number()
  @layout.join(at)
  proof exposes_every_file(@layout)
}

proof fn exposes_every_file(layout: Layout) {
  claim every range in layout.ranges {
    every reference in range.references { layout.exposes(reference.file, reference.clip.first) }
  }
}

// Gives the range at position `at` a reference to the file that was written as `next_file`.
pub fn Manifest.add_file(edit self, at: Size, clip: Span) {
  require at < @layout.ranges.size
  claim @log == old @log and @next_file == old @next_file + 1
  claim differs_only_at(old @layout, @layout, at)
  claim @layout.ranges[at].references.size <= old @layout.ranges[at].references.size + 1
  claim every file: FileNumber, card: Card {
    spec is_added = file == old @next_file and clip.has(card) and @layout.ranges[at].span.has(card)
    @layout.exposes(file, card) == ((old @layout).exposes(file, card) or is_added)
  }

  added = Reference { file: @next_file, clip }
  @next_file += 1
  @layout.set_references(at, @layout.ranges[at].references + [added])
}

// Takes the first `count` references in merge order from the range at position `at`, and returns
// them. No card is left with a file that's newer than one that was taken from it.
pub fn Manifest.take_merge_inputs(
  edit self,
  at: Size,
  count: Size,
  size_of: fn(Reference) -> Int,
) -> List<Reference> {
  require at < @layout.ranges.size
  claim @log == old @log and @next_file == old @next_file
  claim differs_only_at(old @layout, @layout, at)
  claim @layout.ranges[at].references.size <= old @layout.ranges[at].references.size - count
  claim every file: FileNumber, card: Card {
    (old @layout).exposes(file, card)
      == (@layout.exposes(file, card) or exposes(result, file, card))
  }

  claim every card: Card, taken: FileNumber, kept: FileNumber {
    if exposes(result, taken, card) and @layout.exposes(kept, card) { kept <= taken }
  }

  var inputs = merge_order(@layout.ranges[at].references, size_of)
  rest = inputs.split_off(count)

  // Whatever is kept is older than all that's taken, or is for other cards.
  prove every taken in inputs {
    every kept in rest {
      kept.file <= taken.file or taken.clip.overlap(kept.clip) is none
    }
  }

  prove every kept in rest { kept.file < @next_file }
  @layout.set_references(at, rest)
  proof exposes_every_file(@layout)
  prove every card: Card, taken: FileNumber, kept: FileNumber {
    if exposes(inputs, taken, card) and @layout.exposes(kept, card) { exposes(rest, kept, card) }
  } by {
    prove if exposes(inputs, taken, card) { @layout.ranges[at].span.has(card) }
    prove every other, range in @layout.ranges {
      range.span.has(card) == (other == @layout.find(card))
    }
  }

  inputs
}

pub fn Manifest.start_log(edit self) {
  claim @layout == old @layout and @log == old @next_file and @next_file > @log

  @log = @next_file
  @next_file += 1
}

pub fn Manifest.add_snapshot(edit self, added: SnapshotName) {
  require not @snapshots.has(added)
  claim @layout == old @layout and @log == old @log and @next_file == old @next_file
  claim @snapshots.get(added) == @layout and keeps_other_snapshots(old self, self, added)

  @snapshots[added] = @layout
}

pub fn Manifest.drop_snapshot(edit self, dropped: SnapshotName) {
  claim @layout == old @layout and @log == old @log and @next_file == old @next_file
  claim not @snapshots.has(dropped) and keeps_other_snapshots(old self, self, dropped)

  @snapshots.retain((other, _) => other != dropped)
}

// Has the span's cards read from the files that they had in the snapshot.
pub fn Manifest.restore(edit self, source: SnapshotName, span: Span) {
  claim identical(@snapshots, old @snapshots) and @log == old @log and @next_file == old @next_file
  claim @snapshots.get(source) is some(was) and restores_only(old @layout, @layout, was, span)

  snapshot = @snapshots.get(source) else panic("the caller has found the snapshot")
  @layout.overlay(snapshot.extract(span))
  proof exposes_every_file(@layout)
}

// Returns every file that a range or a snapshot refers to.
pub fn Manifest.files(self) -> Set<FileNumber> {
  claim @layout.is_among(result)
  claim every _, snapshot in @snapshots { snapshot.is_among(result) }

  var files = @layout.files()
  for _, snapshot in @snapshots { files.add_all(snapshot.files()) }
  files
}

// Returns the files that each snapshot alone refers to, oldest snapshot first.
pub fn Manifest.exclusive_files(self) -> List<(SnapshotName, List<FileNumber>)> {
  var holders = Map<FileNumber, Int>()
  for file in @layout.files() { holders.increment(file) }
  for _, snapshot in @snapshots {
    for file in snapshot.files() { holders.increment(file) }
  }

  @snapshots.map(
    (each, snapshot) => (each, snapshot.files().keys().filter(file => holders.get(file) == 1))
  )
}

// Decoding tests the claims on Manifest, Layout and Range, so one that breaks them can't load.
pub fn load(folder: io.Folder) -> Manifest {
  sealed = folder.read(name)
  encoded = checksums.unseal(sealed) else fail Damaged { name }
  bytes.try_decode<Manifest>(encoded) else fail Damaged { name }
}

pub fn save(folder: io.Folder, manifest: Manifest) {
  folder.save(name, checksums.seal(bytes.encode(manifest)))
}
