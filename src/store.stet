// The storage engine. A store is a folder with a manifest, a log and sorted files.
part snapshots

import file_trees
import io
import sorted { SortedMap }
import ./balance_policy
import ./cards { Card, Details, Record, Span }
import ./cleanup
import ./file_cache { FileCache }
import ./layout { Layout, differs_only_at, has_same_bounds }
import ./manifest {
  Manifest, SnapshotName, keeps_other_snapshots, only_adds_files, restores_only, revives_nothing,
  shows_the_same,
}
import ./merge_policy
import ./merger { Merger }
import ./overview { RangeSummary, SizedReference, SnapshotSummary }
import ./ranges { FileNumber, Range, exposes }
import ./sorted_files { BadFile, SortedFile }
import ./split_point { is_most_even, is_round_and_even }
import ./traffic { Traffic }
import ./turns
import ./write_log { WriteLog }

// The store balances its ranges by itself after this many requests.
const balance_interval = 10_000

// A split never goes past this, but a store from an older version may have more.
pub const max_ranges = 64

pub type FolderProblem = no_store | not_empty

pub type Refusal = too_many_ranges | only_one_card | no_next_range

pub type Change =
  | split(low: Span, high: Span)
  | joined(low: Span, high: Span)
  | restored(Span, SnapshotName)

pub type Request = put(Card, Details) | delete(Card) | get(Card)

fn Request.card(self) -> Card {
  match self {
    :put(card, _) | :delete(card) | :get(card) => card
  }
}

// A store that's open to inspect lets others inspect it too, and mustn't be changed.
pub type Access = inspect | change

pub data Settings {
  flush_bytes: Size = 1 << 20,  // Every run replays the log, so it's flushed at this size.
  block_bytes: Size = 4096,
  max_handles: Size = 512,  // Systems often let a program have only 1,024 files open.
}

// After a call fails, drop the store and open it again, since the disk may be ahead of it. The one
// exception is `maintain` failing with a BadFile.
pub type Store {
  folder: io.Folder,  // It stays the same folder, even if it's moved or replaced.
  settings: Settings,
  lock: io.Lock,
  manifest: Manifest,
  log: WriteLog,
  pending: SortedMap<Card, Record>,  // The newest record in the log for each card.
  files: FileCache,
  traffic: Traffic,
  failed_merges: Map<Span, BadFile> = Map(),  // The ranges that upkeep has found damage in.

  // A snapshot or a restore empties the log and merges nothing, so the log may never fill. The
  // first write to an empty log sets this, to have its upkeep merge anyway.
  is_merge_due: Bool = false,
}

pub fn create(path: Path) {
  io.make_folders(path)
  folder = io.Folder.open_to_edit(path)
  _lock = turns.wait_and_lock(folder)
  first = Manifest()
  for entry in folder.list() {
    is_from_killed_create = file_trees.is_unfinished(entry.name)
      or (entry.name == write_log.name(first.log) and entry.stat.size == 0)
    if not is_from_killed_create { fail FolderProblem.not_empty }
  }

  _ = write_log.create(folder, first.log)
  manifest.save(folder, first)
}

// This settles which store the path means, and holds nobody up.
pub fn open_folder(path: Path, access: Access) -> io.Folder {
  {
    match access {
      :inspect => io.Folder.open_to_read(path)
      :change => io.Folder.open_to_edit(path)
    }
  } catch io.Error { reason: :missing, .. } {
    fail FolderProblem.no_store
  }
}

pub fn open(path: Path, access: Access, settings: Settings = Settings {}) -> Store {
  open_in(open_folder(path, access), access, settings)
}

// Waits for its turn at the store.
pub fn open_in(take folder: io.Folder, access: Access, settings: Settings) -> Store {
  (lock, current) = lock_and_load(folder, access)

  // An earlier run may have been killed before its manifest was durable. Nothing may be built on
  // one that a power cut could take back.
  if access is :change { folder.sync() }

  var pending = SortedMap.new<Card, Record>()
  log = write_log.open(folder, current.log, record => { _ = pending.put(record.card, record) })
  sampled = traffic.load(folder)
  Store {
    folder,
    settings,
    lock,
    manifest: current,
    log,
    pending,
    files: FileCache(settings.max_handles),
    traffic: sampled,
  }
}

fn lock_and_load(folder: io.Folder, access: Access) -> (io.Lock, Manifest) {
  {
    (turns.wait_and_lock(folder, shared: access is :inspect), manifest.load(folder))
  } catch io.Error { reason: :missing, .. } {
    fail FolderProblem.no_store
  }
}

// Whether the layout shows all that the file holds within the clip.
spec fn may_read(shown: Layout, file: SortedFile, clip: Span) -> Bool {
  every card: Card {
    if clip.has(card) { shown.exposes(file.number, card) }
  }
}

// Carries out the requests in order, and returns a record for each `get`. When it returns, all of
// the writes are durable. If it fails, either all of them were made or none.
pub fn Store.serve(edit self, requests: [Request]) -> List<Record> {
  claim before SortedFile.read_block(file, _, _, clip) {
    may_read(old @manifest.layout, file, clip)
  }

  claim if succeeds
      and old @pending.is_empty()
      and requests.any(request => request is not :get(_)) {
    @is_merge_due
  }

  was_log_empty = @pending.is_empty()
  var answers = List<Record>(), writes = List<Record>()
  for request in requests {
    @traffic.record(request.card())
    match request {
      :put(card, details) => @write(Record { card, details }, edit writes)
      :delete(card) => @write(Record { card, details: none }, edit writes)
      :get(card) => answers.push(@newest_record(card))
    }
  }

  if not writes.is_empty() {
    @log.append(@folder, writes)
    if was_log_empty { @is_merge_due = true }
  }

  answers
}

fn Store.write(edit self, record: Record, edit writes: List<Record>) {
  _ = @pending.put(record.card, record)
  writes.push(record)
}

fn Store.newest_record(edit self, card: Card) -> Record {
  if @pending.get(card) is some(record) { return record }
  newest_in_files(@folder, @manifest.layout, edit @files, card)
}

fn newest_in_files(folder: io.Folder, shown: Layout, edit files: FileCache, card: Card) -> Record {
  for number in shown.files_for(card) {
    files.open(folder, number)
    if files.opened(number).get(folder, card) is some(record) { return record }
  }

  Record { card, details: none }
}

// Visits the span's records in card order, as they were when the store was opened. It lets go of
// the store first, so a slow reader holds nobody up. Its files stay readable even if they're
// removed.
pub fn Store.scan<E>(take self, span: Span, visit: fn(Card, Details) fails E) {
  claim before SortedFile.read_block(file, _, _, clip) { may_read(@manifest.layout, file, clip) }

  scan_layout(@folder, take @lock, @manifest.layout, @pending, span, visit)
}

fn scan_layout<E>(
  folder: io.Folder,
  take lock: io.Lock,
  shown: Layout,
  pending: SortedMap<Card, Record>,
  span: Span,
  visit: fn(Card, Details) fails E,
) {
  claim before SortedFile.read_block(file, _, _, clip) { may_read(shown, file, clip) }

  parts = shown.ranges.filter_map(range => Range(try range.span.overlap(span), range.references))

  // Only a handle keeps a removed file readable, so here every file has one.
  var files = FileCache(max_handles: shown.files().size)
  for part in parts { files.open_all(folder, part.references) }
  _ = take lock

  for part in parts {
    entries = pending.iter().at_least(part.span.first).at_most(part.span.last)
    var records = Merger(entries.map((_, record) => record), part.references, files)
    while records.next(folder) is some(record) {
      if record.details is some(details) { visit(record.card, details) }
    }
  }
}

pub fn Store.summaries(edit self) -> List<RangeSummary> {
  for range in @manifest.layout.ranges { @files.open_all(@folder, range.references) }
  @manifest.layout.ranges.map(range => RangeSummary {
    span: range.span,
    sampled_requests: @traffic.count_in(range.span),
    unflushed_records: @pending_in(range.span).count(),
    references: range.references.map(reference => SizedReference {
      reference,
      estimated_bytes: @files.estimate_bytes(reference),
    }),
  })
}

fn Store.pending_in(self, span: Span) -> sorted.Iter<Card, Record> {
  @pending.iter().at_least(span.first).at_most(span.last)
}

// Splits the range that `member` is in.
pub fn Store.split(edit self, member: Card) -> Change {
  claim never uses files except [files.read, manifest.save]
  claim manifest.save.calls.size <= 1
  claim before manifest.save(_, next) { shows_the_same(old @manifest, next) }
  claim before manifest.save(_, next) {
    spec at = (old @manifest).layout.find(member)
    is_most_even(
      old @traffic.sample,
      (old @manifest).layout.ranges[at].span,
      next.layout.ranges[at + 1].span.first,
    )
  }

  claim before manifest.save(_, next) {
    spec at = (old @manifest).layout.find(member)
    every cut: Card {
      if is_round_and_even(old @traffic.sample, (old @manifest).layout.ranges[at].span, cut) {
        next.layout.ranges[at + 1].span.first % 1_000 == 0
      }
    }
  }

  claim before manifest.save(_, next) { next.layout.ranges.size <= 64 }
  claim (fails Refusal(:too_many_ranges)) == (old @manifest.layout.ranges.size >= 64)

  if @manifest.layout.ranges.size >= max_ranges { fail Refusal.too_many_ranges }

  var next = copy @manifest
  at = next.layout.find(member)
  next.split(at, @choose_cut(next.layout.ranges[at]))
  change = Change.split(next.layout.ranges[at].span, next.layout.ranges[at + 1].span)
  @commit(next)
  change
}

fn Store.choose_cut(edit self, range: Range) -> Card {
  if range.span.first == range.span.last { fail Refusal.only_one_card }
  @files.open_all(@folder, range.references)
  exact = split_point.choose(
    @traffic.sample,
    range.span,
    @estimate_bytes(range),
    cut => @estimate_bytes(range.split(cut).0),
  )

  split_point.round(@traffic.sample, range.span, exact)
}

fn Store.estimate_bytes(self, range: Range) -> Int {
  range.references.sum(reference => @files.estimate_bytes(reference))
}

// Joins the range that `member` is in with the next one.
pub fn Store.join(edit self, member: Card) -> Change {
  claim never uses files except [manifest.save]
  claim manifest.save.calls.size <= 1
  claim before manifest.save(_, next) { shows_the_same(old @manifest, next) }
  claim before manifest.save(_, next) {
    spec was = (old @manifest).layout
    spec at = was.find(member)
    next.layout.ranges.size == was.ranges.size - 1
      and next.layout.ranges[at].span
        == Span { first: was.ranges[at].span.first, last: was.ranges[at + 1].span.last }
  }

  var next = copy @manifest
  at = next.layout.find(member)
  high = next.layout.ranges.get(at + 1) else fail Refusal.no_next_range
  change = Change.joined(next.layout.ranges[at].span, high.span)
  next.join(at)
  @commit(next)
  change
}

// Joins quiet neighbors and splits busy ranges, until there are none left.
pub fn Store.balance(edit self) -> List<Change> {
  var changes = List<Change>()
  loop {
    spans = @manifest.layout.ranges.map(range => range.span)
    move = balance_policy.next_move(spans, @traffic.sample) else return changes
    changes.push(match move {
      :split(at) => @split(spans[at].first)
      :join(at) => @join(spans[at].first)
    })
  }
}

// Does the upkeep that's due. Call it after `serve`.
pub fn Store.maintain(edit self) {
  claim if succeeds and old @is_merge_due { Store.merge_crowded returned _ }

  // The sample is saved either way, or a balance that fails would never see the traffic move on.
  @do_upkeep() catch e {
    traffic.save(@folder, @traffic)
    fail e
  }

  traffic.save(@folder, @traffic)
}

fn Store.do_upkeep(edit self) {
  // A bad file that stops one of these every time mustn't hold up the other.
  @flush_or_merge_if_due() catch BadFile(file) {
    @balance_if_due()
    fail file
  }

  @balance_if_due()
}

spec fn is_uncrowded(ranges: [Range]) -> Bool {
  every range in ranges { range.references.size <= 8 }
}

fn Store.flush_or_merge_if_due(edit self) {
  claim if succeeds and old @is_merge_due { is_uncrowded(@manifest.layout.ranges) }

  if @log.size >= @settings.flush_bytes { @flush() } else if @is_merge_due { @merge_crowded() }
}

fn Store.balance_if_due(edit self) {
  if @traffic.since_balance >= balance_interval {
    _ = @balance()
    @traffic.since_balance = 0
  }
}

pub fn Store.flush(edit self) {
  claim before manifest.save(_, next) { has_same_bounds(old @manifest.layout, next.layout) }
  claim if succeeds { is_uncrowded(@manifest.layout.ranges) }

  @empty_log()
  @merge_crowded()
}

// Merges in any range that has too many files. A range that can't be read is reported last, so that
// the others' files don't pile up too.
fn Store.merge_crowded(edit self) {
  claim before manifest.save(_, next) { has_same_bounds(old @manifest.layout, next.layout) }
  claim if succeeds { is_uncrowded(@manifest.layout.ranges) }

  @is_merge_due = false
  var bad_files = List<BadFile>(), unopened = List<io.Error>()
  for at in 0..@manifest.layout.ranges.size {
    invariant has_same_bounds(old @manifest.layout, @manifest.layout)
    invariant if bad_files.is_empty() and unopened.is_empty() {
      is_uncrowded(@manifest.layout.ranges[..at])
    }

    range = @manifest.layout.ranges[at]
    if range.references.size <= merge_policy.max_references { continue }

    // A merge may rewrite most of the range before it meets the damage, so a long run tries it
    // once.
    if @failed_merges.get(range.span) is some(file) {
      bad_files.push(file)
      continue
    }

    @files.open_all(@folder, range.references) catch e {
      match e {
        BadFile(file) => bad_files.push(file)
        io.Error(failure) => unopened.push(failure)
      }

      continue
    }

    references = merge_policy.merge_order(range.references, each => @files.estimate_bytes(each))
    count = merge_policy.count_to_merge(references.map(each => @files.estimate_bytes(each)))
    @merge_references(at, count) catch BadFile(file) {
      @failed_merges[range.span] = file
      bad_files.push(file)
    }
  }

  // A caller may go on after a bad file, so one mustn't hide any other failure.
  if unopened.first() is some(failure) { fail failure }
  if bad_files.first() is some(file) { fail file }
}

// Moves the log's writes into a new sorted file for each range that has any.
fn Store.empty_log(edit self) {
  claim before write_log.create(_, number) { (old @manifest).is_below(number) }
  claim before write_log.create(_, number) { number <= (old @manifest).highest_number() }
  claim before sorted_files.write(_, number, _, _) { number <= (old @manifest).highest_number() }
  claim before manifest.save(_, next) { only_adds_files(old @manifest, next) }
  claim before manifest.save(_, next) { identical(next.snapshots, old @manifest.snapshots) }
  claim only_adds_files(old @manifest, @manifest)
  claim identical(@manifest.snapshots, old @manifest.snapshots)
  claim if succeeds { @pending.is_empty() }
  claim before cleanup.remove_unused(_, current) {
    last manifest.save(_, current) returned _
      or (current == old @manifest
        and manifest.save never called
        and sorted_files.write never called)
  }

  @remove_unused()  // What a killed run left may be taking up the room that's needed.
  if @pending.is_empty() { return }

  var next = copy @manifest
  for at, range in @manifest.layout.ranges {
    invariant only_adds_files(@manifest, next) and next.next_file <= @manifest.next_file + at

    var entries = @pending_in(range.span)
    @add_file(edit next, at, () => entries.next()?.value)
  }

  next.start_log()
  log = write_log.create(@folder, next.log)
  @commit(next)
  @log = log
  @pending.clear()
  @remove_unused()
}

// Rewrites each range that reaches into the span as one file of its own, with only live records.
pub fn Store.merge(edit self, span: Span) {
  claim before manifest.save(_, next) { has_same_bounds(old @manifest.layout, next.layout) }
  claim before Store.merge_references(members, at, _) {
    members.manifest.layout.ranges[at].span.overlap(span) is not none
  }

  @empty_log()
  for at in @manifest.layout.find(span.first)..=@manifest.layout.find(span.last) {
    invariant has_same_bounds(old @manifest.layout, @manifest.layout)

    range = @manifest.layout.ranges[at]
    if not @is_merged(range) { @merge_references(at, range.references.size) }
  }
}

fn Store.is_merged(edit self, range: Range) -> Bool {
  [only] = range.references else return range.references.is_empty()
  @files.open(@folder, only.file)
  @files.opened(only.file).is_all_live(only.clip)
}

// Replaces the first `count` references in a range's merge order with one file. They have to be the
// newest for their cards, since the new file's number makes it newer than all that are left.
fn Store.merge_references(edit self, at: Size, count: Size) {
  claim before SortedFile.read_block(file, _, _, clip) {
    may_read(old @manifest.layout, file, clip)
  }

  // Whatever the range stops referring to has been given to the merger.
  claim before manifest.save(_, next) {
    any Merger.new(_, given, _) returned _ {
      every file: FileNumber, card: Card {
        if (old @manifest).layout.exposes(file, card) {
          next.layout.exposes(file, card) or exposes(given, file, card)
        }
      }
    }
  }

  claim before manifest.save(_, next) {
    differs_only_at(old @manifest.layout, next.layout, at) and next.log == old @manifest.log
  }

  // No card loses a file and keeps a newer one, whose record the merged file would then hide.
  claim before manifest.save(_, next) {
    every card: Card, lost: FileNumber, kept: FileNumber {
      spec was = old @manifest.layout
      if was.exposes(lost, card) and not next.layout.exposes(lost, card) {
        if was.exposes(kept, card) and next.layout.exposes(kept, card) { kept < lost }
      }
    }
  }

  claim differs_only_at(old @manifest.layout, @manifest.layout, at)
  claim if succeeds {
    @manifest.layout.ranges[at].references.size
      <= old @manifest.layout.ranges[at].references.size - count + 1
  }

  claim before cleanup.remove_unused(_, current) { last manifest.save(_, current) returned _ }

  var next = copy @manifest
  @files.open_all(@folder, next.layout.ranges[at].references)
  merged = next.take_merge_inputs(at, count, reference => @files.estimate_bytes(reference))

  // A deletion is needed for as long as an older file may have the record that it hides.
  has_older = not next.layout.ranges[at].references.is_empty()
  var records = Merger([], merged, @files)
  @add_file(edit next, at, () => {
    if has_older { records.next(@folder) } else { records.next_live(@folder) }
  })

  @commit(next)
  @remove_unused()
}

// Writes the records to a new file for the range at position `at`, unless there are none.
fn Store.add_file<E>(
  self,
  edit next: Manifest,
  at: Size,
  records: fn() -> Record? fails E | io.Error,
) {
  require at < next.layout.ranges.size
  proved require @manifest.next_file <= next.next_file
  claim before sorted_files.write(_, number, _, _) {
    @manifest.is_below(number) and (old next).is_below(number)
  }

  claim next.log == old next.log and only_adds_files(old next, next)
  claim next.next_file <= old next.next_file + 1
  claim differs_only_at(old next.layout, next.layout, at)
  claim next.layout.ranges[at].references.size <= old next.layout.ranges[at].references.size + 1
  claim identical(next.snapshots, old next.snapshots)

  written = sorted_files.write(@folder, next.next_file, @settings.block_bytes, records)
  if written is some(clip) { next.add_file(at, clip) }
}

// Every change to the manifest comes through here, except those in snapshots.stet.
fn Store.commit(edit self, take next: Manifest) {
  proved require revives_nothing(@manifest, next)
  proved require identical(next.snapshots, @manifest.snapshots)
  claim before manifest.save(_, saved) { saved == next }
  claim identical(@manifest, if succeeds { next } else { old @manifest })

  @replace_manifest(next)
}

// Every file that `next` names has to be durable already.
fn Store.replace_manifest(edit self, take next: Manifest) {
  claim before manifest.save(_, saved) { saved == next }
  claim identical(@manifest, if succeeds { next } else { old @manifest })

  manifest.save(@folder, next)
  @manifest = next
}

fn Store.remove_unused(edit self) {
  @files.close_all_but(@manifest.layout.files())
  cleanup.remove_unused(@folder, @manifest)
}
