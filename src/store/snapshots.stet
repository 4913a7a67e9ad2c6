// Snapshots keep the store as it was, by holding references to its sorted files.
part of store

pub type NameProblem = in_use(SnapshotName) | unknown(SnapshotName)

fn find_snapshot(current: Manifest, name: SnapshotName) -> read Layout {
  current.snapshots.get(name) else fail NameProblem.unknown(name)
}

spec fn may_read_at(current: Manifest, name: SnapshotName, file: SortedFile, clip: Span) -> Bool {
  current.snapshots.get(name) is some(snapshot) and may_read(snapshot, file, clip)
}

pub fn Store.take_snapshot(edit self, name: SnapshotName) {
  claim never uses files except [Store.empty_log, manifest.save]
  claim (fails NameProblem(_)) == old @manifest.snapshots.has(name)
  claim if fails NameProblem(_) { Store.empty_log never called and manifest.save never called }
  claim before manifest.save(_, next) {
    only_adds_files(old @manifest, next) and keeps_other_snapshots(old @manifest, next, name)
  }

  claim before Store.save_any_manifest(store, next) {
    if next.snapshots.has(name) {
      store.pending.is_empty()
        and shows_the_same(store.manifest, next)
        and next.snapshots.get(name) == store.manifest.layout
    }
  }

  claim if succeeds {
    @manifest.snapshots.has(name) and last manifest.save(_, @manifest) returned _
  }

  if @manifest.snapshots.has(name) { fail NameProblem.in_use(name) }

  @empty_log()
  var next = copy @manifest
  next.add_snapshot(name)
  @save_any_manifest(next)
}

pub fn Store.drop_snapshot(edit self, name: SnapshotName) {
  claim never uses files except [manifest.save, cleanup.remove_unused]
  claim (fails NameProblem(_)) == not old @manifest.snapshots.has(name)
  claim if fails NameProblem(_) { manifest.save never called }
  claim before manifest.save(_, next) {
    shows_the_same(old @manifest, next)
      and revives_nothing(old @manifest, next)
      and keeps_other_snapshots(old @manifest, next, name)
  }

  claim before cleanup.remove_unused(_, current) { last manifest.save(_, current) returned _ }
  claim if succeeds {
    not @manifest.snapshots.has(name) and last manifest.save(_, @manifest) returned _
  }

  if not @manifest.snapshots.has(name) { fail NameProblem.unknown(name) }

  var next = copy @manifest
  next.drop_snapshot(name)
  @save_any_manifest(next)
  @remove_unused()
}

// Makes each card in the span read as it does in the snapshot. It reads none of the files that it
// replaces, so it can cure damage to them.
pub fn Store.restore(edit self, name: SnapshotName, span: Span) -> Change {
  claim never uses files except [files.read, Store.empty_log, Store.save_reviving_span]
  claim (fails NameProblem(_)) == not old @manifest.snapshots.has(name)
  claim before Store.empty_log(_) { check_span returned _ }
  claim before Store.save_reviving_span(_, source, restored) {
    check_span returned _ and source == name and restored == span
  }

  claim before SortedFile.read_block(file, _, _, clip) {
    may_read_at(old @manifest, name, file, clip)
  }

  claim if succeeds { Store.save_reviving_span returned _ }

  check_span(@folder, find_snapshot(@manifest, name), edit @files, span)
  @empty_log()
  @save_reviving_span(name, span)
  :restored(span, name)
}

// Fails if any of the layout's data for the span is damaged or missing.
fn check_span(folder: io.Folder, shown: Layout, edit files: FileCache, span: Span) {
  for reference in shown.extract(span).references {
    files.open(folder, reference.file)
    files.opened(reference.file).check(folder, reference.clip)
  }
}

// Saves a manifest in which the span has the snapshot's files. No other change brings old records
// back.
fn Store.save_reviving_span(edit self, name: SnapshotName, span: Span) {
  proved require @pending.is_empty()  // A write in the log would hide a restored record.
  claim never uses files except [manifest.save, cleanup.remove_unused]
  claim before manifest.save(_, next) {
    spec was = old @manifest
    next.log == was.log
      and next.next_file == was.next_file
      and identical(next.snapshots, was.snapshots)
      and was.snapshots.get(name) is some(snapshot)
      and restores_only(was.layout, next.layout, snapshot, span)
  }

  claim before cleanup.remove_unused(_, current) { last manifest.save(_, current) returned _ }
  claim if succeeds { manifest.save returned _ }

  var next = copy @manifest
  next.restore(name, span)
  @save_any_manifest(next)
  @failed_merges.clear()
  @remove_unused()
}

// The oldest is first.
pub fn snapshot_summaries(path: Path) -> List<SnapshotSummary> {
  claim never uses files except [files.read, io.Folder.open_to_edit, turns.wait_and_lock]

  turn = wait_for_turn(path, :inspect)
  turn.manifest.exclusive_files().map(((name, files)) => SnapshotSummary {
    name,
    exclusive_bytes: files.map(file => sorted_files.size_on_disk(turn.folder, file)).sum(),
  })
}

// Returns the card's record as it was in the snapshot.
pub fn get_at(
  path: Path,
  name: SnapshotName,
  card: Card,
  settings: Settings = Settings {},
) -> Record {
  claim never uses files except [files.read, io.Folder.open_to_edit, turns.wait_and_lock]
  claim before SortedFile.read_block(file, _, _, clip) {
    last manifest.load returned loaded and may_read_at(loaded, name, file, clip)
  }

  turn = wait_for_turn(path, :inspect)
  var files = FileCache(settings.max_handles)
  newest_in_files(turn.folder, find_snapshot(turn.manifest, name), edit files, card)
}

// This is `Store.scan` for a snapshot. It finishes even if that's dropped meanwhile.
pub fn scan_at<E>(path: Path, name: SnapshotName, span: Span, visit: fn(Card, Details) fails E) {
  claim before SortedFile.read_block(file, _, _, clip) {
    last manifest.load returned loaded and may_read_at(loaded, name, file, clip)
  }

  Turn { folder, lock, manifest: current, .. } = wait_for_turn(path, :inspect)
  scan_layout(folder, lock, find_snapshot(current, name), SortedMap.new(), span, visit)
}
