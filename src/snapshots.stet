// Snapshots keep the store as it was, by holding references to its sorted files.
part of store

pub type NameProblem = in_use(SnapshotName) | unknown(SnapshotName)

fn find_snapshot(current: Manifest, name: SnapshotName) -> read Layout {
  current.snapshots.get(name) else fail NameProblem.unknown(name)
}

pub fn Store.take_snapshot(edit self, name: SnapshotName) {
  if @manifest.snapshots.has(name) { fail NameProblem.in_use(name) }

  @empty_log()
  var next = copy @manifest
  next.add_snapshot(name)
  @replace_manifest(next)
}

pub fn Store.drop_snapshot(edit self, name: SnapshotName) {
  if not @manifest.snapshots.has(name) { fail NameProblem.unknown(name) }

  var next = copy @manifest
  next.drop_snapshot(name)
  @replace_manifest(next)
  @remove_unused()
}

// Makes each card in the span read as it does in the snapshot. It reads none of the files that it
// replaces, so it can cure damage to them.
pub fn Store.restore(edit self, name: SnapshotName, span: Span) -> Change {
  for reference in find_snapshot(@manifest, name).extract(span).references {
    @files.open(reference.file)
    @files.opened(reference.file).check(reference.clip)
  }

  @empty_log()  // Otherwise the log's writes would hide the restored records.
  var next = copy @manifest
  next.restore(name, span)
  @replace_manifest(next)
  @failed_merges.clear()
  @remove_unused()
  :restored(span, name)
}

// The oldest is first.
pub fn snapshot_summaries(folder: Path) -> List<SnapshotSummary> {
  (_lock, current) = lock_and_load(folder, :inspect)
  current.exclusive_files().map(((name, files)) => SnapshotSummary {
    name,
    exclusive_bytes: files.map(file => sorted_files.size_on_disk(folder, file)).sum(),
  })
}

// Returns the card's record as it was in the snapshot. That needs neither the log nor the sample.
pub fn get_at(
  folder: Path,
  name: SnapshotName,
  card: Card,
  settings: Settings = Settings {},
) -> Record {
  (_lock, current) = lock_and_load(folder, :inspect)
  var files = FileCache(folder, settings.max_handles)
  newest_in_files(find_snapshot(current, name), edit files, card)
}

// This is `Store.scan` for a snapshot. It finishes even if that's dropped meanwhile.
pub fn scan_at<E>(folder: Path, name: SnapshotName, span: Span, visit: fn(Card, Details) fails E) {
  (lock, current) = lock_and_load(folder, :inspect)
  scan_layout(folder, lock, find_snapshot(current, name), SortedMap.new(), span, visit)
}
