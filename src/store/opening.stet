// Making a store, and opening one. A `path` may lead to another store at any moment, but a `folder`
// is open, and stays the same. So only this file follows a store's path.
part of store

pub type FolderProblem = no_store(path: Text) | not_empty

// A store that's open to inspect lets others inspect it too, and mustn't be changed.
pub type Access = inspect | change

pub fn Store.create(path: Path) {
  io.make_folders(path)
  folder = io.Folder.open_to_edit(path)
  _lock = turns.wait_and_lock(folder)
  first = Manifest()
  for entry in folder.list() {
    is_from_killed_create = file_trees.is_unfinished(entry.name)
      or (entry.name == write_log.name(first.log) and entry.stat.size == 0)
    if not is_from_killed_create { fail FolderProblem.not_empty }
  }

  _ = write_log.create(folder, first.log)
  manifest.save(folder, first)
}

// Waits for a turn at the store, which lasts until it's dropped.
pub fn Store.open(path: Path, access: Access, settings: Settings = Settings {}) -> Store {
  Store.load(wait_for_turn(path, access), settings)
}

// Opens the store to change it, once `prepare` has returned. That may be slow, and holds nobody up.
// The store is the one that was at the path before then, if there was one.
pub fn Store.open_after<T, E>(
  path: Path,
  settings: Settings,
  prepare: fn() -> T fails E,
) -> (Store, T) {
  folder: io.Folder? = some(io.Folder.open_to_edit(path)) catch _ { none }
  prepared = prepare()
  (Store.load(wait_for_turn(path, :change, folder), settings), prepared)
}

// A command's turn at a store, which lasts until the lock is dropped. It's enough for reading
// snapshots, since they need neither the log nor the sample.
type Turn { access: Access, folder: io.Folder, lock: io.Lock, manifest: Manifest }

// This opens the folder at the path, unless the caller has done so already.
fn wait_for_turn(path: Path, access: Access, take opened: io.Folder? = none) -> Turn {
  {
    folder = opened else match access {
      :inspect => io.Folder.open_to_read(path)
      :change => io.Folder.open_to_edit(path)
    }

    lock = turns.wait_and_lock(folder, shared: access is :inspect)
    current = manifest.load(folder)
    Turn { access, folder, lock, manifest: current }
  } catch io.Error { reason: :missing, .. } {
    fail FolderProblem.no_store("{path}")
  }
}

// Replays the log, and reads the sample.
fn Store.load(take turn: Turn, settings: Settings) -> Store {
  Turn { access, folder, lock, manifest: current } = take turn

  // An earlier run may have been killed before its manifest was durable. Nothing may be built on
  // one that a power cut could take back.
  if access is :change { folder.sync() }

  var pending = SortedMap.new<Card, Record>()
  log = write_log.open(folder, current.log, record => { _ = pending.put(record.card, record) })
  sampled = traffic.load(folder)
  Store {
    folder,
    settings,
    lock,
    manifest: current,
    log,
    pending,
    files: FileCache(settings.max_handles),
    traffic: sampled,
  }
}
