// Making a store, and opening one.
part of store

pub type FolderProblem = no_store | not_empty

// A store that's open to inspect lets others inspect it too, and mustn't be changed.
pub type Access = inspect | change

pub fn create(path: Path) {
  io.make_folders(path)
  folder = io.Folder.open_to_edit(path)
  _lock = turns.wait_and_lock(folder)
  first = Manifest()
  for entry in folder.list() {
    is_from_killed_create = file_trees.is_unfinished(entry.name)
      or (entry.name == write_log.name(first.log) and entry.stat.size == 0)
    if not is_from_killed_create { fail FolderProblem.not_empty }
  }

  _ = write_log.create(folder, first.log)
  manifest.save(folder, first)
}

// This settles which store the path means, and holds nobody up.
pub fn open_folder(path: Path, access: Access) -> io.Folder {
  {
    match access {
      :inspect => io.Folder.open_to_read(path)
      :change => io.Folder.open_to_edit(path)
    }
  } catch io.Error { reason: :missing, .. } {
    fail FolderProblem.no_store
  }
}

pub fn open(path: Path, access: Access, settings: Settings = Settings {}) -> Store {
  open_in(open_folder(path, access), access, settings)
}

// Waits for its turn at the store.
pub fn open_in(take folder: io.Folder, access: Access, settings: Settings) -> Store {
  (lock, current) = lock_and_load(folder, access)

  // An earlier run may have been killed before its manifest was durable. Nothing may be built on
  // one that a power cut could take back.
  if access is :change { folder.sync() }

  var pending = SortedMap.new<Card, Record>()
  log = write_log.open(folder, current.log, record => { _ = pending.put(record.card, record) })
  sampled = traffic.load(folder)
  Store {
    folder,
    settings,
    lock,
    manifest: current,
    log,
    pending,
    files: FileCache(settings.max_handles),
    traffic: sampled,
  }
}

fn lock_and_load(folder: io.Folder, access: Access) -> (io.Lock, Manifest) {
  {
    (turns.wait_and_lock(folder, shared: access is :inspect), manifest.load(folder))
  } catch io.Error { reason: :missing, .. } {
    fail FolderProblem.no_store
  }
}
