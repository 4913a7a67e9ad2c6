// The storage engine. A store is a folder with a manifest, a log and sorted files.
part store/opening    // making a store, and opening one
part store/requests   // puts, gets, deletes and scans
part store/splits     // splits, joins and balances
part store/upkeep     // what the store does by itself
part store/flushes    // moving the log into sorted files
part store/merges     // rewriting references as one file
part store/saving     // writing and removing files
part store/snapshots  // snapshots and restores

import file_trees
import io
import sorted { SortedMap }
import ./balance_policy
import ./cards { Card, Details, Record, Span }
import ./cleanup
import ./file_cache { FileCache }
import ./layout { Layout, differs_only_at, has_same_bounds }
import ./manifest {
  Manifest, SnapshotName, keeps_other_snapshots, only_adds_files, restores_only, revives_nothing,
  shows_the_same,
}
import ./merge_policy
import ./merger { Merger }
import ./overview { RangeSummary, SizedReference, SnapshotSummary }
import ./ranges { FileNumber, Range, exposes }
import ./sorted_files { BadFile, SortedFile }
import ./split_point { is_most_even, is_round_and_even }
import ./traffic { Traffic }
import ./turns
import ./write_log { WriteLog }

pub type Change =
  | split(low: Span, high: Span)
  | joined(low: Span, high: Span)
  | restored(Span, SnapshotName)

pub data Settings {
  flush_bytes: Size = 1 << 20,  // Every run replays the log, so it's flushed at this size.
  block_bytes: Size = 4096,
  max_handles: Size = 512,  // Systems often let a program have only 1,024 files open.
}

// After a call fails, drop the store and open it again, since the disk may be ahead of it. The one
// exception is `do_upkeep` failing with a BadFile.
pub type Store {
  folder: io.Folder,  // It stays the same folder, even if it's moved or replaced.
  settings: Settings,
  lock: io.Lock,
  manifest: Manifest,
  log: WriteLog,
  pending: SortedMap<Card, Record>,  // The newest record in the log for each card.
  files: FileCache,
  traffic: Traffic,

  // The ranges whose merges met damage partway. One may rewrite most of its range first, so upkeep
  // doesn't try it again, however long a run is.
  failed_merges: Map<Span, BadFile> = Map(),

  // A snapshot or a restore empties the log and merges nothing, so the log may never fill. The
  // first write to an empty log sets this, to have its upkeep merge anyway.
  is_merge_due: Bool = false,
}
