// Writing sorted files and the manifest, and removing the files that are no longer needed.
part of store

// Writes the records to a new file for the range at position `at`, unless there are none.
fn Store.add_file<E>(
  self,
  edit next: Manifest,
  at: Size,
  records: fn() -> Record? fails E | io.Error,
) {
  require at < next.layout.ranges.size
  proved require @manifest.next_file <= next.next_file
  claim before sorted_files.write(_, number, _, _) {
    @manifest.is_below(number) and (old next).is_below(number)
  }

  claim next.log == old next.log and only_adds_files(old next, next)
  claim next.next_file <= old next.next_file + 1
  claim differs_only_at(old next.layout, next.layout, at)
  claim next.layout.ranges[at].references.size <= old next.layout.ranges[at].references.size + 1
  claim identical(next.snapshots, old next.snapshots)

  written = sorted_files.write(@folder, next.next_file, @settings.block_bytes, records)
  if written is some(clip) { next.add_file(at, clip) }
}

// Saves a manifest that brings back no old record, and has the same snapshots. Every change comes
// through here, except taking, dropping or restoring a snapshot.
fn Store.save_reviving_nothing(edit self, take next: Manifest) {
  proved require revives_nothing(@manifest, next)
  proved require identical(next.snapshots, @manifest.snapshots)
  claim before manifest.save(_, saved) { saved == next }
  claim identical(@manifest, if succeeds { next } else { old @manifest })

  @save_any_manifest(next)
}

// This asks nothing of the change, so each caller has claims of its own on that. Every file that
// `next` names has to be durable already.
fn Store.save_any_manifest(edit self, take next: Manifest) {
  claim before manifest.save(_, saved) { saved == next }
  claim identical(@manifest, if succeeds { next } else { old @manifest })

  manifest.save(@folder, next)
  @manifest = next
}

fn Store.remove_unused(edit self) {
  @files.close_all_but(@manifest.layout.files())
  cleanup.remove_unused(@folder, @manifest)
}
