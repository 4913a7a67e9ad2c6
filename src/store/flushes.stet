// Moving the log's writes into sorted files.
part of store

pub fn Store.flush(edit self) {
  claim before manifest.save(_, next) { has_same_bounds(old @manifest.layout, next.layout) }
  claim if succeeds { is_uncrowded(@manifest.layout.ranges) }

  @empty_log()
  @merge_crowded()
}

// Moves the log's writes into a new sorted file for each range that has any.
fn Store.empty_log(edit self) {
  claim before write_log.create(_, number) { (old @manifest).is_below(number) }
  claim before write_log.create(_, number) { number <= (old @manifest).highest_number() }
  claim before sorted_files.write(_, number, _, _) { number <= (old @manifest).highest_number() }
  claim before manifest.save(_, next) { only_adds_files(old @manifest, next) }
  claim before manifest.save(_, next) { identical(next.snapshots, old @manifest.snapshots) }
  claim only_adds_files(old @manifest, @manifest)
  claim identical(@manifest.snapshots, old @manifest.snapshots)
  claim if succeeds { @pending.is_empty() }
  claim before cleanup.remove_unused(_, current) {
    last manifest.save(_, current) returned _
      or (current == old @manifest
        and manifest.save never called
        and sorted_files.write never called)
  }

  @remove_unused()  // What a killed run left may be taking up the room that's needed.
  if @pending.is_empty() { return }

  var next = copy @manifest
  for at, range in @manifest.layout.ranges {
    invariant only_adds_files(@manifest, next) and next.next_file <= @manifest.next_file + at

    var entries = pending_in(@pending, range.span)
    @add_file(edit next, at, () => entries.next()?.value)
  }

  next.start_log()
  log = write_log.create(@folder, next.log)
  @save_reviving_nothing(next)
  @log = log
  @pending.clear()
  @remove_unused()
}
