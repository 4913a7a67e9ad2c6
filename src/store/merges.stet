// Rewriting several of a range's references as one file. ../merge_policy.stet chooses which.
part of store

// Rewrites each range that reaches into the span as one file of its own, with only live records.
pub fn Store.merge(edit self, span: Span) {
  claim before manifest.save(_, next) { has_same_bounds(old @manifest.layout, next.layout) }
  claim before Store.merge_references(members, at, _) {
    members.manifest.layout.ranges[at].span.overlap(span) is not none
  }

  @empty_log()
  for at in @manifest.layout.find(span.first)..=@manifest.layout.find(span.last) {
    invariant has_same_bounds(old @manifest.layout, @manifest.layout)

    range = @manifest.layout.ranges[at]
    if not @is_merged(range) { @merge_references(at, range.references.size) }
  }
}

fn Store.is_merged(edit self, range: Range) -> Bool {
  [only] = range.references else return range.references.is_empty()
  @files.open(@folder, only.file)
  @files.opened(only.file).is_all_live(only.clip)
}

spec fn is_uncrowded(ranges: [Range]) -> Bool {
  every range in ranges { range.references.size <= 8 }
}

// Merges in any range that has too many files. A range that can't be read is reported last, so that
// the others' files don't pile up too.
fn Store.merge_crowded(edit self) {
  claim before manifest.save(_, next) { has_same_bounds(old @manifest.layout, next.layout) }
  claim if succeeds { is_uncrowded(@manifest.layout.ranges) }

  @is_merge_due = false
  var bad_files = List<BadFile>(), unopened = List<io.Error>()
  for at in 0..@manifest.layout.ranges.size {
    invariant has_same_bounds(old @manifest.layout, @manifest.layout)
    invariant if bad_files.is_empty() and unopened.is_empty() {
      is_uncrowded(@manifest.layout.ranges[..at])
    }

    range = @manifest.layout.ranges[at]
    if range.references.size <= merge_policy.max_references { continue }

    // A merge may rewrite most of the range before it meets the damage, so a long run tries it
    // once.
    if @failed_merges.get(range.span) is some(file) {
      bad_files.push(file)
      continue
    }

    @files.open_all(@folder, range.references) catch e {
      match e {
        BadFile(file) => bad_files.push(file)
        io.Error(failure) => unopened.push(failure)
      }

      continue
    }

    references = merge_policy.merge_order(range.references, each => @files.estimate_bytes(each))
    count = merge_policy.count_to_merge(references.map(each => @files.estimate_bytes(each)))
    @merge_references(at, count) catch BadFile(file) {
      @failed_merges[range.span] = file
      bad_files.push(file)
    }
  }

  // A caller may go on after a bad file, so one mustn't hide any other failure.
  if unopened.first() is some(failure) { fail failure }
  if bad_files.first() is some(file) { fail file }
}

// Replaces the first `count` references in a range's merge order with one file. They have to be the
// newest for their cards, since the new file's number makes it newer than all that are left.
fn Store.merge_references(edit self, at: Size, count: Size) {
  claim before SortedFile.read_block(file, _, _, clip) {
    may_read(old @manifest.layout, file, clip)
  }

  // Whatever the range stops referring to has been given to the merger.
  claim before manifest.save(_, next) {
    any Merger.new(_, given, _) returned _ {
      every file: FileNumber, card: Card {
        if (old @manifest).layout.exposes(file, card) {
          next.layout.exposes(file, card) or exposes(given, file, card)
        }
      }
    }
  }

  claim before manifest.save(_, next) {
    differs_only_at(old @manifest.layout, next.layout, at) and next.log == old @manifest.log
  }

  // No card loses a file and keeps a newer one, whose record the merged file would then hide.
  claim before manifest.save(_, next) {
    every card: Card, lost: FileNumber, kept: FileNumber {
      spec was = old @manifest.layout
      if was.exposes(lost, card) and not next.layout.exposes(lost, card) {
        if was.exposes(kept, card) and next.layout.exposes(kept, card) { kept < lost }
      }
    }
  }

  claim differs_only_at(old @manifest.layout, @manifest.layout, at)
  claim if succeeds {
    @manifest.layout.ranges[at].references.size
      <= old @manifest.layout.ranges[at].references.size - count + 1
  }

  claim before cleanup.remove_unused(_, current) { last manifest.save(_, current) returned _ }

  var next = copy @manifest
  @files.open_all(@folder, next.layout.ranges[at].references)
  merged = next.take_merge_inputs(at, count, reference => @files.estimate_bytes(reference))

  // A deletion is needed for as long as an older file may have the record that it hides.
  has_older = not next.layout.ranges[at].references.is_empty()
  var records = Merger([], merged, @files)
  @add_file(edit next, at, () => {
    if has_older { records.next(@folder) } else { records.next_live(@folder) }
  })

  @commit(next)
  @remove_unused()
}
