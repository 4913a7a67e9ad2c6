// Rewriting several of a range's references as one file. ../merge_policy.stet chooses which.
part of store

// Rewrites each range that reaches into the span as one file of its own, with only live records.
pub fn Store.merge(edit self, span: Span) {
  claim before manifest.save(_, next) { has_same_bounds(old @manifest.layout, next.layout) }
  claim before Store.merge_references(store, at, _) {
    store.manifest.layout.ranges[at].span.overlap(span) is not none
  }

  @empty_log()
  for at in @manifest.layout.find(span.first)..=@manifest.layout.find(span.last) {
    invariant has_same_bounds(old @manifest.layout, @manifest.layout)

    range = @manifest.layout.ranges[at]
    if not @is_merged(range) { @merge_references(at, range.references.size) }
  }
}

fn Store.is_merged(edit self, range: Range) -> Bool {
  [only] = range.references else return range.references.is_empty()
  @files.open(@folder, only.file)
  @files.opened(only.file).is_all_live(only.clip)
}

// Replaces the first `count` references in a range's merge order with one file. Its number makes it
// newer than all that are left, so it relies on that order to leave no newer record behind.
fn Store.merge_references(edit self, at: Size, count: Size) {
  claim before SortedFile.read_block(file, _, _, clip) {
    may_read(old @manifest.layout, file, clip)
  }

  // Whatever the range stops referring to has been given to the merger.
  claim before manifest.save(_, next) {
    any Merger.new(_, given, _) returned _ {
      every file: FileNumber, card: Card {
        if (old @manifest).layout.exposes(file, card) {
          next.layout.exposes(file, card) or exposes(given, file, card)
        }
      }
    }
  }

  claim before manifest.save(_, next) {
    differs_only_at(old @manifest.layout, next.layout, at) and next.log == old @manifest.log
  }

  // No card loses a file and keeps a newer one, whose record the merged file would then hide.
  claim before manifest.save(_, next) {
    every card: Card, lost: FileNumber, kept: FileNumber {
      spec was = old @manifest.layout
      if was.exposes(lost, card) and not next.layout.exposes(lost, card) {
        if was.exposes(kept, card) and next.layout.exposes(kept, card) { kept < lost }
      }
    }
  }

  claim differs_only_at(old @manifest.layout, @manifest.layout, at)
  claim if succeeds {
    @manifest.layout.ranges[at].references.size
      <= old @manifest.layout.ranges[at].references.size - count + 1
  }

  claim before cleanup.remove_unused(_, current) { last manifest.save(_, current) returned _ }

  var next = copy @manifest
  @files.open_all(@folder, next.layout.ranges[at].references)
  merged = next.take_merge_inputs(at, count, reference => @files.estimate_bytes(reference))

  // A deletion is needed for as long as an older file may have the record that it hides.
  has_older = not next.layout.ranges[at].references.is_empty()
  var records = Merger([], merged, @files)
  @add_file(edit next, at, () => {
    if has_older { records.next(@folder) } else { records.next_live(@folder) }
  })

  @save_reviving_nothing(next)
  @remove_unused()
}
