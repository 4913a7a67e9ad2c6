// The flushes, merges and balances that the store does by itself.
part of store

// The store balances its ranges by itself after this many requests.
const balance_interval = 10_000

// Does the upkeep that's due, and saves the sample. Call it after `serve`. The store can still be
// used if it fails with a BadFile.
pub fn Store.do_upkeep(edit self) {
  claim if succeeds and old @is_merge_due { Store.merge_crowded returned _ }

  var bad_file: BadFile? = none
  {
    // A bad file that stops this every time mustn't hold up the balance, so it's reported last.
    @flush_or_merge_if_due() catch BadFile(file) { bad_file = file }
    @balance_if_due()
  } catch e {
    // The sample is saved either way, or a balance that fails would never see the traffic move on.
    traffic.save(@folder, @traffic)
    fail e
  }

  traffic.save(@folder, @traffic)
  if bad_file is some(file) { fail file }
}

fn Store.flush_or_merge_if_due(edit self) {
  claim if succeeds and old @is_merge_due { is_uncrowded(@manifest.layout.ranges) }

  if @log.size >= @settings.flush_bytes { @flush() } else if @is_merge_due { @merge_crowded() }
}

fn Store.balance_if_due(edit self) {
  if @traffic.since_balance >= balance_interval {
    _ = @balance()
    @traffic.since_balance = 0
  }
}

// A range is crowded if it has too many references.
spec fn is_uncrowded(ranges: [Range]) -> Bool {
  every range in ranges { range.references.size <= 8 }
}

// What kept one range from being merged, and needn't keep the others.
type Obstacle = bad_file(BadFile) | unopened(io.Error)

// Merges in each crowded range. One that can't be read is reported last, so that the others' files
// don't pile up too.
fn Store.merge_crowded(edit self) {
  claim before manifest.save(_, next) { has_same_bounds(old @manifest.layout, next.layout) }
  claim if succeeds { is_uncrowded(@manifest.layout.ranges) }

  @is_merge_due = false
  var obstacles = List<Obstacle>()
  for at in 0..@manifest.layout.ranges.size {
    invariant has_same_bounds(old @manifest.layout, @manifest.layout)
    invariant if obstacles.is_empty() { is_uncrowded(@manifest.layout.ranges[..at]) }

    if @manifest.layout.ranges[at].references.size <= merge_policy.max_references { continue }
    if @try_to_merge(at) is some(obstacle) { obstacles.push(obstacle) }
  }

  // A caller may go on after a bad file, so one mustn't hide any other failure.
  match obstacles.first_where(each => each is :unopened(_)) else obstacles.first() {
    some(:unopened(failure)) => fail failure
    some(:bad_file(file)) => fail file
    none => {}
  }
}

// Merges enough of the crowded range at position `at`, or returns what was in the way.
fn Store.try_to_merge(edit self, at: Size) -> Obstacle? {
  range = @manifest.layout.ranges[at]
  if @failed_merges.get(range.span) is some(file) { return :bad_file(file) }

  @files.open_all(@folder, range.references) catch e {
    return match e {
      BadFile(file) => :bad_file(file)
      io.Error(failure) => :unopened(failure)
    }
  }

  @merge_references(at, @count_to_merge(range)) catch BadFile(file) {
    @failed_merges[range.span] = file
    return :bad_file(file)
  }

  none
}

// The range's files have to be open.
fn Store.count_to_merge(self, range: Range) -> Size {
  order = merge_policy.merge_order(range.references, each => @files.estimate_bytes(each))
  merge_policy.count_to_merge(order.map(each => @files.estimate_bytes(each)))
}
