// The flushes, merges and balances that the store does by itself.
part of store

// The store balances its ranges by itself after this many requests.
const balance_interval = 10_000

// Does the upkeep that's due. Call it after `serve`.
pub fn Store.maintain(edit self) {
  claim if succeeds and old @is_merge_due { Store.merge_crowded returned _ }

  // The sample is saved either way, or a balance that fails would never see the traffic move on.
  @do_upkeep() catch e {
    traffic.save(@folder, @traffic)
    fail e
  }

  traffic.save(@folder, @traffic)
}

fn Store.do_upkeep(edit self) {
  // A bad file that stops one of these every time mustn't hold up the other.
  @flush_or_merge_if_due() catch BadFile(file) {
    @balance_if_due()
    fail file
  }

  @balance_if_due()
}

fn Store.flush_or_merge_if_due(edit self) {
  claim if succeeds and old @is_merge_due { is_uncrowded(@manifest.layout.ranges) }

  if @log.size >= @settings.flush_bytes { @flush() } else if @is_merge_due { @merge_crowded() }
}

fn Store.balance_if_due(edit self) {
  if @traffic.since_balance >= balance_interval {
    _ = @balance()
    @traffic.since_balance = 0
  }
}
