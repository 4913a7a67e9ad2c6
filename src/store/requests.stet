// Puts, gets, deletes and scans, and the summaries that `ranges` shows.
part of store

pub type Request = put(Card, Details) | delete(Card) | get(Card)

fn Request.card(self) -> Card {
  match self {
    :put(card, _) | :delete(card) | :get(card) => card
  }
}

// Whether the layout shows all that the file holds within the clip.
spec fn may_read(shown: Layout, file: SortedFile, clip: Span) -> Bool {
  every card: Card {
    if clip.has(card) { shown.exposes(file.number, card) }
  }
}

// Carries out the requests in order, and returns a record for each `get`. When it returns, all of
// the writes are durable. If it fails, either all of them were made or none.
pub fn Store.serve(edit self, requests: [Request]) -> List<Record> {
  claim before SortedFile.read_block(file, _, _, clip) {
    may_read(old @manifest.layout, file, clip)
  }

  claim if succeeds
      and old @pending.is_empty()
      and requests.any(request => request is not :get(_)) {
    @is_merge_due
  }

  was_log_empty = @pending.is_empty()
  var answers = List<Record>(), writes = List<Record>()
  for request in requests {
    @traffic.record(request.card())
    match request {
      :put(card, details) => @write(Record { card, details }, edit writes)
      :delete(card) => @write(Record { card, details: none }, edit writes)
      :get(card) => answers.push(@newest_record(card))
    }
  }

  if not writes.is_empty() {
    @log.append(@folder, writes)
    if was_log_empty { @is_merge_due = true }
  }

  answers
}

fn Store.write(edit self, record: Record, edit writes: List<Record>) {
  _ = @pending.put(record.card, record)
  writes.push(record)
}

fn Store.newest_record(edit self, card: Card) -> Record {
  if @pending.get(card) is some(record) { return record }
  newest_in_files(@folder, @manifest.layout, edit @files, card)
}

fn newest_in_files(folder: io.Folder, shown: Layout, edit files: FileCache, card: Card) -> Record {
  for number in shown.files_for(card) {
    files.open(folder, number)
    if files.opened(number).get(folder, card) is some(record) { return record }
  }

  Record { card, details: none }
}

// Visits the span's records in card order, as they were when the store was opened. It lets go of
// the store first, so a slow reader holds nobody up. Its files stay readable even if they're
// removed.
pub fn Store.scan<E>(take self, span: Span, visit: fn(Card, Details) fails E) {
  claim before SortedFile.read_block(file, _, _, clip) { may_read(@manifest.layout, file, clip) }

  scan_layout(@folder, take @lock, @manifest.layout, @pending, span, visit)
}

fn scan_layout<E>(
  folder: io.Folder,
  take lock: io.Lock,
  shown: Layout,
  pending: SortedMap<Card, Record>,
  span: Span,
  visit: fn(Card, Details) fails E,
) {
  claim before SortedFile.read_block(file, _, _, clip) { may_read(shown, file, clip) }

  parts = shown.ranges.filter_map(range => Range(try range.span.overlap(span), range.references))

  // Only a handle keeps a removed file readable, so here every file has one.
  var files = FileCache(max_handles: shown.files().size)
  for part in parts { files.open_all(folder, part.references) }
  _ = take lock

  for part in parts {
    unflushed = pending_in(pending, part.span).map((_, record) => record)
    var records = Merger(unflushed, part.references, files)
    while records.next(folder) is some(record) {
      if record.details is some(details) { visit(record.card, details) }
    }
  }
}

pub fn Store.summaries(edit self) -> List<RangeSummary> {
  for range in @manifest.layout.ranges { @files.open_all(@folder, range.references) }
  @manifest.layout.ranges.map(range => RangeSummary {
    span: range.span,
    sampled_requests: @traffic.count_in(range.span),
    unflushed_records: pending_in(@pending, range.span).count(),
    references: range.references.map(reference => SizedReference {
      reference,
      estimated_bytes: @files.estimate_bytes(reference),
    }),
  })
}

fn pending_in(pending: SortedMap<Card, Record>, span: Span) -> sorted.Iter<Card, Record> {
  pending.iter().at_least(span.first).at_most(span.last)
}
