// What the `ranges` and `snapshots` commands show.
import printf
import unicode
import ./cards { Span }
import ./manifest { SnapshotName }
import ./ranges { Reference }
import ./sorted_files

pub data SizedReference { reference: Reference, estimated_bytes: Int }

pub data RangeSummary {
  span: Span,
  sampled_requests: Size,
  unflushed_records: Int,
  references: List<SizedReference>,
}

pub fn text(summaries: [RangeSummary]) -> Text {
  ranges_table(summaries) + "\n" + shared_table(summaries)
}

fn ranges_table(summaries: [RangeSummary]) -> Text {
  total_requests = summaries.sum(summary => summary.sampled_requests)
  var rows: List<List<Text>> = [["RANGE", "CARDS", "TRAFFIC", "SIZE", "IN LOG", "FILES"]]
  for at, summary in summaries {
    files = Set.of(summary.references.map(each => each.reference.file)).keys().sorted()
    rows.push([
      "{at + 1}",
      span_text(summary.span),
      percent_text(summary.sampled_requests, total_requests),
      size_text(summary.references.sum(each => each.estimated_bytes)),
      "{summary.unflushed_records}",
      if files.is_empty() { "-" } else { files.map(file => "{file}").join(" ") },
    ])
  }

  unicode.format_table(rows, [:right, :left, :right, :right, :right, :left])
}

// Has a row for each reference to a file that more than one range refers to.
fn shared_table(summaries: [RangeSummary]) -> Text {
  var all = List<(Int, SizedReference)>()
  for at, summary in summaries {
    for each in summary.references { all.push((at + 1, each)) }
  }

  all.sort_by(((_, each)) => (each.reference.file, each.reference.clip.first))

  var rows: List<List<Text>> = [["SHARED FILE", "RANGE", "CLIPPED TO", "SIZE"]]
  for of_one_file in all.chunks_by(((_, each)) => each.reference.file) {
    if of_one_file.all(((range, _)) => range == of_one_file[0].0) { continue }
    for (range, each) in of_one_file {
      name = sorted_files.name(each.reference.file)
      rows.push([name, "{range}", span_text(each.reference.clip), size_text(each.estimated_bytes)])
    }
  }

  if rows.size == 1 { return "No files are shared.\n" }
  unicode.format_table(rows, [:left, :right, :left, :right])
}

// `exclusive_bytes` is the size of the files that dropping only this snapshot would remove.
pub data SnapshotSummary { name: SnapshotName, exclusive_bytes: Int }

pub fn snapshots_text(summaries: [SnapshotSummary]) -> Text {
  summaries.map(summary => "{summary.name} {size_text(summary.exclusive_bytes)}\n").join("")
}

pub fn span_text(span: Span) -> Text { "{span.first}-{span.last}" }

fn size_text(bytes: Int) -> Text { printf.format_size(bytes, :binary) }

fn percent_text(part: Int, whole: Int) -> Text {
  if whole == 0 { "-" } else { "{(100 * part + whole / 2) / whole}%" }
}
