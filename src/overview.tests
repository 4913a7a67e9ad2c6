import ./cards { Card }
import ./ranges { FileNumber }

fn sized(file: FileNumber, first: Card, last: Card, estimated_bytes: Int) -> SizedReference {
  SizedReference { reference: Reference { file, clip: Span { first, last } }, estimated_bytes }
}

test "a file is shared if two ranges refer to it, and not if one range does twice" {
  low = RangeSummary {
    span: Span { first: 0, last: 49 },
    sampled_requests: 2,
    unflushed_records: 7,
    references: [sized(4, 1, 9, 100), sized(2, 10, 49, 2048), sized(4, 30, 39, 412)],
  }

  high = RangeSummary {
    span: Span { first: 50, last: 99 },
    sampled_requests: 1,
    unflushed_records: 0,
    references: [sized(2, 50, 90, 300)],
  }

  expect text([low, high]) == """
    RANGE  CARDS  TRAFFIC     SIZE  IN LOG  FILES
        1  0-49       67%  2.5 KiB       7  2 4
        2  50-99      33%    300 B       0  2

    SHARED FILE    RANGE  CLIPPED TO     SIZE
    000002.sorted      1  10-49       2.0 KiB
    000002.sorted      2  50-90         300 B

    """
}
