fn span(first: Card, last: Card) -> Span { Span { first, last } }

fn reference(file: FileNumber, first: Card, last: Card) -> Reference {
  Reference { file, clip: span(first, last) }
}

fn two_files() -> Range {
  Range(span(0, 99), [reference(1, 10, 90), reference(2, 60, 70)])
}

test "both halves of a split refer to the same file, each to its own part" {
  (low, high) = two_files().split(50)
  expect low == Range(span(0, 49), [reference(1, 10, 49)])
  expect high == Range(span(50, 99), [reference(1, 50, 90), reference(2, 60, 70)])
}

test "a join undoes a split" {
  (low, high) = two_files().split(each(1, 10, 11, 60, 65, 70, 90, 91, 99))
  expect low.join(high) == two_files()
}

test "a join leaves the gap where a merge replaced the shared file" {
  (low, rest) = two_files().split(30)
  (_, high) = rest.split(50)
  merged = Range(span(30, 49), [reference(3, 35, 45)])
  joined = low.join(merged).join(high)
  expect joined.files_for(29) == [1]
  expect joined.files_for(30) == []
  expect joined.files_for(40) == [3]
  expect joined.files_for(49) == []
  expect joined.files_for(50) == [1]
}

test "a card is looked for in the newest file first" { expect two_files().files_for(65) == [2, 1] }

test "an overlay leaves a gap in the clips that it covers, even where it has no file" {
  expect two_files().overlay(Range(span(50, 70), [reference(3, 55, 56)]))
    == Range(span(0, 99), [reference(1, 10, 49), reference(3, 55, 56), reference(1, 71, 90)])
}

test "overlaying a range with a part of itself doesn't cut up its clips" {
  part = Range(span(each(0, 10, 11, 60), each(60, 65, 90, 99)), two_files().references)
  expect two_files().overlay(part) == two_files()
}
