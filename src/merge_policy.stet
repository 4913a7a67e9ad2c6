// Decides when a range is merged without being asked.

// A read may have to look in every file that its range refers to.
pub const max_references = 8

// Given the sizes of a range's references in merge order, returns how many of the first to merge.
// It takes in a further one only if that's at most twice the size of those so far, so that a large
// file isn't rewritten for every few new records.
pub fn count_to_merge(sizes: [Int]) -> Size {
  claim if sizes.size <= max_references {
    result == 0
  } else {
    2 <= result <= sizes.size and sizes.size - result + 1 <= max_references
  }

  if sizes.size <= max_references { return 0 }

  var count = sizes.size - max_references + 1
  while count < sizes.size and sizes[count] <= 2 * sizes[..count].sum() { count += 1 }
  count
}

test "small files are merged, and a large one waits until they catch up" {
  expect count_to_merge([1, 1, 1, 1, 1, 1, 1, 1]) == 0
  expect count_to_merge([1, 1, 1, 1, 1, 1, 1, 1, 17]) == 8
  expect count_to_merge([1, 1, 1, 1, 1, 1, 1, 1, 16]) == 9
}
