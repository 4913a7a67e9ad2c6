// Decides when a range is merged without being asked.

// A read may have to look in every file that its range refers to.
pub const max_references = 8

// A smaller file takes this much of the disk anyway.
const min_file_bytes = 4096

// Given the sizes of a range's references in merge order, returns how many of the first to merge.
// It takes in a further one if that's at most twice the size of those so far, or if their file
// would leave too little room. Either way, a large file isn't rewritten for every few new records.
pub fn count_to_merge(sizes: [Int]) -> Size {
  claim if sizes.size <= max_references {
    result == 0
  } else {
    2 <= result <= sizes.size and sizes.size - result + 1 <= max_references
  }

  if sizes.size <= max_references { return 0 }

  var count = sizes.size - max_references + 1
  while count < sizes.size
      and (sizes[count] <= 2 * sizes[..count].sum() or not leaves_room(sizes, count)) {
    count += 1
  }

  count
}

// Whether merging the first `count` frees enough references for new records to gather in, before
// the merged file has to take them in. Picture a ladder from the first file's size up to the whole
// range's, with a rung for each reference, and the same ratio between each two. The merged file
// needs a free reference for each rung below it.
fn leaves_room(sizes: [Int], count: Size) -> Bool {
  lowest = F64(max(sizes[0], min_file_bytes))
  ratio = max(F64(sizes.sum()) / lowest, 1.0).pow(1.0 / F64(max_references))
  free = max_references - (sizes.size - count + 1)
  F64(sizes[..count].sum()) <= lowest * ratio.powi(free + 1)
}
