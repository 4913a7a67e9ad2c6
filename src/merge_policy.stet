// Chooses what a merge takes from a range. `merge_order` lines its references up, and
// `count_to_merge` says how many to take from the front. Nothing here touches a file.
import ./ranges { Reference }

// A read may have to look in every file that its range refers to.
pub const max_references = 8

// A smaller file takes this much of the disk anyway.
const min_file_bytes = 4096

// Returns the references in the order that a merge takes them. Of two that have a card in common,
// the newer is always first. Otherwise a small one may go ahead of larger ones, since after a join
// a large file may be newer than small ones, and needn't be rewritten to merge those.
pub fn merge_order(references: [Reference], size_of: fn(Reference) -> Int) -> List<Reference> {
  claim result.size == references.size
  claim every reference: Reference { result.has(reference) == references.has(reference) }
  claim is_newest_first(result)

  newest_first = references.sorted_by(reference => -reference.file)
  var order = List<Reference>()
  for done, reference in newest_first {
    invariant order.size == done and is_newest_first(order)
    invariant every each: Reference { order.has(each) == newest_first[..done].has(each) }

    order.insert(place_among(order, reference, size_of), reference)
  }

  order
}

// Returns where to add a reference to newer ones. That's ahead of the larger ones, so far as it can
// get there without passing one that it has a card in common with.
fn place_among(newer: [Reference], added: Reference, size_of: fn(Reference) -> Int) -> Size {
  claim result <= newer.size
  claim every passed in newer[result..] { passed.clip.overlap(added.clip) is none }

  // A merge takes all but the last few, whatever their order, so it's no use looking further back.
  // That would also be slow with the thousands of clips that restores can leave.
  furthest = max(newer.size - max_references, 0)
  added_size = size_of(added)
  var place = newer.size
  for at in reverse furthest..newer.size {
    if newer[at].clip.overlap(added.clip) is not none { break }
    if size_of(newer[at]) > added_size { place = at }
  }

  place
}

// Whether the references that cover any one card are newest first.
pub spec fn is_newest_first(references: [Reference]) -> Bool {
  every at, later in references {
    every earlier in references[..at] {
      earlier.file >= later.file or earlier.clip.overlap(later.clip) is none
    }
  }
}

// Given the sizes of a range's references in merge order, returns how many of the first to merge.
// It takes in a further one if that's at most twice the size of those so far, or if their file
// would leave too little room. Either way, a large file isn't rewritten for every few new records.
pub fn count_to_merge(sizes: [Int]) -> Size {
  claim if sizes.size <= max_references {
    result == 0
  } else {
    2 <= result <= sizes.size and sizes.size - result + 1 <= max_references
  }

  if sizes.size <= max_references { return 0 }

  var count = sizes.size - max_references + 1
  while count < sizes.size
      and (sizes[count] <= 2 * sizes[..count].sum() or not leaves_room(sizes, count)) {
    count += 1
  }

  count
}

// Whether merging the first `count` frees enough references for new records to gather in.
//
// If a large merge left the range full, the next day's small file would crowd it again, and be
// merged into the large one. That would happen every day, and each nightly snapshot would keep a
// copy. With free references, small files are merged with each other first.
//
// So picture a ladder of sizes from the first file's up to the whole range's, with a rung for each
// reference that a range may have. The merged file needs a free reference for each rung below it.
// New records then climb a rung at a time, and it's only rewritten once they're near its own size.
fn leaves_room(sizes: [Int], count: Size) -> Bool {
  bottom = F64(max(sizes[0], min_file_bytes))
  growth_per_rung = max(F64(sizes.sum()) / bottom, 1.0).pow(1.0 / F64(max_references))
  free_references = max_references - (sizes.size - count + 1)
  F64(sizes[..count].sum()) <= bottom * growth_per_rung.powi(free_references + 1)
}
