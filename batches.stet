// The loads of all a table's samples could take far more memory than the samples do. So they're
// listed for one batch of samples at a time, and only counted for the rest.

must not panic

import ./earthmover { Tree }
import ./samples { CompareError, Sample, Scaling, blames, check_total, is_comparable, is_valid }
import ./summary { Summary, most_to_keep }

// Returns how many loads a batch may have. That's a small part of the memory that the tree and the
// samples take themselves. With less, more time would go on listing the same loads again.
pub fn room_for(tree: Tree, all: [Sample]) -> i128 {
  (1 << 15) + tree.categories.names.size + all.sum(sample => i128(sample.size)) / 3
}

// Checks samples that are all to be compared with one another. It lists the first batch's loads as
// it goes, since that's often the only batch.
pub fn summarize(tree: Tree, all: [Sample], scaling: Scaling, room: i128) -> List<Summary>
    fails CompareError {
  claim fails == not every sample in all {
    is_valid(tree.categories, sample) and is_comparable(sample, all[0], scaling)
  }

  claim if succeeds { are_summaries(tree, all, result) }
  claim if fails error {
    any at, sample in all { blames(tree.categories, error, at, sample, all[0], scaling) }
  }

  var summaries = List<Summary>(), used: i128 = 0
  for position, sample in all {
    invariant are_summaries(tree, all[..position], summaries)
    invariant every done in all[..position] { is_comparable(done, all[0], scaling) }

    most = if used < room { most_to_keep(sample) } else { 0 }
    summary = Summary(tree, sample, most) catch fault { fail fault.at(position) }
    summaries.push(summary)
    check_total(summaries[position].total, summaries[0].total, scaling, position)
    used += summaries[position].listed_size()
  }

  summaries
}

// Lists the loads of the batch that begins at `start`, and returns where it ends. Its last sample
// may go over the room.
pub fn list_batch(
  tree: Tree,
  all: [Sample],
  edit summaries: List<Summary>,
  start: Int,
  room: i128,
) -> Int {
  proved require 0 <= start < all.size and are_summaries(tree, all, summaries)
  claim start < result <= all.size and are_summaries(tree, all, summaries)

  var used: i128 = 0
  for at in start..all.size {
    invariant are_summaries(tree, all, summaries)

    summaries[at].list(tree, all[at])
    used += summaries[at].listed_size()
    if used >= room { return at + 1 }
  }

  all.size
}

// The claims are written in terms of these definitions, which are never compiled.

pub spec fn are_summaries(tree: Tree, all: [Sample], summaries: [Summary]) -> Bool {
  summaries.size == all.size and every at, sample in all { summaries[at].is_of(tree, sample) }
}
