// Makes the table of distances between every two of several samples.
//
// The loads of all the samples could take far more memory than the samples do. So they're listed
// for one batch of samples at a time, and only counted for the rest.

must not panic

import ./earthmover { Tree }
import ./fraction { Fraction }
import ./samples {
  CompareError, Sample, Scaling, blames, check_total, common_denominator, cost_between,
  is_comparable, is_valid,
}
import ./summary { Side, Summary, most_to_keep }
import ./yardstick { Yardstick, saving }

part proofs/distance_table

// The distances between every two of several samples. Row n has those from sample n to each
// earlier one.
pub type Distances { rows: List<List<Fraction>> }
  claim every at, row in @rows { row.size == at }

// Returns the number of samples.
pub fn Distances.size(self) -> Size { @rows.size }

// Returns the distance between the samples at two positions.
pub fn Distances.between(self, a: Int, b: Int) -> Fraction {
  require 0 <= a < @size(), 0 <= b < @size()
  claim never panics

  if a == b { Fraction(0) } else { @rows[max(a, b)][min(a, b)] }
}

// Returns how many loads a batch may have. That's a small part of the memory that the tree and the
// samples take themselves. With less, more time would go on listing the same loads again.
pub fn room_for(tree: Tree, all: [Sample]) -> i128 {
  (1 << 15) + tree.categories.names.size + all.sum(sample => i128(sample.size)) / 3
}

// Compares every sample with one batch of the earlier ones at a time. A batch has `room` for so
// many loads.
pub fn distances_by_batch(tree: Tree, all: [Sample], scaling: Scaling, room: i128) -> Distances
    fails CompareError {
  claim succeeds == every first in all, second in all { tree.accepts(first, second, scaling) }
  claim if fails error { tree.is_why_all_refused(error, all, scaling) }
  claim if succeeds {
    result.size() == all.size and every a in 0..all.size, b in 0..all.size {
      tree.is_distance(result.between(a, b), all[a], all[b], scaling)
    }
  }

  var summaries = summarize(tree, all, scaling, room), yardstick = Yardstick(tree)
  var rows = List.filled(all.size, List<Fraction>()), done = 0
  for a, edit row in rows { row.reserve(a) }
  for batches in 0..all.size {
    invariant batches <= done <= all.size and rows.size == all.size
    invariant are_summaries(tree, all, summaries) and yardstick.fits(tree)

    // Each row has the distances from its sample to the earlier ones in the finished batches.
    invariant every at, row in rows {
      row.size == min(at, done) and is_row(tree, row, all[at], all, scaling)
    }

    if done == all.size { break }
    end = list_batch(tree, all, edit summaries, done, room)
    for a in done..all.size {
      invariant rows.size == all.size and yardstick.fits(tree)
      invariant every at, row in rows {
        row.size == min(at, if at < a { end } else { done })
          and is_row(tree, row, all[at], all, scaling)
      }

      extend_row(tree, edit rows[a], a, min(a, end), all, summaries, edit yardstick, scaling)
    }

    for at in done..end {
      invariant are_summaries(tree, all, summaries)

      summaries[at].unlist()
    }

    done = end
  }

  proof rows_fill_the_table(tree, rows, all, scaling)
  Distances { rows }
}

// Adds the distances from sample `a` to each further one before `end`.
fn extend_row(
  tree: Tree,
  edit row: List<Fraction>,
  a: Int,
  end: Int,
  all: [Sample],
  summaries: [Summary],
  edit yardstick: Yardstick,
  scaling: Scaling,
) fails CompareError {
  proved require 0 <= a < all.size
    and row.size <= end <= a
    and is_row(tree, row, all[a], all, scaling)
  proved require are_summaries(tree, all, summaries) and yardstick.fits(tree)
  proved require every sample in all { is_comparable(sample, all[0], scaling) }
  claim yardstick.fits(tree)
  claim if fails error {
    error is :distance_too_large and any b in 0..a { tree.is_too_far(all[a], all[b], scaling) }
  }

  claim if succeeds { row.size == end and is_row(tree, row, all[a], all, scaling) }

  start = row.size
  others = all[start..end]
  their_summaries = summaries[start..end]
  side = Side { sample: all[a], summary: summaries[a] }
  yardstick.set_to(tree, side, others.size, at => {
    saving(side, Side { sample: others[at], summary: their_summaries[at] })
  })

  for b in start..end {
    invariant row.size == b and is_row(tree, row, all[a], all, scaling)

    found = yardstick.measure(tree, side, Side { sample: all[b], summary: summaries[b] }, scaling)
    cost = found else fail :distance_too_large
    denominator = common_denominator(summaries[a].total, summaries[b].total, scaling)
    row.push(Fraction(cost, denominator))
  }
}

// Checks samples that are all to be compared with one another. It lists the first batch's loads as
// it goes, since that's often the only batch.
fn summarize(tree: Tree, all: [Sample], scaling: Scaling, room: i128) -> List<Summary>
    fails CompareError {
  claim fails == not every sample in all {
    is_valid(tree.categories, sample) and is_comparable(sample, all[0], scaling)
  }

  claim if succeeds { are_summaries(tree, all, result) }
  claim if fails error {
    any at, sample in all { blames(tree.categories, error, at, sample, all[0], scaling) }
  }

  var summaries = List<Summary>(), used: i128 = 0
  for position, sample in all {
    invariant are_summaries(tree, all[..position], summaries)
    invariant every done in all[..position] { is_comparable(done, all[0], scaling) }

    most = if used < room { most_to_keep(sample) } else { 0 }
    summary = Summary(tree, sample, most) catch fault { fail fault.at(position) }
    summaries.push(summary)
    check_total(summaries[position].total, summaries[0].total, scaling, position)
    used += summaries[position].listed_size()
  }

  summaries
}

// Lists the loads of the batch that begins at `start`, and returns where it ends. Its last sample
// may go over the room.
fn list_batch(
  tree: Tree,
  all: [Sample],
  edit summaries: List<Summary>,
  start: Int,
  room: i128,
) -> Int {
  proved require 0 <= start < all.size and are_summaries(tree, all, summaries)
  claim start < result <= all.size and are_summaries(tree, all, summaries)

  var used: i128 = 0
  for at in start..all.size {
    invariant are_summaries(tree, all, summaries)

    summaries[at].list(tree, all[at])
    used += summaries[at].listed_size()
    if used >= room { return at + 1 }
  }

  all.size
}

// The claims are written in terms of these definitions, which are never compiled.

spec fn are_summaries(tree: Tree, all: [Sample], summaries: [Summary]) -> Bool {
  summaries.size == all.size and every at, sample in all { summaries[at].is_of(tree, sample) }
}
