// Makes the table of distances between every two of several samples.
//
// The loads of all the samples could take far more memory than the samples do. So they're listed
// for one batch of samples at a time, and only counted for the rest.

must not panic

import ./earthmover { Tree }
import ./fraction { Fraction }
import ./samples {
  CompareError, Sample, Scaling, blames, check_total, common_denominator, cost_between,
  is_comparable, is_valid,
}
import ./summary { Side, Summary, most_to_keep }
import ./yardstick { Yardstick, saving }

part proofs/distance_table

// A batch has room for this many loads of 16 bytes each, and more for a larger tree or more
// amounts. That's a small part of the memory that the tree and the samples take themselves. With
// less, more time would go on listing the same loads again.
const least_room = 1 << 15
const room_per_category = 1
const amounts_per_load = 3

// The distances between every two of several samples. Row n has those from sample n to each
// earlier one.
pub type Distances { rows: List<List<Fraction>> }
  claim every at, row in @rows { row.size == at }

// Returns the number of samples.
pub fn Distances.size(self) -> Size { @rows.size }

// Returns the distance between the samples at two positions.
pub fn Distances.between(self, a: Int, b: Int) -> Fraction {
  require 0 <= a < @size(), 0 <= b < @size()
  claim never panics

  if a == b { Fraction(0) } else { @rows[max(a, b)][min(a, b)] }
}

// Returns how many loads a batch may have.
pub fn room_for(tree: Tree, all: [Sample]) -> i128 {
  claim result >= 0

  amounts = all.sum(sample => i128(sample.size))
  least_room + room_per_category * tree.categories.names.size + amounts / amounts_per_load
}

// Compares every sample with one batch of the earlier ones at a time. A batch has `room` for so
// many loads.
pub fn distances_by_batch(tree: Tree, all: [Sample], scaling: Scaling, room: i128) -> Distances
    fails CompareError {
  proved require room >= 0
  claim succeeds == every first in all, second in all { tree.accepts(first, second, scaling) }
  claim if fails error { tree.is_why_all_refused(error, all, scaling) }
  claim if succeeds {
    result.size() == all.size and every a in 0..all.size, b in 0..all.size {
      tree.is_distance(result.between(a, b), all[a], all[b], scaling)
    }
  }

  var batch = Batch(0, room), yardstick = Yardstick(tree)
  var samples = summarize(tree, all, scaling, edit batch)
  var rows = List.filled(all.size, List<Fraction>())
  for a, edit row in rows { row.reserve(a) }
  for batches in 0..all.size {
    invariant batches <= batch.start and batch.is_within(all.size) and rows.size == all.size
    invariant stand_for(tree, samples, all) and yardstick.fits(tree)

    // Each row has the distances from its sample to the earlier ones in the finished batches.
    invariant every at, row in rows {
      row.size == min(at, batch.start) and is_row(tree, row, all[at], all, scaling)
    }

    if batch.start == all.size { break }
    for a in batch.start..all.size {
      invariant every at, row in rows {
        row.size == min(at, if at < a { batch.end } else { batch.start })
          and is_row(tree, row, all[at], all, scaling)
      }

      extend_row(
        tree,
        edit rows[a],
        a,
        min(a, batch.end),
        proof_only(all),
        samples,
        edit yardstick,
        scaling,
      )
    }

    batch = list_next(tree, proof_only(all), edit samples, batch, room)
  }

  proof rows_fill_the_table(tree, rows, all, scaling)
  Distances { rows }
}

// Adds the distances from sample `a` to each further one before `end`.
fn extend_row(
  tree: Tree,
  edit row: List<Fraction>,
  a: Int,
  end: Int,
  all: ProofOnly<List<Sample>>,
  samples: [TableSample],
  edit yardstick: Yardstick,
  scaling: Scaling,
) fails CompareError {
  proved require 0 <= a < all.size
    and row.size <= end <= a
    and is_row(tree, row, all[a], all, scaling)
  proved require stand_for(tree, samples, all) and yardstick.fits(tree)
  proved require every sample in all { is_comparable(sample, all[0], scaling) }
  claim yardstick.fits(tree)
  claim if fails error {
    error is :distance_too_large and any b in 0..a { tree.is_too_far(all[a], all[b], scaling) }
  }

  claim if succeeds { row.size == end and is_row(tree, row, all[a], all, scaling) }

  start = row.size
  side = samples[a].side()

  // With a slice, a user's machine can prove the closure's index without knowing the row's bounds.
  others = samples[start..end]
  yardstick.set_to(tree, side, others.size, at => saving(side, others[at].side()))
  for b in start..end {
    invariant row.size == b and is_row(tree, row, all[a], all, scaling)

    other = samples[b].side()
    cost = yardstick.measure(tree, side, other, scaling) else fail :distance_too_large
    row.push(Fraction(cost, common_denominator(side.summary.total, other.summary.total, scaling)))
  }
}

// The samples from `start` up to `end`, whose loads are listed, and how many more loads there's
// room for.
type Batch { start: Int, end: Int, room: i128 }
  claim 0 <= @start <= @end and (@start < @end or @room >= 0)

fn Batch.new(start: Int, room: i128) -> Batch {
  proved require start >= 0 and room >= 0

  Batch { start, end: start, room }
}

// This alone decides where a batch ends. It has at least one sample, and its last may go over the
// room.
fn Batch.is_full(self) -> Bool { @start < @end and @room <= 0 }

fn Batch.add(edit self, summary: Summary) {
  proved require @end < 1 << 56 and (@start == @end or @room > 0)
  claim @start == old @start and @end == old @end + 1

  @end += 1
  @room -= summary.listed_size()
}

// One of the caller's samples, and its summary. Unlike a Prepared, it doesn't own or tidy the
// sample.
type TableSample { sample: read Sample, summary: Summary }

fn TableSample.side(self) -> Side { Side { sample: @sample, summary: @summary } }

// Checks samples that are all to be compared with one another. It fills the first batch as it goes,
// since that's often the only one, and its samples are then read just once.
fn summarize(tree: Tree, all: [Sample], scaling: Scaling, edit batch: Batch) -> List<TableSample>
    fails CompareError {
  from all

  proved require batch.end == 0
  claim fails == not every sample in all {
    is_valid(tree.categories, sample) and is_comparable(sample, all[0], scaling)
  }

  claim if succeeds {
    stand_for(tree, result, all) and batch.start == 0 and batch.is_within(all.size)
  }

  claim if fails error {
    any at, sample in all { blames(tree.categories, error, at, sample, all[0], scaling) }
  }

  var samples = List<TableSample>()
  samples.reserve(all.size)
  for position, sample in all {
    // The samples so far are good, and have their summaries.
    invariant stand_for(tree, samples, all[..position])
    invariant every done in all[..position] { is_comparable(done, all[0], scaling) }

    most = if batch.is_full() { 0 } else { most_to_keep(sample) }
    summary = Summary(tree, sample, most) catch fault { fail fault.at(position) }
    if not batch.is_full() { batch.add(summary) }
    samples.push(TableSample { sample, summary })
    check_total(samples[position].summary.total, samples[0].summary.total, scaling, position)
  }

  samples
}

// Frees the loads of a finished batch, lists those of the next, and returns that one.
fn list_next(
  tree: Tree,
  all: ProofOnly<List<Sample>>,
  edit samples: List<TableSample>,
  finished: Batch,
  room: i128,
) -> Batch {
  proved require stand_for(tree, samples, all) and finished.end <= all.size and room >= 0
  claim stand_for(tree, samples, all)
    and result.start == finished.end
    and result.is_within(all.size)

  for at in finished.start..finished.end { samples[at].summary.unlist() }

  var batch = Batch(finished.end, room)
  for at in finished.end..samples.size {
    if batch.is_full() { break }
    edit next = samples[at]
    next.summary.list(tree, next.sample)
    batch.add(next.summary)
  }

  batch
}

// The claims are written in terms of these definitions, which are never compiled.

// Whether a batch is among the first `count` samples, and is only empty if it comes after them all.
spec fn Batch.is_within(self, count: Int) -> Bool {
  @end <= count and (@start < @end or @start == count)
}

// Whether these are the given samples, in order, each with its own summary.
spec fn stand_for(tree: Tree, samples: [TableSample], all: [Sample]) -> Bool {
  samples.size == all.size and every at, sample in all {
    samples[at].sample == sample and samples[at].summary.is_of(tree, sample)
  }
}
