// Compares one sample with many others. Looking their loads up is quicker than comparing afresh,
// but needs a spread, which is as large as the tree, and the one sample's loads. This module alone
// decides when those are worth making, from the time that they'd save on the others.
//
// Times are in steps, and a step is about what it takes to look up one load.

must not panic

import ./earthmover { Tree, gaps_are_the_distance }
import ./loads { Loads, Spread }
import ./samples { Sample, Scaling, can_compare, cost_between, divisor }
import ./summary { Summary, work_out }

// About what it takes to compare one amount afresh, to work one load out, and to clear the nodes of
// a new spread. test/costs.sh fails if these are far out.
const steps_per_amount = 128
const steps_per_new_load = 12
const nodes_per_step = 4

fn steps_to_work_out(sample: Sample, count: Size) -> i128 {
  steps_per_amount * i128(sample.size) + steps_per_new_load * count
}

// Returns the steps that are saved on another sample if the one that it's compared with is held.
pub fn saving(sample: Sample, other: Sample, other_summary: Summary) -> i128 {
  afresh = steps_per_amount * (i128(sample.size) + other.size)
  match other_summary.loading {
    :listed(loads) => afresh - loads.size()
    :counted(count) => max(afresh - steps_to_work_out(other, count), 0)
    :too_heavy => 0
  }
}

// `unpaid` is how many more steps a spread has to be able to save before it's made. So it's made
// once enough has been lost for want of it, whether on one sample or on many in turn.
pub type Yardstick { spread: Spread?, unpaid: Size, is_holding: Bool }

pub fn Yardstick.new(tree: Tree) -> Yardstick {
  claim result.fits(tree)

  Yardstick { spread: none, unpaid: tree.categories.names.size / nodes_per_step, is_holding: false }
}

// Gets ready to compare a sample with `count` others. `saving_on` gives the saving on each.
pub fn Yardstick.prepare(
  edit self,
  tree: Tree,
  sample: Sample,
  summary: Summary,
  count: Size,
  saving_on: fn(Int) -> i128,
) {
  proved require @fits(tree) and summary.is_of(tree, sample)
  claim @is_ready(tree, sample)

  @is_holding = false
  var gain: i128 = match summary.loading {
    :listed(_) => 0
    :counted(size) => -steps_to_work_out(sample, size)
    :too_heavy => return
  }

  for at in 0..count {
    if gain > @unpaid { break }
    gain += saving_on(at)
  }

  if gain <= @unpaid {
    if gain > 0 { @unpaid -= Int(gain) }
    return
  }

  @unpaid = 0
  if summary.loading is :listed(loads) {
    @hold(tree, loads)
  } else {
    @hold(tree, work_out(tree, sample))
  }
}

fn Yardstick.hold(edit self, tree: Tree, take loads: Loads) {
  proved require @fits(tree) and loads.fits(tree.categories.names.size)
  claim @fits(tree) and @spread is some(spread) and spread.loads == old loads

  if @spread is none { @spread = Spread(tree.categories.shape) }
  if edit @spread is some(spread) { spread.hold(loads) }
  @is_holding = true
}

// Returns the distance from the sample that was prepared to another, times both totals if scaled,
// or none if that's too large.
pub fn Yardstick.cost_between(
  self,
  tree: Tree,
  sample: Sample,
  summary: Summary,
  other: Sample,
  other_summary: Summary,
  scaling: Scaling,
) -> i128? {
  proved require @is_ready(tree, sample) and can_compare(tree.categories, sample, other, scaling)
  proved require summary.is_of(tree, sample) and other_summary.is_of(tree, other)
  claim (result is not none) == tree.accepts(sample, other, scaling)
  claim if result is some(cost) {
    cost == cost_between(tree.categories, sample, other, scaling) and cost >= 0
  }

  if @is_holding and @spread is some(spread) {
    factor = divisor(other_summary.total, scaling)
    other_factor = divisor(summary.total, scaling)
    if other_summary.loading is :listed(loads) {
      proof gaps_are_the_distance(tree, sample, spread.loads, other, loads, scaling)
      return spread.cost_to(factor, loads, other_factor)
    }

    // These loads weren't kept, but may still be far fewer than the held sample's amounts.
    if saving(sample, other, other_summary) > 0 {
      loads = work_out(tree, other)
      proof gaps_are_the_distance(tree, sample, spread.loads, other, loads, scaling)
      return spread.cost_to(factor, loads, other_factor)
    }
  }

  comparison = tree.compare(sample, other, scaling) catch _ { return none }
  comparison.cost
}

// The claims are written in terms of these definitions, which are never compiled.

// Whether any spread is the size of the tree.
pub spec fn Yardstick.fits(self, tree: Tree) -> Bool {
  if @spread is some(spread) { spread.costs.size == tree.categories.names.size }
}

// Whether any loads that are held are a sample's.
pub spec fn Yardstick.is_ready(self, tree: Tree, sample: Sample) -> Bool {
  @fits(tree)
    and if @is_holding and @spread is some(spread) { tree.has_loads(sample, spread.loads) }
}
