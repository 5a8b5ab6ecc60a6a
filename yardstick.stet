// Compares one sample with many others. Looking their loads up is quicker than comparing afresh,
// but needs a spread, which is as large as the tree, and the one sample's loads. This module alone
// decides when those are worth making, from the time that they'd save on the others.
//
// Times are in steps, and a step is about what it takes to look up one load.

must not panic

import ./earthmover { Tree, gaps_are_the_distance }
import ./loads { Loading, Loads, Spread, loads_of }
import ./samples {
  Fault, Sample, Scaling, can_compare, cost_between, divisor, has_fault, is_valid, read_sample,
  same_sums, total_of,
}

// A sample keeps no more loads than this for each amount.
const loads_per_amount = 64

// About what it takes to compare one amount afresh, to work one load out, and to clear the nodes of
// a new spread. test/costs.sh fails if these are far out.
const steps_per_amount = 128
const steps_per_new_load = 12
const nodes_per_step = 4

// What's known of a sample before it's compared.
pub data Summary { total: Int, loading: Loading }

// Checks a sample, and lists its loads if it may and they're few enough to keep.
pub fn Summary.new(tree: Tree, sample: Sample, may_list: Bool) -> Summary fails Fault {
  claim succeeds == is_valid(tree.categories, sample)
  claim if fails fault { has_fault(tree.categories, sample, fault) }
  claim if succeeds { result.is_of(tree, sample) }

  stock = read_sample(tree.categories, sample)
  proof same_sums(tree.categories, sample, stock.lots, 1)
  most = if may_list { most_to_keep(sample) } else { 0 }
  Summary { total: stock.total, loading: loads_of(tree.categories.shape, stock.lots, most) }
}

// Lists a sample's loads after all, if they're few enough to keep.
pub fn Summary.list(edit self, tree: Tree, sample: Sample) {
  proved require @is_of(tree, sample)
  claim @is_of(tree, sample)

  if @loading is :counted(count) and count <= most_to_keep(sample) {
    @loading = work_out(tree, sample, count)
  }
}

// Frees any loads that are listed.
pub fn Summary.unlist(edit self) {
  if @loading is :listed(loads) { @loading = :counted(loads.size()) }
}

pub fn Summary.listed_size(self) -> Size {
  if @loading is :listed(loads) { loads.size() } else { 0 }
}

fn most_to_keep(sample: Sample) -> Int { loads_per_amount * sample.size }

// Lists loads that were only counted.
fn work_out(tree: Tree, sample: Sample, count: Size) -> Loading {
  proved require is_valid(tree.categories, sample)
  claim if result is :listed(loads) { tree.has_loads(sample, loads) }

  stock = read_sample(tree.categories, sample) catch _ { never }
  proof same_sums(tree.categories, sample, stock.lots, 1)
  loads_of(tree.categories.shape, stock.lots, count)
}

fn steps_to_work_out(sample: Sample, count: Size) -> i128 {
  steps_per_amount * i128(sample.size) + steps_per_new_load * count
}

// Returns the steps that are saved on another sample if the one that it's compared with is held.
pub fn saving(sample: Sample, other: Sample, other_summary: Summary) -> i128 {
  afresh = steps_per_amount * (i128(sample.size) + other.size)
  match other_summary.loading {
    :listed(loads) => afresh - loads.size()
    :counted(count) => max(afresh - steps_to_work_out(other, count), 0)
    :too_heavy => 0
  }
}

// `unpaid` is how many more steps a spread has to be able to save before it's made. So it's made
// once enough has been lost for want of it, whether on one sample or on many in turn.
pub type Yardstick { spread: Spread?, unpaid: Size, is_holding: Bool }

pub fn Yardstick.new(tree: Tree) -> Yardstick {
  claim result.fits(tree)

  Yardstick { spread: none, unpaid: tree.categories.names.size / nodes_per_step, is_holding: false }
}

// Gets ready to compare a sample with `count` others. `saving_on` gives the saving on each.
pub fn Yardstick.prepare(
  edit self,
  tree: Tree,
  sample: Sample,
  summary: Summary,
  count: Size,
  saving_on: fn(Int) -> i128,
) {
  proved require @fits(tree) and summary.is_of(tree, sample)
  claim @is_ready(tree, sample)

  @is_holding = false
  var gain: i128 = match summary.loading {
    :listed(_) => 0
    :counted(size) => -steps_to_work_out(sample, size)
    :too_heavy => return
  }

  for at in 0..count {
    if gain > @unpaid { break }
    gain += saving_on(at)
  }

  if gain <= @unpaid {
    if gain > 0 { @unpaid -= Int(gain) }
    return
  }

  @unpaid = 0
  if summary.loading is :listed(loads) {
    @hold(tree, loads)
  } else if summary.loading is :counted(size) and work_out(tree, sample, size) is :listed(loads) {
    @hold(tree, loads)
  }
}

fn Yardstick.hold(edit self, tree: Tree, take loads: Loads) {
  proved require @fits(tree) and loads.fits(tree.categories.names.size)
  claim @fits(tree) and @spread is some(spread) and spread.loads == old loads

  if @spread is none { @spread = Spread(tree.categories.shape) }
  if edit @spread is some(spread) { spread.hold(loads) }
  @is_holding = true
}

// Returns the distance from the sample that was prepared to another, times both totals if scaled,
// or none if that's too large.
pub fn Yardstick.cost_between(
  self,
  tree: Tree,
  sample: Sample,
  summary: Summary,
  other: Sample,
  other_summary: Summary,
  scaling: Scaling,
) -> i128? {
  proved require @is_ready(tree, sample) and can_compare(tree.categories, sample, other, scaling)
  proved require summary.is_of(tree, sample) and other_summary.is_of(tree, other)
  claim (result is not none) == tree.accepts(sample, other, scaling)
  claim if result is some(cost) {
    cost == cost_between(tree.categories, sample, other, scaling) and cost >= 0
  }

  if @is_holding and @spread is some(spread) {
    factor = divisor(other_summary.total, scaling)
    other_factor = divisor(summary.total, scaling)
    if other_summary.loading is :listed(loads) {
      proof gaps_are_the_distance(tree, sample, spread.loads, other, loads, scaling)
      return spread.cost_to(factor, loads, other_factor)
    }

    // These loads weren't kept, but may still be far fewer than the held sample's amounts.
    if other_summary.loading is :counted(count)
        and saving(sample, other, other_summary) > 0
        and work_out(tree, other, count) is :listed(loads) {
      proof gaps_are_the_distance(tree, sample, spread.loads, other, loads, scaling)
      return spread.cost_to(factor, loads, other_factor)
    }
  }

  comparison = tree.compare(sample, other, scaling) catch _ { return none }
  comparison.cost
}

// The claims are written in terms of these definitions, which are never compiled.

pub spec fn Summary.is_of(self, tree: Tree, sample: Sample) -> Bool {
  is_valid(tree.categories, sample)
    and @total == total_of(sample)
    and @total >= 0
    and if @loading is :listed(loads) { tree.has_loads(sample, loads) }
}

// Whether any spread is the size of the tree.
pub spec fn Yardstick.fits(self, tree: Tree) -> Bool {
  if @spread is some(spread) { spread.costs.size == tree.categories.names.size }
}

// Whether any loads that are held are a sample's.
pub spec fn Yardstick.is_ready(self, tree: Tree, sample: Sample) -> Bool {
  @fits(tree)
    and if @is_holding and @spread is some(spread) { tree.has_loads(sample, spread.loads) }
}
