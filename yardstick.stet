// Compares one sample with many others. Looking their loads up is quicker than comparing afresh,
// but needs a spread, which is as large as the tree, and the one sample's loads. This module alone
// decides when those are worth making, from the time that they'd save on the others.
//
// A table or a search makes one Yardstick, and sets it to each sample in turn. The top of
// summary.stet says how the other types here relate.
//
// Times are in steps, and a step is about what it takes to look up one load.

must not panic

import ./earthmover { Tree, gaps_are_the_distance }
import ./loads { Loads, Spread }
import ./samples { Sample, Scaling, can_compare, cost_between, divisor }
import ./summary { Side, work_out }

// About what it takes to compare one amount afresh, to work one load out, and to clear the nodes of
// a new spread. test/costs.sh fails if these are far out.
const steps_per_amount = 128
const steps_per_new_load = 12
const nodes_per_step = 4

// What one sample can take or save. The range is far enough inside an i128 for any number of them
// to be added up.
pub type Steps = i128 where -(1 << 65) <= it <= 1 << 65

// A spread is made once enough has been lost for want of it, whether on one sample or on many in
// turn, and is then used again for later samples.
pub type Yardstick =
  | unpaid(steps: Size)  // There's no spread until one could save this many more steps.
  | idle(Spread)         // There's one, but this sample's loads weren't worth laying out in it.
  | holding(Spread)      // It has this sample's loads.

pub fn Yardstick.new(tree: Tree) -> Yardstick {
  claim result.fits(tree)

  :unpaid(tree.categories.names.size / nodes_per_step)
}

// Gets ready to compare a sample with `count` others. `saving_on` gives the saving on each.
pub fn Yardstick.set_to(
  edit self,
  tree: Tree,
  side: Side,
  count: Size,
  saving_on: fn(Int) -> Steps,
) {
  proved require @fits(tree) and side.is_over(tree)
  claim @is_set_to(tree, side.sample)

  @let_go()
  match side.summary.loading {
    :listed(loads) => if @pay(0, count, saving_on) { @hold(tree, loads) }
    :counted(size) => if @pay(steps_to_work_out(side.sample, size), count, saving_on) {
      @hold(tree, work_out(tree, side.sample))
    }
    :too_heavy => {}
  }
}

// Does the accounts. Returns whether the savings on `count` samples would repay an outlay and all
// that's unpaid. If they wouldn't, what they'd have gained is taken off what's unpaid.
fn Yardstick.pay(edit self, outlay: Steps, count: Size, saving_on: fn(Int) -> Steps) -> Bool {
  claim self is :unpaid(_) or self == old self

  unpaid = if self is :unpaid(steps) { steps } else { 0 }
  var gain = -i128(outlay)
  for at in 0..count {
    if gain > unpaid { break }
    gain += saving_on(at)
  }

  if 0 < gain <= unpaid { self = :unpaid(unpaid - Int(gain)) }
  gain > unpaid
}

// Lays loads out, and makes the spread first if there's none.
fn Yardstick.hold(edit self, tree: Tree, take loads: Loads) {
  proved require @fits(tree) and loads.fits(tree.categories.names.size)
  claim @fits(tree) and self is :holding(spread) and spread.loads == old loads

  // The spread is moved out and back, since a copy would take time for each category.
  var spread = match replace(edit self, :unpaid(0)) {
    :unpaid(_) => Spread(tree.categories.shape)
    :idle(made) | :holding(made) => made
  }

  spread.hold(loads)
  self = :holding(spread)
}

// Keeps any spread for later, but no longer counts on the loads that are in it.
fn Yardstick.let_go(edit self) {
  claim self == if old self is :holding(spread) { Yardstick.idle(spread) } else { old self }

  self = match replace(edit self, :unpaid(0)) {
    :unpaid(steps) => :unpaid(steps)
    :idle(spread) | :holding(spread) => :idle(spread)
  }
}

// Returns the distance between the side that it's set to and another, times both totals if scaled,
// or none if that's too large. This is inline because it's called for every pair.
pub inline fn Yardstick.measure(
  self,
  tree: Tree,
  side: Side,
  other: Side,
  scaling: Scaling,
) -> i128? {
  proved require @is_set_to(tree, side.sample) and side.is_over(tree) and other.is_over(tree)
  proved require can_compare(tree.categories, side.sample, other.sample, scaling)
  claim (result is not none) == tree.accepts(side.sample, other.sample, scaling)
  claim if result is some(cost) {
    cost == cost_between(tree.categories, side.sample, other.sample, scaling) and cost >= 0
  }

  if self is :holding(spread) {
    factor = divisor(other.summary.total, scaling)
    other_factor = divisor(side.summary.total, scaling)
    if other.summary.loading is :listed(loads) {
      proof gaps_are_the_distance(tree, side.sample, spread.loads, other.sample, loads, scaling)
      return spread.cost_to(factor, loads, other_factor)
    }

    // These loads weren't kept, but may still be far fewer than the held sample's amounts.
    if saving(side, other) > 0 {
      loads = work_out(tree, other.sample)
      proof gaps_are_the_distance(tree, side.sample, spread.loads, other.sample, loads, scaling)
      return spread.cost_to(factor, loads, other_factor)
    }
  }

  comparison = tree.compare(side.sample, other.sample, scaling) catch _ { return none }
  comparison.cost
}

// Returns the steps that are saved on another sample if the first one's loads are in a spread.
pub fn saving(side: Side, other: Side) -> Steps {
  afresh = steps_per_amount * (i128(side.sample.size) + other.sample.size)
  match other.summary.loading {
    :listed(loads) => afresh - loads.size()
    :counted(count) => max(afresh - steps_to_work_out(other.sample, count), 0)
    :too_heavy => 0
  }
}

fn steps_to_work_out(sample: Sample, count: Size) -> Steps {
  steps_per_amount * i128(sample.size) + steps_per_new_load * count
}

// The claims are written in terms of these definitions, which are never compiled.

// Whether any spread is the size of the tree.
pub spec fn Yardstick.fits(self, tree: Tree) -> Bool {
  if self is :idle(spread) | :holding(spread) { spread.costs.size == tree.categories.names.size }
}

// Whether any loads that are held are a sample's.
pub spec fn Yardstick.is_set_to(self, tree: Tree, sample: Sample) -> Bool {
  @fits(tree) and if self is :holding(spread) { tree.has_loads(sample, spread.loads) }
}
