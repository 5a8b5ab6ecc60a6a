// Compares many samples quickly.
//
// A sample's load on a branch is the cost of carrying all that it has below there over it. The
// branch costs the gap between two samples' loads, and |a - b| is a + b - 2 min(a, b). So each
// sample is added up the tree once, and a pair only has to look at the branches that both use.
// That's only quick if those are few, so the loads of a small, deep sample are just counted.
//
// The top of summary.stet says how these types relate to the other forms of a sample.

must not panic

import ./profile {
  Entry, Lot, are_on, can_be_added, cost_of, crossing_cost, has_the_surplus, is_in_range,
  is_on_stretch, is_profile, node_at, nothing_comes_first, profile_has_whole_cost, profile_of,
  stretch_has_the_surplus, surplus, total_cost,
}
import ./shape { Shape }

part proofs/loads

data Load { node: Int, cost: Int }

// A sample's loads on the branches that it uses, and their sum.
pub type Loads { items: List<Load>, total: Int }

pub fn Loads.size(self) -> Size { @items.size }

// A sample's loads, or just how many it has. It's too heavy to have any if their sum doesn't fit in
// an Int, since a pair could then overflow.
pub type Loading = listed(Loads) | counted(Size) | too_heavy

// Lists a sample's loads, or counts them if there are more than `most`.
pub fn loads_of(shape: Shape, lots: [Lot], most: Int) -> Loading {
  proved require are_on(shape, lots) and can_be_added(lots)
  claim (result is :too_heavy) == (cost_of(shape, lots) >= 1 << 63)
  claim if result is :counted(count) { count > most }
  claim if result is :listed(loads) {
    loads.fits(shape.nodes.size) and every node in 0..shape.nodes.size {
      loads.on(node) == crossing_cost(shape, node, surplus(shape, lots, node))
    }
  }

  entries = profile_of(shape, lots)
  proof profile_has_whole_cost(shape, lots, entries)
  cost = total_cost(shape, entries) else return :too_heavy
  total = Int.of(cost) else return :too_heavy
  count = count_loads(shape, entries, proof_only(lots))
  if count > most { return :counted(count) }

  // The loads may be kept, so they get no spare room.
  var items = List<Load>()
  items.reserve(count)
  proof nothing_comes_first(shape, lots, entries)
  for at, entry in entries {
    invariant are_loads(shape, lots, items, node_at(shape, entries, at))

    spec next = node_at(shape, entries, at + 1)
    proof stretch_has_the_surplus(shape, lots, entries, at)
    if entry.within != 0 {
      add_loads(edit items, shape, entry, proof_only(lots), proof_only(next))
    }
  }

  :listed(Loads { items, total })
}

// This doesn't visit the branches.
fn count_loads(shape: Shape, entries: [Entry], lots: ProofOnly<List<Lot>>) -> Size {
  proved require is_profile(shape, lots, entries)

  var count = 0
  for at, entry in entries {
    invariant 0 <= count < shape.nodes.size - node_at(shape, entries, at)
      and node_at(shape, entries, at) >= -1

    proof stretch_has_the_surplus(shape, lots, entries, at)
    proof stretch_fits(shape, entry.node, entry.top, node_at(shape, entries, at + 1))
    if entry.within != 0 {
      count += shape.nodes[entry.node].level - shape.nodes[entry.top].level
    }
  }

  count
}

// Adds a load for each branch of an entry's stretch. add_crossings in crossings.stet climbs in the
// same way. Each has its own loop because the proof needs invariants about its own list there, and
// listing the branches first would be slower.
fn add_loads(
  edit items: List<Load>,
  shape: Shape,
  entry: Entry,
  lots: ProofOnly<List<Lot>>,
  next: ProofOnly<Int>,
) {
  proved require is_in_range(shape, entry) and cost_of(shape, lots) < 1 << 63
  proved require has_the_surplus(shape, lots, entry, next)
    and are_loads(shape, lots, items, entry.node)
  claim are_loads(shape, lots, items, next)

  var node = entry.node
  for climbed in 0..entry.node {
    invariant entry.top <= node <= entry.node - climbed and shape.is_under(entry.node, node)
    invariant are_loads(shape, lots, items, if node == entry.top { next } else { node })

    if node == entry.top { break }
    proof no_branch_costs_more_than_all(shape, lots, node)
    items.push(Load { node, cost: Int(entry.within.abs() * shape.nodes[node].length) })
    node = shape.nodes[node].parent
  }
}

// One sample's loads, laid out by node so that other samples can look them up.
pub type Spread { pub readonly costs: List<Int>, pub readonly loads: Loads }
  claim @loads.fits(@costs.size) and every node, cost in @costs { cost == @loads.on(node) }

pub fn Spread.new(shape: Shape) -> Spread {
  claim result.costs.size == shape.nodes.size

  Spread { costs: List.filled(shape.nodes.size, 0), loads: Loads { items: [], total: 0 } }
}

// Replaces the sample, in time that doesn't depend on the size of the tree.
pub fn Spread.hold(edit self, take loads: Loads) {
  proved require loads.fits(@costs.size)
  claim @loads == old loads and @costs.size == old @costs.size

  erase(edit @costs, @loads)
  lay_out(edit @costs, loads)
  @loads = loads
}

fn erase(edit costs: List<Int>, loads: Loads) {
  proved require loads.fits(costs.size) and every node, cost in costs { cost == loads.on(node) }
  claim costs.size == old costs.size and every cost in costs { cost == 0 }

  for at, load in loads.items {
    invariant every node, cost in costs { cost == 0 or cost == load_on(loads.items[at..], node) }

    costs[load.node] = 0
  }
}

fn lay_out(edit costs: List<Int>, loads: Loads) {
  proved require loads.fits(costs.size) and every cost in costs { cost == 0 }
  claim costs.size == old costs.size and every node, cost in costs { cost == loads.on(node) }

  for load in loads.items { costs[load.node] = load.cost }
}

// Returns the cost of turning the held sample into another, after each is multiplied by its factor.
pub fn Spread.cost_to(self, factor: Int, other: Loads, other_factor: Int) -> i128 {
  proved require other.fits(@costs.size) and factor >= 0 and other_factor >= 0
  claim result == range_list(0, @costs.size)
    .sum(node => gap(@loads.on(node) * factor, other.on(node) * other_factor))

  proof gaps_by_overlap(self, factor, other, other_factor)
  both = i128(@loads.total) * factor + i128(other.total) * other_factor

  // The numbers nearly always fit in an Int, and the loop is then about a third quicker.
  if both <= Int.max_value() {
    var shared = 0
    for at, load in other.items {
      invariant shared == overlap(self, factor, other.items[..at], other_factor)

      proof overlap_fits(self, factor, other, other_factor, at + 1)
      proof products_fit(self, factor, other, other_factor, at)
      shared += min(@costs[load.node] * factor, load.cost * other_factor)
    }

    return both - 2 * i128(shared)
  }

  var shared: i128 = 0
  for at, load in other.items {
    invariant shared == overlap(self, factor, other.items[..at], other_factor)

    proof overlap_fits(self, factor, other, other_factor, at + 1)
    shared += min(i128(@costs[load.node]) * factor, i128(load.cost) * other_factor)
  }

  proof overlap_fits(self, factor, other, other_factor, other.items.size)
  both - 2 * shared
}

// The claims are written in terms of these definitions, which are never compiled.

pub spec fn gap(a: Int, b: Int) -> Int { max(a - b, b - a) }

pub spec fn Loads.on(self, node: Int) -> Int { load_on(@items, node) }

spec fn load_on(items: [Load], node: Int) -> Int {
  items.sum(load => if load.node == node { load.cost } else { 0 })
}

// Whether these could be the loads on a tree of some size, with at most one on each branch.
pub spec fn Loads.fits(self, size: Int) -> Bool {
  @total == range_list(0, size).sum(node => @on(node)) and every at, load in @items {
    0 <= load.node < size and load.cost >= 0 and load_on(@items[..at], load.node) == 0
  }
}
