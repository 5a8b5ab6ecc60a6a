// Compares many samples quickly.
//
// A sample's load on a branch is the cost of carrying all that it has below there over it. The
// branch costs the gap between two samples' loads, and |a - b| is a + b - 2 min(a, b). So each
// sample is added up the tree once, and a pair only has to look at the branches that both use.

import ./profile { Lot, are_on, branch_cost, profile_of, total_cost }
import ./shape { Shape }

data Load { node: Int, cost: Int }

// A sample's loads on the branches that it uses, and their sum.
pub type Loads { items: List<Load>, total: Int }

// Returns none unless their sum fits in an Int, which is what keeps a pair from overflowing.
pub fn loads_of(shape: Shape, lots: [Lot]) -> Loads? {
  proved require are_on(shape, lots)

  entries = profile_of(shape, lots)
  total = try Int.of(try total_cost(shape, entries))
  Loads {
    items: entries.map(entry => Load { node: entry.node, cost: Int(branch_cost(shape, entry)) }),
    total,
  }
}

// One sample's loads, laid out by node so that other samples can look them up.
pub type Spread { costs: List<Int>, loads: Loads }

pub fn Spread.new(shape: Shape) -> Spread {
  Spread { costs: List.filled(shape.nodes.size, 0), loads: Loads { items: [], total: 0 } }
}

// Replaces the sample, in time that doesn't depend on the size of the tree.
pub fn Spread.hold(edit self, take loads: Loads) {
  for load in @loads.items { @costs[load.node] = 0 }
  for load in loads.items { @costs[load.node] = load.cost }
  @loads = loads
}

// Returns the cost of turning the held sample into another, after each is multiplied by its factor.
pub fn Spread.cost_to(self, factor: Int, other: Loads, other_factor: Int) -> i128 {
  var shared: i128 = 0
  for load in other.items {
    shared += min(i128(@costs[load.node]) * factor, i128(load.cost) * other_factor)
  }

  i128(@loads.total) * factor + i128(other.total) * other_factor - 2 * shared
}
