// Lists the single branches of a profile's stretches, for the callers that need each one.

must not panic

import ./profile {
  Entry, Lot, cost_of, cost_of_entries, crossing_cost, is_in_range, is_on_stretch, is_profile,
  node_at, profile_has_whole_cost, stretch_cost, stretch_has_the_surplus, surplus,
}
import ./shape { Shape }

part proofs/crossings

// A branch, and the amount that's below it.
pub data Crossing { node: Int, within: i128 }

// Returns the branches that have anything but 0 below them.
pub fn crossings_of(shape: Shape, entries: [Entry], lots: ProofOnly<List<Lot>>) -> List<Crossing> {
  proved require is_profile(shape, lots, entries)
  claim are_crossings(shape, lots, result, -1)
  claim cost_of_crossings(shape, result) == cost_of(shape, lots)

  var crossings = List<Crossing>()
  for at, entry in entries {
    invariant are_crossings(shape, lots, crossings, node_at(shape, entries, at))
    invariant cost_of_crossings(shape, crossings) == cost_of_entries(shape, entries[..at])

    spec before = crossings
    if entry.within != 0 { add_crossings(edit crossings, shape, entry) }
    proof stretch_is_added(shape, lots, entries, at, before, crossings)
  }

  proof profile_has_whole_cost(shape, lots, entries)
  crossings
}

// Adds a crossing for each branch of an entry's stretch. add_loads in loads.stet has a copy of this
// climb, and says why.
fn add_crossings(edit crossings: List<Crossing>, shape: Shape, entry: Entry) {
  proved require is_in_range(shape, entry)
  claim is_extended(shape, old crossings, entry, entry.top, crossings)
  claim cost_of_crossings(shape, crossings)
    == cost_of_crossings(shape, old crossings) + stretch_cost(shape, entry)

  var node = entry.node
  for climbed in 0..entry.node {
    invariant entry.top <= node <= entry.node - climbed and shape.is_under(entry.node, node)
    invariant is_extended(shape, old crossings, entry, node, crossings)
    invariant cost_of_crossings(shape, crossings)
      == cost_of_crossings(shape, old crossings) + stretch_cost(shape, Entry { ..entry, top: node })

    if node == entry.top { break }
    crossings.push(Crossing { node, within: entry.within })
    node = shape.nodes[node].parent
  }
}

// Returns one term of a total cost that's known to fit.
pub fn branch_cost(shape: Shape, crossing: Crossing) -> i128 {
  proved require has_cost(shape, crossing)

  crossing.within.abs() * shape.nodes[crossing.node].length
}

// The claims are written in terms of these definitions, which are never compiled.

// Whether the crossings are right, and have each branch after `low` that costs anything just once.
pub spec fn are_crossings(shape: Shape, lots: [Lot], crossings: [Crossing], low: Int) -> Bool {
  (every each in crossings {
    each.node > low and is_on(shape, each) and each.within == surplus(shape, lots, each.node)
  })
    and crossings.all_distinct(each => each.node)
    and every node in 0..shape.nodes.size {
      node <= low
        or crossing_cost(shape, node, surplus(shape, lots, node)) == 0
        or any each in crossings { each.node == node }
    }
}

pub spec fn cost_of_crossings(shape: Shape, crossings: [Crossing]) -> Int {
  crossings.sum(each => crossing_cost(shape, each.node, each.within))
}

// Whether a crossing is on the tree, and its amount can be negated.
pub spec fn is_on(shape: Shape, crossing: Crossing) -> Bool {
  0 <= crossing.node < shape.nodes.size and -crossing.within < 1 << 127
}

pub spec fn has_cost(shape: Shape, crossing: Crossing) -> Bool {
  is_on(shape, crossing)
    and crossing_cost(shape, crossing.node, crossing.within) <= i128.max_value()
}
