// Adds amounts up a tree. Only the nodes at or above an amount are visited, so a small sample
// costs little however large the tree is.

import ./shape { Shape }

// An amount at a node. In the difference between two samples, it may be negative.
pub data Lot { node: Int, amount: i128 }

// What's at a node itself, and what's in its whole subtree.
pub data Entry { node: Int, own: i128, within: i128 }

// Returns an entry for each node that has a lot in its subtree, highest number first, so that
// children come before their parents.
pub fn profile_of(shape: Shape, take lots: List<Lot>) -> List<Entry> {
  lots.sort_by_int(lot => lot.node)
  totals = running_totals(lots)
  var entries = List<Entry>(), node = lots.last()?.node else -1, left = lots.size
  while node >= 0 {
    // A subtree's lots are side by side, and begin with those of its top node.
    own_end = left
    while left > 0 and lots[left - 1].node == node { left -= 1 }
    end = lots.partition_point(lot => lot.node < shape.nodes[node].end)
    entries.push(Entry {
      node,
      own: totals[own_end] - totals[left],
      within: totals[end] - totals[left],
    })

    above = if node == 0 { -1 } else { shape.nodes[node].parent }
    node = if left > 0 { max(above, lots[left - 1].node) } else { above }
  }

  entries
}

// Returns the total of the first n lots, for each n.
fn running_totals(lots: [Lot]) -> List<i128> {
  var totals: List<i128> = [0]
  for at, lot in lots { totals.push(totals[at] + lot.amount) }
  totals
}

// Returns the cost of moving each subtree's surplus over its branch, or none if that overflows.
pub fn total_cost(shape: Shape, difference: [Entry]) -> i128? {
  var total: i128 = 0
  for entry in difference {
    total =
      try total.checked_add(try entry.within.abs().checked_mul(shape.nodes[entry.node].length))
  }

  total
}

// Returns one term of a total cost that's known to fit.
pub fn branch_cost(shape: Shape, entry: Entry) -> i128 {
  entry.within.abs() * shape.nodes[entry.node].length
}
