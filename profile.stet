// Adds amounts up a tree. Only the nodes at or above an amount are visited, so a small sample
// costs little however large the tree is.

must not panic

import ./shape { Shape }

part proofs/profile

// An amount at a node. In the difference between two samples, it may be negative.
pub data Lot { node: Int, amount: i128 }

// What's at a node itself, and what's in its whole subtree.
pub data Entry { node: Int, own: i128, within: i128 }

// Returns an entry for each node that has a lot in its subtree, highest number first, so that
// children come before their parents.
pub fn profile_of(shape: Shape, take lots: List<Lot>) -> List<Entry> {
  proved require are_on(shape, lots) and can_be_added(lots)
  claim is_profile(shape, old lots, result)

  spec given = lots
  lots.sort_by_int(lot => lot.node)
  totals = running_totals(lots)
  var entries = List<Entry>(), node = lots.last()?.node else -1, left = lots.size
  for visited in 0..shape.nodes.size {
    // The entries so far are right, and no lot or parent lies between the last one and `node`.
    invariant is_climbing(shape, given, lots, entries, node, left)
    invariant node < shape.nodes.size - visited

    if node < 0 { break }

    // A subtree's lots are side by side, and begin with those of its top node.
    own_end = left
    left = start_of_run(lots, node, own_end)
    end = end_of_run(lots, shape.nodes[node].end)
    proof runs_are_the_entry(shape, given, lots, node, left, own_end, end)
    entry = Entry { node, own: totals[own_end] - totals[left], within: totals[end] - totals[left] }

    above = if node == 0 { -1 } else { shape.nodes[node].parent }
    next = if left > 0 { max(above, lots[left - 1].node) } else { above }
    proof climb_goes_on(shape, given, lots, entries, entry, own_end, next, left)
    entries.push(entry)
    node = next
  }

  entries
}

// Returns where a node's lots begin, given where they end.
fn start_of_run(lots: [Lot], node: Int, end: Int) -> Int {
  proved require are_in_order(lots) and splits_at(lots, node + 1, end)
  claim result <= end and splits_at(lots, node, result)

  var start = end
  while start > 0 and lots[start - 1].node == node { start -= 1 }
  start
}

// Returns where the lots of the nodes before `limit` end.
fn end_of_run(lots: [Lot], limit: Int) -> Int {
  proved require are_in_order(lots)
  claim splits_at(lots, limit, result)

  lots.partition_point(lot => lot.node < limit)
}

// Returns the total of the first n lots, for each n.
fn running_totals(lots: [Lot]) -> List<i128> {
  proved require can_be_added(lots)
  claim result.size == lots.size + 1
  claim every n, total in result { total == lots[..n].sum(lot => lot.amount) }

  var totals: List<i128> = [0]
  for at, lot in lots {
    proof start_is_within_bulk(lots, at + 1)
    totals.push(totals[at] + lot.amount)
  }

  totals
}

// Returns the cost of moving each subtree's surplus over its branch, or none if that overflows.
pub fn total_cost(shape: Shape, difference: [Entry]) -> i128? {
  proved require every entry in difference { is_in_range(shape, entry) }
  claim (result is none) == (cost_of_entries(shape, difference) > i128.max_value())
  claim if result is some(cost) { cost == cost_of_entries(shape, difference) }

  var total: i128 = 0
  for at, entry in difference {
    invariant total == cost_of_entries(shape, difference[..at])

    proof entries_cost_grows(shape, difference, at)
    total =
      try total.checked_add(try entry.within.abs().checked_mul(shape.nodes[entry.node].length))
  }

  total
}

// Returns one term of a total cost that's known to fit.
pub fn branch_cost(shape: Shape, entry: Entry) -> i128 {
  proved require has_cost(shape, entry)

  entry.within.abs() * shape.nodes[entry.node].length
}

// The claims are written in terms of these definitions, which are never compiled.

pub spec fn are_on(shape: Shape, lots: [Lot]) -> Bool {
  every lot in lots { 0 <= lot.node < shape.nodes.size }
}

// The size of all the amounts together, which no sum of some of them can exceed.
pub spec fn bulk(lots: [Lot]) -> Int { lots.sum(lot => max(lot.amount, -lot.amount)) }

pub spec fn can_be_added(lots: [Lot]) -> Bool { bulk(lots) < 1 << 127 }

// The amount at a node itself.
pub spec fn held(lots: [Lot], node: Int) -> Int {
  lots.sum(lot => if lot.node == node { lot.amount } else { 0 })
}

// The amount in a subtree.
pub spec fn surplus(shape: Shape, lots: [Lot], top: Int) -> Int {
  lots.sum(lot => if shape.is_under(lot.node, top) { lot.amount } else { 0 })
}

// The cost of moving an amount over a branch, in either direction.
pub spec fn crossing_cost(shape: Shape, branch: Int, amount: Int) -> Int {
  claim result >= 0

  shape.length(branch) * max(amount, -amount)
}

// The definition of the distance, for the lots of one sample less those of another.
pub spec fn cost_of(shape: Shape, lots: [Lot]) -> Int {
  range_list(0, shape.nodes.size).sum(top => crossing_cost(shape, top, surplus(shape, lots, top)))
}

pub spec fn cost_of_entries(shape: Shape, entries: [Entry]) -> Int {
  entries.sum(entry => crossing_cost(shape, entry.node, entry.within))
}

pub spec fn is_profile(shape: Shape, lots: [Lot], entries: [Entry]) -> Bool {
  are_on(shape, lots)
    and (every entry in entries { is_entry(shape, lots, entry) })
    and every at in 0..=entries.size {
      is_step(shape, lots, node_at(shape, entries, at - 1), node_at(shape, entries, at))
    }
}

pub spec fn is_entry(shape: Shape, lots: [Lot], entry: Entry) -> Bool {
  is_in_range(shape, entry)
    and entry.own == held(lots, entry.node)
    and entry.within == surplus(shape, lots, entry.node)
}

// Whether an entry is on the tree, and its amounts can be negated.
pub spec fn is_in_range(shape: Shape, entry: Entry) -> Bool {
  0 <= entry.node < shape.nodes.size and -entry.own < 1 << 127 and -entry.within < 1 << 127
}

pub spec fn has_cost(shape: Shape, entry: Entry) -> Bool {
  is_in_range(shape, entry) and crossing_cost(shape, entry.node, entry.within) <= i128.max_value()
}

// Whether `next` may follow `node` in a profile, since no lot and no parent is skipped.
pub spec fn is_step(shape: Shape, lots: [Lot], node: Int, next: Int) -> Bool {
  next < node
    and (if 0 < node < shape.nodes.size { shape.nodes[node].parent <= next })
    and every lot in lots { not next < lot.node < node }
}

// An entry's node. Before the first entry it's above every node, and after the last it's below.
pub spec fn node_at(shape: Shape, entries: [Entry], at: Int) -> Int {
  if at < 0 { shape.nodes.size } else if at < entries.size { entries[at].node } else { -1 }
}
