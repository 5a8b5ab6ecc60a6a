// Adds amounts up a tree. Only the nodes that have an amount, and the forks where their ways to the
// root meet, are visited. So a small sample costs little however large or deep the tree is.

must not panic

import ./shape { Shape, climb_on, depth_is_climb }

part proofs/profile

// An amount at a node. In the difference between two samples, it may be negative.
pub data Lot { node: Int, amount: i128 }

// What's at a node itself, and what's in its whole subtree. Its *stretch* is the branches from the
// node up to `top`, which all have just that below them.
pub data Entry { node: Int, top: Int, own: i128, within: i128 }

// Returns an entry for each node that has a lot, each fork above those and the root, highest number
// first, so that children come before their parents.
pub fn profile_of(shape: Shape, take lots: List<Lot>) -> List<Entry> {
  proved require are_on(shape, lots) and can_be_added(lots)
  claim is_profile(shape, old lots, result)

  spec given = lots
  lots.sort_by_int(lot => lot.node)
  totals = running_totals(lots)
  var entries = List<Entry>(), node = lots.last()?.node else -1, left = lots.size
  for visited in 0..shape.nodes.size {
    // The entries so far are right, and no lot or fork lies between the last one and `node`.
    invariant is_climbing(shape, given, lots, entries, node, left)
    invariant node < shape.nodes.size - visited

    if node < 0 { break }

    // A subtree's lots are side by side, and begin with those of its top node.
    own_end = left
    left = start_of_run(lots, node, own_end)
    end = end_of_run(lots, shape.nodes[node].end)
    proof runs_are_the_entry(shape, given, lots, node, left, own_end, end)

    // The stretch ends where it meets the lot on either side of that run.
    before = if left > 0 { lots[left - 1].node } else { 0 }
    after = if end < lots.size { lots[end].node } else { Int.max_value() }
    top = if node == 0 { 0 } else { shape.fork_above(node, before, after) }
    own = totals[own_end] - totals[left]
    entry = Entry { node, top, own, within: totals[end] - totals[left] }

    next = if node == 0 { -1 } else { max(top, before) }
    proof stretch_meets_no_lot(shape, given, lots, entry, left, end, next)
    proof climb_goes_on(shape, given, lots, entries, entry, own_end, next, left)
    entries.push(entry)
    node = next
  }

  entries
}

// Returns where a node's lots begin, given where they end.
fn start_of_run(lots: [Lot], node: Int, end: Int) -> Int {
  proved require are_in_order(lots) and splits_at(lots, node + 1, end)
  claim result <= end and splits_at(lots, node, result)

  var start = end
  while start > 0 and lots[start - 1].node == node { start -= 1 }
  start
}

// Returns where the lots of the nodes before `limit` end.
fn end_of_run(lots: [Lot], limit: Int) -> Int {
  proved require are_in_order(lots)
  claim splits_at(lots, limit, result)

  lots.partition_point(lot => lot.node < limit)
}

// Returns the total of the first n lots, for each n.
fn running_totals(lots: [Lot]) -> List<i128> {
  proved require can_be_added(lots)
  claim result.size == lots.size + 1
  claim every n, total in result { total == lots[..n].sum(lot => lot.amount) }

  var totals: List<i128> = [0]
  for at, lot in lots {
    proof start_is_within_bulk(lots, at + 1)
    totals.push(totals[at] + lot.amount)
  }

  totals
}

// Returns the cost of moving each subtree's surplus over its branch, or none if that overflows.
pub fn total_cost(shape: Shape, difference: [Entry]) -> i128? {
  proved require every entry in difference { is_in_range(shape, entry) }
  claim (result is none) == (cost_of_entries(shape, difference) > i128.max_value())
  claim if result is some(cost) { cost == cost_of_entries(shape, difference) }

  var total: i128 = 0
  for at, entry in difference {
    invariant total == cost_of_entries(shape, difference[..at])

    proof entries_cost_grows(shape, difference, at)
    length = shape.nodes[entry.node].depth - shape.nodes[entry.top].depth
    total = try total.checked_add(try entry.within.abs().checked_mul(length))
  }

  total
}

// The claims are written in terms of these definitions, which are never compiled.

pub spec fn are_on(shape: Shape, lots: [Lot]) -> Bool {
  every lot in lots { 0 <= lot.node < shape.nodes.size }
}

// The size of all the amounts together, which no sum of some of them can exceed.
pub spec fn bulk(lots: [Lot]) -> Int { lots.sum(lot => max(lot.amount, -lot.amount)) }

pub spec fn can_be_added(lots: [Lot]) -> Bool { bulk(lots) < 1 << 127 }

// The amount at a node itself.
pub spec fn held(lots: [Lot], node: Int) -> Int {
  lots.sum(lot => if lot.node == node { lot.amount } else { 0 })
}

// The amount in a subtree.
pub spec fn surplus(shape: Shape, lots: [Lot], top: Int) -> Int {
  lots.sum(lot => if shape.is_under(lot.node, top) { lot.amount } else { 0 })
}

// The cost of moving an amount over a branch, in either direction.
pub spec fn crossing_cost(shape: Shape, branch: Int, amount: Int) -> Int {
  claim result >= 0

  shape.length(branch) * max(amount, -amount)
}

// The definition of the distance, for the lots of one sample less those of another.
pub spec fn cost_of(shape: Shape, lots: [Lot]) -> Int {
  range_list(0, shape.nodes.size).sum(top => crossing_cost(shape, top, surplus(shape, lots, top)))
}

pub spec fn stretch_cost(shape: Shape, entry: Entry) -> Int {
  claim result >= 0

  if not (entry.node < shape.nodes.size and shape.is_under(entry.node, entry.top)) { return 0 }
  length = shape.nodes[entry.node].depth - shape.nodes[entry.top].depth
  length * max(entry.within, -entry.within)
}

pub spec fn cost_of_entries(shape: Shape, entries: [Entry]) -> Int {
  entries.sum(entry => stretch_cost(shape, entry))
}

pub spec fn is_profile(shape: Shape, lots: [Lot], entries: [Entry]) -> Bool {
  are_on(shape, lots)
    and (every entry in entries { is_entry(shape, lots, entry) })
    and (every at, entry in entries { is_stretch(shape, entry, node_at(shape, entries, at + 1)) })
    and every at in 0..=entries.size {
      is_step(shape, lots, node_at(shape, entries, at - 1), node_at(shape, entries, at))
    }
}

pub spec fn is_entry(shape: Shape, lots: [Lot], entry: Entry) -> Bool {
  is_in_range(shape, entry)
    and entry.own == held(lots, entry.node)
    and entry.within == surplus(shape, lots, entry.node)
}

// Whether an entry is on the tree, and its amounts can be negated.
pub spec fn is_in_range(shape: Shape, entry: Entry) -> Bool {
  0 <= entry.node < shape.nodes.size
    and shape.is_under(entry.node, entry.top)
    and -entry.own < 1 << 127
    and -entry.within < 1 << 127
}

// Whether a branch is on the way from a node up to `top`.
pub spec fn is_on_stretch(shape: Shape, node: Int, top: Int, branch: Int) -> Bool {
  top < branch and shape.is_under(node, branch)
}

// Whether an entry's stretch has just those of the branches above it that come after `next`.
pub spec fn is_stretch(shape: Shape, entry: Entry, next: Int) -> Bool {
  entry.top <= max(next, 0)
    and every branch in entry.top + 1..=next { not shape.is_under(entry.node, branch) }
}

// Whether `next` may follow `node` in a profile. It doesn't skip the root or a lot, and the nodes
// that it does skip have no lots below them but those of `node`.
pub spec fn is_step(shape: Shape, lots: [Lot], node: Int, next: Int) -> Bool {
  next < node
    and (if 0 < node < shape.nodes.size { next >= 0 })
    and (every lot in lots { not next < lot.node < node })
    and every skipped in next + 1..node, lot in lots {
      if shape.is_under(lot.node, skipped) { shape.is_under(lot.node, node) }
    }
}

// An entry's node. Before the first entry it's above every node, and after the last it's below.
pub spec fn node_at(shape: Shape, entries: [Entry], at: Int) -> Int {
  if at < 0 { shape.nodes.size } else if at < entries.size { entries[at].node } else { -1 }
}
