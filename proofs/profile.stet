part of profile

spec fn are_in_order(lots: [Lot]) -> Bool {
  every later in 0..lots.size, earlier in 0..later { lots[earlier].node <= lots[later].node }
}

// Whether the lots before a position are just those of the nodes before `limit`.
spec fn splits_at(lots: [Lot], limit: Int, position: Int) -> Bool {
  0 <= position <= lots.size and every at, lot in lots { (lot.node < limit) == (at < position) }
}

// Whether the entries are right so far, `node` comes next, and `left` lots have yet to be reached.
spec fn is_climbing(
  shape: Shape,
  given: [Lot],
  lots: [Lot],
  entries: [Entry],
  node: Int,
  left: Int,
) -> Bool {
  -1 <= node < shape.nodes.size
    and splits_at(lots, node + 1, left)
    and is_step(shape, given, node_at(shape, entries, entries.size - 1), node)
    and (every entry in entries { is_entry(shape, given, entry) })
    and (every at, entry in entries {
      is_stretch(shape, entry, if at + 1 < entries.size { entries[at + 1].node } else { node })
    })
    and every at in 0..entries.size {
      is_step(shape, given, node_at(shape, entries, at - 1), entries[at].node)
    }
}

// A right entry and a right step keep the climb going.
proof fn climb_goes_on(
  shape: Shape,
  given: [Lot],
  lots: [Lot],
  entries: [Entry],
  entry: Entry,
  own_end: Int,
  next: Int,
  left: Int,
) {
  require are_on(shape, given), is_permutation(lots, given), are_in_order(lots)
  require is_climbing(shape, given, lots, entries, entry.node, own_end)
  require is_entry(shape, given, entry), splits_at(lots, entry.node, left)
  require next >= -1, splits_at(lots, next + 1, left)
  require is_stretch(shape, entry, next), is_step(shape, given, entry.node, next)
  claim is_climbing(shape, given, lots, entries + [entry], next, left)
}

// A subtree that lies between the lots on either side of a run has no lots but those of the run.
proof fn stretch_meets_no_lot(
  shape: Shape,
  given: [Lot],
  lots: [Lot],
  entry: Entry,
  left: Int,
  end: Int,
  next: Int,
) {
  spec node = entry.node

  require are_on(shape, given), is_permutation(lots, given), are_in_order(lots)
  require 0 <= node < shape.nodes.size, shape.is_under(node, entry.top)
  require splits_at(lots, node, left), splits_at(lots, shape.nodes[node].end, end)

  spec before = if left > 0 { lots[left - 1].node } else { 0 }
  spec after = if end < lots.size { lots[end].node } else { (1 << 63) - 1 }

  require node == 0
    or (entry.top < node and shape.climb_lies_between(node, entry.top, before, after))
  require next == if node == 0 { -1 } else { max(entry.top, before) }

  claim splits_at(lots, next + 1, left)
  claim is_stretch(shape, entry, next) and is_step(shape, given, node, next)

  prove every lot in lots {
    lot.node <= before or shape.is_under(lot.node, node) or lot.node >= after
  }
}

// A node's own lots are the run from `from` to `own_end`, and those of its subtree go on to `end`.
proof fn runs_are_the_entry(
  shape: Shape,
  given: [Lot],
  lots: [Lot],
  node: Int,
  from: Int,
  own_end: Int,
  end: Int,
) {
  require is_permutation(lots, given), 0 <= node < shape.nodes.size
  require from <= own_end, splits_at(lots, node, from), splits_at(lots, node + 1, own_end)
  require splits_at(lots, shape.nodes[node].end, end)

  spec before = lots[..from].sum(lot => lot.amount)
  claim held(given, node) == lots[..own_end].sum(lot => lot.amount) - before
  claim surplus(shape, given, node) == lots[..end].sum(lot => lot.amount) - before
  claim -bulk(given) <= held(given, node) <= bulk(given)
  claim -bulk(given) <= surplus(shape, given, node) <= bulk(given)

  sum_of_run(given, lots, from, own_end, node, node + 1)
  sum_of_run(given, lots, from, end, node, shape.nodes[node].end)
}

// If the lots whose nodes are in low..high are one run of a reordered list, they add up to the gap
// between two of its running totals.
proof fn sum_of_run(given: [Lot], lots: [Lot], from: Int, to: Int, low: Int, high: Int) {
  require is_permutation(lots, given), 0 <= from <= to <= lots.size
  require every at, lot in lots { (low <= lot.node < high) == (from <= at < to) }
  claim given.sum(lot => if low <= lot.node < high { lot.amount } else { 0 })
    == lots[..to].sum(lot => lot.amount) - lots[..from].sum(lot => lot.amount)

  prove every n in 0..=lots.size {
    lots[..n].sum(lot => if low <= lot.node < high { lot.amount } else { 0 })
      == lots[..max(from, min(n, to))].sum(lot => lot.amount) - lots[..from].sum(lot => lot.amount)
  }
}

proof fn entries_cost_grows(shape: Shape, entries: [Entry], at: Int) {
  require 0 <= at < entries.size
  claim 0 <= cost_of_entries(shape, entries[..at])
  claim cost_of_entries(shape, entries[..at + 1])
    == cost_of_entries(shape, entries[..at]) + stretch_cost(shape, entries[at])
  claim cost_of_entries(shape, entries[..at + 1]) <= cost_of_entries(shape, entries)
}

// From an entry down to the next, the branches of its stretch have its surplus, and the others
// none.
pub spec fn has_the_surplus(shape: Shape, lots: [Lot], entry: Entry, next: Int) -> Bool {
  -1 <= next < entry.node and every branch in 1..shape.nodes.size {
    if is_on_stretch(shape, entry.node, entry.top, branch) {
      next < branch and surplus(shape, lots, branch) == entry.within
    } else {
      not next < branch <= entry.node or surplus(shape, lots, branch) == 0
    }
  }
}

pub proof fn stretch_has_the_surplus(shape: Shape, lots: [Lot], entries: [Entry], at: Int) {
  require is_profile(shape, lots, entries), 0 <= at < entries.size

  spec entry = entries[at]
  spec next = node_at(shape, entries, at + 1)

  claim is_in_range(shape, entry) and has_the_surplus(shape, lots, entry, next)

  prove is_step(shape, lots, entry.node, next) and is_stretch(shape, entry, next)
}

// Nothing is below the nodes that come after the first entry.
pub proof fn nothing_comes_first(shape: Shape, lots: [Lot], entries: [Entry]) {
  require is_profile(shape, lots, entries)
  claim every node in node_at(shape, entries, 0) + 1..shape.nodes.size {
    surplus(shape, lots, node) == 0
  }
}

// So a sum over a profile's entries is the same as one over the whole tree.
pub proof fn profile_has_whole_cost(shape: Shape, lots: [Lot], entries: [Entry]) {
  require is_profile(shape, lots, entries)
  claim cost_of_entries(shape, entries) == cost_of(shape, lots)

  cost_from(shape, lots, entries, entries.size)
}

spec fn cost_if_after(shape: Shape, lots: [Lot], low: Int, branch: Int) -> Int {
  if branch > low { crossing_cost(shape, branch, surplus(shape, lots, branch)) } else { 0 }
}

spec fn cost_after(shape: Shape, lots: [Lot], low: Int) -> Int {
  range_list(0, shape.nodes.size).sum(branch => cost_if_after(shape, lots, low, branch))
}

// The first `count` entries have the cost of the branches after the next one.
proof fn cost_from(shape: Shape, lots: [Lot], entries: [Entry], count: Int) {
  require is_profile(shape, lots, entries), 0 <= count <= entries.size
  decreases count
  claim cost_of_entries(shape, entries[..count])
    == cost_after(shape, lots, node_at(shape, entries, count))

  if count == 0 {
    nothing_comes_first(shape, lots, entries)
  } else {
    cost_from(shape, lots, entries, count - 1)
    stretch_adds_its_cost(shape, lots, entries, count - 1)
  }
}

proof fn stretch_adds_its_cost(shape: Shape, lots: [Lot], entries: [Entry], at: Int) {
  require is_profile(shape, lots, entries), 0 <= at < entries.size

  spec entry = entries[at]
  spec next = node_at(shape, entries, at + 1)

  claim cost_after(shape, lots, next)
    == cost_after(shape, lots, entry.node) + stretch_cost(shape, entry)

  stretch_has_the_surplus(shape, lots, entries, at)
  depth_is_climb(shape, entry.node)
  depth_is_climb(shape, entry.top)
  sum_scaled(
    range_list(0, shape.nodes.size),
    max(entry.within, -entry.within),
    branch => climb_on(shape, entry.node, branch) - climb_on(shape, entry.top, branch),
    branch => cost_if_after(shape, lots, next, branch)
      - cost_if_after(shape, lots, entry.node, branch),
  )
}

proof fn start_is_within_bulk(lots: [Lot], count: Int) {
  require 0 <= count <= lots.size
  claim -bulk(lots) <= lots[..count].sum(lot => lot.amount) <= bulk(lots)
}
