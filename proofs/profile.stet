part of profile

spec fn are_in_order(lots: [Lot]) -> Bool {
  every later in 0..lots.size, earlier in 0..later { lots[earlier].node <= lots[later].node }
}

// Whether the lots before a position are just those of the nodes before `limit`.
spec fn splits_at(lots: [Lot], limit: Int, position: Int) -> Bool {
  0 <= position <= lots.size and every at, lot in lots { (lot.node < limit) == (at < position) }
}

// Whether the entries are right so far, `node` comes next, and `left` lots have yet to be reached.
spec fn is_climbing(
  shape: Shape,
  given: [Lot],
  lots: [Lot],
  entries: [Entry],
  node: Int,
  left: Int,
) -> Bool {
  -1 <= node < shape.nodes.size
    and splits_at(lots, node + 1, left)
    and is_step(shape, given, node_at(shape, entries, entries.size - 1), node)
    and (every entry in entries { is_entry(shape, given, entry) })
    and every at in 0..entries.size {
      is_step(shape, given, node_at(shape, entries, at - 1), entries[at].node)
    }
}

proof fn climb_goes_on(
  shape: Shape,
  given: [Lot],
  lots: [Lot],
  entries: [Entry],
  entry: Entry,
  own_end: Int,
  next: Int,
  left: Int,
) {
  require are_on(shape, given), is_permutation(lots, given), are_in_order(lots)
  require is_climbing(shape, given, lots, entries, entry.node, own_end)
  require is_entry(shape, given, entry), splits_at(lots, entry.node, left)

  spec above = if entry.node == 0 { -1 } else { shape.nodes[entry.node].parent }

  require next == if left > 0 { max(above, lots[left - 1].node) } else { above }

  claim next < entry.node and is_climbing(shape, given, lots, entries + [entry], next, left)
}

// A node's own lots are the run from `from` to `own_end`, and those of its subtree go on to `end`.
proof fn runs_are_the_entry(
  shape: Shape,
  given: [Lot],
  lots: [Lot],
  node: Int,
  from: Int,
  own_end: Int,
  end: Int,
) {
  require is_permutation(lots, given), 0 <= node < shape.nodes.size
  require from <= own_end, splits_at(lots, node, from), splits_at(lots, node + 1, own_end)
  require splits_at(lots, shape.nodes[node].end, end)

  spec before = lots[..from].sum(lot => lot.amount)
  claim held(given, node) == lots[..own_end].sum(lot => lot.amount) - before
  claim surplus(shape, given, node) == lots[..end].sum(lot => lot.amount) - before
  claim -bulk(given) <= held(given, node) <= bulk(given)
  claim -bulk(given) <= surplus(shape, given, node) <= bulk(given)

  sum_of_run(given, lots, from, own_end, node, node + 1)
  sum_of_run(given, lots, from, end, node, shape.nodes[node].end)
}

// If the lots whose nodes are in low..high are one run of a reordered list, they add up to the gap
// between two of its running totals.
proof fn sum_of_run(given: [Lot], lots: [Lot], from: Int, to: Int, low: Int, high: Int) {
  require is_permutation(lots, given), 0 <= from <= to <= lots.size
  require every at, lot in lots { (low <= lot.node < high) == (from <= at < to) }
  claim given.sum(lot => if low <= lot.node < high { lot.amount } else { 0 })
    == lots[..to].sum(lot => lot.amount) - lots[..from].sum(lot => lot.amount)

  prove every n in 0..=lots.size {
    lots[..n].sum(lot => if low <= lot.node < high { lot.amount } else { 0 })
      == lots[..max(from, min(n, to))].sum(lot => lot.amount) - lots[..from].sum(lot => lot.amount)
  }
}

proof fn entries_cost_grows(shape: Shape, entries: [Entry], at: Int) {
  require 0 <= at < entries.size
  claim 0 <= cost_of_entries(shape, entries[..at])
  claim cost_of_entries(shape, entries[..at + 1])
    == cost_of_entries(shape, entries[..at])
      + crossing_cost(shape, entries[at].node, entries[at].within)
  claim cost_of_entries(shape, entries[..at + 1]) <= cost_of_entries(shape, entries)
}

// A node that a profile skips has nothing at it or below it.
pub proof fn skipped_is_empty(shape: Shape, lots: [Lot], node: Int, next: Int, skipped: Int) {
  require are_on(shape, lots),
    is_step(shape, lots, node, next),
    -1 <= next < skipped < node <= shape.nodes.size
  claim surplus(shape, lots, skipped) == 0 and held(lots, skipped) == 0
}

// So a sum over a profile's entries is the same as one over the whole tree.
pub proof fn profile_has_whole_cost(shape: Shape, lots: [Lot], entries: [Entry]) {
  require is_profile(shape, lots, entries)
  claim cost_of_entries(shape, entries) == cost_of(shape, lots)

  cost_from(shape, lots, entries, entries.size, 0)
}

// The first `count` entries have the cost of the branches from `low` up.
proof fn cost_from(shape: Shape, lots: [Lot], entries: [Entry], count: Int, low: Int) {
  require is_profile(shape, lots, entries), 0 <= count <= entries.size
  require node_at(shape, entries, count) < low <= node_at(shape, entries, count - 1)
  decreases shape.nodes.size - low
  claim cost_of_entries(shape, entries[..count]) == range_list(low, shape.nodes.size)
    .sum(top => crossing_cost(shape, top, surplus(shape, lots, top)))

  if low < node_at(shape, entries, count - 1) {
    skipped_is_empty(
      shape,
      lots,
      node_at(shape, entries, count - 1),
      node_at(shape, entries, count),
      low,
    )
    cost_from(shape, lots, entries, count, low + 1)
  } else if count > 0 {
    cost_from(shape, lots, entries, count - 1, low + 1)
  }
}

// A profile has just one entry for each node that has a surplus.
pub proof fn profile_covers(shape: Shape, lots: [Lot], entries: [Entry]) {
  require is_profile(shape, lots, entries)
  claim entries.all_distinct(entry => entry.node)
  claim every node in 0..shape.nodes.size {
    surplus(shape, lots, node) == 0 or any entry in entries { entry.node == node }
  }

  covers_from(shape, lots, entries, entries.size)
}

proof fn covers_from(shape: Shape, lots: [Lot], entries: [Entry], count: Int) {
  require is_profile(shape, lots, entries), 0 <= count <= entries.size
  decreases count
  claim every later in 0..=count, earlier in 0..later {
    node_at(shape, entries, later) < entries[earlier].node
  }

  claim every node in node_at(shape, entries, count) + 1..shape.nodes.size {
    surplus(shape, lots, node) == 0 or any entry in entries { entry.node == node }
  }

  if count > 0 { covers_from(shape, lots, entries, count - 1) }
}

proof fn start_is_within_bulk(lots: [Lot], count: Int) {
  require 0 <= count <= lots.size
  claim -bulk(lots) <= lots[..count].sum(lot => lot.amount) <= bulk(lots)
}

pub proof fn no_entry_costs_more_than_all(shape: Shape, entries: [Entry]) {
  claim every entry in entries {
    crossing_cost(shape, entry.node, entry.within) <= cost_of_entries(shape, entries)
  }
}
