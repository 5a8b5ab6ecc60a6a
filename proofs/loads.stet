part of loads

// Whether the items are the loads on the branches after `low`, with at most one on each.
spec fn are_loads(shape: Shape, lots: [Lot], items: [Load], low: Int) -> Bool {
  (every at, load in items {
    0 <= load.node < shape.nodes.size and load.cost >= 0 and load_on(items[..at], load.node) == 0
  })
    and every node in 0..shape.nodes.size {
      load_on(items, node)
        == if node > low { crossing_cost(shape, node, surplus(shape, lots, node)) } else { 0 }
    }
}

proof fn term_is_within_sum(size: Int, at: Int, term: fn(Int) -> Int) {
  require 0 <= at < size, every each in 0..size { term(each) >= 0 }
  decreases size
  claim term(at) <= range_list(0, size).sum(term)

  if at < size - 1 { term_is_within_sum(size - 1, at, term) }
}

proof fn no_branch_costs_more_than_all(shape: Shape, lots: [Lot], node: Int) {
  require 0 <= node < shape.nodes.size
  claim crossing_cost(shape, node, surplus(shape, lots, node)) <= cost_of(shape, lots)

  term_is_within_sum(
    shape.nodes.size,
    node,
    top => crossing_cost(shape, top, surplus(shape, lots, top)),
  )
}

// A stretch whose branches all come after `next` has no more of them than there are such numbers.
proof fn stretch_fits(shape: Shape, node: Int, top: Int, next: Int) {
  require 0 <= node < shape.nodes.size, shape.is_under(node, top)
  require every branch in 1..shape.nodes.size {
    if is_on_stretch(shape, node, top, branch) { next < branch }
  }

  decreases node
  claim 0 <= shape.nodes[node].level - shape.nodes[top].level <= max(node - next, 0)

  if node != top { stretch_fits(shape, shape.nodes[node].parent, top, next) }
}

// No load is more than its sample's total.
proof fn is_within_total(loads: Loads, size: Int, node: Int) {
  require loads.fits(size), 0 <= node < size
  claim 0 <= loads.on(node) <= loads.total

  term_is_within_sum(size, node, each => loads.on(each))
}

proof fn products_fit(spread: Spread, factor: Int, other: Loads, other_factor: Int, at: Int) {
  require other.fits(spread.costs.size), factor >= 0, other_factor >= 0, 0 <= at < other.items.size

  spec load = other.items[at]
  claim 0 <= spread.costs[load.node] * factor <= spread.loads.total * factor
  claim 0 <= load.cost * other_factor <= other.total * other_factor

  is_within_total(other, spread.costs.size, load.node)
}

spec fn overlap(spread: Spread, factor: Int, items: [Load], other_factor: Int) -> Int {
  items.sum(load => min(spread.loads.on(load.node) * factor, load.cost * other_factor))
}

proof fn gaps_by_overlap(spread: Spread, factor: Int, other: Loads, other_factor: Int) {
  require other.fits(spread.costs.size), factor >= 0, other_factor >= 0
  claim range_list(0, spread.costs.size)
      .sum(node => gap(spread.loads.on(node) * factor, other.on(node) * other_factor))
    == spread.loads.total * factor
      + other.total * other_factor
      - 2 * overlap(spread, factor, other.items, other_factor)

  nodes = range_list(0, spread.costs.size)
  overlap_by_node(spread, factor, other, other_factor, other.items.size)
  sum_scaled(nodes, factor, node => spread.loads.on(node), node => spread.loads.on(node) * factor)
  sum_scaled(nodes, other_factor, node => other.on(node), node => other.on(node) * other_factor)
}

// The branches that the other sample doesn't use add nothing to the overlap.
proof fn overlap_by_node(spread: Spread, factor: Int, other: Loads, other_factor: Int, count: Int) {
  require other.fits(spread.costs.size),
    factor >= 0,
    other_factor >= 0,
    0 <= count <= other.items.size
  decreases count
  claim overlap(spread, factor, other.items[..count], other_factor)
    == range_list(0, spread.costs.size).sum(
      node => min(
        spread.loads.on(node) * factor,
        load_on(other.items[..count], node) * other_factor,
      )
    )

  if count > 0 {
    overlap_by_node(spread, factor, other, other_factor, count - 1)
    sum_differs_at(
      range_list(0, spread.costs.size),
      other.items[count - 1].node,
      node => min(
        spread.loads.on(node) * factor,
        load_on(other.items[..count], node) * other_factor,
      ),
      node => min(
        spread.loads.on(node) * factor,
        load_on(other.items[..count - 1], node) * other_factor,
      ),
    )
  }
}

// Gaps are never negative, so twice the overlap is within the two samples' loads.
proof fn overlap_fits(spread: Spread, factor: Int, other: Loads, other_factor: Int, count: Int) {
  require other.fits(spread.costs.size),
    factor >= 0,
    other_factor >= 0,
    0 <= count <= other.items.size
  claim 0
    <= 2 * overlap(spread, factor, other.items[..count], other_factor)
    <= spread.loads.total * factor + other.total * other_factor

  gaps_by_overlap(spread, factor, other, other_factor)
  prove range_list(0, spread.costs.size)
      .sum(node => gap(spread.loads.on(node) * factor, other.on(node) * other_factor))
    >= 0
  prove every load in other.items {
    min(spread.loads.on(load.node) * factor, load.cost * other_factor) >= 0
  }
}
