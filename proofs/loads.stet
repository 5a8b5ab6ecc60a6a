part of loads

spec fn overlap(spread: Spread, factor: Int, items: [Load], other_factor: Int) -> Int {
  items.sum(load => min(spread.loads.on(load.node) * factor, load.cost * other_factor))
}

proof fn gaps_by_overlap(spread: Spread, factor: Int, other: Loads, other_factor: Int) {
  require other.fits(spread.costs.size), factor >= 0, other_factor >= 0
  claim range_list(0, spread.costs.size)
      .sum(node => gap(spread.loads.on(node) * factor, other.on(node) * other_factor))
    == spread.loads.total * factor
      + other.total * other_factor
      - 2 * overlap(spread, factor, other.items, other_factor)

  nodes = range_list(0, spread.costs.size)
  overlap_by_node(spread, factor, other, other_factor, other.items.size)
  sum_scaled(nodes, factor, node => spread.loads.on(node), node => spread.loads.on(node) * factor)
  sum_scaled(nodes, other_factor, node => other.on(node), node => other.on(node) * other_factor)
}

// The branches that the other sample doesn't use add nothing to the overlap.
proof fn overlap_by_node(spread: Spread, factor: Int, other: Loads, other_factor: Int, count: Int) {
  require other.fits(spread.costs.size),
    factor >= 0,
    other_factor >= 0,
    0 <= count <= other.items.size
  decreases count
  claim overlap(spread, factor, other.items[..count], other_factor)
    == range_list(0, spread.costs.size).sum(
      node => min(
        spread.loads.on(node) * factor,
        load_on(other.items[..count], node) * other_factor,
      )
    )

  if count > 0 {
    overlap_by_node(spread, factor, other, other_factor, count - 1)
    sum_differs_at(
      range_list(0, spread.costs.size),
      other.items[count - 1].node,
      node => min(
        spread.loads.on(node) * factor,
        load_on(other.items[..count], node) * other_factor,
      ),
      node => min(
        spread.loads.on(node) * factor,
        load_on(other.items[..count - 1], node) * other_factor,
      ),
    )
  }
}

// Gaps are never negative, so twice the overlap is within the two samples' loads.
proof fn overlap_fits(spread: Spread, factor: Int, other: Loads, other_factor: Int, count: Int) {
  require other.fits(spread.costs.size),
    factor >= 0,
    other_factor >= 0,
    0 <= count <= other.items.size
  claim 0
    <= 2 * overlap(spread, factor, other.items[..count], other_factor)
    <= spread.loads.total * factor + other.total * other_factor

  gaps_by_overlap(spread, factor, other, other_factor)
  prove range_list(0, spread.costs.size)
      .sum(node => gap(spread.loads.on(node) * factor, other.on(node) * other_factor))
    >= 0
  prove every load in other.items {
    min(spread.loads.on(load.node) * factor, load.cost * other_factor) >= 0
  }
}
