part of crossings

// Whether the branches from an entry's node up to `top` have been added, each of them once.
spec fn is_extended(
  shape: Shape,
  before: [Crossing],
  entry: Entry,
  top: Int,
  after: [Crossing],
) -> Bool {
  after.size >= before.size
    and (every at, each in before { after[at] == each })
    and (every at in before.size..after.size {
      is_on_stretch(shape, entry.node, top, after[at].node) and after[at].within == entry.within
    })
    and (every later in before.size..after.size, earlier in before.size..later {
      after[later].node < after[earlier].node
    })
    and every branch in 0..shape.nodes.size {
      if is_on_stretch(shape, entry.node, top, branch) {
        any each in after { each.node == branch }
      }
    }
}

proof fn stretch_is_added(
  shape: Shape,
  lots: [Lot],
  entries: [Entry],
  at: Int,
  before: [Crossing],
  after: [Crossing],
) {
  require is_profile(shape, lots, entries), 0 <= at < entries.size

  spec entry = entries[at]

  require are_crossings(shape, lots, before, entry.node)
  require if entry.within == 0 {
    after == before
  } else {
    is_extended(shape, before, entry, entry.top, after)
  }

  claim are_crossings(shape, lots, after, node_at(shape, entries, at + 1))

  stretch_has_the_surplus(shape, lots, entries, at)
}

pub proof fn no_crossing_costs_more_than_all(shape: Shape, crossings: [Crossing]) {
  claim every each in crossings {
    crossing_cost(shape, each.node, each.within) <= cost_of_crossings(shape, crossings)
  }
}
