part of earthmover

// Whether a transfer is a move, with names for its nodes and fractions for its numbers.
spec fn Tree.is_named_move(self, transfer: Transfer, move: Move, whole: Int) -> Bool {
  @categories.node(transfer.from) == move.from
    and @categories.node(transfer.to) == move.to
    and transfer.amount.equals(move.amount, whole)
    and transfer.amount.parts_of(whole) == move.amount
    and transfer.cost.equals(move.amount * move.length, whole)
    and transfer.cost.parts_of(whole) == move.amount * move.length
}

proof fn transfers_keep_the_rules(
  tree: Tree,
  first: Sample,
  second: Sample,
  scaling: Scaling,
  lots: [Lot],
  moves: [Move],
  transfers: [Transfer],
) {
  spec shape = tree.categories.shape
  spec whole = denominator_of(first, second, scaling)

  require is_difference(tree.categories, first, second, scaling, lots)
  require clears(shape, lots, moves),
    is_one_way(shape, moves),
    every move in moves { is_direct(shape, lots, move) }
  require cost_of_moves(shape, moves) == cost_between(tree.categories, first, second, scaling)
  require transfers.size == moves.size,
    every at, move in moves { tree.is_named_move(transfers[at], move, whole) }

  claim tree.turns_into(transfers, first, second, scaling)
  claim tree.costs_the_distance(transfers, first, second, scaling)
  claim tree.is_one_way(transfers)

  transfers_add_up(tree, moves, transfers, whole)
}

// Transfers add up as the moves that they name do.
proof fn transfers_add_up(tree: Tree, moves: [Move], transfers: [Transfer], whole: Int) {
  require transfers.size == moves.size
  require every at, move in moves {
    move.from >= 0
      and move.from == tree.categories.node(transfers[at].from)
      and move.to >= 0
      and move.to == tree.categories.node(transfers[at].to)
      and transfers[at].amount.parts_of(whole) == move.amount
      and transfers[at].cost.parts_of(whole)
        == move.amount * route_length(tree.categories.shape, move.from, move.to)
  }

  decreases moves.size
  claim every node, name in tree.categories.names {
    net_sent_by(transfers, name, whole) == net_sent(moves, node)
  }

  claim transfers.sum(transfer => transfer.cost.parts_of(whole))
    == cost_of_moves(tree.categories.shape, moves)

  if moves.size > 0 {
    transfers_add_up(tree, moves[..moves.size - 1], transfers[..moves.size - 1], whole)
  }
}

internal spec fn Tree.has_loads(self, sample: Sample, loads: Loads) -> Bool {
  is_valid(@categories, sample)
    and loads.fits(@categories.names.size)
    and every node in 0..@categories.names.size {
      loads.on(node)
        == crossing_cost(@categories.shape, node, amount_under(@categories, sample, node))
    }
}

// The gap between two samples' loads on a branch is the cost of the surplus that crosses it.
internal proof fn gaps_are_the_distance(
  tree: Tree,
  first: Sample,
  first_loads: Loads,
  second: Sample,
  second_loads: Loads,
  scaling: Scaling,
) {
  require tree.has_loads(first, first_loads), tree.has_loads(second, second_loads)
  claim cost_between(tree.categories, first, second, scaling)
    == range_list(0, tree.categories.names.size).sum(
      node => gap(
        first_loads.on(node) * whole_of(second, scaling),
        second_loads.on(node) * whole_of(first, scaling),
      )
    )

  never_negative(tree.categories, first)
  never_negative(tree.categories, second)
  prove every node in 0..tree.categories.names.size {
    crossing_cost(
      tree.categories.shape,
      node,
      gap_under(tree.categories, first, second, scaling, node),
    )
      == gap(
        first_loads.on(node) * whole_of(second, scaling),
        second_loads.on(node) * whole_of(first, scaling),
      )
  }
}

// Contributions add up as the crossings that they name do.
proof fn contributions_add_up(
  shape: Shape,
  crossings: [Crossing],
  found: [Contribution],
  whole: Int,
) {
  require found.size == crossings.size
  require every at, crossing in crossings {
    found[at].cost.parts_of(whole) == crossing_cost(shape, crossing.node, crossing.within)
  }

  claim found.sum(each => each.cost.parts_of(whole)) == cost_of_crossings(shape, crossings)
}

// Contributions rank as the crossings that they name do.
proof fn ranked_by_name(
  tree: Tree,
  first: Sample,
  second: Sample,
  scaling: Scaling,
  limit: Size?,
  lots: [Lot],
  crossings: [Crossing],
  costly: [Crossing],
  found: [Contribution],
) {
  require is_difference(tree.categories, first, second, scaling, lots),
    are_crossings(tree.categories.shape, lots, crossings, -1),
    is_top_of(tree.categories, crossings, limit, costly)
  require found.size == costly.size,
    every at, crossing in costly { found[at].category == tree.categories.names[crossing.node] }
  claim tree.is_ranked(found, first, second, scaling)
  claim tree.has_the_costliest(found, first, second, scaling, limit)

  prove every crossing in crossings {
    tree.cost_over(tree.categories.names[crossing.node], first, second, scaling)
      == crossing_cost(tree.categories.shape, crossing.node, crossing.within)
  }

  prove every node, name in tree.categories.names {
    tree.cost_over(name, first, second, scaling) == 0
      or any crossing in crossings { crossing.node == node }
  }

  prove every crossing in costly {
    any each in found { each.category == tree.categories.names[crossing.node] }
  }
}

proof fn nothing_is_cheaper(
  tree: Tree,
  first: Sample,
  second: Sample,
  scaling: Scaling,
  lots: [Lot],
  distance: Fraction,
) {
  require is_difference(tree.categories, first, second, scaling, lots)
  require tree.accepts(first, second, scaling), tree.is_distance(distance, first, second, scaling)
  claim tree.no_plan_is_under(distance, first, second, scaling)

  prove every rival: Rival {
    if tree.is_a_plan(rival.transfers, rival.whole, first, second, scaling) {
      distance.numerator * rival.whole
        <= tree.spent_by(rival.transfers, rival.whole) * distance.denominator
    }
  } by {
    plan_costs_at_least(tree, first, second, scaling, lots, rival.transfers, rival.whole)
  }
}

proof fn is_a_cheapest_plan(
  tree: Tree,
  first: Sample,
  second: Sample,
  scaling: Scaling,
  plan: Plan,
) {
  require tree.accepts(first, second, scaling),
    tree.is_distance(plan.cost, first, second, scaling),
    tree.turns_into(plan.transfers, first, second, scaling),
    tree.costs_the_distance(plan.transfers, first, second, scaling),
    tree.no_plan_is_under(plan.cost, first, second, scaling)
  claim tree.is_cheapest(plan, first, second, scaling)

  whole = denominator_of(first, second, scaling)
  prove every transfer in plan.transfers {
    tree.categories.nodes.has(transfer.from) and tree.categories.nodes.has(transfer.to)
  } by {
    only_known_differ(tree.categories, first, second, scaling, transfer.from)

    // Both ends have a gap.
    only_known_differ(tree.categories, first, second, scaling, transfer.to)
  }

  prove every transfer in plan.transfers {
    transfer.cost.parts_of(whole)
      == transfer.amount.parts_of(whole) * tree.route(transfer.from, transfer.to)
  }
}

// A plan's transfers are flows that clear the difference between the samples, so the bound on
// those applies.
proof fn plan_costs_at_least(
  tree: Tree,
  first: Sample,
  second: Sample,
  scaling: Scaling,
  lots: [Lot],
  transfers: [Transfer],
  whole: Int,
) {
  require is_difference(tree.categories, first, second, scaling, lots)
  require tree.accepts(first, second, scaling),
    tree.is_a_plan(transfers, whole, first, second, scaling)
  claim cost_between(tree.categories, first, second, scaling) * whole
    <= tree.spent_by(transfers, whole) * denominator_of(first, second, scaling)

  factor = denominator_of(first, second, scaling)
  flows = transfers.map(transfer => flow_of(tree, transfer, whole, factor))
  flows_add_up(tree, transfers, flows, whole, factor)
  one_way_is_cheapest(tree.categories.shape, lots, whole, flows)
}

spec fn flow_of(tree: Tree, transfer: Transfer, whole: Int, factor: Int) -> Flow {
  Flow {
    from: tree.categories.node(transfer.from),
    to: tree.categories.node(transfer.to),
    amount: transfer.amount.parts_of(whole) * factor,
  }
}

proof fn flows_add_up(tree: Tree, transfers: [Transfer], flows: [Flow], whole: Int, factor: Int) {
  require flows.size == transfers.size
  require every at, transfer in transfers { flows[at] == flow_of(tree, transfer, whole, factor) }
  decreases flows.size
  claim every node, name in tree.categories.names {
    net_flow(flows, node) == net_sent_by(transfers, name, whole) * factor
  }

  claim cost_of_flows(tree.categories.shape, flows) == tree.spent_by(transfers, whole) * factor

  if flows.size > 0 {
    last = flows.size - 1
    flows_add_up(tree, transfers[..last], flows[..last], whole, factor)
    prove every node, name in tree.categories.names {
      net_flow(flows, node) == net_sent_by(transfers, name, whole) * factor
    } by {
      prove (flows[last].from == node) == (transfers[last].from == name)
      prove net_flow(flows[..last], node) == net_sent_by(transfers[..last], name, whole) * factor
    }
  }
}
