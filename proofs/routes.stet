// What any list of moves costs, and why none is cheaper than the distance.

part of moves

// Like a move, but with no limit on its amount, so that a plan can be counted in units as fine as
// it needs.
pub spec data Flow { from: Int, to: Int, amount: Int }

// Whether the flows clear the lots, when those are multiplied by `scale`.
pub spec fn flows_clear(shape: Shape, lots: [Lot], scale: Int, flows: [Flow]) -> Bool {
  (every flow in flows {
    flow.amount >= 0 and 0 <= flow.from < shape.nodes.size and 0 <= flow.to < shape.nodes.size
  }) and every node in 0..shape.nodes.size { net_flow(flows, node) == held(lots, node) * scale }
}

pub spec fn net_flow(flows: [Flow], node: Int) -> Int {
  flows.sum(
    flow => (if flow.from == node { flow.amount } else { 0 })
      - (if flow.to == node { flow.amount } else { 0 })
  )
}

pub spec fn cost_of_flows(shape: Shape, flows: [Flow]) -> Int {
  flows.sum(flow => flow.amount * route_length(shape, flow.from, flow.to))
}

pub spec fn flows_one_way(shape: Shape, flows: [Flow]) -> Bool {
  every a in flows, b in flows, branch in 0..shape.nodes.size {
    not (goes_up(shape, a.from, a.to, branch) and goes_up(shape, b.to, b.from, branch))
  }
}

// One-way moves that clear the lots cost exactly the distance.
pub proof fn one_way_costs_the_distance(shape: Shape, lots: [Lot], moves: [Move]) {
  require are_on(shape, lots), clears(shape, lots, moves), is_one_way(shape, moves)
  claim cost_of_moves(shape, moves) == cost_of(shape, lots)

  flows = moves.map(move => Flow { from: move.from, to: move.to, amount: move.amount })
  one_way_is_cheapest(shape, lots, 1, flows)
}

// No flows that clear the lots cost less than the distance, and one-way flows cost exactly that.
pub proof fn one_way_is_cheapest(shape: Shape, lots: [Lot], scale: Int, flows: [Flow]) {
  require are_on(shape, lots), scale > 0, flows_clear(shape, lots, scale, flows)
  claim cost_of_flows(shape, flows) >= cost_of(shape, lots) * scale
  claim if flows_one_way(shape, flows) {
    cost_of_flows(shape, flows) == cost_of(shape, lots) * scale
  }

  branches = range_list(0, shape.nodes.size)

  sum_by_rows_or_columns(
    flows,
    branches,
    (flow, branch) => flow.amount * length_on(shape, flow.from, flow.to, branch),
    flow => flow.amount * route_length(shape, flow.from, flow.to),
    branch => spent_on(shape, flows, branch),
  )

  sum_scaled(
    branches,
    scale,
    branch => crossing_cost(shape, branch, surplus(shape, lots, branch)),
    branch => least_on(shape, lots, scale, branch),
  )

  prove every branch in 0..shape.nodes.size {
    spent_on(shape, flows, branch) >= least_on(shape, lots, scale, branch)
      and if flows_one_way(shape, flows) {
        spent_on(shape, flows, branch) == least_on(shape, lots, scale, branch)
      }
  } by {
    spent_on_branch(shape, lots, scale, flows, branch)
  }
}

spec fn least_on(shape: Shape, lots: [Lot], scale: Int, branch: Int) -> Int {
  crossing_cost(shape, branch, surplus(shape, lots, branch)) * scale
}

spec fn spent_on(shape: Shape, flows: [Flow], branch: Int) -> Int {
  flows.sum(flow => flow.amount * length_on(shape, flow.from, flow.to, branch))
}

spec fn sent_up(shape: Shape, flows: [Flow], branch: Int) -> Int {
  flows.sum(flow => if goes_up(shape, flow.from, flow.to, branch) { flow.amount } else { 0 })
}

spec fn sent_down(shape: Shape, flows: [Flow], branch: Int) -> Int {
  flows.sum(flow => if goes_up(shape, flow.to, flow.from, branch) { flow.amount } else { 0 })
}

// A subtree's surplus has to leave by its branch, and anything that comes in has to leave again.
proof fn spent_on_branch(shape: Shape, lots: [Lot], scale: Int, flows: [Flow], branch: Int) {
  require are_on(shape, lots), scale > 0, flows_clear(shape, lots, scale, flows)
  require 0 <= branch < shape.nodes.size
  claim spent_on(shape, flows, branch) >= least_on(shape, lots, scale, branch)
  claim if flows_one_way(shape, flows) {
    spent_on(shape, flows, branch) == least_on(shape, lots, scale, branch)
  }

  up = sent_up(shape, flows, branch)
  down = sent_down(shape, flows, branch)
  end = min(shape.nodes[branch].end, shape.nodes.size)
  range_balances(shape, lots, scale, flows, branch, end)
  prove held_in(lots, branch, end) == surplus(shape, lots, branch)
  prove net_flow_in(flows, branch, end) == up - down
  prove up >= 0 and down >= 0
  spent_by_amount(shape, flows, branch)
  prove if flows_one_way(shape, flows) { up == 0 or down == 0 }
  prove least_on(shape, lots, scale, branch) == shape.length(branch) * max(up - down, down - up)
}

proof fn spent_by_amount(shape: Shape, flows: [Flow], branch: Int) {
  decreases flows.size
  claim spent_on(shape, flows, branch)
    == shape.length(branch) * (sent_up(shape, flows, branch) + sent_down(shape, flows, branch))

  if flows.size > 0 { spent_by_amount(shape, flows[..flows.size - 1], branch) }
}

proof fn range_balances(shape: Shape, lots: [Lot], scale: Int, flows: [Flow], low: Int, high: Int) {
  require flows_clear(shape, lots, scale, flows), 0 <= low <= high <= shape.nodes.size
  decreases high
  claim held_in(lots, low, high) * scale == net_flow_in(flows, low, high)

  if low < high {
    range_balances(shape, lots, scale, flows, low, high - 1)
    prove held_in(lots, low, high) == held_in(lots, low, high - 1) + held(lots, high - 1)
  } else {
    prove held_in(lots, low, high) == 0 and net_flow_in(flows, low, high) == 0
  }
}

spec fn held_in(lots: [Lot], low: Int, high: Int) -> Int {
  lots.sum(lot => if low <= lot.node < high { lot.amount } else { 0 })
}

spec fn net_flow_in(flows: [Flow], low: Int, high: Int) -> Int {
  flows.sum(
    flow => (if low <= flow.from < high { flow.amount } else { 0 })
      - (if low <= flow.to < high { flow.amount } else { 0 })
  )
}

pub proof fn no_move_costs_more_than_all(shape: Shape, moves: [Move]) {
  require every move in moves { move.amount > 0 }
  claim every move in moves {
    0 <= move.amount * route_length(shape, move.from, move.to) <= cost_of_moves(shape, moves)
  }

  prove every move in moves { route_length(shape, move.from, move.to) >= 0 }
}

// A route that turns at `top` is as long as the two climbs to it.
pub proof fn length_by_depths(shape: Shape, from: Int, to: Int, top: Int) {
  require 0 <= from < shape.nodes.size,
    0 <= to < shape.nodes.size,
    shape.is_under(from, top),
    shape.is_under(to, top)
  require every branch in top + 1..shape.nodes.size {
    not (shape.is_under(from, branch) and shape.is_under(to, branch))
  }

  claim route_length(shape, from, to)
    == shape.nodes[from].depth + shape.nodes[to].depth - 2 * shape.nodes[top].depth

  depth_is_climb(shape, from)
  depth_is_climb(shape, to)
  depth_is_climb(shape, top)
  prove every branch in 0..shape.nodes.size {
    length_on(shape, from, to, branch)
      == climb_on(shape, from, branch)
        + climb_on(shape, to, branch)
        - 2 * climb_on(shape, top, branch)
  }
}
