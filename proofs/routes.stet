// What any list of moves costs, and why none is cheaper than the distance.

part of moves

// No moves that clear the lots cost less than the distance, and one-way moves cost exactly that.
pub proof fn one_way_is_cheapest(shape: Shape, lots: [Lot], moves: [Move]) {
  require are_on(shape, lots), clears(shape, lots, moves)
  claim cost_of_moves(shape, moves) >= cost_of(shape, lots)
  claim if is_one_way(shape, moves) { cost_of_moves(shape, moves) == cost_of(shape, lots) }

  branches = range_list(0, shape.nodes.size)

  sum_by_rows_or_columns(
    moves,
    branches,
    (move, branch) => move.amount * length_on(shape, move.from, move.to, branch),
    move => move.amount * route_length(shape, move.from, move.to),
    branch => spent_on(shape, moves, branch),
  )

  prove every branch in 0..shape.nodes.size {
    spent_on(shape, moves, branch) >= crossing_cost(shape, branch, surplus(shape, lots, branch))
      and if is_one_way(shape, moves) {
        spent_on(shape, moves, branch) == crossing_cost(shape, branch, surplus(shape, lots, branch))
      }
  } by {
    spent_on_branch(shape, lots, moves, branch)
  }
}

spec fn spent_on(shape: Shape, moves: [Move], branch: Int) -> Int {
  moves.sum(move => move.amount * length_on(shape, move.from, move.to, branch))
}

spec fn sent_up(shape: Shape, moves: [Move], branch: Int) -> Int {
  moves.sum(move => if goes_up(shape, move.from, move.to, branch) { move.amount } else { 0 })
}

spec fn sent_down(shape: Shape, moves: [Move], branch: Int) -> Int {
  moves.sum(move => if goes_up(shape, move.to, move.from, branch) { move.amount } else { 0 })
}

// A subtree's surplus has to leave by its branch, and anything that comes in has to leave again.
proof fn spent_on_branch(shape: Shape, lots: [Lot], moves: [Move], branch: Int) {
  require are_on(shape, lots), clears(shape, lots, moves), 0 <= branch < shape.nodes.size
  claim spent_on(shape, moves, branch) >= crossing_cost(shape, branch, surplus(shape, lots, branch))
  claim if is_one_way(shape, moves) {
    spent_on(shape, moves, branch) == crossing_cost(shape, branch, surplus(shape, lots, branch))
  }

  up = sent_up(shape, moves, branch)
  down = sent_down(shape, moves, branch)
  range_balances(shape, lots, moves, branch, min(shape.nodes[branch].end, shape.nodes.size))
  prove up - down == surplus(shape, lots, branch)
  prove up >= 0 and down >= 0
  spent_by_amount(shape, moves, branch)
  prove if is_one_way(shape, moves) { up == 0 or down == 0 }
}

proof fn spent_by_amount(shape: Shape, moves: [Move], branch: Int) {
  decreases moves.size
  claim spent_on(shape, moves, branch)
    == shape.length(branch) * (sent_up(shape, moves, branch) + sent_down(shape, moves, branch))

  if moves.size > 0 { spent_by_amount(shape, moves[..moves.size - 1], branch) }
}

proof fn range_balances(shape: Shape, lots: [Lot], moves: [Move], low: Int, high: Int) {
  require clears(shape, lots, moves), 0 <= low <= high <= shape.nodes.size
  decreases high
  claim lots.sum(lot => if low <= lot.node < high { lot.amount } else { 0 }) == moves.sum(
    move => (if low <= move.from < high { move.amount } else { 0 })
      - (if low <= move.to < high { move.amount } else { 0 })
  )

  if low < high {
    range_balances(shape, lots, moves, low, high - 1)
    prove net_sent(moves, high - 1) == held(lots, high - 1)
  }
}

// A route that turns at `top` is as long as the two climbs to it.
pub proof fn length_by_depths(shape: Shape, from: Int, to: Int, top: Int) {
  require 0 <= from < shape.nodes.size,
    0 <= to < shape.nodes.size,
    shape.is_under(from, top),
    shape.is_under(to, top)
  require every branch in top + 1..shape.nodes.size {
    not (shape.is_under(from, branch) and shape.is_under(to, branch))
  }

  claim route_length(shape, from, to)
    == shape.nodes[from].depth + shape.nodes[to].depth - 2 * shape.nodes[top].depth

  depth_is_climb(shape, from)
  depth_is_climb(shape, to)
  depth_is_climb(shape, top)
  prove every branch in 0..shape.nodes.size {
    length_on(shape, from, to, branch)
      == climb_on(shape, from, branch)
        + climb_on(shape, to, branch)
        - 2 * climb_on(shape, top, branch)
  }
}

spec fn climb_on(shape: Shape, node: Int, branch: Int) -> Int {
  if shape.is_under(node, branch) { shape.length(branch) } else { 0 }
}

proof fn depth_is_climb(shape: Shape, node: Int) {
  require 0 <= node < shape.nodes.size
  decreases node
  claim shape.nodes[node].depth
    == range_list(0, shape.nodes.size).sum(branch => climb_on(shape, node, branch))

  if node > 0 {
    parent = shape.nodes[node].parent
    depth_is_climb(shape, parent)
    sum_differs_at(
      range_list(0, shape.nodes.size),
      node,
      branch => climb_on(shape, node, branch),
      branch => climb_on(shape, parent, branch),
    )
  }
}
