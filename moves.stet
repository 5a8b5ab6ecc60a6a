// Finds moves that clear every surplus and shortfall, at the least cost.
//
// Going up from the leaves, it matches surpluses with shortfalls inside each subtree. What's left
// in a subtree is then all of one kind, so its branch is only ever crossed in one direction.

must not panic

import ./profile {
  Entry, Lot, are_on, cost_of, crossing_cost, held, is_entry, is_profile, is_step, node_at, surplus,
}
import ./shape { Shape, climb_on, depth_is_climb }

part proofs/matching, proofs/routes

// `length` is that of the route from one node to the other.
pub data Move { from: Int, to: Int, amount: i128, length: i128 }

// `surpluses` and `shortfalls` are stacks of what hasn't been matched yet. Nodes arrive highest
// number first, so the lots of the subtree that's being settled are on top.
type Matching {
  lots: ProofOnly<List<Lot>>,
  surpluses: List<Lot> = [],
  shortfalls: List<Lot> = [],
  moves: List<Move> = [],
}

pub fn cheapest_moves(shape: Shape, difference: [Entry], lots: ProofOnly<List<Lot>>) -> List<Move> {
  proved require is_profile(shape, lots, difference) and surplus(shape, lots, 0) == 0
  claim clears(shape, lots, result) and is_one_way(shape, result)
  claim every move in result { is_direct(shape, lots, move) }

  var matching = Matching { lots }
  for at, entry in difference {
    // Nothing has been lost on the way.
    invariant matching.is_sound(shape, node_at(shape, difference, at - 1))

    // Every subtree that has been visited is settled.
    invariant matching.is_settled(shape, node_at(shape, difference, at - 1))

    matching.add(entry, proof_only(shape), proof_only(node_at(shape, difference, at - 1)))
    matching.settle(shape, entry.node)
  }

  proof nothing_is_left(shape, matching, node_at(shape, difference, difference.size - 1))
  matching.moves
}

fn Matching.add(edit self, entry: Entry, shape: ProofOnly<Shape>, previous: ProofOnly<Int>) {
  proved require @is_sound(shape, previous) and @is_settled(shape, previous)
  proved require is_step(shape, @lots, previous, entry.node) and is_entry(shape, @lots, entry)
  claim @lots == old @lots and @is_sound(shape, entry.node)

  proof next_node(shape, self, previous, entry.node)
  if entry.own > 0 { @surpluses.push(Lot { node: entry.node, amount: entry.own }) }
  if entry.own < 0 {
    @shortfalls.push(Lot { node: entry.node, amount: -entry.own })
  }
}

// Matches lots in the subtree of `top` until it runs out of one kind.
fn Matching.settle(edit self, shape: Shape, top: Int) {
  proved require @is_sound(shape, top)
  claim @lots == old @lots and @is_sound(shape, top) and @is_settled(shape, top)

  // Each match uses up a lot.
  lots = @surpluses.size + @shortfalls.size
  for matches in 0..lots {
    invariant @surpluses.size + @shortfalls.size <= lots - matches

    if not (has_lot_in(shape, top, @surpluses) and has_lot_in(shape, top, @shortfalls)) { break }
    @match_once(shape, top)
  }
}

fn has_lot_in(shape: Shape, top: Int, stack: [Lot]) -> Bool {
  stack.last() is some(lot) and shape.contains(top, lot.node)
}

// The subtrees below `top` are already settled, so the route between the two lots turns at `top`.
fn Matching.match_once(edit self, shape: Shape, top: Int) {
  proved require @is_sound(shape, top)
    and is_topped_by(shape, top, @surpluses)
    and is_topped_by(shape, top, @shortfalls)
  claim @lots == old @lots and @is_sound(shape, top)
  claim @surpluses.size + @shortfalls.size < old @surpluses.size + old @shortfalls.size

  from = @surpluses[@surpluses.size - 1]
  to = @shortfalls[@shortfalls.size - 1]
  amount = min(from.amount, to.amount)
  turn = shape.nodes[top].depth
  length = (shape.nodes[from.node].depth - turn) + (shape.nodes[to.node].depth - turn)
  proof length_by_depths(shape, from.node, to.node, top)
  spec before = self
  @moves.push(Move { from: from.node, to: to.node, amount, length })
  take_from_top(edit @surpluses, amount)
  take_from_top(edit @shortfalls, amount)
  proof match_is_sound(shape, top, before, self, Move {
    from: from.node,
    to: to.node,
    amount,
    length,
  })
}

fn take_from_top(edit stack: List<Lot>, amount: i128) {
  proved require stack.last() is some(top) and 0 <= amount <= top.amount
  claim is_taken_from(old stack, amount, stack)

  last = stack.size - 1
  if stack[last].amount == amount { stack.truncate(last) } else { stack[last].amount -= amount }
}

// The claims are written in terms of these definitions, which are never compiled.

// Whether the route between two nodes goes up a branch. The opposite route goes down it.
pub spec fn goes_up(shape: Shape, from: Int, to: Int, branch: Int) -> Bool {
  shape.is_under(from, branch) and not shape.is_under(to, branch)
}

pub spec fn length_on(shape: Shape, from: Int, to: Int, branch: Int) -> Int {
  if goes_up(shape, from, to, branch) or goes_up(shape, to, from, branch) {
    shape.length(branch)
  } else {
    0
  }
}

pub spec fn route_length(shape: Shape, from: Int, to: Int) -> Int {
  range_list(0, shape.nodes.size).sum(branch => length_on(shape, from, to, branch))
}

// What a node sends, less what it receives.
pub spec fn net_sent(moves: [Move], node: Int) -> Int {
  moves.sum(
    move => (if move.from == node { move.amount } else { 0 })
      - (if move.to == node { move.amount } else { 0 })
  )
}

// Whether the moves leave no surplus and no shortfall anywhere.
pub spec fn clears(shape: Shape, lots: [Lot], moves: [Move]) -> Bool {
  (every move in moves {
    move.amount > 0 and 0 <= move.from < shape.nodes.size and 0 <= move.to < shape.nodes.size
  }) and every node in 0..shape.nodes.size { net_sent(moves, node) == held(lots, node) }
}

// Whether a move goes straight from a surplus to a shortfall, and knows the length of its route.
pub spec fn is_direct(shape: Shape, lots: [Lot], move: Move) -> Bool {
  held(lots, move.from) > 0
    and held(lots, move.to) < 0
    and move.length == route_length(shape, move.from, move.to)
}

pub spec fn is_one_way(shape: Shape, moves: [Move]) -> Bool {
  every a in moves, b in moves, branch in 0..shape.nodes.size {
    not (goes_up(shape, a.from, a.to, branch) and goes_up(shape, b.to, b.from, branch))
  }
}

pub spec fn cost_of_moves(shape: Shape, moves: [Move]) -> Int {
  moves.sum(move => move.amount * route_length(shape, move.from, move.to))
}
