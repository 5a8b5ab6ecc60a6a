// Finds moves that clear every surplus and shortfall, at the least cost.
//
// Going up from the leaves, it matches surpluses with shortfalls inside each subtree. What's left
// in a subtree is then all of one kind, so its branch is only ever crossed in one direction.

import ./profile { Entry, Lot }
import ./shape { Shape }

// `length` is that of the route from one node to the other.
pub data Move { from: Int, to: Int, amount: i128, length: i128 }

// `surpluses` and `shortfalls` are stacks of what hasn't been matched yet. Nodes arrive highest
// number first, so the lots of the subtree that's being settled are on top.
type Matching { surpluses: List<Lot> = [], shortfalls: List<Lot> = [], moves: List<Move> = [] }

// `difference` is the profile of lots that add up to 0.
pub fn cheapest_moves(shape: Shape, difference: [Entry]) -> List<Move> {
  var matching = Matching {}
  for entry in difference {
    matching.add(entry)
    matching.settle(shape, entry.node)
  }

  matching.moves
}

fn Matching.add(edit self, entry: Entry) {
  if entry.own > 0 { @surpluses.push(Lot { node: entry.node, amount: entry.own }) }
  if entry.own < 0 {
    @shortfalls.push(Lot { node: entry.node, amount: -entry.own })
  }
}

// Matches lots in the subtree of `top` until it runs out of one kind.
fn Matching.settle(edit self, shape: Shape, top: Int) {
  while has_lot_in(shape, top, @surpluses) and has_lot_in(shape, top, @shortfalls) {
    @match_once(shape, top)
  }
}

fn has_lot_in(shape: Shape, top: Int, stack: [Lot]) -> Bool {
  stack.last() is some(lot) and shape.contains(top, lot.node)
}

// The subtrees below `top` are already settled, so the route between the two lots turns at `top`.
fn Matching.match_once(edit self, shape: Shape, top: Int) {
  from = @surpluses[@surpluses.size - 1]
  to = @shortfalls[@shortfalls.size - 1]
  amount = min(from.amount, to.amount)
  turn = shape.nodes[top].depth
  length = (shape.nodes[from.node].depth - turn) + (shape.nodes[to.node].depth - turn)
  @moves.push(Move { from: from.node, to: to.node, amount, length })
  take_from_top(edit @surpluses, amount)
  take_from_top(edit @shortfalls, amount)
}

fn take_from_top(edit stack: List<Lot>, amount: i128) {
  last = stack.size - 1
  if stack[last].amount == amount { stack.truncate(last) } else { stack[last].amount -= amount }
}
