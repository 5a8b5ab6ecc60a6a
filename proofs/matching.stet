// What holds of a matching as it goes up the tree.

part of moves

// Holds once every node from `top` on has been added, and every subtree after `top` is settled.
spec fn Matching.is_sound(self, shape: Shape, top: Int) -> Bool {
  0 <= top <= shape.nodes.size
    and is_stack(shape, @surpluses, top)
    and is_stack(shape, @shortfalls, top)
    and @has_direct_moves(shape)
    and @is_balanced(shape, top)
    and @stays_one_way(shape, top)
}

spec fn is_stack(shape: Shape, stack: [Lot], top: Int) -> Bool {
  (every lot in stack { lot.amount > 0 and top <= lot.node < shape.nodes.size })
    and every i in 0..stack.size, j in 0..i { stack[i].node < stack[j].node }
}

spec fn Matching.has_direct_moves(self, shape: Shape) -> Bool {
  (every lot in @surpluses { held(@lots, lot.node) > 0 })
    and (every lot in @shortfalls { held(@lots, lot.node) < 0 })
    and every move in @moves {
      move.amount > 0
        and 0 <= move.from < shape.nodes.size
        and 0 <= move.to < shape.nodes.size
        and is_direct(shape, @lots, move)
    }
}

// Whatever has been added has either been moved or is still on a stack.
spec fn Matching.is_balanced(self, shape: Shape, top: Int) -> Bool {
  @surpluses.sum(lot => lot.amount) - @shortfalls.sum(lot => lot.amount) == total_from(@lots, top)
    and every node in 0..shape.nodes.size {
      net_sent(@moves, node) + held(@surpluses, node) - held(@shortfalls, node)
        == if node >= top { held(@lots, node) } else { 0 }
    }
}

spec fn total_from(lots: [Lot], low: Int) -> Int {
  lots.sum(lot => if lot.node >= low { lot.amount } else { 0 })
}

// Moves only cross the branches of settled subtrees, and leave nothing there that would need a
// move the other way.
spec fn Matching.stays_one_way(self, shape: Shape, top: Int) -> Bool {
  is_one_way(shape, @moves)
    and (every branch in top + 1..shape.nodes.size { @is_settled(shape, branch) })
    and every move in @moves, branch in 0..shape.nodes.size {
      (if goes_up(shape, move.from, move.to, branch) {
        branch > top and is_outside(shape, @shortfalls, branch)
      })
        and if goes_up(shape, move.to, move.from, branch) {
          branch > top and is_outside(shape, @surpluses, branch)
        }
    }
}

spec fn Matching.is_settled(self, shape: Shape, top: Int) -> Bool {
  is_outside(shape, @surpluses, top) or is_outside(shape, @shortfalls, top)
}

spec fn is_topped_by(shape: Shape, top: Int, stack: [Lot]) -> Bool {
  stack.size > 0 and shape.is_under(stack[stack.size - 1].node, top)
}

spec fn is_outside(shape: Shape, stack: [Lot], top: Int) -> Bool {
  every lot in stack { not shape.is_under(lot.node, top) }
}

// Nothing is missed by going from one node of a profile to the next.
proof fn next_node(shape: Shape, matching: Matching, node: Int, next: Int) {
  require matching.is_sound(shape, node), matching.is_settled(shape, node), next >= 0
  require is_step(shape, matching.lots, node, next)
  claim every branch in next + 1..shape.nodes.size { matching.is_settled(shape, branch) }
  claim every skipped in next + 1..node { held(matching.lots, skipped) == 0 }
  claim total_from(matching.lots, next)
    == total_from(matching.lots, node) + held(matching.lots, next)
}

// Whether an amount has come off the top lot, which is dropped if that empties it.
spec fn is_taken_from(before: [Lot], amount: Int, after: [Lot]) -> Bool {
  before.last() is some(top)
    and after.size == (if top.amount == amount { before.size - 1 } else { before.size })
    and every at, lot in after {
      lot.node == before[at].node
        and lot.amount == before[at].amount - (if at == before.size - 1 { amount } else { 0 })
    }
}

proof fn taking_keeps_the_stack(shape: Shape, top: Int, before: [Lot], amount: Int, after: [Lot]) {
  require is_stack(shape, before, top), is_taken_from(before, amount, after)

  spec last = before[before.size - 1]

  require 0 < amount <= last.amount

  claim is_stack(shape, after, top)
  claim after.sum(lot => lot.amount) == before.sum(lot => lot.amount) - amount
  claim every node in 0..shape.nodes.size {
    held(after, node) == held(before, node) - (if node == last.node { amount } else { 0 })
  }

  claim every branch in 0..shape.nodes.size {
    if is_outside(shape, before, branch) { is_outside(shape, after, branch) }
  }
}

// A move between the two top lots keeps a matching sound.
proof fn match_is_sound(shape: Shape, top: Int, before: Matching, after: Matching, move: Move) {
  require before.is_sound(shape, top),
    after.lots == before.lots,
    after.moves == before.moves + [move]
  require is_taken_from(before.surpluses, move.amount, after.surpluses),
    is_taken_from(before.shortfalls, move.amount, after.shortfalls)

  spec from = before.surpluses[before.surpluses.size - 1]
  spec to = before.shortfalls[before.shortfalls.size - 1]

  require move.from == from.node, move.to == to.node, move.amount == min(from.amount, to.amount)
  require shape.is_under(move.from, top),
    shape.is_under(move.to, top),
    move.length == route_length(shape, move.from, move.to)

  claim after.is_sound(shape, top)

  taking_keeps_the_stack(shape, top, before.surpluses, move.amount, after.surpluses)
  taking_keeps_the_stack(shape, top, before.shortfalls, move.amount, after.shortfalls)
  prove every branch in 0..shape.nodes.size {
    (if goes_up(shape, move.from, move.to, branch) {
      branch > top and is_outside(shape, before.shortfalls, branch)
    })
      and if goes_up(shape, move.to, move.from, branch) {
        branch > top and is_outside(shape, before.surpluses, branch)
      }
  }

  prove is_one_way(shape, after.moves)
}

// Once the root is settled, one stack is empty. The two have the same total, so both are.
proof fn nothing_is_left(shape: Shape, matching: Matching, last: Int) {
  require matching.is_sound(shape, last), matching.is_settled(shape, last)
  require are_on(shape, matching.lots),
    is_step(shape, matching.lots, last, -1),
    surplus(shape, matching.lots, 0) == 0
  claim clears(shape, matching.lots, matching.moves)

  prove total_from(matching.lots, last) == 0
}
