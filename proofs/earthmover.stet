part of earthmover

// Transfers add up as the moves that they name do.
proof fn transfers_add_up(tree: Tree, moves: [Move], transfers: [Transfer], whole: Int) {
  require transfers.size == moves.size
  require every at, move in moves {
    move.from >= 0
      and move.from == tree.categories.node(transfers[at].from)
      and move.to >= 0
      and move.to == tree.categories.node(transfers[at].to)
      and transfers[at].amount.parts_of(whole) == move.amount
      and transfers[at].cost.parts_of(whole)
        == move.amount * route_length(tree.categories.shape, move.from, move.to)
  }

  decreases moves.size
  claim every node, name in tree.categories.names {
    net_sent_by(transfers, name, whole) == net_sent(moves, node)
  }

  claim transfers.sum(transfer => transfer.cost.parts_of(whole))
    == cost_of_moves(tree.categories.shape, moves)

  if moves.size > 0 {
    transfers_add_up(tree, moves[..moves.size - 1], transfers[..moves.size - 1], whole)
  }
}
