// What holds of the rows of the branches, and of a walk down them.

part of categories

spec fn name_at(root: Str, branches: [Branch], row: Int) -> Str {
  if 0 <= row < branches.size { branches[row].category } else { root }
}

spec fn have_parents(root: Str, branches: [Branch]) -> Bool {
  every branch in branches { is_named(root, branches, branch.parent) }
}

spec fn are_parents(root: Str, branches: [Branch], parents: [Int]) -> Bool {
  parents.size == branches.size and every row, parent in parents {
    0 <= parent <= branches.size and name_at(root, branches, parent) == branches[row].parent
  }
}

// Whether each of the first `count` rows is listed once, under its parent.
spec fn are_grouped(parents: [Int], count: Int, children: [List<Int>]) -> Bool {
  children.size == parents.size + 1
    and count <= parents.size
    and (every parent, rows in children {
      rows.all_distinct(row => row)
        and every row in rows { 0 <= row < count and parents[row] == parent }
    })
    and every row in 0..count {
      0 <= parents[row] < children.size and children[parents[row]].has(row)
    }
}

spec fn are_children(root: Str, branches: [Branch], children: [List<Int>]) -> Bool {
  children.size == branches.size + 1 and every parent, rows in children {
    are_rows_under(branches, name_at(root, branches, parent), rows)
  }
}

spec fn are_rows_under(branches: [Branch], name: Str, rows: [Int]) -> Bool {
  rows.all_distinct(row => row)
    and (every row in rows { 0 <= row < branches.size and branches[row].parent == name })
    and every row, branch in branches {
      if branch.parent == name { rows.has(row) }
    }
}

// Whether the tree has the root and some of the branches, and nothing else.
spec fn Categories.is_part_of(self, root: Str, branches: [Branch]) -> Bool {
  @names[0] == root
    and (every branch in branches {
      if @nodes.has(branch.category) { @has_branch(branch) }
    })
    and every name in @names { is_named(root, branches, name) }
}

// Whether each branch that hangs from the tree is either in it or waiting.
spec fn Categories.lacks_only(self, branches: [Branch], waiting: [Waiting]) -> Bool {
  every row, branch in branches {
    if @nodes.has(branch.parent) {
      @nodes.has(branch.category) or any each in waiting { each.row == row }
    }
  }
}

// Whether the waiting branches can be added, from the last to the first, in depth-first order.
spec fn Categories.has_room_for(self, branches: [Branch], waiting: [Waiting]) -> Bool {
  (every each in waiting {
    0 <= each.row < branches.size
      and not @nodes.has(branches[each.row].category)
      and each.parent == @node(branches[each.row].parent)
      and @shape.is_open(each.parent)
  })
    and every later in 0..waiting.size, earlier in 0..later {
      waiting[earlier].row != waiting[later].row
        and waiting[earlier].parent <= waiting[later].parent
    }
}

spec fn Categories.is_walking(self, root: Str, branches: [Branch], waiting: [Waiting]) -> Bool {
  @is_part_of(root, branches)
    and @lacks_only(branches, waiting)
    and @has_room_for(branches, waiting)
}

spec fn is_extended(before: [Waiting], rows: [Int], parent: Int, after: [Waiting]) -> Bool {
  after.size == before.size + rows.size
    and (every at, each in before { after[at] == each })
    and (every at, row in rows { after[before.size + at].row == row })
    and every at in before.size..after.size {
      after[at].row == rows[at - before.size] and after[at].parent == parent
    }
}

spec fn Categories.is_grown_from(
  self,
  before: Categories,
  name: Str,
  parent: Int,
  length: Int,
) -> Bool {
  @names == before.names + [name]
    and @node(name) == before.names.size
    and (every other: Text {
      other == name or @nodes.get(other) == before.nodes.get(other)
    })
    and @shape.is_grown_from(before.shape, parent, length)
}

proof fn walk_goes_on(
  root: Str,
  branches: [Branch],
  children: [List<Int>],
  before: Categories,
  waited: [Waiting],
  tree: Categories,
  waiting: [Waiting],
) {
  require are_well_formed(root, branches), are_children(root, branches, children)
  require waited.size > 0, before.is_walking(root, branches, waited)

  spec next = waited[waited.size - 1]
  spec added = branches[next.row]

  require tree.is_grown_from(before, added.category, next.parent, added.length)
  require is_extended(waited[..waited.size - 1], children[next.row], before.names.size, waiting)

  claim tree.is_walking(root, branches, waiting)
  claim branches.count(branch => not tree.nodes.has(branch.category))
    < branches.count(branch => not before.nodes.has(branch.category))

  prove are_rows_under(branches, added.category, children[next.row])
  prove tree.lacks_only(branches, waiting)
  prove tree.has_room_for(branches, waiting)
}

// Every node but the root belongs to just one branch, so a sum over either is one over the other.
pub proof fn sum_by_branch(
  root: Str,
  branches: [Branch],
  tree: Categories,
  of_node: fn(Int) -> Int,
  of_branch: fn(Branch) -> Int,
) {
  require are_well_formed(root, branches), tree.is_made_of(root, branches), of_node(0) == 0
  require every branch in branches { of_branch(branch) == of_node(tree.node(branch.category)) }
  claim range_list(0, tree.names.size).sum(of_node) == branches.sum(of_branch)

  nodes = range_list(0, tree.names.size)
  prove every branch in branches {
    of_branch(branch)
      == nodes.sum(node => if tree.node(branch.category) == node { of_node(node) } else { 0 })
  } by {
    sum_differs_at(
      nodes,
      tree.node(branch.category),
      node => if tree.node(branch.category) == node { of_node(node) } else { 0 },
      _ => 0,
    )
  }

  // Without this step, the proof needs a long search, which a user's machine may give up on.
  prove every node in nodes {
    of_node(node)
      == branches.sum(branch => if tree.node(branch.category) == node { of_node(node) } else { 0 })
  } by {
    if node > 0 {
      sum_differs_at(
        branches,
        row_of(branches, tree.names[node]),
        branch => if tree.node(branch.category) == node { of_node(node) } else { 0 },
        _ => 0,
      )
    }
  }

  sum_by_rows_or_columns(
    branches,
    nodes,
    (branch, node) => if tree.node(branch.category) == node { of_node(node) } else { 0 },
    of_branch,
    of_node,
  )
}
