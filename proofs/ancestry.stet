// Where going from parent to parent leads.

part of categories

// A category that the walk down didn't reach can't climb to the root.
proof fn is_cut_off(root: Str, branches: [Branch], tree: Categories, category: Str, steps: Int) {
  require tree.nodes.has(root), tree.lacks_only(branches, []), not tree.nodes.has(category)
  decreases max(steps, 0)
  claim not climbs_to(branches, category, root, steps)

  if steps > 0 and branches.find_where(branch => branch.category == category) is some(row) {
    is_cut_off(root, branches, tree, branches[row].parent, steps - 1)
  }
}

// The subtrees that distances are worked out from are those of the branches that were given.
pub proof fn subtrees_follow_parents(root: Str, branches: [Branch], tree: Categories) {
  require are_well_formed(root, branches), tree.is_made_of(root, branches)
  claim every node, name in tree.names, top, top_name in tree.names {
    tree.shape.is_under(node, top) == is_below(branches, name, top_name)
  }

  has_a_node_each(root, branches, tree)
  prove every node, name in tree.names, top, top_name in tree.names {
    tree.shape.is_under(node, top) == is_below(branches, name, top_name)
  } by {
    climb_follows_nodes(root, branches, tree, node, top, branches.size)
  }
}

proof fn has_a_node_each(root: Str, branches: [Branch], tree: Categories) {
  require are_well_formed(root, branches), tree.is_made_of(root, branches)
  claim tree.names.size <= branches.size + 1

  pigeonhole_in_range(tree.names, name => row_of(branches, name), 0, branches.size + 1)
}

spec fn row_of(branches: [Branch], name: Str) -> Int {
  branches.find_where(branch => branch.category == name) else branches.size
}

// A parent has a lower number than its child, so a node's number is steps enough.
proof fn climb_follows_nodes(
  root: Str,
  branches: [Branch],
  tree: Categories,
  node: Int,
  top: Int,
  steps: Int,
) {
  require are_well_formed(root, branches), tree.is_made_of(root, branches)
  require 0 <= node < tree.names.size, 0 <= top < tree.names.size, node <= steps
  decreases node
  claim tree.shape.is_under(node, top)
    == climbs_to(branches, tree.names[node], tree.names[top], steps)

  if node > 0 {
    climb_follows_nodes(root, branches, tree, tree.shape.nodes[node].parent, top, steps - 1)
  }
}

spec fn row_above(parents: [Int], row: Int, steps: Int) -> Int {
  decreases max(steps, 0)

  if steps <= 0 {
    row
  } else {
    parents.get(row_above(parents, row, steps - 1)) else parents.size
  }
}

spec fn stays_off_the_root(parents: [Int], row: Int) -> Bool {
  every steps in 0..=parents.size { 0 <= row_above(parents, row, steps) < parents.size }
}

// A climb that never gets to the root has repeated a row once it has taken a step for each, and it
// goes round from then on.
proof fn climb_ends_in_cycle(
  root: Str,
  branches: [Branch],
  parents: [Int],
  tree: Categories,
  start: Int,
) {
  require are_well_formed(root, branches), are_parents(root, branches, parents)
  require tree.nodes.has(root), tree.lacks_only(branches, [])
  require 0 <= start < branches.size, not tree.nodes.has(branches[start].category)

  spec last = row_above(parents, start, parents.size)
  claim stays_off_the_root(parents, start)
  claim is_below(branches, branches[last].parent, branches[last].category)

  size = parents.size
  prove every steps in 0..=2 * size { 0 <= row_above(parents, start, steps) < size } by {
    stays_cut_off(root, branches, parents, tree, start, steps)
  }

  climb = range_list(0, size + 1)
  if climb.all_distinct(steps => row_above(parents, start, steps)) {
    pigeonhole_in_range(climb, steps => row_above(parents, start, steps), 0, size)
  }

  prove every later in 0..=size, earlier in 0..later {
    if row_above(parents, start, earlier) == row_above(parents, start, later) {
      is_below(branches, branches[last].parent, branches[last].category)
    }
  } by {
    goes_round(parents, start, earlier, later, size - earlier)
    climb_follows_rows(root, branches, parents, start, size + 1, size + later - earlier, size)
  }
}

proof fn stays_cut_off(
  root: Str,
  branches: [Branch],
  parents: [Int],
  tree: Categories,
  start: Int,
  steps: Int,
) {
  require are_parents(root, branches, parents), tree.nodes.has(root), tree.lacks_only(branches, [])
  require 0 <= start < branches.size, not tree.nodes.has(branches[start].category), steps >= 0
  decreases steps

  spec row = row_above(parents, start, steps)
  claim 0 <= row < branches.size and not tree.nodes.has(branches[row].category)

  if steps > 0 {
    stays_cut_off(root, branches, parents, tree, start, steps - 1)
  }
}

proof fn goes_round(parents: [Int], start: Int, earlier: Int, later: Int, more: Int) {
  require 0 <= earlier <= later, more >= 0
  require row_above(parents, start, earlier) == row_above(parents, start, later)
  decreases more
  claim row_above(parents, start, earlier + more) == row_above(parents, start, later + more)

  if more > 0 { goes_round(parents, start, earlier, later, more - 1) }
}

proof fn climb_follows_rows(
  root: Str,
  branches: [Branch],
  parents: [Int],
  start: Int,
  from: Int,
  to: Int,
  steps: Int,
) {
  require are_well_formed(root, branches), are_parents(root, branches, parents)
  require 0 <= from <= to <= from + steps
  require every at in 0..=to { 0 <= row_above(parents, start, at) < parents.size }
  decreases to - from

  spec top = branches[row_above(parents, start, to)].category
  claim climbs_to(branches, branches[row_above(parents, start, from)].category, top, steps)

  if from < to {
    climb_follows_rows(root, branches, parents, start, from + 1, to, steps - 1)
  }
}
