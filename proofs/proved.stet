part of proved

proof fn costs_by_name(
  root: Str,
  branches: [Branch],
  tree: Categories,
  first: Sample,
  second: Sample,
  scaling: Scaling,
) {
  require is_tree(root, branches), tree.is_made_of(root, branches)
  require is_valid(tree, first), is_valid(tree, second)
  claim every branch in branches {
    node = tree.node(branch.category)
    surplus = gap_under(tree, first, second, scaling, node)
    surplus == surplus_below(branches, branch.category, first, second, scaling)
      and crossing_cost(tree.shape, node, surplus)
        == cost_of_branch(branches, branch, first, second, scaling)
  }

  claim cost_between(tree, first, second, scaling)
    == branches.sum(branch => cost_of_branch(branches, branch, first, second, scaling))

  prove every branch in branches {
    node = tree.node(branch.category)
    surplus = gap_under(tree, first, second, scaling, node)
    surplus == surplus_below(branches, branch.category, first, second, scaling)
      and crossing_cost(tree.shape, node, surplus)
        == cost_of_branch(branches, branch, first, second, scaling)
  } by {
    amount_by_name(root, branches, tree, first, branch.category)
    amount_by_name(root, branches, tree, second, branch.category)  // A surplus needs both samples.
  }

  sum_by_branch(
    root,
    branches,
    tree,
    top => crossing_cost(tree.shape, top, gap_under(tree, first, second, scaling, top)),
    branch => cost_of_branch(branches, branch, first, second, scaling),
  )
}

proof fn amount_by_name(
  root: Str,
  branches: [Branch],
  tree: Categories,
  sample: [(Text, Int)],
  top: Str,
) {
  require is_tree(root, branches), tree.is_made_of(root, branches)
  require tree.nodes.has(top), every item in sample { tree.nodes.has(item.0) }
  decreases sample.size
  claim amount_under(tree, sample, tree.node(top)) == amount_below(branches, top, sample)

  if sample.last() is some(item) {
    amount_by_name(root, branches, tree, sample[..sample.size - 1], top)
    prove tree.shape.is_under(tree.node(item.0), tree.node(top))
        == is_below(branches, item.0, top) by {
      subtrees_follow_parents(root, branches, tree)
    }
  }
}

proof fn route_by_name(root: Str, branches: [Branch], tree: Tree, from: Str, to: Str) {
  require is_tree(root, branches), tree.categories.is_made_of(root, branches)
  require tree.categories.nodes.has(from), tree.categories.nodes.has(to)
  claim tree.route(from, to) == branches.sum(branch => length_between(branches, branch, from, to))

  built = tree.categories
  subtrees_follow_parents(root, branches, built)
  sum_by_branch(
    root,
    branches,
    built,
    node => length_on(built.shape, built.node(from), built.node(to), node),
    branch => length_between(branches, branch, from, to),
  )
}
