// Laws about more than one call. This file is only for proofs, and users can't import it.

import ./categories {
  Categories, is_below, is_named, is_tree, subtrees_follow_parents, sum_by_branch,
}
import ./earthmover { Branch, Collection, Fraction, Sample, Scaling, Tree }
import ./moves { length_on }
import ./prepared { same_amounts_are_as_far }
import ./profile { crossing_cost }
import ./samples { amount_under, cost_between, denominator_of, gap_under, is_valid, whole_of }

part proofs/proved

// Either both ways are refused, or both give the same distance.
pub fn is_the_same_either_way(tree: Tree, first: Sample, second: Sample, scaling: Scaling) -> Bool {
  claim result

  prove cost_between(tree.categories, first, second, scaling)
    == cost_between(tree.categories, second, first, scaling)
  distance_if_any(tree, first, second, scaling) == distance_if_any(tree, second, first, scaling)
}

fn distance_if_any(tree: Tree, first: Sample, second: Sample, scaling: Scaling) -> Fraction? {
  tree.distance(first, second, scaling) catch _ { return none }
}

// A member is never found at a stale or a tidied distance. It's at the one that `distance` gives
// for the sample as it was put, whatever that replaced.
pub fn is_found_as_it_was_put(
  take members: Collection,
  name: Str,
  given: Sample,
  searched: Sample,
) -> Bool {
  claim result

  members.put(name, given) catch _ { return true }
  found = members.nearest(searched) catch _ { return true }
  proof same_amounts_are_as_far(
    members.tree.categories,
    given,
    members.kept(name),
    searched,
    members.scaling,
  )
  distance = members.tree.distance(searched, given, members.scaling) catch _ { return false }
  found.any(each => each.name == name and each.distance == distance)
}

// Someone who was removed is never found again.
pub fn is_not_found_once_removed(
  take members: Collection,
  name: Str,
  searched: Sample,
  limit: Size?,
  max_distance: Fraction?,
) -> Bool {
  claim result

  members.remove(name) catch _ {}
  found = members.nearest(searched, limit, max_distance) catch _ { return true }
  found.all(each => each.name != name)
}

// The distance in terms of the user's own branches and samples, with no word of the built tree.
pub proof fn distance_is_over_the_given_branches(
  root: Str,
  branches: [Branch],
  first: Sample,
  second: Sample,
  scaling: Scaling,
) {
  claim if Tree(root, branches) returns tree
      and tree.distance(first, second, scaling) returns distance {
    distance.equals(
      branches.sum(branch => cost_of_branch(branches, branch, first, second, scaling)),
      denominator_of(first, second, scaling),
    )
  }

  if Tree(root, branches) returns tree and tree.distance(first, second, scaling) returns _ {
    costs_by_name(root, branches, tree.categories, first, second, scaling)
  }
}

// The other claims speak of the built tree's names, routes and surpluses. These are the user's too.
pub proof fn terms_are_over_the_given_branches(
  root: Str,
  branches: [Branch],
  first: Sample,
  second: Sample,
  scaling: Scaling,
) {
  claim if Tree(root, branches) returns tree {
    every name: Text { tree.has(name) == is_named(root, branches, name) }
  }

  claim if Tree(root, branches) returns tree {
    every from in tree.categories.names, to in tree.categories.names {
      tree.route(from, to) == branches.sum(branch => length_between(branches, branch, from, to))
        and every branch in branches {
          tree.goes_up(from, to, tree.categories.node(branch.category))
            == (is_below(branches, from, branch.category)
              and not is_below(branches, to, branch.category))
        }
    }
  }

  claim if Tree(root, branches) returns tree and tree.accepts(first, second, scaling) {
    every branch in branches {
      gap_under(tree.categories, first, second, scaling, tree.categories.node(branch.category))
          == surplus_below(branches, branch.category, first, second, scaling)
        and tree.cost_over(branch.category, first, second, scaling)
          == cost_of_branch(branches, branch, first, second, scaling)
    }
  }

  if Tree(root, branches) returns tree {
    subtrees_follow_parents(root, branches, tree.categories)
    prove every from in tree.categories.names, to in tree.categories.names {
      tree.route(from, to) == branches.sum(branch => length_between(branches, branch, from, to))
    } by {
      route_by_name(root, branches, tree, from, to)
    }

    if tree.accepts(first, second, scaling) {
      costs_by_name(root, branches, tree.categories, first, second, scaling)
    }
  }
}

// The claims are written in terms of these definitions, which are never compiled.

// A branch's length times the surplus that must cross it.
spec fn cost_of_branch(
  branches: [Branch],
  branch: Branch,
  first: Sample,
  second: Sample,
  scaling: Scaling,
) -> Int {
  surplus = surplus_below(branches, branch.category, first, second, scaling)
  branch.length * max(surplus, -surplus)
}

// How much more the first sample has than the second, at a category and below it.
spec fn surplus_below(
  branches: [Branch],
  top: Str,
  first: Sample,
  second: Sample,
  scaling: Scaling,
) -> Int {
  amount_below(branches, top, first) * whole_of(second, scaling)
    - amount_below(branches, top, second) * whole_of(first, scaling)
}

spec fn amount_below(branches: [Branch], top: Str, sample: [(Text, Int)]) -> Int {
  sample.sum(item => if is_below(branches, item.0, top) { item.1 } else { 0 })
}

// A branch is on the route between two categories if just one of them is below it.
spec fn length_between(branches: [Branch], branch: Branch, from: Str, to: Str) -> Int {
  is_on_route = is_below(branches, from, branch.category) != is_below(branches, to, branch.category)
  if is_on_route { branch.length } else { 0 }
}
