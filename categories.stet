// Checks the branches that a user gives, and numbers their categories.

must not panic

import ./shape { Shape }

part proofs/ancestry, proofs/categories

// Puts a category under its parent, at a distance of `length`.
pub data Branch { category: Text, parent: Text, length: Int = 1 }

// Why a list of branches isn't a tree.
pub type TreeError =
  | repeated_category(category: Text)
  | unknown_parent(category: Text, parent: Text)
  | negative_length(category: Text)
  | cycle(category: Text)

TreeError is Shown {
  fn text(self) -> Text {
    match self {
      :repeated_category(category) => "\"{category}\" is in the tree more than once"
      :unknown_parent(category, parent) =>
        "\"{category}\" is under \"{parent}\", which isn't in the tree"
      :negative_length(category) => "the branch to \"{category}\" has a negative length"
      :cycle(category) => "\"{category}\" is its own ancestor"
    }
  }
}

// `nodes` gives each category its number in `shape`, and `names` is the inverse.
pub type Categories {
  pub readonly shape: Shape,
  pub readonly nodes: Map<Text, Int>,
  pub readonly names: List<Text>,
}
  claim @names.size == @shape.nodes.size
  claim every name, node in @nodes { 0 <= node < @names.size and @names[node] == name }
  claim every node, name in @names { @nodes.get(name) == node }

pub fn Categories.new(root: Str, branches: [Branch]) -> Categories fails TreeError {
  claim succeeds == is_tree(root, branches)
  claim if succeeds { result.is_made_of(root, branches) }
  claim if fails error { is_fault_of(error, root, branches) }

  parents = parent_rows(root, branches)
  children = child_rows(parents)
  tree = walk_down(root, branches, children)
  if branches.find_where(branch => not tree.nodes.has(branch.category)) is some(unreached) {
    proof is_cut_off(root, branches, tree, branches[unreached].category, branches.size)
    proof climb_ends_in_cycle(root, branches, parents, tree, unreached)
    fail :cycle(branches[row_in_cycle(parents, unreached)].category)
  }

  proof subtrees_follow_parents(root, branches, tree)
  tree
}

// A branch that has yet to be added, and the node that it hangs from.
data Waiting { row: Int, parent: Int }

// Numbers the categories that can be reached from the root. A tree may be too deep to walk by
// recursion.
fn walk_down(root: Str, branches: [Branch], children: [List<Int>]) -> Categories {
  proved require are_well_formed(root, branches) and are_children(root, branches, children)
  claim result.is_part_of(root, branches) and result.lacks_only(branches, [])

  var tree = Categories {
    shape: Shape.new(),
    nodes: Map.of_pairs([(Text(root), 0)]),
    names: [root],
  }

  var waiting = List<Waiting>()
  wait_under(edit waiting, children[branches.size], 0)
  for added in 0..branches.size {
    invariant tree.is_walking(root, branches, waiting)
    invariant branches.count(branch => not tree.nodes.has(branch.category)) <= branches.size - added

    next = waiting.last() else break
    spec before = tree
    spec waited = waiting
    waiting.truncate(waiting.size - 1)
    node = tree.add(branches[next.row].category, next.parent, branches[next.row].length)
    wait_under(edit waiting, children[next.row], node)
    proof walk_goes_on(root, branches, children, before, waited, tree, waiting)
  }

  tree
}

fn wait_under(edit waiting: List<Waiting>, rows: [Int], parent: Int) {
  claim is_extended(old waiting, rows, parent, waiting)

  for row in rows { waiting.push(Waiting { row, parent }) }
}

// Returns the new category's node.
fn Categories.add(edit self, name: Str, parent: Int, length: Int) -> Int {
  require not @nodes.has(name)
  proved require @shape.is_open(parent) and length >= 0
  claim result == old @names.size and @is_grown_from(old self, name, parent, length)

  node = @names.size
  @shape.add(parent, length)
  @names.push(name)
  @nodes[name] = node
  node
}

pub fn Categories.name(self, node: Int) -> Str {
  proved require 0 <= node < @names.size

  @names[node]
}

// Returns the row of each branch's parent. The root counts as the row after the last.
fn parent_rows(root: Str, branches: [Branch]) -> List<Int> fails TreeError {
  claim fails == not (are_well_formed(root, branches) and have_parents(root, branches))
  claim if succeeds { are_parents(root, branches, result) }
  claim if fails error { is_fault_of(error, root, branches) }

  var rows = Map<Text, Int>()
  rows[root] = branches.size
  for row, branch in branches {
    invariant rows.get(root) == branches.size
      and every at in 0..row { rows.get(branches[at].category) == at }
    invariant every name, at in rows {
      (0 <= at < row or at == branches.size) and name == name_at(root, branches, at)
    }

    if rows.has(branch.category) { fail :repeated_category(branch.category) }
    if branch.length < 0 { fail :negative_length(branch.category) }
    rows[branch.category] = row
  }

  branches.map(branch => {
    rows.get(branch.parent) else fail TreeError.unknown_parent(branch.category, branch.parent)
  })
}

// Returns the rows that are directly under each row.
fn child_rows(parents: [Int]) -> List<List<Int>> {
  proved require every parent in parents { 0 <= parent <= parents.size }
  claim are_grouped(parents, parents.size, result)

  var children = List.filled(parents.size + 1, List<Int>())
  for row, parent in parents { children[parent].push(row) }

  children
}

// A row that the root doesn't reach may only hang from a cycle, so this climbs until it's in one.
fn row_in_cycle(parents: [Int], unreached: Int) -> Int {
  proved require stays_off_the_root(parents, unreached)
  claim result == row_above(parents, unreached, parents.size)

  var row = unreached
  for steps in 0..parents.size {
    invariant row == row_above(parents, unreached, steps)

    row = parents[row]
  }

  row
}

// The claims are written in terms of these definitions, which are never compiled.

// The node that has a name, or -1, which is in no subtree.
pub spec fn Categories.node(self, name: Str) -> Int { @nodes.get(name) else -1 }

// Whether the tree has just the root and the branches, each with its parent and its length.
pub spec fn Categories.is_made_of(self, root: Str, branches: [Branch]) -> Bool {
  @names[0] == root
    and (every branch in branches { @has_branch(branch) })
    and every name in @names { is_named(root, branches, name) }
}

pub spec fn Categories.has_branch(self, branch: Branch) -> Bool {
  node = @node(branch.category)
  node > 0
    and @shape.nodes[node].parent == @node(branch.parent)
    and @shape.nodes[node].length == branch.length
}

pub spec fn is_named(root: Str, branches: [Branch], name: Str) -> Bool {
  name == root or any branch in branches { branch.category == name }
}

// Whether no category is given twice, and no length is negative.
pub spec fn are_well_formed(root: Str, branches: [Branch]) -> Bool {
  branches.all_distinct(branch => branch.category)
    and every branch in branches { branch.category != root and branch.length >= 0 }
}

pub spec fn is_tree(root: Str, branches: [Branch]) -> Bool {
  are_well_formed(root, branches)
    and every branch in branches { is_below(branches, branch.category, root) }
}

// Whether a category is `top`, or gets there by going from parent to parent. No climb needs more
// steps than there are branches.
pub spec fn is_below(branches: [Branch], category: Str, top: Str) -> Bool {
  climbs_to(branches, category, top, branches.size)
}

pub spec fn climbs_to(branches: [Branch], category: Str, top: Str, steps: Int) -> Bool {
  decreases max(steps, 0)

  if category == top { return true }
  row = branches.find_where(branch => branch.category == category) else return false
  steps > 0 and climbs_to(branches, branches[row].parent, top, steps - 1)
}

// Whether the branches really have the fault that an error names.
pub spec fn is_fault_of(error: TreeError, root: Str, branches: [Branch]) -> Bool {
  match error {
    :repeated_category(category) => any row, branch in branches {
      branch.category == category and is_named(root, branches[..row], category)
    }
    :unknown_parent(category, parent) => not is_named(root, branches, parent)
      and any branch in branches { branch.category == category and branch.parent == parent }
    :negative_length(category) => any branch in branches {
      branch.category == category and branch.length < 0
    }
    :cycle(category) => any branch in branches {
      branch.category == category and is_below(branches, branch.parent, category)
    }
  }
}
