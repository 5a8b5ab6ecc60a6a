// Checks the branches that a user gives, and numbers their categories.

import ./shape { Shape }

// Puts a category under its parent, at a distance of `length`.
pub data Branch { category: Text, parent: Text, length: Int = 1 }

// Why a list of branches isn't a tree.
pub type TreeError =
  | repeated_category(category: Text)
  | unknown_parent(category: Text, parent: Text)
  | negative_length(category: Text)
  | cycle(category: Text)

TreeError is Shown {
  fn text(self) -> Text {
    match self {
      :repeated_category(category) => "\"{category}\" is in the tree more than once"
      :unknown_parent(category, parent) =>
        "\"{category}\" is under \"{parent}\", which isn't in the tree"
      :negative_length(category) => "the branch to \"{category}\" has a negative length"
      :cycle(category) => "\"{category}\" is its own ancestor"
    }
  }
}

// `nodes` gives each category its number in `shape`, and `names` is the inverse.
pub type Categories {
  pub readonly shape: Shape,
  pub readonly nodes: Map<Text, Int>,
  pub readonly names: List<Text>,
}
  claim @names.size == @shape.nodes.size
  claim every name, node in @nodes { 0 <= node < @names.size and @names[node] == name }
  claim every node, name in @names { @nodes.get(name) == node }

pub fn Categories.new(root: Str, branches: [Branch]) -> Categories fails TreeError {
  parents = parent_rows(root, branches)
  var children = List.filled(branches.size + 1, List<Int>())
  for row, parent in parents { children[parent].push(row) }

  var tree = Categories {
    shape: Shape.new(),
    nodes: Map.of_pairs([(Text(root), 0)]),
    names: [root],
  }

  // Each item is a row and its parent's node. A tree may be too deep to walk by recursion.
  var waiting = children[branches.size].map(row => (row, 0))
  while waiting.pop() is some((row, parent)) {
    node = tree.add(branches[row].category, parent, branches[row].length)
    for child in children[row] { waiting.push((child, node)) }
  }

  if branches.find_where(branch => not tree.nodes.has(branch.category)) is some(unreached) {
    fail :cycle(branches[row_in_cycle(parents, unreached)].category)
  }

  tree
}

// Returns the new category's node.
fn Categories.add(edit self, name: Str, parent: Int, length: Int) -> Int {
  require not @nodes.has(name)

  node = @names.size
  @shape.add(parent, length)
  @names.push(name)
  @nodes[name] = node
  node
}

pub fn Categories.name(self, node: Int) -> Str { @names[node] }

// The node that has a name, or -1, which is in no subtree.
pub spec fn Categories.node(self, name: Str) -> Int { @nodes.get(name) else -1 }

// Returns the row of each branch's parent. The root counts as the row after the last.
fn parent_rows(root: Str, branches: [Branch]) -> List<Int> fails TreeError {
  var rows = Map<Text, Int>()
  rows[root] = branches.size
  for row, branch in branches {
    if rows.has(branch.category) { fail :repeated_category(branch.category) }
    if branch.length < 0 { fail :negative_length(branch.category) }
    rows[branch.category] = row
  }

  branches.map(branch => {
    rows.get(branch.parent) else fail TreeError.unknown_parent(branch.category, branch.parent)
  })
}

// A row that the root doesn't reach may only hang from a cycle, so this climbs until it's in one.
fn row_in_cycle(parents: [Int], unreached: Int) -> Int {
  var row = unreached
  for _ in 0..parents.size { row = parents[row] }
  row
}
