fn under(category: Str, parent: Str, length: Int = 1) -> Branch {
  Branch { category, parent, length }
}

test "a parent may come after its child" {
  tree = Categories("shop", [
    under("gala", "apples", 2),
    under("tires", "shop", 9),
    under("apples", "shop", 3),
  ])
  [apples, gala, tires] =
    ["apples", "gala", "tires"].map(name => tree.nodes[name]) else panic("three names")
  expect tree.name(gala) == "gala" and tree.name(0) == "shop"
  expect tree.shape.nodes[gala].parent == apples and tree.shape.nodes[gala].depth == 5
  expect tree.shape.contains(apples, gala) and not tree.shape.contains(apples, tires)
}

expect Categories("shop", []).shape.nodes.size == 1
expect Categories("shop", [under("a", "shop"), under("a", "shop")]) fails :repeated_category("a")
expect Categories("shop", [under("a", "shop"), under("shop", "a")]) fails :repeated_category("shop")
expect Categories("shop", [under("a", "shpo")]) fails :unknown_parent("a", "shpo")
expect Categories("shop", [under("a", "shop", -1)]) fails :negative_length("a")
expect Categories("shop", [under("a", "a")]) fails :cycle("a")

test "a cycle is reported by a category that's in it" {
  branches = [under("leaf", "twig"), under("twig", "loop"), under("loop", "loop")]
  expect Categories("shop", branches) fails :cycle("loop")
}

test "of two cycles, the one above the first branch that's cut off is reported" {
  expect Categories("shop", [under("leaf", "b"), under("a", "a"), under("b", "b")]) fails :cycle(
    "b"
  )
}

test "a bad branch is reported before an unknown parent, and that before a cycle" {
  branches = [under("a", "a"), under("b", "shpo"), under("c", "shop", -1), under("c", "shop")]
  expect Categories("shop", branches) fails :negative_length("c")
  expect Categories("shop", branches[..2]) fails :unknown_parent("b", "shpo")
}

test "each refusal says where the fault is" {
  expect "{TreeError.repeated_category("a")}" == `"a" is in the tree more than once`
  expect "{TreeError.unknown_parent("a", "b")}" == `"a" is under "b", which isn't in the tree`
  expect "{TreeError.negative_length("a")}" == `the branch to "a" has a negative length`
  expect "{TreeError.cycle("a")}" == `"a" is its own ancestor`
}

// Category 0 is the root, and category n + 1 is given by the nth link.
test "any parents give either that very tree or a cycle" (links: List<(u8, u8)>) {
  parents = links.map(((parent, _)) => Int(parent) % (links.size + 1))
  branches = List.filled_by(links.size, n => under("{n + 1}", "{parents[n]}", links[n].1))
  reaches_root = branches.all(branch => ancestry(branches, branch.category).has("0"))
  if not reaches_root {
    expect Categories("0", branches) fails :cycle(_)
    return
  }

  tree = Categories("0", branches)
  expect tree.shape.nodes.size == branches.size + 1
  for branch in branches {
    node = tree.nodes[branch.category]
    expect tree.name(node) == branch.category
    expect tree.name(tree.shape.nodes[node].parent) == branch.parent
    expect tree.shape.nodes[node].length == branch.length
    above = ancestry(branches, branch.category)
    for name, top in tree.nodes { expect tree.shape.contains(top, node) == above.has(name) }
  }
}

// Returns a category and those above it, as far as the root or the first repeat.
fn ancestry(branches: [Branch], category: Str) -> Set<Text> {
  var seen = Set<Text>(), at: Text = category
  while not seen.has(at) {
    seen.add(at)
    if branches.first_where(branch => branch.category == at) is some(branch) { at = branch.parent }
  }

  seen
}
