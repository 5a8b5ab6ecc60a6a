// Each node hangs from the last one, or now and then from a few above that, so the tree is deep.
fn deep_shape(turns: [u8]) -> Shape {
  var shape = Shape.new()
  for turn in turns {
    var parent = shape.nodes.size - 1
    for _ in 0..turn % 8 { parent = shape.nodes[parent].parent }
    for _ in 0..8 {
      shape.add(parent, 1)
      parent = shape.nodes.size - 1
    }
  }

  shape
}

test "leaping finds the fork that single steps do" (turns: List<u8>, back: u8, on: u8) {
  shape = deep_shape(turns)
  for node in 1..shape.nodes.size {
    before = max(node - 1 - back, 0)
    after = if on == 0 { Int.max_value() } else { node + on }
    var fork = shape.nodes[node].parent
    while before < fork and shape.nodes[fork].end <= after { fork = shape.nodes[fork].parent }
    expect shape.fork_above(node, before, after) == fork
  }
}
