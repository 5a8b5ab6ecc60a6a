part of shape

pub spec fn climb_on(shape: Shape, node: Int, branch: Int) -> Int {
  if shape.is_under(node, branch) { shape.length(branch) } else { 0 }
}

pub proof fn depth_is_climb(shape: Shape, node: Int) {
  require 0 <= node < shape.nodes.size
  decreases node
  claim shape.nodes[node].depth
    == range_list(0, shape.nodes.size).sum(branch => climb_on(shape, node, branch))

  if node > 0 {
    parent = shape.nodes[node].parent
    depth_is_climb(shape, parent)
    sum_differs_at(
      range_list(0, shape.nodes.size),
      node,
      branch => climb_on(shape, node, branch),
      branch => climb_on(shape, parent, branch),
    )
  }
}
