// A tree without its names. Nodes are numbered depth first, from the root at 0, so each subtree is
// a range of numbers. A branch has the number of the node at its lower end.

// The end of a subtree that the next node could still join.
const still_open = Int.max_value()

pub data Node {
  parent: Int,
  length: Int,  // of the branch to the parent
  depth: i128,  // the length of the route to the root
  end: Int,     // The subtree has the nodes from this one up to, but not including, `end`.
}

pub type Shape { pub readonly nodes: List<Node> }

// Returns a tree that has only its root, which is its own parent.
pub fn Shape.new() -> Shape {
  Shape { nodes: [Node { parent: 0, length: 0, depth: 0, end: still_open }] }
}

// Adds a node. To keep the order depth first, its parent has to be the last node or one above that.
pub fn Shape.add(edit self, parent: Int, length: Int) {
  require 0 <= parent < @nodes.size, @contains(parent, @nodes.size - 1), length >= 0

  var finished = @nodes.size - 1
  while finished > parent {
    @nodes[finished].end = @nodes.size
    finished = @nodes[finished].parent
  }

  @nodes.push(Node { parent, length, depth: @nodes[parent].depth + length, end: still_open })
}

// Whether `node` is `top` or is somewhere below it.
pub fn Shape.contains(self, top: Int, node: Int) -> Bool {
  0 <= top < @nodes.size and top <= node < @nodes[top].end
}
