// A tree without its names. Nodes are numbered depth first, from the root at 0, so each subtree is
// a range of numbers. A branch has the number of the node at its lower end.

must not panic

part proofs/shape

// The end of a subtree that the next node could still join.
const still_open = Int.max_value()

pub data Node {
  parent: Int,
  length: Int,  // of the branch to the parent
  depth: i128,  // the length of the route to the root
  end: Int,     // The subtree has the nodes from this one up to, but not including, `end`.
  level: Int,   // the number of branches to the root
  leap: Int,    // a node that's above this one, and often far above
}

const root = Node { parent: 0, length: 0, depth: 0, end: still_open, level: 0, leap: 0 }

pub type Shape { pub readonly nodes: List<Node> }
  claim @nodes.size > 0 and @nodes[0] == root
  claim every at, node in @nodes {
    node.length >= 0 and at < node.end and (node.end < @nodes.size or node.end == still_open)
  }
  claim every at in 1..@nodes.size {
    0 <= @nodes[at].parent < at
      and @nodes[at].depth == @nodes[@nodes[at].parent].depth + @nodes[at].length
      and @nodes[at].level == @nodes[@nodes[at].parent].level + 1
  }

  // So a depth, and the sum of two, always fits.
  claim every at, node in @nodes { 0 <= node.depth <= at * Int.max_value() }

  // The ranges are right: a node is in its own subtree, in those that its parent is in, and in no
  // others.
  claim every at in 1..@nodes.size, top in 0..@nodes.size {
    (top <= at < @nodes[top].end) == (top == at or top <= @nodes[at].parent < @nodes[top].end)
  }

  // Subtrees nest, and no node is nearer the root than one that it's under.
  claim every at in 0..@nodes.size, top in 0..=at {
    if at < @nodes[top].end {
      @nodes[at].end <= @nodes[top].end and @nodes[top].depth <= @nodes[at].depth
    }
  }

  claim every at, node in @nodes {
    0 <= node.level <= at and 0 <= node.leap <= node.parent and at < @nodes[node.leap].end
  }

// Returns a tree that has only its root, which is its own parent.
pub fn Shape.new() -> Shape { Shape { nodes: [root] } }

// Adds a node. To keep the order depth first, its parent has to be the last node or one above that.
pub fn Shape.add(edit self, parent: Int, length: Int) {
  require 0 <= parent < @nodes.size, @contains(parent, @nodes.size - 1), length >= 0
  claim @is_grown_from(old self, parent, length)

  leap = @leap_from_under(parent)
  var finished = @nodes.size - 1
  for climbed in 0..@nodes.size {
    invariant parent <= finished <= max(parent, @nodes.size - 1 - climbed)
    invariant (old @nodes)[finished].end == still_open
    invariant every at, node in old @nodes {
      @nodes[at]
        == if at > finished and node.end == still_open {
          Node { ..node, end: @nodes.size }
        } else {
          node
        }
    }

    if finished == parent { break }
    @nodes[finished].end = @nodes.size
    finished = @nodes[finished].parent
  }

  depth = @nodes[parent].depth + length
  level = @nodes[parent].level + 1
  @nodes.push(Node { parent, length, depth, end: still_open, level, leap })
}

// Returns the leap for a new child. Two leaps that are as long as each other join into one, as in
// skew binary numbers, so that any ancestor is about 2 log n leaps and single steps away.
fn Shape.leap_from_under(self, parent: Int) -> Int {
  proved require 0 <= parent < @nodes.size
  claim @is_under(parent, result)

  near = @nodes[parent].leap
  far = @nodes[near].leap
  are_as_long = @nodes[parent].level - @nodes[near].level == @nodes[near].level - @nodes[far].level
  if are_as_long { far } else { parent }
}

// Returns the nearest node above `node` whose subtree reaches back to `before` or on to `after`.
pub fn Shape.fork_above(self, node: Int, before: Int, after: Int) -> Int {
  proved require 0 < node < @nodes.size and before >= 0
  claim result < node and @is_under(node, result) and not @lies_between(result, before, after)
  claim @climb_lies_between(node, result, before, after)

  var top = @nodes[node].parent
  for climbed in 0..node {
    invariant top <= max(node - 1 - climbed, 0) and @is_under(node, top)

    // Subtrees nest, so a leap to one that lies between can't pass the fork.
    invariant @climb_lies_between(node, top, before, after)

    if not @lies_between(top, before, after) { break }
    leap = @nodes[top].leap
    top = if @lies_between(leap, before, after) { leap } else { @nodes[top].parent }
  }

  top
}

// Whether all of a subtree comes after one node and before another.
pub fn Shape.lies_between(self, top: Int, before: Int, after: Int) -> Bool {
  0 <= top < @nodes.size and before < top and @nodes[top].end <= after
}

// Whether `node` is `top` or is somewhere below it.
pub fn Shape.contains(self, top: Int, node: Int) -> Bool {
  0 <= top < @nodes.size and top <= node < @nodes[top].end
}

// The same for claims, whose numbers have no limit.
pub spec fn Shape.is_under(self, node: Int, top: Int) -> Bool {
  0 <= top < @nodes.size and top <= node < @nodes[top].end
}

pub spec fn Shape.length(self, branch: Int) -> Int {
  claim result >= 0

  if 0 <= branch < @nodes.size { @nodes[branch].length } else { 0 }
}

// Whether every subtree that's passed on the way up from `node` to `top` lies between two nodes.
pub spec fn Shape.climb_lies_between(self, node: Int, top: Int, before: Int, after: Int) -> Bool {
  every passed in top + 1..node {
    if @is_under(node, passed) { before < passed and @nodes[passed].end <= after }
  }
}

// Whether a node can be given another child.
pub spec fn Shape.is_open(self, node: Int) -> Bool { @is_under(@nodes.size - 1, node) }

// Whether this is an earlier tree with one more node.
pub spec fn Shape.is_grown_from(self, before: Shape, parent: Int, length: Int) -> Bool {
  last = before.nodes.size
  @nodes.size == last + 1
    and @nodes[last].parent == parent
    and @nodes[last].length == length
    and every at, node in before.nodes {
      @nodes[at].parent == node.parent
        and @nodes[at].length == node.length
        and if at <= parent and before.is_open(at) { @is_open(at) }
    }
}
