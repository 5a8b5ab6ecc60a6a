// Compares many samples. Each is added up the tree once, and a pair then takes one pass over the
// branches that either of them uses.

import ./profile { profile_of }
import ./samples { Stock }
import ./shape { Shape }

// What a sample has below a branch. The branch's length is copied here so that a pass reads
// nothing but its two lists.
pub data Load { node: Int, length: Int, amount: Int }

// Returns the loads of the branches that a sample uses, highest number first.
pub fn loads_of(shape: Shape, stock: Stock) -> List<Load> {
  profile_of(shape, stock.lots).map(entry => Load {
    node: entry.node,
    length: shape.nodes[entry.node].length,
    amount: Int(entry.within),
  })
}

// Returns the cost of turning one sample into another, after each is multiplied by its factor, or
// none if that overflows.
pub fn cost_between(first: [Load], first_factor: Int, second: [Load], second_factor: Int) -> i128? {
  var total: i128 = 0, i = 0, j = 0
  while i < first.size or j < second.size {
    a = load_at(first, i)
    b = load_at(second, j)
    has = if a.node >= b.node { a.amount } else { 0 }
    needs = if b.node >= a.node { b.amount } else { 0 }
    length = if a.node >= b.node { a.length } else { b.length }
    surplus = i128(has) * first_factor - i128(needs) * second_factor
    total = try total.checked_add(try surplus.abs().checked_mul(length))
    i += Int(a.node >= b.node)
    j += Int(b.node >= a.node)
  }

  total
}

// Past the end of a list, this returns a load that comes after every real one.
fn load_at(loads: [Load], at: Size) -> Load {
  if at < loads.size { loads[at] } else { Load { node: -1, length: 0, amount: 0 } }
}
