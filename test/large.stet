// Runs every call on trees of a million categories, whose answers are known in closed form. The
// proofs don't speak of time or memory, so this is what notices a call that has become quadratic.

import earthmover { Collection, Fraction, Sample, Tree }
import /harness/inputs { Form }
import /harness/measures { check }

const size = 1_000_000

fn main() {
  try_a_chain()
  try_a_star()
}

// The branches come deepest first, and one unit goes from each category to the root.
fn try_a_chain() {
  tree = Tree("0", Form.chain.branches(size + 1).reversed())
  spread: Sample = List.filled_by(size, n => ("{n + 1}", 1))
  gathered: Sample = [("0", size)]
  expected = Fraction(size * (size + 1) / 2)

  check("the chain's distance is wrong", tree.distance(spread, gathered) == expected)
  check("the chain's table is wrong", tree.distances([spread, gathered]).between(0, 1) == expected)
  plan = tree.plan(spread, gathered)
  check("the chain's plan is wrong", plan.transfers.size == size and plan.cost == expected)
  top = tree.contributions(spread, gathered, limit: 2)
  check("the chain's contributions are wrong", top.map(each => each.category) == ["1", "2"])

  var members = Collection(tree)
  members.put("spread", spread)
  members.add("spread", [("0", 0)])
  members.add("spread", spread)
  check("the chain's returns are wrong", members.take_away("spread", spread) == spread.sorted())
  check("the chain's member is wrong", members.sample("spread") == spread.sorted())
  check("the chain's search is wrong", members.nearest(gathered)[0].distance == expected)
  members.put("gathered", gathered)
  check("the chain's nearest is wrong", members.nearest_to_member("spread")[0].distance == expected)
  check(
    "the chain's members are wrong",
    members.nearest_to_each()[0].nearest[0].distance == expected,
  )
}

// Small samples have to stay cheap in a large tree.
fn try_a_star() {
  var branches = Form.star.branches(size + 1)
  for n, edit branch in branches { branch.length = n + 1 }
  tree = Tree("0", branches)
  for n in 1..size by 10 {
    first: Sample = [("{n}", 1)]
    second: Sample = [("{n + 1}", 1)]
    check("a plan in the star is wrong", tree.plan(first, second).cost == Fraction(2 * n + 1))
    check("contributions in the star are wrong", tree.contributions(first, second).size == 2)
  }

  all: List<Sample> = List.filled_by(1_000, n => [("{n + 1}", 1)])
  check("the star's table is wrong", tree.distances(all).between(998, 999) == Fraction(1_999))
}
