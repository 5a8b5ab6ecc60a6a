// Runs every call on trees of a million categories, whose answers are known in closed form. The
// proofs don't speak of time or memory, so this is what notices a call that has become quadratic.

import earthmover { Branch, Collection, Fraction, Sample, Tree }

const size = 1_000_000

fn main() {
  try_a_chain()
  try_a_star()
}

// The branches come deepest first, and one unit goes from each category to the root.
fn try_a_chain() {
  tree = Tree("0", List.filled_by(size, n => Branch {
    category: "{size - n}",
    parent: "{size - n - 1}",
  }))

  spread: Sample = List.filled_by(size, n => ("{n + 1}", 1))
  gathered: Sample = [("0", size)]
  expected = Fraction(size * (size + 1) / 2)

  check("the chain's distance", tree.distance(spread, gathered) == expected)
  check("the chain's table", tree.distances([spread, gathered]).between(0, 1) == expected)
  plan = tree.plan(spread, gathered)
  check("the chain's plan", plan.transfers.size == size and plan.cost == expected)
  top = tree.contributions(spread, gathered, limit: 2)
  check("the chain's contributions", top.map(each => each.category) == ["1", "2"])

  var members = Collection(tree)
  members.put("spread", spread)
  members.add("spread", [("0", 0)])
  members.add("spread", spread)
  check("the chain's returns", members.take_away("spread", spread) == spread.sorted())
  check("the chain's member", members.sample("spread") == spread.sorted())
  check("the chain's search", members.nearest(gathered)[0].distance == expected)
  members.put("gathered", gathered)
  check("the chain's nearest", members.nearest_to_member("spread")[0].distance == expected)
  check("the chain's members", members.nearest_to_each()[0].nearest[0].distance == expected)
}

// Small samples have to stay cheap in a large tree.
fn try_a_star() {
  tree =
    Tree("0", List.filled_by(size, n => Branch { category: "{n + 1}", parent: "0", length: n + 1 }))
  for n in 1..size by 10 {
    first: Sample = [("{n}", 1)]
    second: Sample = [("{n + 1}", 1)]
    check("a plan in the star", tree.plan(first, second).cost == Fraction(2 * n + 1))
    check("contributions in the star", tree.contributions(first, second).size == 2)
  }

  all: List<Sample> = List.filled_by(1_000, n => [("{n + 1}", 1)])
  check("the star's table", tree.distances(all).between(998, 999) == Fraction(1_999))
}

fn check(title: Str, is_right: Bool) {
  if not is_right { panic("{title} is wrong") }
}
