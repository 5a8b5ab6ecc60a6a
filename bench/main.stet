// Times each call on large trees, and checks that the calls agree there.

import earthmover { Branch, Collection, Sample, Tree }
import random

fn main() {
  time_pair("bushy", 1_000_000, node => (node - 1) / 10)
  time_pair("chain", 1_000_000, node => node - 1)
  time_pair("star", 1_000_000, _ => 0)
  time_many("bushy", 100_000, count: 2_000, items: 50, parent_of: node => (node - 1) / 10)
  time_many("chain", 100_000, count: 2_000, items: 50, parent_of: node => node - 1)
  time_many("bushy", 10_000, count: 200, items: 20_000, parent_of: node => (node - 1) / 10)
  time_search("bushy", 100_000, count: 100_000, items: 30, parent_of: node => (node - 1) / 10)
  time_search("chain", 100_000, count: 100_000, items: 30, parent_of: node => node - 1)
  time_search("bushy", 1_000, count: 100_000, items: 3, parent_of: node => (node - 1) / 10)
  time_search("bushy", 100_000, count: 10_000, items: 30, parent_of: node => (node - 1) / 10)
}

fn time_pair(title: Str, categories: Size, parent_of: fn(Int) -> Int) {
  Console.print(
    "{title} tree of {categories.with_commas()} categories, with as many amounts a sample"
  )
  var rng = random.new(1)
  branches = random_branches(edit rng, categories, parent_of)
  first = random_sample(edit rng, categories, categories)
  second = random_sample(edit rng, categories, categories)

  var start = Clock.monotonic()
  tree = Tree("0", branches)
  lap("tree", edit start)
  distance = tree.distance(first, second, :proportions)
  lap("distance", edit start)
  top = tree.contributions(first, second, :proportions, limit: 10)
  lap("contributions", edit start)
  plan = tree.plan(first, second, :proportions)
  lap("plan", edit start)

  spent = plan.transfers.sum(transfer => transfer.cost.to_float())
  if top.size != 10 or (spent / distance.to_float() - 1.0).abs() > 1e-9 {
    panic("the calls disagree")
  }
}

fn time_many(title: Str, categories: Size, count: Size, items: Size, parent_of: fn(Int) -> Int) {
  Console.print(
    "{count.with_commas()} samples of {items.with_commas()} amounts, over a {title} tree of {categories.with_commas()}"
  )
  var rng = random.new(1)
  tree = Tree("0", random_branches(edit rng, categories, parent_of))
  all = List.filled_by(count, _ => random_sample(edit rng, categories, items))

  var start = Clock.monotonic()
  distances = tree.distances(all, :proportions)
  lap("distances", edit start)
  if distances.between(0, count - 1) != tree.distance(all[0], all[count - 1], :proportions) {
    panic("the calls disagree")
  }
}

fn time_search(title: Str, categories: Size, count: Size, items: Size, parent_of: fn(Int) -> Int) {
  Console.print(
    "{count.with_commas()} members of {items.with_commas()} amounts, over a {title} tree of {categories.with_commas()}"
  )
  var rng = random.new(1)
  tree = Tree("0", random_branches(edit rng, categories, parent_of))
  all = List.filled_by(count, _ => random_sample(edit rng, categories, items))

  var start = Clock.monotonic(), members = Collection(tree, :proportions)
  for at, sample in all { members.put("{at}", sample) }
  lap("putting them", edit start)
  distances = all.map(sample => tree.distance(all[0], sample, :proportions))
  lap("comparing with each in turn", edit start)
  nearest = members.nearest(all[0], limit: 10)
  lap("the ten nearest", edit start)
  everyone = members.nearest(all[0])
  lap("all in order", edit start)
  if nearest != everyone[..10] or not distances.has(nearest[9].distance) {
    panic("the calls disagree")
  }

  if count <= 10_000 {
    neighborhoods = members.nearest_to_each(limit: 10)
    lap("every member's ten nearest", edit start)
    if neighborhoods[0].nearest[..9] != nearest[1..] { panic("the calls disagree") }
  }
}

fn random_branches(
  edit rng: random.Rng,
  categories: Size,
  parent_of: fn(Int) -> Int,
) -> List<Branch> {
  List.filled_by(categories - 1, n => Branch {
    category: "{n + 1}",
    parent: "{parent_of(n + 1)}",
    length: 1 + rng.below(1000),
  })
}

fn random_sample(edit rng: random.Rng, categories: Size, items: Size) -> Sample {
  List.filled_by(items, _ => ("{rng.below(categories)}", 1 + rng.below(100)))
}

fn lap(title: Str, edit start: MonotonicTime) {
  now = Clock.monotonic()
  Console.print("  {title}: {(now - start).ms()} ms")
  start = now
}
