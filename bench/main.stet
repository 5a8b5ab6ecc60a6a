// Times each call on large trees, and checks that the calls agree there.

import earthmover { Tree }
import random
import /harness/inputs { Form, collection_of, random_sample }
import /harness/measures { check, cpu_time }

fn main() {
  time_pair(:bushy, 1_000_000)
  time_pair(:chain, 1_000_000)
  time_pair(:star, 1_000_000)
  time_many(:bushy, 100_000, count: 2_000, items: 50)
  time_many(:chain, 100_000, count: 2_000, items: 50)
  time_many(:bushy, 10_000, count: 200, items: 20_000)
  time_search(:bushy, 100_000, count: 100_000, items: 30)
  time_search(:chain, 100_000, count: 100_000, items: 30)
  time_search(:bushy, 1_000, count: 100_000, items: 3)
  time_search(:bushy, 100_000, count: 10_000, items: 30)
}

fn time_pair(form: Form, categories: Size) {
  Console.print(
    "{form} tree of {categories.with_commas()} categories, with as many amounts a sample"
  )
  var rng = random.new(1)
  branches = form.random_branches(edit rng, categories)
  first = random_sample(edit rng, categories, categories)
  second = random_sample(edit rng, categories, categories)

  var start = cpu_time()
  tree = Tree("0", branches)
  lap("tree", edit start)
  distance = tree.distance(first, second, :proportions)
  lap("distance", edit start)
  top = tree.contributions(first, second, :proportions, limit: 10)
  lap("contributions", edit start)
  plan = tree.plan(first, second, :proportions)
  lap("plan", edit start)

  spent = plan.transfers.sum(transfer => transfer.cost.to_float())
  check("the calls disagree", top.size == 10 and (spent / distance.to_float() - 1.0).abs() <= 1e-9)
}

fn time_many(form: Form, categories: Size, count: Size, items: Size) {
  Console.print(
    "{count.with_commas()} samples of {items.with_commas()} amounts, over a {form} tree of {categories.with_commas()}"
  )
  var rng = random.new(1)
  tree = Tree("0", form.random_branches(edit rng, categories))
  all = List.filled_by(count, _ => random_sample(edit rng, categories, items))

  var start = cpu_time()
  distances = tree.distances(all, :proportions)
  lap("distances", edit start)
  expected = tree.distance(all[0], all[count - 1], :proportions)
  check("the calls disagree", distances.between(0, count - 1) == expected)
}

fn time_search(form: Form, categories: Size, count: Size, items: Size) {
  Console.print(
    "{count.with_commas()} members of {items.with_commas()} amounts, over a {form} tree of {categories.with_commas()}"
  )
  var rng = random.new(1)
  tree = Tree("0", form.random_branches(edit rng, categories))
  all = List.filled_by(count, _ => random_sample(edit rng, categories, items))

  var start = cpu_time()
  members = collection_of(tree, all)
  lap("putting them", edit start)
  distances = all.map(sample => tree.distance(all[0], sample, :proportions))
  lap("comparing with each in turn", edit start)
  nearest = members.nearest(all[0], limit: 10)
  lap("the ten nearest", edit start)
  everyone = members.nearest(all[0])
  lap("all in order", edit start)
  check("the calls disagree", nearest == everyone[..10] and distances.has(nearest[9].distance))

  if count <= 10_000 {
    neighborhoods = members.nearest_to_each(limit: 10)
    lap("every member's ten nearest", edit start)
    check("the calls disagree", neighborhoods[0].nearest[..9] == nearest[1..])
  }
}

fn lap(title: Str, edit start: Duration) {
  now = cpu_time()
  Console.print("  {title}: {(now - start).ms()} ms")
  start = now
}
