// Small samples have to stay cheap however deep the tree is. Each job has over ten times the CPU
// time that it needs, and a small part of what it would take to climb from each amount to the root.

import earthmover { Collection, CollectionError, CompareError, Fraction, Sample }
import random
import tasks
import /harness/inputs { Form }
import /harness/measures { check }

const last = 1_000_000
const size = last + 1
const deep_forms: List<Form> = [:chain, :two_chains, :comb, :broom, :vine]

fn main() {
  try_neighbors()
  for form in deep_forms { try_small_samples(form) }
}

// The two deepest categories of a chain are one branch apart.
fn try_neighbors() {
  tree = Form.chain.tree(size)
  first: Sample = [("{last}", 1)]
  second: Sample = [("{last - 1}", 1)]
  check_quickly("the distance between neighbors", () => {
    List.filled_by(20_000, _ => tree.distance(first, second)).all(each => each == Fraction(1))
  })
}

// Makes every call on samples that are drawn from all over the tree.
fn try_small_samples(form: Form) {
  tree = form.tree(size)
  var rng = random.new(1)
  picks = List.filled_by(4_000, _ => List.filled_by(5, _ => 1 + rng.below(last)))
  all = picks.map(nodes => sample_of(nodes))

  check_quickly("a plan in the {form}", () => {
    all.all(sample => tree.plan(all[0], sample).cost == tree.distance(sample, all[0]))
  })

  check_quickly("the table in the {form}", () => {
    tree.distances(all[..200]).between(7, 199) == tree.distance(all[7], all[199])
  })

  check_quickly("a collection in the {form}", () => {
    var members = Collection(tree)
    for at, sample in all { members.put("{at}", sample) }
    for at in 200..all.size { members.remove("{at}") }
    first = members.nearest_to_each(limit: 1)[0].nearest[0]
    first.distance == tree.distance(all[0], members.sample(first.name))
  })

  check_quickly("adding and taking away in the {form}", () => {
    var members = Collection(tree)
    members.put("lone", all[0])
    before = members.sample("lone")
    all.all(sample => {
      members.add("lone", sample)
      taken = members.take_away("lone", sample)
      taken.sum(((_, amount)) => amount) == sample.size and members.sample("lone") == before
    })
  })

  // Neither making a collection nor searching it may do anything for each category.
  check_quickly("a tiny collection in the {form}", () => all.all(sample => {
    var members = Collection(tree)
    members.put("first", all[0])
    members.put("other", sample)
    distance = tree.distance(sample, all[0])
    List.filled_by(4, _ => members.nearest(sample)[1].distance).all(each => each == distance)
      and members.nearest_to_member("other")[0].distance == distance
      and members.nearest_to_each()[0].nearest[0].distance == distance
  }))

  // A list of contributions is as long as the routes, so here each amount moves just one branch.
  check_quickly("a list of contributions in the {form}", () => picks.all(nodes => {
    raised = sample_of(nodes.map(node => form.parent_of(node, size)))
    tree.contributions(sample_of(nodes), raised).size == Set.of(nodes).size
  }))
}

fn sample_of(nodes: [Int]) -> Sample { nodes.map(node => ("{node}", 1)) }

fn check_quickly(title: Str, is_right: fn() -> Bool fails CompareError | CollectionError) {
  limits = tasks.Limits { cpu: :total(5s), memory: 256 << 20 }
  was_right = tasks.isolated(limits: limits, () => is_right()) catch tasks.StopReport(report) {
    panic("{title} was stopped: {report}")
  }

  check("{title} is wrong", was_right)
}
