// A collection has to stay quick and small when it has many members.

import earthmover { Collection, Neighbor, Sample, Tree }
import random
import tasks
import /harness/inputs { Form, collection_of, random_sample }
import /harness/measures { best_time, check, time_of }

const categories = 100_000
const members = 100_000
const runs = 5

fn main() {
  var rng = random.new(1)
  tree = Tree("0", Form.bushy.random_branches(edit rng, categories))
  all = List.filled_by(members, _ => random_sample(edit rng, categories, 30))
  var crowd = collection_of(tree, all)
  try_the_ten_nearest(tree, all, crowd, random_sample(edit rng, categories, 30))
  try_changes(tree, all, edit crowd)
  try_taking_away(all[..2_000], edit crowd)
  try_every_member(tree, List.filled_by(6_000, _ => random_sample(edit rng, categories, 2)))
}

// It's usually about twenty times as fast.
fn try_the_ten_nearest(tree: Tree, all: [Sample], crowd: Collection, searched: Sample) {
  var expected = List<Neighbor>(), found = List<Neighbor>()
  in_turn = best_time(() => {
    expected = List.filled_by(members, at => Neighbor {
      name: "{at}",
      distance: tree.distance(searched, all[at], :proportions),
    })
  }, runs)

  at_once = best_time(() => { found = crowd.nearest(searched, limit: 10) }, runs)
  check("the search took {at_once}, against {in_turn}", at_once * 5 <= in_turn)

  expected.sort_by(each => each.name[..])
  expected.sort_with((a, b) => a.distance.compare(b.distance) < 0)
  check("the ten nearest are wrong", found == expected[..10])
  check("the whole list is wrong", crowd.nearest(searched) == expected)
}

// The same changes have to take about as long among a hundred members as among them all.
fn try_changes(tree: Tree, all: [Sample], edit crowd: Collection) {
  var few = collection_of(tree, all[..100])
  among_few = best_time(() => change_a_hundred(edit few, all), runs)
  among_many = best_time(() => change_a_hundred(edit crowd, all), runs)
  check("changes took {among_many}, against {among_few}", among_many <= among_few * 4)
}

fn change_a_hundred(edit crowd: Collection, all: [Sample]) {
  for _ in 0..20 {
    for at in 0..100 {
      crowd.add("{at}", all[at + 1])
      crowd.remove("{at}")
      crowd.put("{at}", all[at])
    }
  }
}

// Taking amounts away has to be about as quick as adding the same ones. Each round adds a member's
// amounts to it and then takes them off again.
fn try_taking_away(all: [Sample], edit crowd: Collection) {
  var adding = 24h, taking = 24h
  for _ in 0..runs {
    adding = min(adding, time_of(() => {
      for at, sample in all { crowd.add("{at}", sample) }
    }))

    taking = min(taking, time_of(() => {
      for at, sample in all { _ = crowd.take_away("{at}", sample) }
    }))
  }

  check("taking away took {taking}, against {adding}", taking <= adding * 2)
}

// There are 18 million pairs, so the limit is under two bytes for each.
fn try_every_member(tree: Tree, all: [Sample]) {
  crowd = collection_of(tree, all)
  limits = tasks.Limits { memory: 32 << 20 }
  found = tasks.isolated(
    limits: limits,
    () => crowd.nearest_to_each(limit: 3),
  ) catch tasks.StopReport(report) {
    panic("finding every member's nearest was stopped: {report}")
  }

  check("a member is missing", found.size == all.size)
  for at in 0..found.size by 100 {
    check(
      "the nearest to {found[at].name} are wrong",
      found[at].nearest == crowd.nearest_to_member(found[at].name, limit: 3),
    )
  }
}
