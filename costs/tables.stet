// What tables of distances may cost.

import earthmover { Fraction, Sample }
import random
import ./measures { best_time, bushy, check, collection_of, random_sample }

// A table for each of many households.
pub fn try_small_tables() {
  household: List<Sample> = [[("111", 1)], [("112", 1)], [("999", 1)]]
  for categories in [1_000, 1_000_000] {
    tree = bushy(categories)
    found = tree.distances(household)
    check(
      "the household's table is wrong",
      [found.between(0, 1), found.between(0, 2), found.between(1, 2)]
        == [Fraction(2), Fraction(6), Fraction(6)],
    )

    taken = best_time(() => {
      for _ in 0..100_000 { _ = tree.distances(household) }
    })

    check("the tables took {taken} in a tree of {categories}", taken < 1s)
  }
}

// However large or deep the tree is, comparing samples all at once isn't much slower than comparing
// each with each. That goes for a collection's table of neighbors too.
pub fn try_sizes_of_table() {
  var rng = random.new(1)
  for (categories, stem) in [(1_000_000, 0), (1_000, 1_000_000), (100_000, 100), (1_000, 0)] {
    tree = bushy(categories, stem)
    for _ in 0..16 {
      count = rng.below(2 << rng.below(6))
      all = List.filled_by(count, _ => random_sample(edit rng, categories, 1 << rng.below(5)))
      members = collection_of(tree, all)
      rounds = 1 + 2_000 / (count * count + 1)
      in_turn = time_of(rounds, () => {
        for first in all {
          for second in all { _ = tree.distance(first, second, :proportions) }
        }
      })

      as_table = time_of(rounds, () => { _ = tree.distances(all, :proportions) })
      as_members = time_of(rounds, () => { _ = members.nearest_to_each(limit: 1) })
      title = "{count} samples in {categories} under a stem of {stem}"
      check(
        "{title} took {as_table} and {as_members}, against {in_turn}",
        max(as_table, as_members) <= in_turn * 3 + 2ms,
      )
    }
  }
}

fn time_of<E>(rounds: Int, job: fn() fails E) -> Duration fails E {
  best_time(() => {
    for _ in 0..rounds { job() }
  })
}
