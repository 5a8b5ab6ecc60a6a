// What tables of distances may cost.

import earthmover { Distances, Fraction, Sample, Scaling, Tree }
import random
import /harness/inputs { Form, collection_of, random_sample }
import /harness/measures { best_time, check, peak_memory }

// A table for each of many households.
pub fn try_small_tables() {
  household: List<Sample> = [[("111", 1)], [("112", 1)], [("999", 1)]]
  for categories in [1_000, 1_000_000] {
    tree = Form.bushy.tree(categories)
    found = tree.distances(household)
    check(
      "the household's table is wrong",
      [found.between(0, 1), found.between(0, 2), found.between(1, 2)]
        == [Fraction(2), Fraction(6), Fraction(6)],
    )

    taken = best_time(() => {
      for _ in 0..100_000 { _ = tree.distances(household) }
    })

    check("the tables took {taken} in a tree of {categories}", taken < 1s)
  }
}

// However large or deep the tree is, comparing samples all at once isn't much slower than comparing
// each with each. That goes for a collection's table of neighbors too.
pub fn try_sizes_of_table() {
  var rng = random.new(1)
  for (categories, stem) in [(1_000_000, 0), (1_000, 1_000_000), (100_000, 100), (1_000, 0)] {
    tree = Form.bushy.tree(categories, stem)
    for _ in 0..16 {
      count = rng.below(2 << rng.below(6))
      all = List.filled_by(count, _ => random_sample(edit rng, categories, 1 << rng.below(5)))
      members = collection_of(tree, all)
      rounds = 1 + 2_000 / (count * count + 1)
      in_turn = time_of_rounds(rounds, () => {
        for first in all {
          for second in all { _ = tree.distance(first, second, :proportions) }
        }
      })

      as_table = time_of_rounds(rounds, () => { _ = tree.distances(all, :proportions) })
      as_members = time_of_rounds(rounds, () => { _ = members.nearest_to_each(limit: 1) })
      title = "{count} samples in {categories} under a stem of {stem}"
      check(
        "{title} took {as_table} and {as_members}, against {in_turn}",
        max(as_table, as_members) <= in_turn * 3 + 2ms,
      )
    }
  }
}

// Histograms with many bins between their amounts.
pub fn try_histograms(amounts: Size, spacing: Int) {
  all: List<Sample> =
    List.filled_by(25, m => List.filled_by(amounts, k => ("{spacing * k + m}", 1)))
  found = table_in_little_memory(Form.chain.tree(1_000_000), all, :unscaled)
  check(
    "the histograms' table is wrong",
    found.between(3, 4) == Fraction(amounts) and found.between(0, 24) == Fraction(24 * amounts),
  )
}

// Whatever the tree and the samples, a table needs little more memory than they do themselves.
// These have too few pairs for the answers to take much.
pub fn try_memory(seed: Int) {
  var rng = random.new(seed)
  categories = 30_000 << rng.below(4)
  tree = match seed % 3 {
    0 => Form.chain.tree(categories)
    1 => Form.bushy.tree(categories)
    else => Form.bushy.tree(categories, stem: categories / 4)
  }

  items = categories >> (1 + rng.below(7))
  count = min(500_000 / items, 60)
  all = List.filled_by(count, _ => random_sample(edit rng, categories, items))
  _ = table_in_little_memory(tree, all, :proportions)
}

// Comparing each pair in turn needs no more memory than comparing a few, so those stand for it.
fn table_in_little_memory(tree: Tree, all: [Sample], scaling: Scaling) -> Distances {
  expected = all.map(sample => tree.distance(all[0], sample, scaling))
  in_turn = peak_memory()
  found = tree.distances(all, scaling)
  at_once = peak_memory()
  check("the table peaked at {at_once}, against {in_turn}", at_once <= in_turn + in_turn / 4)
  check("the table is wrong", List.filled_by(all.size, at => found.between(0, at)) == expected)
  found
}

fn time_of_rounds<E>(rounds: Int, job: fn() fails E) -> Duration fails E {
  best_time(() => {
    for _ in 0..rounds { job() }
  })
}
