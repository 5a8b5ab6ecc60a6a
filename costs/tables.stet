// What tables of distances may cost.

import earthmover { Fraction, Sample }
import ./measures { best_time, bushy, check }

// A table for each of many households.
pub fn try_small_tables() {
  household: List<Sample> = [[("111", 1)], [("112", 1)], [("999", 1)]]
  for categories in [1_000, 1_000_000] {
    tree = bushy(categories)
    found = tree.distances(household)
    check(
      "the household's table is wrong",
      [found.between(0, 1), found.between(0, 2), found.between(1, 2)]
        == [Fraction(2), Fraction(6), Fraction(6)],
    )

    taken = best_time(() => {
      for _ in 0..100_000 { _ = tree.distances(household) }
    })

    check("the tables took {taken} in a tree of {categories}", taken < 1s)
  }
}
