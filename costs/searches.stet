// What searches of a collection may cost.

import earthmover { Neighbor, Sample }
import ./measures { best_time, bushy, check, collection_of }

// One shopper among large stores, as a sample and then as a member.
pub fn try_a_small_sample() {
  tree = bushy(100_000)
  all: List<Sample> =
    List.filled_by(500, m => List.filled_by(2_000, k => ("{(7_919 * m + 47 * k) % 100_000}", 1)))
  shopper: Sample = [("11111", 1), ("99999", 1)]
  expected = "109 1873/200, 175 1873/200, 258 1873/200"
  in_turn = best_time(() => {
    for store in all { _ = tree.distance(shopper, store, :proportions) }
  })

  var stores = collection_of(tree, all)
  by_sample = best_time(() => check_nearest(stores.nearest(shopper, limit: 3), expected))
  check("the search took {by_sample}, against {in_turn}", by_sample * 5 <= in_turn)

  stores.put("shopper", shopper)
  by_name = best_time(() => check_nearest(stores.nearest_to_member("shopper", limit: 3), expected))
  check("the search by name took {by_name}, against {in_turn}", by_name * 5 <= in_turn)
}

fn check_nearest(found: [Neighbor], expected: Str) {
  listed = found.map(each => "{each.name} {each.distance}").join(", ")
  check("the nearest are {listed}", listed == expected)
}
