// What searches of a collection may cost.

import earthmover { Neighbor, Sample }
import random
import /harness/inputs { Form, collection_of, random_sample }
import /harness/measures { best_time, check }

// One shopper among large stores, as a sample and then as a member.
pub fn try_a_small_sample() {
  tree = Form.bushy.tree(100_000)
  all: List<Sample> =
    List.filled_by(500, m => List.filled_by(2_000, k => ("{(7_919 * m + 47 * k) % 100_000}", 1)))
  shopper: Sample = [("11111", 1), ("99999", 1)]
  expected = "109 1873/200, 175 1873/200, 258 1873/200"
  in_turn = best_time(() => {
    for store in all { _ = tree.distance(shopper, store, :proportions) }
  })

  var stores = collection_of(tree, all)
  by_sample = best_time(() => check_nearest(stores.nearest(shopper, limit: 3), expected))
  check("the search took {by_sample}, against {in_turn}", by_sample * 5 <= in_turn)

  stores.put("shopper", shopper)
  by_name = best_time(() => check_nearest(stores.nearest_to_member("shopper", limit: 3), expected))
  check("the search by name took {by_name}, against {in_turn}", by_name * 5 <= in_turn)
}

// Whatever the tree and the members, a search is about as quick as any for a larger sample.
pub fn try_sizes_of_sample() {
  var rng = random.new(1)
  for (categories, stem) in [(1_000_000, 0), (1_000_000, 500), (30_000, 0), (1_000, 3_000)] {
    tree = Form.bushy.tree(categories, stem)
    for _ in 0..6 {
      items = 16 << rng.below(11)
      all = List.filled_by(1 + rng.below(200_000 / items), _ => {
        random_sample(edit rng, categories, items)
      })

      title = "among {all.size} of {items} amounts, in {categories} under a stem of {stem},"
      var members = collection_of(tree, all), quickest = 24h
      for size in [256, 64, 16, 4, 1] {
        sample = random_sample(edit rng, categories, size)
        by_sample = best_time(() => { _ = members.nearest(sample, limit: 3) })
        members.put("searched", sample)
        by_name = best_time(() => { _ = members.nearest_to_member("searched", limit: 3) })
        taken = max(by_sample, by_name)
        check("{title} {size} took {taken}, and more {quickest}", taken <= quickest * 3 + 2ms)
        quickest = min(quickest, taken)
      }
    }
  }
}

// A large sample among small members, which are 64, 65 and then 200 branches deep.
pub fn try_deep_members() {
  all: List<Sample> = List.filled_by(5_000, m => [("{20_000 + 16 * m}", 1)])
  everything: Sample = List.filled_by(100_000, k => ("{k}", 1))
  expected = "0 192593/20000, 1 192593/20000, 10 192593/20000"
  for depth in [64, 65, 200] {
    members = collection_of(Form.bushy.tree(100_000, stem: depth - 5), all)
    taken = best_time(() => check_nearest(members.nearest(everything, limit: 3), expected))
    check("the search took {taken} at {depth} deep", taken < 1s)
  }
}

// Whatever the sizes of the members and of the sample, the gain shrinks by degrees. Twice the depth
// has twice the branches, and each takes up to twelve times as long once they're too many to keep.
pub fn try_depths() {
  var rng = random.new(1)
  trees = List.filled_by(9, n => Form.bushy.tree(20_000, stem: 8 << n))
  for _ in 0..12 {
    items = 1 << rng.below(5)
    all = List.filled_by(1 + rng.below(1_000), _ => random_sample(edit rng, 20_000, items))
    sample = random_sample(edit rng, 20_000, 1 << rng.below(16))
    title = "{sample.size} among {all.size} of {items} amounts"
    var before = 24h
    for n, tree in trees {
      members = collection_of(tree, all)
      taken = best_time(() => { _ = members.nearest(sample, limit: 3) })
      check("{title} took {taken} under {8 << n}, against {before}", taken <= before * 25 + 2ms)
      before = taken
    }
  }
}

fn check_nearest(found: [Neighbor], expected: Str) {
  listed = found.map(each => "{each.name} {each.distance}").join(", ")
  check("the nearest are {listed}", listed == expected)
}
