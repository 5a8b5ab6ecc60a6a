import random
import ./earthmover { Branch }
import ./tests/mixtures { deep_tree, mixed_samples }

test "a table is the same however its samples are batched" (seed: u16) {
  var rng = random.new(seed)
  tree = deep_tree(edit rng)
  all = mixed_samples(edit rng, 8)
  expected = tree.distances(all, :proportions).rows
  for room in [0, 1, 300, 700] {
    expect distances_by_batch(tree, all, :proportions, room).rows == expected
  }
}

test "a bad sample in a later batch is reported before a distance that's too large" {
  tree = Tree("r", [Branch { category: "x", parent: "r", length: 1_000 }])
  most = Int.max_value()
  all: List<Sample> = [[("x", 1)], [("x", most)], [("r", most)], [("x", 1)], [("pears", 1)]]
  expect distances_by_batch(tree, all, :proportions, 1) fails :unknown_category(4, "pears")
  expect distances_by_batch(tree, all[..4], :proportions, 1) fails :distance_too_large
}
