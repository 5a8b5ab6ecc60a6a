// A pair is compared in whichever way is quickest, which depends on the sizes and depths of all the
// samples. These mix them, so that one call takes several ways.

import earthmover { Branch, Collection, Sample, Tree }
import random
import ./ledger { Ledger }

const categories = 400

// It's about 200 branches deep, and a few branches may be so long that a sample is heavy.
pub fn deep_tree(edit rng: random.Rng) -> Tree {
  Tree("0", List.filled_by(categories - 1, n => Branch {
    category: "{n + 1}",
    parent: "{n - rng.below(min(n + 1, 3))}",
    length: if rng.below(categories) == 0 { 1 << 58 } else { rng.below(3) },
  }))
}

pub fn mixed_samples(edit rng: random.Rng, count: Size) -> List<Sample> {
  List.filled_by(count, _ => {
    List.filled_by(1 << rng.below(7), _ => ("{rng.below(categories)}", 1 + rng.below(3)))
  })
}

test "a table of large and small samples agrees with each pair" (seed: u16) {
  var rng = random.new(seed)
  tree = deep_tree(edit rng)
  all = mixed_samples(edit rng, 8)
  found = tree.distances(all, :proportions)
  for a, first in all {
    for b, second in all[..a] {
      expect found.between(a, b) == tree.distance(first, second, :proportions)
    }
  }
}

test "searches among large and small members agree with the model" (seed: u16) {
  var rng = random.new(seed)
  tree = deep_tree(edit rng)
  var real = Collection(tree, :proportions), model = Ledger { tree, scaling: :proportions }
  for at, sample in mixed_samples(edit rng, 6) {
    expect real.nearest(sample) == model.nearest(:searched_sample, sample, none, none)
    real.put("{at}", sample)
    model.put("{at}", sample)
  }

  expect real.nearest_to_each() == model.nearest_to_each(none, none)
}
