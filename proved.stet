// Laws about more than one call. This file is only for proofs, and users can't import it.

import ./earthmover { Fraction, Sample, Scaling, Tree }
import ./samples { cost_between }

// Either both ways are refused, or both give the same distance.
pub fn is_the_same_either_way(tree: Tree, first: Sample, second: Sample, scaling: Scaling) -> Bool {
  claim result

  prove cost_between(tree.categories, first, second, scaling)
    == cost_between(tree.categories, second, first, scaling)
  distance_if_any(tree, first, second, scaling) == distance_if_any(tree, second, first, scaling)
}

fn distance_if_any(tree: Tree, first: Sample, second: Sample, scaling: Scaling) -> Fraction? {
  tree.distance(first, second, scaling) catch _ { return none }
}
