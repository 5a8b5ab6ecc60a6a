// A sample that's checked and tidied once, so that it can be kept and compared with many others.

must not panic

import ./categories { Categories }
import ./earthmover { Tree }
import ./samples { CompareError, Sample, Scaling, read_sample }

// The sample has one amount for each category where it isn't 0, in byte order of the categories.
pub type Prepared { pub readonly sample: Sample, pub readonly total: Int }

pub fn Prepared.new(categories: Categories, given: Sample) -> Prepared fails CompareError {
  stock = read_sample(categories, given, 0)
  Prepared { sample: tidied(given), total: stock.total }
}

// Returns the distance to a sample that this one can be compared with, times both totals if scaled,
// or none if that's too large.
pub fn Prepared.cost_to(self, other: Prepared, tree: Tree, scaling: Scaling) -> i128? {
  comparison = tree.compare(@sample, other.sample, scaling) catch _ { return none }
  comparison.cost
}

fn tidied(given: Sample) -> Sample {
  var items = given.filter(item => item.1 != 0), tidy = Sample()
  items.sort_by(item => item.0[..])
  for item in items {
    last = tidy.size - 1
    if last >= 0 and tidy[last].0 == item.0 { tidy[last].1 += item.1 } else { tidy.push(item) }
  }

  tidy
}
