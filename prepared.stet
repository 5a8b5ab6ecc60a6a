// A sample that's checked and tidied once, so that it can be kept and compared with many others.

must not panic

import ./categories { Categories }
import ./earthmover { Tree }
import ./loads { Loads, Spread, loads_of }
import ./samples { CompareError, Sample, Scaling, divisor, read_sample }

// The sample has one amount for each category where it isn't 0, in byte order of the categories. It
// has no loads if it's too deep or too heavy for them.
pub type Prepared {
  pub readonly sample: Sample,
  pub readonly total: Int,
  pub readonly loads: Loads?,
}

pub fn Prepared.new(categories: Categories, given: Sample) -> Prepared fails CompareError {
  // Tidying could hide a bad item, so the sample is checked as it was given. It's read again so
  // that zeros and repeats don't make a deep sample seem large enough to have loads.
  _ = read_sample(categories, given, 0)
  sample = tidied(given)
  stock = read_sample(categories, sample, 0)
  Prepared { sample, total: stock.total, loads: loads_of(categories.shape, stock.lots, 0) }
}

// Returns the distance to a sample that this one can be compared with, times both totals if scaled,
// or none if that's too large. If there's a spread, it has to hold any loads that this sample has.
pub fn Prepared.cost_to(
  self,
  other: Prepared,
  tree: Tree,
  scaling: Scaling,
  spread: Spread?,
) -> i128? {
  if spread is some(held) and @loads is not none and other.loads is some(loads) {
    return held.cost_to(divisor(other.total, scaling), loads, divisor(@total, scaling))
  }

  comparison = tree.compare(@sample, other.sample, scaling) catch _ { return none }
  comparison.cost
}

fn tidied(given: Sample) -> Sample {
  var items = given.filter(item => item.1 != 0), tidy = Sample()
  items.sort_by(item => item.0[..])
  for item in items {
    last = tidy.size - 1
    if last >= 0 and tidy[last].0 == item.0 { tidy[last].1 += item.1 } else { tidy.push(item) }
  }

  tidy
}
