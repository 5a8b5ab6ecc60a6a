// Checks the samples that a user gives, and puts them on a common scale.

import ./categories { Categories }
import ./profile { Lot }

// Amounts by category. Any category may have one, and those of a repeated category add up.
pub type Sample = List<(Text, Int)>

// Whether to compare the amounts as they are, or each as a share of its sample's total.
pub type Scaling = unscaled | proportions

// Why samples can't be compared. `sample` is a position among those given, counted from 0.
pub type CompareError =
  | unknown_category(sample: Int, category: Text)
  | negative_amount(sample: Int, category: Text)
  | total_too_large(sample: Int)
  | unequal_totals(sample: Int, total: Int, first_total: Int)
  | empty_sample(sample: Int)
  | distance_too_large

CompareError is Shown {
  fn text(self) -> Text {
    match self {
      :unknown_category(sample, category) =>
        "sample {sample} has \"{category}\", which isn't in the tree"
      :negative_amount(sample, category) =>
        "sample {sample} has a negative amount of \"{category}\""
      :total_too_large(sample) => "the total of sample {sample} is 2^63 or more"
      :unequal_totals(sample, total, first_total) => "sample {sample} totals {total} but sample 0 totals {first_total}, and scaling wasn't requested"
      :empty_sample(sample) => "sample {sample} totals 0, so it has no proportions"
      :distance_too_large => "the exact distance needs more than 127 bits, so use coarser units"
    }
  }
}

// A sample that has been checked, with numbers in place of names.
pub data Stock { lots: List<Lot>, total: Int }

// Checks samples that are all to be compared with one another.
pub fn read_samples(categories: Categories, samples: [Sample], scaling: Scaling) -> List<Stock>
    fails CompareError {
  var stocks = List<Stock>()
  for position, sample in samples {
    stocks.push(read_sample(categories, sample, position))
    check_total(stocks[position].total, stocks[0].total, scaling, position)
  }

  stocks
}

fn read_sample(categories: Categories, sample: [(Text, Int)], position: Int) -> Stock
    fails CompareError {
  var lots = List<Lot>(), total = 0
  for (category, amount) in sample {
    node = categories.nodes.get(category) else fail :unknown_category(position, category)
    if amount < 0 { fail :negative_amount(position, category) }
    total = total.checked_add(amount) else fail :total_too_large(position)
    lots.push(Lot { node, amount })
  }

  Stock { lots, total }
}

// Refuses a total that can't be compared with that of the first sample.
fn check_total(total: Int, first_total: Int, scaling: Scaling, position: Int) fails CompareError {
  match scaling {
    :unscaled => if total != first_total { fail :unequal_totals(position, total, first_total) }
    :proportions => if total == 0 { fail :empty_sample(position) }
  }
}

// Returns the number that a sample's amounts are divided by.
pub fn divisor(total: Int, scaling: Scaling) -> Int {
  match scaling {
    :unscaled => 1
    :proportions => total
  }
}

// The first sample less the second. Its amounts are whole numbers, to be divided by `denominator`.
pub data Difference { lots: List<Lot>, denominator: i128 }

pub fn difference(
  categories: Categories,
  first: Sample,
  second: Sample,
  scaling: Scaling,
) -> Difference fails CompareError {
  from = read_sample(categories, first, 0)
  check_total(from.total, from.total, scaling, 0)
  to = read_sample(categories, second, 1)
  check_total(to.total, from.total, scaling, 1)

  // a/A - b/B is (aB - bA)/AB, so nothing is rounded.
  from_divisor = divisor(from.total, scaling)
  to_divisor = divisor(to.total, scaling)
  Difference {
    lots: scaled(from.lots, to_divisor) + scaled(to.lots, -from_divisor),
    denominator: i128(from_divisor) * to_divisor,
  }
}

fn scaled(lots: [Lot], factor: Int) -> List<Lot> {
  lots.map(lot => Lot { ..lot, amount: lot.amount * factor })
}
