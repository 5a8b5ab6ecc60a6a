// Checks the samples that a user gives, and puts them on a common scale.

import ./categories { Categories }
import ./profile { Lot }

// Amounts by category. Any category may have one, and those of a repeated category add up.
pub type Sample = List<(Text, Int)>

// Why samples can't be compared. `sample` is a position among those given, counted from 0.
pub type CompareError =
  | unknown_category(sample: Int, category: Text)
  | negative_amount(sample: Int, category: Text)
  | total_too_large(sample: Int)
  | unequal_totals(sample: Int, total: Int, first_total: Int)
  | distance_too_large

CompareError is Shown {
  fn text(self) -> Text {
    match self {
      :unknown_category(sample, category) =>
        "sample {sample} has \"{category}\", which isn't in the tree"
      :negative_amount(sample, category) =>
        "sample {sample} has a negative amount of \"{category}\""
      :total_too_large(sample) => "the total of sample {sample} is 2^63 or more"
      :unequal_totals(sample, total, first_total) => "sample {sample} totals {total} but sample 0 totals {first_total}, and scaling wasn't requested"
      :distance_too_large => "the exact distance needs more than 127 bits, so use coarser units"
    }
  }
}

// A sample that has been checked, with numbers in place of names.
pub data Stock { lots: List<Lot>, total: Int }

pub fn read_sample(categories: Categories, sample: [(Text, Int)], position: Int) -> Stock
    fails CompareError {
  var lots = List<Lot>(), total = 0
  for (category, amount) in sample {
    node = categories.nodes.get(category) else fail :unknown_category(position, category)
    if amount < 0 { fail :negative_amount(position, category) }
    total = total.checked_add(amount) else fail :total_too_large(position)
    lots.push(Lot { node, amount })
  }

  Stock { lots, total }
}

// Returns the lots of the first stock, and those of the second as debts.
pub fn difference(first: Stock, second: Stock) -> List<Lot> {
  first.lots + second.lots.map(lot => Lot { ..lot, amount: -lot.amount })
}
