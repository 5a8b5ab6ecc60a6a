// Checks the samples that a user gives, and puts them on a common scale.

must not panic

import ./categories { Categories }
import ./profile { Lot, are_on, bulk, can_be_added, crossing_cost, held, surplus }

part proofs/samples

// Amounts by category. Any category may have one, and those of a repeated category add up.
pub type Sample = List<(Text, Int)>

// Whether to compare the amounts as they are, or each as a share of its sample's total.
pub type Scaling = unscaled | proportions

// Why samples can't be compared. `sample` is a position among those given, counted from 0.
pub type CompareError =
  | unknown_category(sample: Int, category: Text)
  | negative_amount(sample: Int, category: Text)
  | total_too_large(sample: Int)
  | unequal_totals(sample: Int, total: Int, first_total: Int)
  | empty_sample(sample: Int)
  | distance_too_large

CompareError is Shown {
  fn text(self) -> Text {
    match self {
      :unknown_category(sample, category) =>
        "sample {sample} has \"{category}\", which isn't in the tree"
      :negative_amount(sample, category) =>
        "sample {sample} has a negative amount of \"{category}\""
      :total_too_large(sample) => "the total of sample {sample} is 2^63 or more"
      :unequal_totals(sample, total, first_total) => "sample {sample} totals {total} but sample 0 totals {first_total}, and scaling wasn't requested"
      :empty_sample(sample) => "sample {sample} totals 0, so it has no proportions"
      :distance_too_large =>
        "the distance, times both totals if scaled, is 2^127 or more, so use coarser units"
    }
  }
}

// What's wrong with a sample by itself. The caller turns it into an error that says whose it is.
pub type Fault =
  | unknown_category(category: Text)
  | negative_amount(category: Text)
  | total_too_large

// Returns the error for a fault in the sample at some position.
pub fn Fault.at(self, position: Int) -> CompareError {
  match self {
    :unknown_category(category) => :unknown_category(position, category)
    :negative_amount(category) => :negative_amount(position, category)
    :total_too_large => :total_too_large(position)
  }
}

// A sample that has been checked, with numbers in place of names.
pub data Stock { lots: List<Lot>, total: Int }

pub fn read_sample(categories: Categories, sample: [(Text, Int)]) -> Stock fails Fault {
  claim succeeds == is_valid(categories, sample)
  claim if succeeds { is_stock(categories, sample, result) }
  claim if fails fault { has_fault(categories, sample, fault) }

  var lots = List<Lot>(), total: i128 = 0
  for (category, amount) in sample {
    lots.push(read_item(categories, category, amount))
    total += amount
  }

  Stock { lots, total: Int.of(total) else fail :total_too_large }
}

// Checks amounts that aren't to be kept, and so may have any total.
pub fn check_items(categories: Categories, amounts: Sample) fails Fault {
  claim succeeds == has_good_items(categories, amounts)
  claim if fails fault {
    has_fault(categories, amounts, fault) and fault is not :total_too_large
  }

  for (category, amount) in amounts { _ = read_item(categories, category, amount) }
}

// This is inline because a call for each item would slow every comparison.
inline fn read_item(categories: Categories, category: Str, amount: Int) -> Lot fails Fault {
  node = categories.nodes.get(category) else fail :unknown_category(category)
  if amount < 0 { fail :negative_amount(category) }
  Lot { node, amount }
}

// Refuses a total that can't be compared with that of the first sample.
pub fn check_total(total: Int, first_total: Int, scaling: Scaling, position: Int)
    fails CompareError {
  match scaling {
    :unscaled => if total != first_total { fail :unequal_totals(position, total, first_total) }
    :proportions => if total == 0 { fail :empty_sample(position) }
  }
}

// Returns the number that a sample's amounts are divided by.
pub fn divisor(total: Int, scaling: Scaling) -> Int {
  match scaling {
    :unscaled => 1
    :proportions => total
  }
}

// Returns the number that a cost between two samples is divided by.
pub fn common_denominator(first_total: Int, second_total: Int, scaling: Scaling) -> i128 {
  i128(divisor(first_total, scaling)) * divisor(second_total, scaling)
}

// The first sample less the second. Its amounts are whole numbers, to be divided by `denominator`.
pub data Difference { lots: List<Lot>, denominator: i128 }

pub fn difference(
  categories: Categories,
  first: Sample,
  second: Sample,
  scaling: Scaling,
) -> Difference fails CompareError {
  claim succeeds == can_compare(categories, first, second, scaling)
  claim if succeeds {
    result.denominator == denominator_of(first, second, scaling) and result.denominator > 0
  }

  claim if succeeds {
    is_difference(categories, first, second, scaling, result.lots) and can_be_added(result.lots)
  }

  claim if fails error {
    blames(categories, error, 0, first, first, scaling)
      or blames(categories, error, 1, second, first, scaling)
  }

  from = read_sample(categories, first) catch fault { fail fault.at(0) }
  check_total(from.total, from.total, scaling, 0)
  to = read_sample(categories, second) catch fault { fail fault.at(1) }
  check_total(to.total, from.total, scaling, 1)

  // a/A - b/B is (aB - bA)/AB, so nothing is rounded.
  plus = scaled(from.lots, divisor(to.total, scaling))
  minus = scaled(to.lots, -divisor(from.total, scaling))
  proof lots_are_the_difference(categories, first, second, scaling, plus, minus)
  Difference { lots: plus + minus, denominator: common_denominator(from.total, to.total, scaling) }
}

fn scaled(lots: [Lot], factor: Int) -> List<Lot> {
  proved require every lot in lots { 0 <= lot.amount < 1 << 63 }

  lots.map(lot => Lot { ..lot, amount: lot.amount * factor })
}

// The claims are written in terms of these definitions, which are never compiled.

pub spec fn total_of(sample: [(Text, Int)]) -> Int { sample.sum(item => item.1) }

// The amount at a category itself.
pub spec fn amount_at(sample: [(Text, Int)], category: Str) -> Int {
  sample.sum(item => if item.0 == category { item.1 } else { 0 })
}

// The amount in a subtree.
pub spec fn amount_under(categories: Categories, sample: [(Text, Int)], top: Int) -> Int {
  sample.sum(item => if categories.shape.is_under(categories.node(item.0), top) {
    item.1
  } else {
    0
  })
}

pub spec fn has_good_items(categories: Categories, sample: [(Text, Int)]) -> Bool {
  every item in sample { categories.nodes.has(item.0) and item.1 >= 0 }
}

pub spec fn is_valid(categories: Categories, sample: [(Text, Int)]) -> Bool {
  has_good_items(categories, sample) and total_of(sample) < 1 << 63
}

pub spec fn is_comparable(sample: Sample, first: Sample, scaling: Scaling) -> Bool {
  if scaling is :unscaled { total_of(sample) == total_of(first) } else { total_of(sample) > 0 }
}

pub spec fn can_compare(
  categories: Categories,
  first: Sample,
  second: Sample,
  scaling: Scaling,
) -> Bool {
  is_valid(categories, first)
    and is_valid(categories, second)
    and is_comparable(first, second, scaling)
    and is_comparable(second, first, scaling)
}

// Whether an error has a sample's position, and names a fault that the sample really has.
pub spec fn blames(
  categories: Categories,
  error: CompareError,
  position: Int,
  sample: Sample,
  first: Sample,
  scaling: Scaling,
) -> Bool {
  match error {
    :unequal_totals(at, total, first_total) => at == position
      and scaling is :unscaled
      and total == total_of(sample)
      and first_total == total_of(first)
      and total != first_total
    :empty_sample(at) => at == position and scaling is :proportions and total_of(sample) == 0
    :unknown_category(at, category) =>
      at == position and has_fault(categories, sample, :unknown_category(category))
    :negative_amount(at, category) =>
      at == position and has_fault(categories, sample, :negative_amount(category))
    :total_too_large(at) => at == position and has_fault(categories, sample, :total_too_large)
    :distance_too_large => false
  }
}

pub spec fn has_fault(categories: Categories, sample: [(Text, Int)], fault: Fault) -> Bool {
  match fault {
    :unknown_category(category) => not categories.nodes.has(category)
      and any item in sample { item.0 == category }
    :negative_amount(category) => any item in sample { item.0 == category and item.1 < 0 }
    :total_too_large => has_good_items(categories, sample) and total_of(sample) >= 1 << 63
  }
}

// What a sample's amounts are divided by.
pub spec fn whole_of(sample: Sample, scaling: Scaling) -> Int {
  if scaling is :unscaled { 1 } else { total_of(sample) }
}

// The gaps and costs below are whole numbers, which are to be divided by this.
pub spec fn denominator_of(first: Sample, second: Sample, scaling: Scaling) -> Int {
  whole_of(first, scaling) * whole_of(second, scaling)
}

// How much more the first sample has than the second, at a category itself.
pub spec fn gap_at(first: Sample, second: Sample, scaling: Scaling, category: Str) -> Int {
  amount_at(first, category) * whole_of(second, scaling)
    - amount_at(second, category) * whole_of(first, scaling)
}

// How much more the first sample has than the second, in a subtree.
pub spec fn gap_under(
  categories: Categories,
  first: Sample,
  second: Sample,
  scaling: Scaling,
  top: Int,
) -> Int {
  amount_under(categories, first, top) * whole_of(second, scaling)
    - amount_under(categories, second, top) * whole_of(first, scaling)
}

// The distance: the cost of moving each subtree's surplus over its branch.
pub spec fn cost_between(
  categories: Categories,
  first: Sample,
  second: Sample,
  scaling: Scaling,
) -> Int {
  range_list(0, categories.shape.nodes.size).sum(
    top => crossing_cost(categories.shape, top, gap_under(categories, first, second, scaling, top))
  )
}

pub spec fn is_stock(categories: Categories, sample: [(Text, Int)], stock: Stock) -> Bool {
  stock.total == total_of(sample)
    and stock.total >= 0
    and are_lots_of(categories, sample, stock.lots, 1)
    and can_be_added(stock.lots)
}

// Whether the lots are a sample's items, each multiplied by a factor.
pub spec fn are_lots_of(
  categories: Categories,
  sample: [(Text, Int)],
  lots: [Lot],
  factor: Int,
) -> Bool {
  lots.size == sample.size and are_on(categories.shape, lots) and every at, lot in lots {
    lot.node == categories.node(sample[at].0) and lot.amount == sample[at].1 * factor
  }
}

pub spec fn is_difference(
  categories: Categories,
  first: Sample,
  second: Sample,
  scaling: Scaling,
  lots: [Lot],
) -> Bool {
  are_on(categories.shape, lots)
    and surplus(categories.shape, lots, 0) == 0
    and (every node, name in categories.names {
      held(lots, node) == gap_at(first, second, scaling, name)
    })
    and every top in 0..categories.names.size {
      surplus(categories.shape, lots, top) == gap_under(categories, first, second, scaling, top)
    }
}
