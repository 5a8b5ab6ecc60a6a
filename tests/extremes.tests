// Runs every call on numbers near the limits.

import big
import earthmover { Branch, Collection, Fraction, Sample, Scaling, Tree }
import ./ledger { Ledger, outcome }

table Magnitude | value: Int {
  zero          | 0
  one           | 1
  medium        | 3_037_000_499
  large         | 1_000_000_000_000_000_003
  half          | 4_611_686_018_427_387_903
  most          | 9_223_372_036_854_775_807
}

type Category = Int where 0 <= it <= 4

test "huge numbers give one answer from every call, or one refusal" (
  lengths: [Magnitude; 4],
  amounts: [Magnitude; 3],
  places: [Category; 4],
  scaling: Scaling,
) {
  parents = [0, 1, 0, 3]
  tree = Tree("0", List.filled_by(4, n => Branch {
    category: "{n + 1}",
    parent: "{parents[n]}",
    length: lengths[n].value,
  }))

  last = if scaling is :unscaled { amounts[0] } else { amounts[2] }
  first: Sample = [("{places[0]}", amounts[0].value), ("{places[1]}", amounts[1].value)]
  second: Sample = [("{places[2]}", amounts[1].value), ("{places[3]}", last.value)]

  try_a_collection(tree, first, second, scaling)
  distance = tree.distance(first, second, scaling) catch refusal {
    expect tree.plan(first, second, scaling) fails same and same == refusal
    expect tree.contributions(first, second, scaling) fails same and same == refusal
    expect tree.distances([first, second], scaling) fails same and same == refusal
    return
  }

  expect tree.distances([first, second], scaling).between(0, 1) == distance
  expect add_up_to(tree.plan(first, second, scaling).transfers.map(each => each.cost), distance)
  expect add_up_to(tree.contributions(first, second, scaling).map(each => each.cost), distance)
}

// The model takes its distances from `Tree.distance`.
fn try_a_collection(tree: Tree, first: Sample, second: Sample, scaling: Scaling) {
  var real = Collection(tree, scaling), model = Ledger { tree, scaling }
  expect outcome(() => real.put("a", first)) == outcome(() => model.put("a", first))
  expect outcome(() => real.nearest(second))
    == outcome(() => model.nearest(:searched_sample, second, none, none))

  expect outcome(() => real.put("b", second)) == outcome(() => model.put("b", second))
  expect outcome(() => real.nearest_to_member("b"))
    == outcome(() => model.nearest_to_member("b", none, none))
  expect outcome(() => real.nearest_to_each()) == outcome(() => model.nearest_to_each(none, none))

  // Without scaling, only a lone member's total can change.
  expect outcome(() => real.remove("b")) == outcome(() => model.remove("b"))
  expect outcome(() => real.add("a", second)) == outcome(() => model.add("a", second))
  expect outcome(() => real.take_away("a", first)) == outcome(() => model.take_away("a", first))
  expect outcome(() => real.sample("a")) == outcome(() => model.sample("a"))
}

fn add_up_to(parts: [Fraction], whole: Fraction) -> Bool {
  var numerator = wide(whole.numerator), denominator = wide(whole.denominator)
  for part in parts {
    numerator = numerator.mul(wide(part.denominator)).sub(wide(part.numerator).mul(denominator))
    denominator = denominator.mul(wide(part.denominator))
  }

  numerator.is_zero()
}

fn wide(number: i128) -> big.Integer { big.Integer.from_i128(number) }
