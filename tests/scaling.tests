import earthmover { Branch, CompareError, Fraction, Sample, Tree }
import ./model { Amount, Model, times, total }
import ./shoppers { shop }

test "unequal totals are compared only as proportions" {
  small: Sample = [("gala", 1), ("fuji", 2)]
  large: Sample = [("fuji", 50)]
  expect shop().distance(small, large) fails :unequal_totals(1, 50, 3)
  expect shop().distance(small, large, :proportions) == Fraction(2, 3)
  expect shop().distance(small, times(small, 7), :proportions) == Fraction(0)
}

test "equal totals are scaled too" {
  expect shop().distance([("gala", 3)], [("fuji", 3)], :proportions) == Fraction(2)
}

test "a sample that totals 0 has no proportions" {
  expect shop().distance([], [("gala", 1)], :proportions) fails :empty_sample(0)
  expect shop().distance([("gala", 1)], [("gala", 0)], :proportions) fails :empty_sample(1)
  expect "{CompareError.empty_sample(1)}" == "sample 1 totals 0, so it has no proportions"
}

test "the largest totals are scaled exactly, or else refused" {
  most = Int.max_value()
  first: Sample = [("gala", most - 1), ("fuji", 1)]
  second: Sample = [("gala", 1), ("fuji", most - 2)]
  moved = i128(most - 1) * (most - 1) - most
  expect shop().distance(first, second, :proportions)
    == Fraction(2 * moved, i128(most) * (most - 1))
  expect shop().distance(first, [("tires", most)], :proportions) fails :distance_too_large
}

test "a small distance between huge totals is refused for its true reason" {
  tree = Tree("a", [Branch { category: "b", parent: "a", length: 1_000 }])
  huge = 1_000_000_000_000_000_000
  expect tree.distance([("a", 1)], [("b", 1)], :proportions) == Fraction(1_000)
  expect tree.distance([("a", huge)], [("b", huge)], :proportions) fails refusal
    and "{refusal}".contains("times both totals")
}

test "proportions agree with the model, either way round" (
  model: Model,
  a: List<(u8, Amount)>,
  b: List<(u8, Amount)>,
) {
  first = model.sample(a)
  second = model.sample(b)
  tree = model.tree()
  if total(first) != total(second) {
    expect tree.distance(first, second) fails :unequal_totals(1, total(second), total(first))
  }

  if total(first) == 0 or total(second) == 0 {
    expect tree.distance(first, second, :proportions) fails :empty_sample(_)
    return
  }

  cost = model.distance(times(first, total(second)), times(second, total(first)))
  expected = Fraction(cost, total(first) * total(second))
  expect tree.distance(first, second, :proportions) == expected
  expect tree.distance(second, first, :proportions) == expected
}
