import earthmover { Branch, CompareError, Fraction, Sample, Tree }
import ./model { Amount, Model }
import ./shoppers { shop }

const most = Int.max_value()

test "two kinds of apples are nearer than apples and tires" {
  expect shop().distance([("gala", 3)], [("fuji", 3)]) == Fraction(6)
  expect shop().distance([("gala", 3)], [("tires", 3)]) == Fraction(51)
}

test "amounts may be at inner categories, and repeats add up" {
  expect shop().distance([("gala", 1), ("shop", 1), ("gala", 1)], [("food", 3)]) == Fraction(11)
}

expect shop().distance([], [("gala", 0)]) == Fraction(0)
expect Tree("all", []).distance([("all", 4)], [("all", 4)]) == Fraction(0)
expect shop().has("gala") and shop().has("shop") and not shop().has("Gala")

test "a bad sample is refused by its position" {
  good: Sample = [("gala", 1)]
  expect shop().distance(good, [("kiwi", 0)]) fails :unknown_category(1, "kiwi")
  expect shop().distance([("fuji", 2), ("fuji", -1)], good) fails :negative_amount(0, "fuji")
  expect shop().distance(good, [("gala", most), ("fuji", 1)]) fails :total_too_large(1)
  expect shop().distance(good, [("gala", 2)]) fails :unequal_totals(1, 2, 1)
}

test "of several faults, the first is reported" {
  expect shop().distance([("fuji", -1), ("kiwi", 1)], [("plum", 1)]) fails :negative_amount(
    0,
    "fuji",
  )
  expect shop().distance([("gala", 1)], [("gala", 5), ("kiwi", 1)]) fails :unknown_category(
    1,
    "kiwi",
  )
  far: List<Sample> = [[("gala", most)], [("tires", most)], [("kiwi", 1)]]
  expect shop().distances(far[..2], :proportions) fails :distance_too_large
  expect shop().distances(far, :proportions) fails :unknown_category(2, "kiwi")
}

test "a bad item is reported even if the items before it add up to too much" {
  good: Sample = [("gala", 1)]
  full: Sample = [("gala", most), ("fuji", 1)]
  expect shop().distance(full + [("fuji", -5)], good) fails :negative_amount(0, "fuji")
  expect shop().distance(good, full + [("kiwi", 1)]) fails :unknown_category(1, "kiwi")
}

test "each refusal says what's wrong" {
  expect "{CompareError.unknown_category(1, "a")}" == `sample 1 has "a", which isn't in the tree`
  expect "{CompareError.negative_amount(0, "a")}" == `sample 0 has a negative amount of "a"`
  expect "{CompareError.total_too_large(1)}" == "the total of sample 1 is 2^63 or more"
  expect "{CompareError.distance_too_large}"
    == "the distance, times both totals if scaled, is 2^127 or more, so use coarser units"
  expect "{CompareError.unequal_totals(1, 2, 3)}"
    == "sample 1 totals 2 but sample 0 totals 3, and scaling wasn't requested"
}

test "the largest amounts are exact, or else refused" {
  chain = Tree("a", [("b", "a"), ("c", "b"), ("d", "c")].map(((category, parent)) => Branch {
    category,
    parent,
    length: most,
  }))

  expect chain.distance([("a", most)], [("c", most)]) == Fraction(2 * i128(most) * most)
  expect chain.distance([("a", most)], [("d", most)]) fails :distance_too_large
}

test "the largest distance is 2^127 - 1" {
  lengths = [most, most, 2, 2]
  var branches =
    List.filled_by(4, n => Branch { category: "{n + 1}", parent: "{n}", length: lengths[n] })
  branches.push(Branch { category: "one", parent: "4" })
  branches.push(Branch { category: "two", parent: "4", length: 2 })
  chain = Tree("0", branches)
  expect chain.distance([("0", most)], [("4", most - 1), ("one", 1)]) == Fraction(i128.max_value())
  expect chain.distance([("0", most)], [("4", most - 1), ("two", 1)]) fails :distance_too_large
}

test "it sums the surplus over each branch, either way round" (
  model: Model,
  a: List<(u8, Amount)>,
  b: List<(u8, Amount)>,
) {
  (first, second) = model.even_samples(a, b)
  expected = Fraction(model.distance(first, second))
  expect model.tree().distance(first, second) == expected
  expect model.tree().distance(second, first) == expected
}

test "routes may be longer than an Int, if little or nothing takes them" {
  chain =
    Tree("0", List.filled_by(9, n => Branch { category: "{n + 1}", parent: "{n}", length: most }))
  expect chain.distance([("9", most)], [("9", most - 1), ("0", 1)]) == Fraction(9 * i128(most))
  expect chain.distance([("9", most)], [("8", most)]) == Fraction(i128(most) * most)
  expect chain.distance([("9", most)], [("0", most)]) fails :distance_too_large
}

test "it's the cost of the best pairing of units" (model: Model, picks: [(u8, u8); 4]) {
  first = model.sample(picks.map(((from, _)) => (from, Amount(1))))
  second = model.sample(picks.map(((_, to)) => (to, Amount(1))))
  best = model.cheapest_pairing(first.map(((name, _)) => name), second.map(((name, _)) => name))
  expect model.tree().distance(first, second) == Fraction(best)
}
