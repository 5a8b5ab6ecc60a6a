import earthmover { Branch, Contribution, Fraction, Sample, Tree }
import ./model { Amount, Model }
import ./shoppers { shop, shop_with_bread }

fn summary(contributions: [Contribution]) -> List<Text> {
  contributions.map(each => "{each.category} {each.direction} {each.amount} costs {each.cost}")
}

test "the costliest branches come first, and ties go by name" {
  first: Sample = [("gala", 3), ("bread", 1)]
  second: Sample = [("fuji", 2), ("bread", 1), ("tires", 1)]
  all: List<Text> = [
    "tires down 1 costs 9",
    "food up 1 costs 5",
    "gala up 3 costs 3",
    "apples up 1 costs 2",
    "fuji down 2 costs 2",
  ]

  expect summary(shop_with_bread().contributions(first, second)) == all
  for limit in 0..8 {
    expect summary(shop_with_bread().contributions(first, second, limit: limit))
      == all.first_items(limit)
  }
}

test "a limit that splits a tie keeps the names whose bytes come first" {
  names = ["é", "b", "", "B", "ab", "a"]
  tree = Tree("root", names.map(category => Branch { category, parent: "root" }))
  spread: Sample = names.map(name => (Text(name), 1))
  found = tree.contributions(spread, [("root", 6)], limit: 5)
  expect found.map(each => each.category) == ["", "B", "a", "ab", "b"]
}

test "scaled contributions are in proportions" {
  found = shop().contributions([("apples", 1), ("food", 2)], [("food", 5)], :proportions)
  expect summary(found) == ["apples up 1/3 costs 2/3"]
}

test "scaled contributions are ranked and cut too" {
  first: Sample = [("gala", 1), ("tires", 1)]
  second: Sample = [("fuji", 2), ("tires", 1)]
  expect summary(shop().contributions(first, second, :proportions, limit: 3))
    == ["tires up 1/6 costs 3/2", "food down 1/6 costs 5/6", "fuji down 2/3 costs 2/3"]
}

test "a branch of length 0 contributes nothing" {
  tree = Tree("a", [Branch { category: "b", parent: "a", length: 0 }])
  expect tree.contributions([("a", 1)], [("b", 1)]).is_empty()
}

expect shop().contributions([("gala", 1)], [("gala", 2)]) fails :unequal_totals(1, 2, 1)

test "they're the model's surpluses, and add up to the distance" (
  model: Model,
  a: List<(u8, Amount)>,
  b: List<(u8, Amount)>,
  limit: Amount,
) {
  (first, second) = model.even_samples(a, b)
  surpluses = model.surpluses(first, second)
  all = model.branches().map(branch => {
    surplus = surpluses[branch.category]
    Contribution {
      category: branch.category,
      direction: if surplus > 0 { :up } else { :down },
      amount: Fraction(surplus.abs()),
      cost: Fraction(surplus.abs() * branch.length),
    }
  })

  expected = all
    .filter(each => each.cost.numerator > 0)
    .sorted_by(each => (-each.cost.numerator, each.category))
  found = model.tree().contributions(first, second)
  expect found == expected
  expect model.tree().contributions(first, second, limit: limit) == expected.first_items(limit)
  expect Fraction(found.sum(each => each.cost.numerator)) == model.tree().distance(first, second)
}
