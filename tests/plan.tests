import earthmover { Branch, Fraction, Plan, Sample, Tree }
import /harness/inputs { Form }
import ./model { Amount, Model, times, total }
import ./shoppers { shop, shop_with_bread }

fn summary(plan: Plan) -> List<Text> {
  plan.transfers.map(each => "{each.amount} {each.from} to {each.to} costs {each.cost}")
}

test "near categories trade first, and what's shared stays put" {
  plan =
    shop_with_bread().plan([("gala", 3), ("bread", 1)], [("fuji", 2), ("bread", 1), ("tires", 1)])
  expect summary(plan) == ["2 gala to fuji costs 4", "1 gala to tires costs 17"]
  expect plan.cost == Fraction(21)
}

test "a scaled plan moves proportions" {
  plan = shop().plan([("gala", 5)], [("apples", 1), ("shop", 2)], :proportions)
  expect summary(plan) == ["1/3 gala to apples costs 1/3", "2/3 gala to shop costs 16/3"]
  expect plan.cost == Fraction(17, 3)
}

test "samples in the same proportions need no transfers, and no branch contributes" {
  first: Sample = [("gala", 1), ("tires", 2)]
  second: Sample = [("tires", 6), ("gala", 2), ("gala", 1)]
  expect shop().plan(first, second, :proportions) == Plan { transfers: [], cost: Fraction(0) }
  expect shop().contributions(first, second, :proportions).is_empty()
}

test "a move over a branch of length 0 is free, and is still made" {
  tree = Tree("a", [Branch { category: "b", parent: "a", length: 0 }])
  expect summary(tree.plan([("a", 1)], [("b", 1)])) == ["1 a to b costs 0"]
}

test "the largest amounts and lengths" {
  most = Int.max_value()
  tree = Tree("a", ["b", "c"].map(category => Branch { category, parent: "a", length: most }))
  plan = tree.plan([("b", most)], [("c", most)])
  expect summary(plan) == ["{most} b to c costs {2 * i128(most) * most}"]
}

expect shop().plan([], []) == Plan { transfers: [], cost: Fraction(0) }
expect shop().plan([("gala", 1)], [("gala", 2)]) fails :unequal_totals(1, 2, 1)

test "a plan keeps every rule" (model: Model, a: List<(u8, Amount)>, b: List<(u8, Amount)>) {
  (first, second) = model.even_samples(a, b)
  carry_out(model, model.tree().plan(first, second), first, second, 1)
}

test "a scaled plan keeps every rule" (model: Model, a: List<(u8, Amount)>, b: List<(u8, Amount)>) {
  first = model.sample(a + [(u8(1), Amount(1))])
  second = model.sample(b + [(u8(2), Amount(1))])
  plan = model.tree().plan(first, second, :proportions)
  carry_out(
    model,
    plan,
    times(first, total(second)),
    times(second, total(first)),
    total(first) * total(second),
  )
}

// Walks each transfer along its route. The samples count in units of 1/denominator.
fn carry_out(model: Model, plan: Plan, first: Sample, second: Sample, denominator: Int) {
  var held = Map<Text, Int>(), went_up = Set<Text>(), went_down = Set<Text>(), spent = 0
  for (category, amount) in first { held.get_or_insert(category, 0) += amount }
  for transfer in plan.transfers {
    amount = in_units(transfer.amount, denominator)
    expect 0 < amount <= held[transfer.from]
    expect not plan.transfers.any(other => other.to == transfer.from)
    expect plan.transfers.count(other => other.from == transfer.from and other.to == transfer.to)
      == 1
    held[transfer.from] -= amount
    held.get_or_insert(transfer.to, 0) += amount

    cost = amount * model.route_length(transfer.from, transfer.to)
    expect in_units(transfer.cost, denominator) == cost
    spent += cost

    (up, down) = model.route(transfer.from, transfer.to)
    for branch in up { went_up.add(branch.category) }
    for branch in down { went_down.add(branch.category) }
  }

  for (category, amount) in second { held.get_or_insert(category, 0) -= amount }
  expect held.all((_, amount) => amount == 0)
  expect not went_up.has_any(went_down)
  expect spent == in_units(plan.cost, denominator) and spent == model.distance(first, second)
  expect plan.transfers.size < max(held.size, 1)
}

fn in_units(value: Fraction, denominator: Int) -> Int {
  expect denominator % value.denominator == 0
  Int(value.numerator * (denominator / value.denominator))
}

test "a tree may be far deeper than the stack" {
  depth = 100_000
  chain = Form.chain.tree(depth + 1)
  expect summary(chain.plan([("{depth}", 2)], [("0", 2)])) == ["2 100000 to 0 costs 200000"]
}
