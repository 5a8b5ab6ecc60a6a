import earthmover { Branch, Collection, Fraction, Tree }
import ./shoppers { five_shoppers, listed, scaled_shoppers, shop }

const quintillion = 1_000_000_000_000_000_000

test "results come nearest first, and in byte order where they tie" {
  expect listed(five_shoppers().nearest([("gala", 3)])) == "Zed 0, ann 0, di 3, cy 6, bo 21"
}

test "a limit may cut through a tie" {
  shoppers = five_shoppers()
  expect listed(shoppers.nearest([("gala", 3)], limit: 1)) == "Zed 0"
  expect shoppers.nearest([("gala", 3)], limit: 0).is_empty()
  expect shoppers.nearest([("gala", 3)], limit: 1 << 56).size == 5
}

test "the greatest distance is itself allowed" {
  shoppers = five_shoppers()
  expect listed(shoppers.nearest([("gala", 3)], max_distance: Fraction(6)))
    == "Zed 0, ann 0, di 3, cy 6"
  expect listed(shoppers.nearest([("gala", 3)], max_distance: Fraction(11, 2)))
    == "Zed 0, ann 0, di 3"
}

test "a member is left out of its own search, but its equal isn't" {
  expect listed(five_shoppers().nearest_to_member("ann", limit: 2)) == "Zed 0, di 3"
}

test "a search follows the changes that were accepted, and no others" {
  var shoppers = five_shoppers()
  expect shoppers.put("ed", [("gala", 4)]) fails :unequal_totals(..)
  expect shoppers.add("ann", [("gala", 1)]) fails :unequal_totals(..)
  expect shoppers.put("ann", [("fuji", 3), ("pears", 0)]) fails :unknown_category(..)
  expect listed(shoppers.nearest([("gala", 3)])) == "Zed 0, ann 0, di 3, cy 6, bo 21"

  shoppers.remove("Zed")
  shoppers.put("bo", [("food", 3)])
  expect listed(shoppers.nearest_to_member("ann")) == "di 3, cy 6, bo 9"
}

test "a refusal says what was searched for" {
  shoppers = five_shoppers()
  expect shoppers.nearest([("gala", 4)]) fails :unequal_totals(:searched_sample, 4, 3)
  expect shoppers.nearest([("gala", -1)]) fails :negative_amount(:searched_sample, "gala")
  expect shoppers.nearest_to_member("ed") fails :not_a_member("ed")
}

test "an empty collection finds nothing, but still checks the sample" {
  empty = Collection(shop())
  expect empty.nearest([("gala", 7)]).is_empty()
  expect empty.nearest([("pears", 1)]) fails :unknown_category(:searched_sample, "pears")
  expect empty.nearest([("gala", Int.max_value()), ("fuji", 1)]) fails :total_too_large(
    :searched_sample
  )
  expect Collection(shop(), :proportions).nearest([]) fails :empty_sample(:searched_sample)
}

test "a lone member has no nearest, but fixes a searched sample's total" {
  var shoppers = Collection(shop())
  shoppers.put("ann", [("gala", 3)])
  shoppers.put("ann", [("tires", 5)])
  shoppers.add("ann", [("gala", 1)])
  expect shoppers.nearest_to_member("ann").is_empty()
  expect shoppers.nearest([("gala", 3)]) fails :unequal_totals(:searched_sample, 3, 6)
}

test "proportions follow what's added" {
  var shoppers = scaled_shoppers()
  expect listed(shoppers.nearest_to_member("cy")) == "ann 6/5, bo 29/5"
  shoppers.add("cy", [("tires", 5)])
  expect listed(shoppers.nearest_to_member("cy")) == "bo 8/15, ann 97/15"
}

test "a copy of a collection and its original change separately" {
  var original = Collection(shop(), :proportions)
  original.put("ann", [("gala", 3)])
  original.put("bo", [("fuji", 2), ("tires", 1)])
  var copied = copy original
  copied.add("ann", [("tires", 3)])
  _ = original.take_away("bo", [("tires", 1)])
  expect listed(original.nearest_to_member("ann")) == "bo 2"
  expect listed(copied.nearest_to_member("ann")) == "bo 23/6"
}

test "distances that are the same as floats are still told apart" {
  var shoppers = Collection(shop(), :proportions)
  shoppers.put("a", [("gala", quintillion / 10), ("tires", quintillion / 10 + 1)])
  shoppers.put("b", [("gala", 1), ("tires", 1)])
  expect listed(shoppers.nearest([("gala", 1)]))
    == "b 17/2, a 1700000000000000017/200000000000000001"
  expect listed(shoppers.nearest([("gala", 1)], max_distance: Fraction(17, 2))) == "b 17/2"
}

fn big_and_small() -> Collection {
  tree = Tree("r", [Branch { category: "x", parent: "r", length: 1_000 }])
  var samples = Collection(tree, :proportions)
  samples.put("big", [("x", quintillion)])
  samples.put("small", [("r", 1)])
  samples
}

test "too large a distance refuses just the searches that cover it" {
  var samples = big_and_small()
  expect listed(samples.nearest([("r", 1)])) == "small 0, big 1000"
  limit = each<Size?>(none, 0, 1)
  max_distance = each<Fraction?>(none, Fraction(0))
  expect samples.nearest([("r", quintillion)], limit, max_distance) fails :distance_too_large(
    :searched_sample,
    "big",
  )

  samples.put("huge", [("r", quintillion)])
  expect listed(samples.nearest_to_member("small")) == "huge 0, big 1000"
  expect samples.nearest_to_member("huge", limit, max_distance) fails :distance_too_large(
    :member("huge"),
    "big",
  )
}

test "of several that are too far, the first in byte order is named" {
  var samples = big_and_small()
  for name in ["Big", "bigger"] { samples.put(name, [("x", quintillion)]) }
  expect samples.nearest([("r", quintillion)]) fails :distance_too_large(:searched_sample, "Big")
}

expect Collection(shop()).nearest_to_each().is_empty()

test "every member's nearest, in byte order of the members" {
  expect five_shoppers()
      .nearest_to_each(limit: 1)
      .map(each => "{each.name}: {listed(each.nearest)}")
    == ["Zed: ann 0", "ann: Zed 0", "bo: cy 17", "cy: di 3", "di: Zed 3"]
}

test "a member with nothing near enough is still listed" {
  found = five_shoppers().nearest_to_each(limit: 1, max_distance: Fraction(3))
  expect found.map(each => "{each.name}: {listed(each.nearest)}")
    == ["Zed: ann 0", "ann: Zed 0", "bo: ", "cy: di 3", "di: Zed 3"]
}

test "one pair that's too far apart refuses every member's nearest" {
  var samples = big_and_small()
  samples.put("huge", [("r", quintillion)])
  expect samples.nearest_to_each(limit: each<Size?>(none, 0, 1)) fails :distance_too_large(
    :member("big"),
    "huge",
  )
  samples.remove("big")
  expect samples.nearest_to_each().size == 2
}

test "a tree may be just a root with an empty name" {
  var members = Collection(Tree("", []), :proportions)
  members.put("b", [("", 1)])
  members.put("a", [("", 7)])
  expect listed(members.nearest([("", 2)])) == "a 0, b 0"
  expect members.nearest_to_each(limit: 0).map(each => "{each.name}: {listed(each.nearest)}")
    == ["a: ", "b: "]
}
