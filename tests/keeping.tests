import earthmover { Collection, CollectionError, Sample }
import ./shoppers { five_shoppers, scaled_shoppers, shop }

expect Collection(shop()).size() == 0
expect five_shoppers().size() == 5

test "names are compared byte for byte, and any text is one" {
  var shoppers = five_shoppers()
  expect shoppers.has("Zed") and not shoppers.has("zed") and not shoppers.has("")
  for name in ["", "é", "e\u{301}", "gala"] { shoppers.put(name, [("gala", 3)]) }
  expect shoppers.size() == 9 and shoppers.has("")
}

test "a member reads back in byte order, without repeats or zeros" {
  expect five_shoppers().sample("Zed") == [("gala", 3)]
  expect scaled_shoppers().sample("cy") == [("fuji", 6), ("gala", 4)]
}

test "a member is replaced or removed, and the others stay" {
  var shoppers = five_shoppers()
  shoppers.put("bo", [("food", 3)])
  shoppers.remove("ann")
  expect shoppers.size() == 4 and not shoppers.has("ann")
  expect shoppers.sample("bo") == [("food", 3)] and shoppers.sample("Zed") == [("gala", 3)]
}

test "a refusal names the member, and changes nothing" {
  var shoppers = five_shoppers()
  expect shoppers.put("ed", [("gala", 4)]) fails :unequal_totals(:member("ed"), 4, 3)
  expect shoppers.put("ann", [("fuji", 3), ("pears", 0)]) fails :unknown_category(
    :member("ann"),
    "pears",
  )
  expect shoppers.put("ann", [("fuji", 4), ("fuji", -1)]) fails :negative_amount(
    :member("ann"),
    "fuji",
  )
  expect shoppers.put("ann", [("fuji", Int.max_value()), ("gala", 1)]) fails :total_too_large(
    :member("ann")
  )
  expect shoppers.remove("ed") fails :not_a_member("ed")
  expect shoppers.sample("ed") fails :not_a_member("ed")
  expect shoppers.size() == 5 and shoppers.sample("ann") == [("gala", 3)]
}

test "without scaling, only the other members fix a total" {
  var shoppers = Collection(shop())
  shoppers.put("ann", [("gala", 3)])
  shoppers.put("ann", [("tires", 5)])
  expect shoppers.put("bo", [("gala", 3)]) fails :unequal_totals(:member("bo"), 3, 5)
  shoppers.remove("ann")
  shoppers.put("bo", [("gala", 3)])
  expect shoppers.size() == 1
}

test "a total of 0 is only refused with scaling" {
  var plain = Collection(shop()), scaled = scaled_shoppers()
  plain.put("di", [("gala", 0)])
  expect plain.sample("di") == Sample()
  expect scaled.put("di", [("gala", 0)]) fails :empty_sample(:member("di"))
}

fn message(error: CollectionError) -> Text { "{error}" }

test message {
  :not_a_member("ed")                         => `"ed" isn't a member`
  :unknown_category(:member("ann"), "pears")  => `member "ann" has "pears", which isn't in the tree`
  :negative_amount(:searched_sample, "gala")  => `the searched sample has a negative amount of "gala"`
  :total_too_large(:member("ann"))            => `the total of member "ann" is 2^63 or more`
  :empty_sample(:searched_sample)             => "the searched sample totals 0, so it has no proportions"
  :unequal_totals(:member("ed"), 4, 3)        => `member "ed" totals 4 but the others total 3, and scaling wasn't requested`
  :distance_too_large(:member("big"), "huge") => `the distance from member "big" to member "huge", times both totals if scaled, is 2^127 or more, so use coarser units`
}

test "amounts are added to those that a member has" {
  var shoppers = scaled_shoppers()
  shoppers.add("cy", [("tires", 5)])
  expect shoppers.sample("cy") == [("fuji", 6), ("gala", 4), ("tires", 5)]
  shoppers.add("cy", [("gala", 1), ("apples", 2), ("gala", 1)])
  expect shoppers.sample("cy") == [("apples", 2), ("fuji", 6), ("gala", 6), ("tires", 5)]
}

test "the rules on totals apply to the member, and not to what's added" {
  var shoppers = scaled_shoppers()
  shoppers.add("ann", [("gala", 0)])
  expect shoppers.add("ann", [("gala", -1)]) fails :negative_amount(:member("ann"), "gala")
  expect shoppers.add("ann", [("fuji", Int.max_value() - 2)]) fails :total_too_large(:member("ann"))
  expect shoppers.sample("ann") == [("gala", 3)]
  shoppers.add("ann", [("gala", Int.max_value() - 3)])
  expect shoppers.sample("ann") == [("gala", Int.max_value())]
}

test "what's added is checked before the total that it makes" {
  var shoppers = Collection(shop(), :proportions)
  shoppers.put("ann", [("gala", 3)])
  amounts: Sample = [("fuji", Int.max_value()), ("pears", 0)]
  expect shoppers.add("ann", amounts) fails :unknown_category(:member("ann"), "pears")
  expect shoppers.sample("ann") == [("gala", 3)]
}

test "without scaling, only a lone member's total can grow" {
  var shoppers = five_shoppers()
  shoppers.add("ann", [])
  expect shoppers.add("ann", [("gala", 1)]) fails :unequal_totals(:member("ann"), 4, 3)
  for name in ["bo", "cy", "di", "Zed"] { shoppers.remove(name) }
  shoppers.add("ann", [("gala", 1)])
  expect shoppers.put("bo", [("gala", 3)]) fails :unequal_totals(:member("bo"), 3, 4)
}

test "only a member can be added to" {
  var shoppers = five_shoppers()
  expect shoppers.add("ed", [(each("gala", "pears"), 3)]) fails :not_a_member("ed")
  expect not shoppers.has("ed")
}
