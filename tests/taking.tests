import earthmover { Collection, Sample }
import ./shoppers { five_shoppers, listed, scaled_shoppers, shop }

const most = Int.max_value()

test "a run of returns, and the searches that follow them" {
  var shoppers = scaled_shoppers()
  shoppers.put("cy", [("gala", 4), ("fuji", 6), ("tires", 5)])
  expect listed(shoppers.nearest_to_member("cy")) == "bo 8/15, ann 97/15"
  expect shoppers.take_away("cy", [("tires", 5)]) == [("tires", 5)]
  expect shoppers.sample("cy") == [("fuji", 6), ("gala", 4)]
  expect listed(shoppers.nearest_to_member("cy")) == "ann 6/5, bo 29/5"

  // Repeats add up, and no more is taken than is there.
  expect shoppers.take_away("cy", [("gala", 1), ("fuji", 9), ("tires", 2), ("gala", 2)])
    == [("fuji", 6), ("gala", 3)]
  expect shoppers.sample("cy") == [("gala", 1)]
  expect listed(shoppers.nearest_to_member("cy")) == "ann 0, bo 7"
  expect shoppers.size() == 3

  // Nothing comes off the categories under the one that's named.
  expect shoppers.take_away("ann", [("apples", 1), ("gala", 0)]) == Sample()
  expect shoppers.take_away("ann", []) == Sample()
  expect shoppers.sample("ann") == [("gala", 3)]

  // A refusal takes nothing, even of the good amounts before the fault.
  expect shoppers.take_away("ed", [("gala", 1)]) fails :not_a_member("ed")
  expect shoppers.take_away("bo", [("fuji", 1), ("pears", 0)]) fails :unknown_category(
    :member("bo"),
    "pears",
  )
  expect shoppers.take_away("bo", [("fuji", 1), ("tires", -1)]) fails :negative_amount(
    :member("bo"),
    "tires",
  )

  // What's asked for may total more than any sample can.
  expect shoppers.take_away("bo", [("tires", most), ("tires", most)]) == [("tires", 1)]
  expect shoppers.sample("bo") == [("fuji", 2)]
  expect listed(shoppers.nearest([("fuji", 1)])) == "bo 0, ann 2, cy 2"
}

test "without scaling, what a lone member has left fixes the next one's total" {
  var shoppers = Collection(shop())
  shoppers.put("ann", [("gala", 3), ("tires", 2)])
  expect shoppers.take_away("ann", [("gala", 1), ("tires", 4)]) == [("gala", 1), ("tires", 2)]
  expect shoppers.sample("ann") == [("gala", 2)]
  shoppers.put("bo", [("fuji", 2)])
  expect listed(shoppers.nearest_to_member("bo")) == "ann 4"
}

test "nothing comes off the categories above the one that's named" {
  var shoppers = scaled_shoppers()
  shoppers.put("di", [("shop", 1), ("apples", 2), ("gala", 3)])
  expect shoppers.take_away("di", [("gala", 9), ("fuji", 9)]) == [("gala", 3)]
  expect shoppers.sample("di") == [("apples", 2), ("shop", 1)]
}

test "the name is checked first, then each amount in turn, and then what's left" {
  var shoppers = scaled_shoppers()
  expect shoppers.take_away("ed", [("pears", -1)]) fails :not_a_member("ed")
  expect shoppers.take_away("ann", [("gala", 3), ("pears", -1)]) fails :unknown_category(..)
  expect shoppers.take_away("ann", [
    ("gala", 4),
    ("gala", -1),
    ("pears", 1),
  ]) fails :negative_amount(..)
}

test "with proportions, a member can't be left with nothing, and is still found with it all" {
  var shoppers = scaled_shoppers()
  expect shoppers.take_away("ann", [("gala", each(3, 4, 5, most))]) fails :empty_sample(
    :member("ann")
  )
  expect shoppers.sample("ann") == [("gala", 3)]
  expect listed(shoppers.nearest_to_member("cy")) == "ann 6/5, bo 29/5"
}

test "without scaling, a member can't be left with less than the others" {
  var shoppers = five_shoppers()
  expect shoppers.take_away("bo", [("tires", 9)]) fails :unequal_totals(:member("bo"), 2, 3)
  expect shoppers.take_away("bo", [("gala", 9)]) == Sample()
  expect shoppers.take_away("ann", [("gala", 1)]) fails :unequal_totals(:member("ann"), 2, 3)
  expect shoppers.take_away("ann", [("fuji", 1)]) == Sample()
  expect shoppers.sample("bo") == [("fuji", 2), ("tires", 1)]
  expect listed(shoppers.nearest_to_member("cy")) == "di 3, Zed 6, ann 6, bo 17"
}

test "without scaling, a lone member can lose all that it has, and stays a member" {
  var shoppers = Collection(shop())
  shoppers.put("ann", [("gala", most)])
  expect shoppers.take_away("ann", [("gala", most - 1), ("gala", 2)]) == [("gala", most)]
  expect shoppers.sample("ann") == Sample()
  expect shoppers.take_away("ann", [("gala", 1)]) == Sample()
  expect listed(shoppers.nearest([])) == "ann 0"
}
