// The collections that several tests start from, and a short way to write what they find.

import earthmover { Branch, Collection, Neighbor, Tree }

pub fn small_shop() -> Tree {
  Tree("shop", [
    Branch { category: "food", parent: "shop", length: 5 },
    Branch { category: "tires", parent: "shop", length: 9 },
    Branch { category: "apples", parent: "food", length: 2 },
    Branch { category: "gala", parent: "apples" },
    Branch { category: "fuji", parent: "apples" },
  ])
}

pub fn five_shoppers() -> Collection {
  var shoppers = Collection(small_shop())
  shoppers.put("ann", [("gala", 3)])
  shoppers.put("bo", [("fuji", 2), ("tires", 1)])
  shoppers.put("cy", [("fuji", 3)])
  shoppers.put("di", [("apples", 3)])
  shoppers.put("Zed", [("gala", 1), ("fuji", 0), ("gala", 2)])
  shoppers
}

pub fn scaled_shoppers() -> Collection {
  var shoppers = Collection(small_shop(), :proportions)
  shoppers.put("ann", [("gala", 3)])
  shoppers.put("bo", [("fuji", 2), ("tires", 1)])
  shoppers.put("cy", [("gala", 4), ("fuji", 6)])
  shoppers
}

pub fn listed(found: [Neighbor]) -> Text {
  found.map(each => "{each.name} {each.distance}").join(", ")
}
