// The tree and the collections that most examples start from, and a short way to write what a
// search finds.

import earthmover { Branch, Collection, Neighbor, Tree }

pub fn shop() -> Tree { Tree("shop", shop_branches()) }

pub fn shop_with_bread() -> Tree {
  Tree("shop", shop_branches() + [Branch { category: "bread", parent: "food", length: 3 }])
}

fn shop_branches() -> List<Branch> {
  [
    Branch { category: "food", parent: "shop", length: 5 },
    Branch { category: "tires", parent: "shop", length: 9 },
    Branch { category: "apples", parent: "food", length: 2 },
    Branch { category: "gala", parent: "apples" },
    Branch { category: "fuji", parent: "apples" },
  ]
}

pub fn five_shoppers() -> Collection {
  var shoppers = Collection(shop())
  shoppers.put("ann", [("gala", 3)])
  shoppers.put("bo", [("fuji", 2), ("tires", 1)])
  shoppers.put("cy", [("fuji", 3)])
  shoppers.put("di", [("apples", 3)])
  shoppers.put("Zed", [("gala", 1), ("fuji", 0), ("gala", 2)])
  shoppers
}

pub fn scaled_shoppers() -> Collection {
  var shoppers = Collection(shop(), :proportions)
  shoppers.put("ann", [("gala", 3)])
  shoppers.put("bo", [("fuji", 2), ("tires", 1)])
  shoppers.put("cy", [("gala", 4), ("fuji", 6)])
  shoppers
}

pub fn listed(found: [Neighbor]) -> Text {
  found.map(each => "{each.name} {each.distance}").join(", ")
}
