// A program that uses the package. It compares what three shoppers bought.

import earthmover { Branch, Collection, Sample, Tree }

fn main() {
  shop = Tree("shop", [
    Branch { category: "food", parent: "shop", length: 5 },
    Branch { category: "apples", parent: "food", length: 2 },
    Branch { category: "gala", parent: "apples", length: 1 },
    Branch { category: "fuji", parent: "apples", length: 1 },
    Branch { category: "tires", parent: "shop", length: 9 },
  ])

  ann: Sample = [("gala", 3)]
  bo: Sample = [("fuji", 2), ("tires", 1)]
  Console.print("Ann to Bo: {shop.distance(ann, bo)}")

  for branch in shop.contributions(ann, bo, limit: 2) {
    Console.print("  the branch above {branch.category} adds {branch.cost}")
  }

  for transfer in shop.plan(ann, bo).transfers {
    Console.print(
      "  move {transfer.amount} from {transfer.from} to {transfer.to} for {transfer.cost}"
    )
  }

  // Cy bought more than the others, so these are compared as proportions.
  cy: Sample = [("gala", 4), ("fuji", 6)]
  distances = shop.distances([ann, bo, cy], :proportions)
  Console.print("Cy to Ann: {distances.between(2, 0)}")
  Console.print("Cy to Bo: {distances.between(2, 1).to_float().to_fixed(2)}")

  // A collection keeps samples under names, and finds those that are most like another.
  var shoppers = Collection(shop, :proportions)
  shoppers.put("Ann", ann)
  shoppers.put("Bo", bo)
  shoppers.put("Cy", cy)
  shoppers.add("Cy", [("tires", 5)])
  for neighbor in shoppers.nearest([("fuji", 1)], limit: 2) {
    Console.print("Near to a fuji buyer: {neighbor.name} at {neighbor.distance}")
  }

  for each in shoppers.nearest_to_each(limit: 1) {
    Console.print("Nearest to {each.name}: {each.nearest[0].name}")
  }
}
