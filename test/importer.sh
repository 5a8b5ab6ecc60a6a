#!/bin/sh
# Adds the package to a new project, as a user would. They should be warned of nothing, and a
# program of theirs that makes every call should be proved not to panic or hang. Their machine has
# to find those proofs by itself, so this can fail when the package's own `stet prove` passes.
set -eu

package=$(cd "$(dirname "$0")/.." && pwd)
project=$(mktemp -d)
trap 'rm -rf "$project"' EXIT
cd "$project"

stet new . tool empty
stet add "$package" local/earthmover > added.txt 2>&1 || { cat added.txt; exit 1; }
if grep -E 'unproved|may not terminate' added.txt; then exit 1; fi

cat > src/main.stet <<'END'
must not panic
must terminate

import local/earthmover { Branch, Collection, Fraction, Sample, Tree }

fn main() {
  // The numbers come from outside, so that the proof can't just work the answers out.
  amount = Env.args().size + 3
  shop = Tree("shop", [Branch { category: "food", parent: "shop", length: amount + 2 }])
  ann: Sample = [("food", amount)]
  bo: Sample = [("shop", amount)]

  distance = shop.distance(ann, bo)
  Console.print("{distance} {shop.plan(ann, bo).cost.compare(distance)}")
  Console.print("{shop.contributions(ann, bo).size} {shop.has("food")}")
  distances = shop.distances([ann, bo], :proportions)
  if distances.size() == 2 { Console.print("{distances.between(0, 1).to_float()}") }

  var shoppers = Collection(shop, :proportions)
  shoppers.put("ann", ann)
  shoppers.put("bo", bo)
  shoppers.add("bo", ann)
  for each in shoppers.nearest(bo, limit: 1) { Console.print("{each.name} {each.distance}") }
  near = shoppers.nearest_to_member("ann", max_distance: Fraction(3))
  Console.print("{near.size} {shoppers.nearest_to_each().size} {shoppers.sample("bo").size}")
  for (category, taken) in shoppers.take_away("bo", [("food", amount + 1)]) {
    Console.print("{category} {taken}")
  }

  shoppers.remove("ann")
  Console.print("{shoppers.size()} {shoppers.has("ann")}")
}
END

stet prove
test "$(stet run src/main.stet)" = "$(printf '15 0\n1 true\n5\nbo 5/2\n1 2 2\nfood 3\n1 false')"
echo "importer: passed"
