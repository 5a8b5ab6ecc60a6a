# earthmover
A Stet package that measures how far apart two distributions over a category tree are, and gives the moves that turn one into the other. Two shoppers who buy different kinds of apples come out nearer than two who buy apples and tires.

The measure is the earth mover's distance. Moving an amount costs that amount times the length of its route through the tree, and the distance is the least that it can cost to turn one sample into the other. Every answer is exact.

## Start
In your project, run `stet add PATH/TO/THIS/FOLDER local/earthmover`. Then:

```stet
import local/earthmover { Branch, Sample, Tree }

fn main() {
  shop = Tree("shop", [
    Branch { category: "food", parent: "shop", length: 5 },
    Branch { category: "apples", parent: "food", length: 2 },
    Branch { category: "gala", parent: "apples", length: 1 },
    Branch { category: "fuji", parent: "apples", length: 1 },
    Branch { category: "tires", parent: "shop", length: 9 },
  ])

  ann: Sample = [("gala", 3)]
  bo: Sample = [("fuji", 2), ("tires", 1)]
  Console.print("Ann to Bo: {shop.distance(ann, bo)}")

  for branch in shop.contributions(ann, bo, limit: 2) {
    Console.print("  the branch above {branch.category} adds {branch.cost}")
  }

  for transfer in shop.plan(ann, bo).transfers {
    Console.print(
      "  move {transfer.amount} from {transfer.from} to {transfer.to} for {transfer.cost}"
    )
  }

  // Cy bought more than the others, so these are compared as proportions.
  cy: Sample = [("gala", 4), ("fuji", 6)]
  distances = shop.distances([ann, bo, cy], :proportions)
  Console.print("Cy to Ann: {distances.between(2, 0)}")
  Console.print("Cy to Bo: {distances.between(2, 1).to_float().to_fixed(2)}")
}
```
```text
Ann to Bo: 21
  the branch above tires adds 9
  the branch above food adds 5
  move 2 from gala to fuji for 4
  move 1 from gala to tires for 17
Cy to Ann: 6/5
Cy to Bo: 5.80
```
That's demo/main.stet.

## Calls
| Call | What it gives |
|-|-|
| `Tree(root, branches)` | A tree, from one `Branch` for each category but the root, in any order. A length is 1 unless you give it, and may be 0. |
| `tree.has(category)` | Whether the tree has that name. Names are compared byte for byte. |
| `tree.distance(first, second)` | The distance. |
| `tree.contributions(first, second, limit: n)` | The branches that add most to it, costliest first, each with the amount that crosses and its direction. With no limit, all that add anything. |
| `tree.plan(first, second)` | The transfers that turn the first sample into the second, and their cost. They can be carried out in any order. |
| `tree.distances(samples)` | The distance between every two samples, read by `between(a, b)`. |

- **A sample** is a list of `(category, amount)`. Inner categories can have amounts too, and repeats add up.
- **Amounts and lengths are whole numbers,** and can't be negative. For 1.25 kg or a length of 0.031, pick a smaller unit.
- **Totals have to be equal,** unless you pass `:proportions` after the samples. Each amount then counts as a share of its sample's total, and a plan moves shares. A sample that totals 0 has no shares, and is refused.
- **An answer is a `Fraction`,** in lowest terms, which prints as `21` or `6/5`. It has `numerator`, `denominator`, `to_int()`, `to_float()`, `==` and `compare(other)`.
- **Bad input fails** with a `TreeError` or a `CompareError`, which names the category or sample at fault.
- **Nothing is rounded to make it fit.** A sample's total has to be under 2^63, and the distance under 2^127. With `:proportions`, that's the distance times both totals, which leaves room for totals and routes of a trillion each.
