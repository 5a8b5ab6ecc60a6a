# earthmover
A Stet package that measures how far apart two distributions over a category tree are, and gives the moves that turn one into the other. Two shoppers who buy different kinds of apples come out nearer than two who buy apples and tires.

The measure is the earth mover's distance. Moving an amount costs that amount times the length of its route through the tree, and the distance is the least that it can cost to turn one sample into the other. Every answer is exact.

## Start
In your project, run `stet add PATH/TO/THIS/FOLDER local/earthmover`. Then:

```stet
import local/earthmover { Branch, Sample, Tree }

fn main() {
  shop = Tree("shop", [
    Branch { category: "food", parent: "shop", length: 5 },
    Branch { category: "apples", parent: "food", length: 2 },
    Branch { category: "gala", parent: "apples", length: 1 },
    Branch { category: "fuji", parent: "apples", length: 1 },
    Branch { category: "tires", parent: "shop", length: 9 },
  ])

  ann: Sample = [("gala", 3)]
  bo: Sample = [("fuji", 2), ("tires", 1)]
  Console.print("Ann to Bo: {shop.distance(ann, bo)}")

  for branch in shop.contributions(ann, bo, limit: 2) {
    Console.print("  the branch above {branch.category} adds {branch.cost}")
  }

  for transfer in shop.plan(ann, bo).transfers {
    Console.print(
      "  move {transfer.amount} from {transfer.from} to {transfer.to} for {transfer.cost}"
    )
  }

  // Cy bought more than the others, so these are compared as proportions.
  cy: Sample = [("gala", 4), ("fuji", 6)]
  distances = shop.distances([ann, bo, cy], :proportions)
  Console.print("Cy to Ann: {distances.between(2, 0)}")
  Console.print("Cy to Bo: {distances.between(2, 1).to_float().to_fixed(2)}")
}
```
```text
Ann to Bo: 21
  the branch above tires adds 9
  the branch above food adds 5
  move 2 from gala to fuji for 4
  move 1 from gala to tires for 17
Cy to Ann: 6/5
Cy to Bo: 5.80
```
That's demo/main.stet.

## Calls
| Call | What it gives |
|-|-|
| `Tree(root, branches)` | A tree, from one `Branch` for each category but the root, in any order. A length is 1 unless you give it, and may be 0. |
| `tree.has(category)` | Whether the tree has that name. Names are compared byte for byte. |
| `tree.distance(first, second)` | The distance. |
| `tree.contributions(first, second, limit: n)` | The branches that add most to it, costliest first, each with the amount that crosses and its direction. With no limit, all that add anything. |
| `tree.plan(first, second)` | The transfers that turn the first sample into the second, and their cost. They can be carried out in any order. |
| `tree.distances(samples)` | The distance between every two samples, read by `between(a, b)`. |

- **A sample** is a list of `(category, amount)`. Inner categories can have amounts too, and repeats add up.
- **Amounts and lengths are whole numbers,** and can't be negative. For 1.25 kg or a length of 0.031, pick a smaller unit.
- **Totals have to be equal,** unless you pass `:proportions` after the samples. Each amount then counts as a share of its sample's total, and a plan moves shares. A sample that totals 0 has no shares, and is refused.
- **An answer is a `Fraction`,** in lowest terms, which prints as `21` or `6/5`. It has `numerator`, `denominator`, `to_int()`, `to_float()`, `==` and `compare(other)`.
- **Bad input fails** with a `TreeError` or a `CompareError`, which names the category or sample at fault.
- **Nothing is rounded to make it fit.** A sample's total has to be under 2^63, and the distance under 2^127. With `:proportions`, that's the distance times both totals, which leaves room for totals and routes of a trillion each.

## Speed
A comparison visits only the categories that its samples use and those above them, so small samples are cheap in a tree of any size or depth. `distances` takes time and memory in proportion to the number of pairs. bench/main.stet measured these on one core:

| Job | Time |
|-|-|
| Building a tree of 1,000,000 categories | 0.5 s |
| Two samples of 1,000,000 amounts in it | 0.6 s for the distance, 1 s for the plan, 1.5 s for the contributions |
| Every pair of 2,000 samples of 50 amounts, in 100,000 categories | 2 s |

## What's proved
These hold for every tree and all samples, scaled or not, whenever a call gives an answer or a refusal:
- The distance is exactly the sum, over the branches, of length times the surplus that must cross, and is the same either way round.
- Carrying out the plan turns the first sample exactly into the second. A category only sends what it has too much of, or receives what it lacks.
- Each transfer costs its amount times the length of its route, and those costs add up to the distance.
- Nothing crosses a branch in both directions.
- No other plan is cheaper, among those that move whole units. With `:proportions`, a unit is 1 over the product of the totals.
- Unequal totals are refused unless scaling was requested. Samples are otherwise refused just for an unknown category, a negative amount, a total of 0 under `:proportions`, or a total or distance that's too large.
- Each contribution has its branch's true amount, direction and cost. With no limit, the costs add up to the distance.
- `distances` gives each pair the same distance as `distance` does.

## What's only tested
- That the tree that's built has the parents and lengths that you gave, and that bad branches are refused. The proofs start from the built tree.
- The order of the contributions, and which ones a limit keeps.
- Which error a refusal gives, and its message.
- That a `Fraction` is in lowest terms, and how it's printed, converted and compared.
- That calls end and don't panic. Indexes and arithmetic are checked at run time, and tests try numbers near the limits.

The tests also compare generated cases with a slow model that works from the names alone, and small ones with a search of every pairing.
