# earthmover
This Stet package measures how far apart two distributions over a category tree are, and gives the moves that turn one into the other. Two shoppers who buy different kinds of apples come out nearer than two who buy apples and tires. It can also keep named samples, and find those that are most like another.

The measure is the earth mover's distance. Moving an amount costs that amount times the length of its route through the tree, and the distance is the least that it can cost to turn one sample into the other. Every answer is exact.

## Start
Make a project with `stet new shoppers tool empty`, or use one that you have. In its folder, run `stet add PATH/TO/THIS/FOLDER local/earthmover`, and put this in src/main.stet:

```stet
import local/earthmover { Branch, Collection, Sample, Tree }

fn main() {
  shop = Tree("shop", [
    Branch { category: "food", parent: "shop", length: 5 },
    Branch { category: "apples", parent: "food", length: 2 },
    Branch { category: "gala", parent: "apples", length: 1 },
    Branch { category: "fuji", parent: "apples", length: 1 },
    Branch { category: "tires", parent: "shop", length: 9 },
  ])

  ann: Sample = [("gala", 3)]
  bo: Sample = [("fuji", 2), ("tires", 1)]
  Console.print("Ann to Bo: {shop.distance(ann, bo)}")

  for branch in shop.contributions(ann, bo, limit: 2) {
    Console.print("  the branch above {branch.category} adds {branch.cost}")
  }

  for transfer in shop.plan(ann, bo).transfers {
    Console.print(
      "  move {transfer.amount} from {transfer.from} to {transfer.to} for {transfer.cost}"
    )
  }

  // Cy bought more than the others, so these are compared as proportions.
  cy: Sample = [("gala", 4), ("fuji", 6)]
  distances = shop.distances([ann, bo, cy], :proportions)
  Console.print("Cy to Ann: {distances.between(2, 0)}")
  Console.print("Cy to Bo: {distances.between(2, 1).to_float().to_fixed(2)}")

  // A collection keeps samples under names, and finds those that are most like another.
  var shoppers = Collection(shop, :proportions)
  shoppers.put("Ann", ann)
  shoppers.put("Bo", bo)
  shoppers.put("Cy", cy)
  shoppers.add("Cy", [("tires", 5)])
  for neighbor in shoppers.nearest([("fuji", 1)], limit: 2) {
    Console.print("Near to a fuji buyer: {neighbor.name} at {neighbor.distance}")
  }

  for each in shoppers.nearest_to_each(limit: 1) {
    Console.print("Nearest to {each.name}: {each.nearest[0].name}")
  }
}
```
Then `stet run src/main.stet` prints this:
```text
Ann to Bo: 21
  the branch above tires adds 9
  the branch above food adds 5
  move 2 from gala to fuji for 4
  move 1 from gala to tires for 17
Cy to Ann: 6/5
Cy to Bo: 5.80
Near to a fuji buyer: Ann at 2
Near to a fuji buyer: Bo at 17/3
Nearest to Ann: Cy
Nearest to Bo: Cy
Nearest to Cy: Bo
```
The same program is in demo/main.stet, which you can run from this folder with `stet run demo/main.stet`.

## Calls
| Call | What it does |
|-|-|
| `Tree(root, branches)` | It builds a tree from one `Branch` for each category but the root, in any order. A length is 1 unless you give it, and may be 0. |
| `tree.has(category)` | It says whether the tree has that name. Names are compared byte for byte. |
| `tree.distance(first, second)` | It returns the distance between two samples. |
| `tree.contributions(first, second, limit: n)` | It lists the branches that add to the distance, costliest first and by name where they tie. Each comes with the amount that crosses it, and the direction. |
| `tree.plan(first, second)` | It returns the transfers that turn the first sample into the second, and their cost. They can be carried out in any order. |
| `tree.distances(samples)` | It returns a table of the distance between every two samples, which you read with `between(a, b)`. A position that's out of range stops your program. |

- **A sample** is a list of `(category, amount)`. Inner categories can have amounts too, and repeats add up.
- **Amounts and lengths are whole numbers,** and can't be negative. For 1.25 kg or a length of 0.031, pick a smaller unit.
- **Totals have to be equal,** unless you pass `:proportions` after the samples. Each amount then counts as a share of its sample's total, and a plan moves shares. A sample that totals 0 has no shares, and is refused.
- **A `limit` has to be from 0 to 2^56.** Any other, such as -1 or `Int.max_value()`, stops your program with a panic, so check one that comes from your own users. Leave it out to list everything.
- **An answer is a `Fraction`,** in lowest terms, which prints as `21` or `6/5`. It has `numerator`, `denominator`, `to_int()`, `to_float()`, `==` and `compare(other)`.
- **Bad input fails** with a `TreeError` or a `CompareError`, which names the category or sample at fault.
- **Nothing is rounded to make it fit.** A sample's total has to be under 2^63, and the distance under 2^127. With `:proportions`, that's the distance times both totals, which leaves room for totals and routes of a trillion each. Far larger totals can be refused even though their distance is small.

## Collections
A collection keeps named samples, its members, over one tree. A name is any text, compared byte for byte.

| Call | What it does |
|-|-|
| `Collection(tree)` | It makes an empty collection. To compare proportions, pass `:proportions` after the tree. |
| `members.put(name, sample)` | It keeps a sample, in place of any member of that name. |
| `members.add(name, amounts)` | It adds further amounts to a member. |
| `members.take_away(name, amounts)` | It takes amounts away from a member, and returns what was really taken, in the form that `sample` gives. |
| `members.remove(name)` | It removes a member. |
| `members.size()`, `members.has(name)` | They say how many members there are, and whether a name is one. |
| `members.sample(name)` | It reads a member back: one amount for each category where it isn't 0, in byte order. |
| `members.nearest(sample)` | It lists the members nearest to a sample, each as a `Neighbor` with a `name` and a `distance`. |
| `members.nearest_to_member(name)` | It does the same for a member, which is left out. |
| `members.nearest_to_each()` | It does that for every member, in byte order, each as a `Neighborhood` with a `name` and its `nearest`. |

- **Results come nearest first,** and in byte order of names where they tie. Each search takes a `limit` on how many are listed, and a `max_distance`, which is a `Fraction` and is itself allowed. With neither, all are listed. Here too, a `limit` that isn't from 0 to 2^56 stops your program.
- **The rules on totals** apply to a searched sample, and to a member as it would be after a change. Without scaling, that total has to equal the other members', if there are any.
- **Taking away** takes each amount from just the category that it names, and repeats add up. If you ask for more than is there, however much more, it takes what's there. The rules on totals apply to what's left. So with `:proportions` a member can't be left with nothing (`remove` it instead), and without scaling only a lone member can lose anything.
- **A distance that's too large** refuses every search that covers that pair, whatever its `limit` or `max_distance`. It never refuses a change.
- **Bad input fails** with a `CollectionError`, and changes nothing. It gives the name that isn't a member, or else the `Owner` of the sample at fault, which is `:member(name)` or `:searched_sample`.

## What's proved
These hold for every list of branches and all samples, scaled or not.

**The tree**
- Branches are accepted exactly when they form a tree: no category is repeated, no length is negative, and every category leads up to the root.
- The tree has just the categories, parents and lengths that you gave. So the branches, routes and surpluses below are those of your own list.

**The distance**
- It's exactly the sum, over the branches, of length times the surplus that must cross, and is the same either way round.
- No list of transfers that turns the first sample into the second costs less, whatever fractions it moves and whatever detours it takes.
- `distances` gives each pair the same distance as `distance` does.

**The plan**
- Carrying it out turns the first sample exactly into the second. A category only sends what it has too much of, or receives what it lacks.
- Each transfer costs its amount times the length of its route, and those costs add up to the distance. So no other plan is cheaper.
- Nothing crosses a branch in both directions.

**The contributions**
- Each has its branch's true amount, direction and cost. They come costliest first and then by name, and no branch is listed twice.
- With no limit, every branch that adds anything is there, and the costs add up to the distance. With a limit of n, you get the first n of that list.

**Refusals**
- Samples are refused exactly when they have an unknown category, a negative amount, unequal totals without scaling, a total of 0 with `:proportions`, or a total or distance that's too large (see Calls).
- An error names a fault that the input really has, with the right category or sample. The exception is a distance that's too large, where `distances` doesn't say which pair it's between.

**Collections,** after any changes
- A search gives exactly what you'd get by calling `distance` for each present member, sorting the results and applying `limit` and `max_distance`. `nearest_to_each` has that list for every member, in byte order.
- A member has exactly the amounts that were put and added, less those that were taken away, and reads back in byte order, without repeats or zeros. A change leaves the other members alone, and one that's refused leaves the whole collection as it was.
- Unless it's refused, `take_away` takes what you asked for in each category, or all that's there if that's less, and the member stays a member. What it returns and what's left add up to exactly what the member had. It returns the amounts in byte order, without repeats or zeros.
- A call is refused exactly when it needs a member that isn't there, is given an unknown category or a negative amount, breaks the rules on totals, or is a search that covers too large a distance. Those rules refuse a `take_away` that would leave a member empty with `:proportions`, or with less than the others without scaling.
- An error names a fault that's really there, with the right member or sample. If a distance is too large, it names both sides.

**Fractions**
- A `Fraction` is in lowest terms, so `==` compares values. `compare` and `to_int` are exact.

**Panics and loops**
- Every call ends, and none panics, unless memory runs out or you break one of three requirements, which are checked at run time. `between` needs positions that are in range, a `limit` has to be from 0 to 2^56, and `Fraction(n, d)` needs `n >= 0` and `d > 0`.

The proofs rely on the claims of Stet's own libraries, and say nothing of time or memory. The claims are at the top of the functions in earthmover.stet, collection.stet, distance_table.stet and fraction.stet, and proved.stet restates their terms over the branches that you give.

## What's only tested
- Tests check which error is given when the input has several faults, and the wording of the messages.
- They check how a `Fraction` is printed, and `to_float`.
- They check that a plan has at most one transfer for each pair of categories, and how many it has in all.
- test/importer.sh checks, with one program in a new project, that a program that says `must not panic` and `must terminate` can use the package. Your machine has to find the package's proofs again, which can take minutes the first time.
- test/large.stet runs the comparing calls and the searches on a million categories, and test/deep.stet limits the time and memory of every kind of call on small samples in deep trees.
- test/crowd.stet checks that finding the ten nearest of 100,000 is at least five times as fast as comparing with each, that a change costs little more among them than among 100, that taking away takes at most twice as long as adding, and that `nearest_to_each` keeps nothing for each pair.
- test/costs.sh checks, on drawn trees and samples, that a smaller sample is about as quick to search for as a larger one, that twice the depth takes at most 25 times as long, that a table is never much slower than comparing each sample with each, and that it peaks at most a quarter above that. The other figures under Speed were only measured or worked out.

The tests also compare generated cases with a slow model that works from the names alone, and small ones with a search of every pairing. They take a collection and a slow model of one through the same generated changes.

## Speed
Small samples are cheap in a tree of any size or depth, and two samples of a million amounts take about a second. Most users only need to know these things:
- **To compare many samples, use `distances` or a collection.** They're usually several times as fast as a call of `distance` for each pair.
- **Give a search a `limit` or a `max_distance`** if you can, since it otherwise has to sort every member.
- **Put a very large sample last in a table.** The table can take about ten times as long with that sample first.
- **Add amounts to a member together.** Each change takes time for the whole member, so many small adds to one growing member take quadratic time.
- **`contributions` is slower on a long route,** even with a limit, since it visits each branch that a surplus crosses.

bench/main.stet measured these on one core:

| Job | Time |
|-|-|
| Building a tree of 1,000,000 categories | 0.5 s |
| Two samples of 1,000,000 amounts in it | 0.6 s for the distance, 1 s for the plan, 1 s for the contributions |
| Every pair of 2,000 samples of 50 amounts, in 100,000 categories | 1 s in a bushy tree, 45 s in a single chain |
| Putting 100,000 members of 30 amounts, in 100,000 categories | 1 s |
| The ten nearest of those | 0.05 s in a bushy tree, against 0.8 s for comparing with each. Both take 1 s in a single chain |
| All of those in order, in a bushy tree | 0.2 s |
| Every member's ten nearest, for 10,000 of those in a bushy tree | 35 s |
| Searching 100,000 members of 3 amounts, in a bushy tree of 1,000 | 0.015 s for the ten nearest and 0.15 s for all in order, against 0.035 s for comparing with each |

### Tables in detail
A table takes time in proportion to the number of pairs times the size of a sample. It's no faster than a call for each pair if the samples are few, if many branches lie between each amount and the next, as in a long chain, or if a sample is so heavy that moving it to the root would cost 2^63 or more.

It keeps 32 bytes for each pair, and 24 for each sample. While it runs, it also needs half a megabyte, about 100 bytes for each sample, 6 for each amount, and what one call of `distance` does on its largest samples. It spends up to 72 bytes on each category, but only if the samples repay that. So apart from the answers, a program seldom peaks more than a quarter above one that compares each pair in turn.

### Collections in detail
A change takes time for that member alone, and taking amounts away is about as quick as adding them. A member keeps its sample, and 16 bytes for each branch between its amounts and the root, up to 1 KB for each amount. Collections share their tree.

A search visits every member. Its gain over a call of `distance` for each depends on three things:
- **Larger members gain more.** In a large bushy tree, finding the ten nearest is usually five to twenty times as fast among members of 30 amounts or more, even for a small sample. Among members of 3 amounts in a small tree, it's two or three times as fast, and with one amount there's little gain.
- **Listing everything costs more.** It adds about 0.15 s for 100,000 results. Among members of 3 amounts, that's no faster than making the calls and sorting the answers yourself.
- **Deeper members gain less.** Past 64 branches for each amount, a search climbs them each time, which takes two to ten times as long. There's no gain once they're also about ten times as many as the searched sample's amounts, or if the samples are as heavy as above.

Besides its results, a search needs up to about 200 bytes for each member, and up to 40 for each category if the members repay that. `nearest_to_each` is a search for each member, so its time grows with the square of their number, but its memory doesn't.

## Working on the package
A change has to pass `stet prove --thorough` and then `stet test --thorough --scripts`. NOTES.md lists the rules that it has to keep.

| Place | What belongs there |
|-|-|
| The .stet files at the top | These are the package. Users import earthmover.stet, and the rest are private. A .tests file beside one tests what users can't call. The top of summary.stet explains the types behind tables and searches. |
| proofs/ | It has the lemmas that the claims need. |
| tests/ | It tests answers and refusals through the public calls, by examples and against slow models. Nothing there measures time or memory. |
| test/ | It has the scripts that `stet test --scripts` runs. They try the largest inputs, limits on time and memory that hold without optimization, and a user's project. |
| costs/ | It has the checks of time and memory that need an optimized build, or a process of their own. test/costs.sh builds and runs them. |
| bench/ | It prints the times that are quoted under Speed, and sets no limits. Build it with `stet build bench/main.stet`. |
| harness/ | It has the large trees, drawn samples and ways of measuring that those folders share. |
| demo/ | It has the example above, and a test of what that prints. |
