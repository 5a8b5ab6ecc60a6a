# Reviews

## 2027-01-09, at ce96d3f
I found two bugs, both of speed, and no wrong answer, lost amount or panic.

### What I tried
- 400,000 generated calls against a separate model in Python, with exact fractions. They covered every call, scaled or not, on chains, stars and random trees, with lengths and totals from 0 to 2^63 - 1, ties, limits, bad items and odd names (empty, with NUL, not ASCII, or with long common prefixes). Every answer and message agreed, and every plan was carried out and checked.
- 300,000 tied members, a copy of a collection whose original then changed, and 16 searches at once.
- Taking away against adding, with a million zeros, repeats or new categories. It took at most 1.4 times as long.
- The demo, test/importer.sh, and a second importer that says `must not panic` and `must terminate`.
- Changing one size at a time, and comparing the times of a built program.

### Bugs
Both use this bushy tree:
```stet
tree = Tree("0", List.filled_by(999_999, k => Branch { category: "{k + 1}", parent: "{k / 10}" }))
```

**1. A search for a small sample among large members is over 25 times as slow as one for a slightly larger sample.** A user would meet it by asking which of 400 stores is most like one shopper.
```stet
var stores = Collection(tree, :proportions)
for m in 0..400 {
  stores.put("{m}", List.filled_by(20_000, k => ("{(m * 7919 + k * 47) % 1_000_000}", 1)))
}

small: Sample = List.filled_by(30, k => ("{k * 33_331}", 1))
large: Sample = List.filled_by(40, k => ("{k * 24_999}", 1))
for _ in 0..30 { _ = stores.nearest(small, limit: 10) }
for _ in 0..30 { _ = stores.nearest(large, limit: 10) }
```
- **Right:** both loops take seconds. README.md says that in a bushy tree a search is "over ten times as fast as a call of `distance` for each", unless the amounts are deep or heavy. These are at most 6 branches deep, and are all 1.
- **Seen:** the searches for `small` took 138 s, and those for `large` 5 s. That's 4.6 s for each small search, where calling `distance` for all 400 took 3.6 s. `nearest_to_member` took 4.1 s for a member with the `small` sample.
- **Other sizes,** with random samples: among 5,000 members of 2,000 amounts, a search for 2 amounts took 5.4 s, and one for 3 took 0.28 s. In a tree of 100,000, among 500 such members, they took 150 ms and 8 ms.

**2. `distances` on a few small samples is slow in a large tree.** A user would meet it by making a table for each household.
```stet
group: List<Sample> = [[("111", 1)], [("112", 1)], [("999", 1)]]
for _ in 0..100_000 { _ = tree.distances(group) }
```
- **Right:** well under a second. Rule 12 of NOTES.md says that small samples are cheap however large the tree is, and README.md that `distances` takes time in proportion to the pairs times the size of a sample. It gives a cost for each category in memory, but not in time.
- **Seen:** 29 s. Calling `distance` for the same three pairs, as many times, took 0.06 s. In a tree of 1,000 categories, the same calls of `distances` took 0.09 s.

### For the owner to decide
README.md or NOTES.md allows each of these, but they could hurt a user.
- **A shopper can't return everything.** With `:proportions`, put ann (gala 3), and take (gala 3) or (gala 5) away. It fails with `member "ann" totals 0, so it has no proportions`, and searches still find her with all 3. The ticket says that asking for too much is no error, so a caller may not expect to handle this. It's the first question in NOTES.md.
- **Without scaling, nothing can be taken away once there are two members.** With ann (gala 3) and bo (fuji 3), taking (gala 1) from ann fails with `:unequal_totals`, though the ticket asks for the call "with or without proportions". It's the second question in NOTES.md.
- **Finer units can make a search 2,000 times as slow.** In a bushy tree of 100,000 categories, with 10,000 members of 30 amounts and `:proportions`, I searched for a sample with 100,000 in every category. It took 0.06 s with lengths of 1, and 119 s with lengths of 10^9. README.md says that heavy samples lose the gain, but it also tells users to pick smaller units, and puts the gain at "over ten times".
- **Many small changes to one member take quadratic time.** Adding 10,000 new categories to a member, one call each, took 19 s. Rule 16 allows it, but it would hurt if a member were a store that's updated on each sale.
- **`distances` doesn't say which pair is too far apart.** Under a branch x of length 1,000, the samples (root 1), (x 10^18) and (root 10^18) are refused with `:proportions`, and the error names none of them. Among thousands, the caller has to try each pair. A collection's error does name both.

## 2027-01-09, second review, at d18fbbe
I looked where the first review didn't, and found two more bugs, one of memory and one of speed. I found no wrong answer or lost amount, and no panic that README.md doesn't mention. The code hasn't changed since that review, so its two bugs are still open.

### What I tried
- Peak memory, and times as the depth, the order of the samples, the size of the members or the `limit` changes.
- Known answers: a histogram of 999,000 amounts in a chain, shifted by 1, 64, 65 and 1,000. The distance, the plan when carried out, the contributions, the table and a search were all right.
- Trees of a million branches: a chain given backward, a ring, a chain that ends in a loop, loops alone, an unknown parent in the last row, and every length 2^63 - 1. Each was built or rightly refused in under a second.
- 300,000 fractions of up to 127 bits, against Python. The text and `to_int` were exact, and `to_float` was within 2 units in the last place.
- 16 tasks that add, take away and search copies of one shared collection, with 640,000 changes in all. The amounts added up.
- Five million members passing through a collection, and searches once all but two were removed. The searches were as quick as in a collection that had always been small.
- README.md's example in a new project, and the errors as an importer sees them. The compiler refused to let it build an unreduced `Fraction`, or change a collection's scaling.
- The package's tests as JavaScript and as Wasm, which passed.

### Bugs
**1. `distances` can need about 200 times the memory that README.md says.** A user would meet it by comparing histograms, whose bins form a chain.
```stet
tree = Tree("0", List.filled_by(999_999, k => Branch { category: "{k + 1}", parent: "{k}" }))
all = List.filled_by(100, m => List.filled_by(8_000, k => ("{k * 125 + m % 125}", 1)))
_ = tree.distances(all)
```
- **Right:** about 8 MB beyond the tree and the samples. README.md says that it "keeps a fraction for each pair, and while it runs, 8 bytes for each category", and gives no other cost in memory.
- **Seen:** the program peaked at 1,858 MB, against 335 MB when it called `distance` for each pair instead. It took 36 s against 49 s, so the memory bought little.
- **Other sizes:** 25 samples peaked at 631 MB and 50 at 1,024 MB, so each adds about 16 MB. At that rate, which I didn't run, 2,000 would need over 30 GB where README.md allows under 100 MB. In a chain of 60,000, 500 random samples of 1,000 amounts peaked at 530 MB, against 34 MB.

**2. A search with no `limit` among small members takes about five times as long as a call of `distance` for each.** That's the default search, among shoppers who bought a few things each.
```stet
tree = Tree("0", List.filled_by(999, k => Branch { category: "{k + 1}", parent: "{k / 10}" }))
all = List.filled_by(100_000, m => List.filled_by(3, k => ("{m * (6 * k + 1) % (1000 - 3 * k)}", k + 1)))
var shoppers = Collection(tree, :proportions)
for m, sample in all { shoppers.put("{m}", sample) }
for m in 0..100 { _ = shoppers.nearest(all[m]) }
```
- **Right:** under half a second. README.md says that in a bushy tree a search is "over ten times as fast as a call of `distance` for each", unless the amounts are deep or heavy. These are at most 3 branches deep, and at most 3 each.
- **Seen:** 20 to 22 s in two runs, where calling `distance` for each took 3 to 5 s. Calling it for each and then sorting by hand took 17 to 19 s, so even against that there's no gain. With `limit: 10` it took 1.1 to 1.8 s, which is three times as fast and not ten.
- **Other sizes:** among 100,000 members of 30 amounts in a tree of 100,000, a search with no limit was five times as fast, and one for the ten nearest 15 to 20 times. So rule 18 of NOTES.md holds, and it may be README.md's wider promise that should change.

### For the owner to decide
README.md or NOTES.md allows each of these, but they could hurt a user.
- **One more level can make a search 1,500 times as slow.** I hung a bushy tree of 100,000 categories under a single stem, put 5,000 members of one amount, and searched for a sample with 1 in each of those categories. It took 0.026 s with the members 64 branches deep, and 41 s with them 65 deep. README.md gives that depth, but says that the gain "shrinks", and here it goes all at once.
- **The order of the samples changes the time of `distances` about tenfold.** In a bushy tree of 1,000,000, I compared 3,000 samples of 3 amounts and one with 1 in every category. It took 1.3 s with the large one last, and 11 to 16 s with it first, where a caller might well put the whole shop's sales.
- **`limit: Int.max_value()` panics,** though it's a common way to ask for everything, and so does `limit: -1`. README.md gives the range only under "What's proved", and not where it describes the calls. A program that passes on its own user's number has to check it first.
- **One pair of large members stops `nearest_to_each` for everyone.** With `:proportions`, and gala and fuji each 1,000 from the root, put ann (gala 10^18), bo (gala 1) and cy (fuji 10^18). All are accepted, and no distance is over 2,000. But `nearest_to_each` is then refused, and so is ann's one nearest, which is bo at 0. That's rule 15.
- **A `limit` doesn't make `contributions` cheap on a long route.** For one amount at each end of a chain of 1,000,000, `limit: 1` took 80 ms a call. So naming the top branch for each of 10,000 such pairs would take over ten minutes. Rule 12 allows it.
