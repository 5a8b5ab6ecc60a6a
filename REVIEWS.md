# Reviews

## 2027-01-09, at ce96d3f
I found two bugs, both of speed, and no wrong answer, lost amount or panic.

### What I tried
- 400,000 generated calls against a separate model in Python, with exact fractions. They covered every call, scaled or not, on chains, stars and random trees, with lengths and totals from 0 to 2^63 - 1, ties, limits, bad items and odd names (empty, with NUL, not ASCII, or with long common prefixes). Every answer and message agreed, and every plan was carried out and checked.
- 300,000 tied members, a copy of a collection whose original then changed, and 16 searches at once.
- Taking away against adding, with a million zeros, repeats or new categories. It took at most 1.4 times as long.
- The demo, test/importer.sh, and a second importer that says `must not panic` and `must terminate`.
- Changing one size at a time, and comparing the times of a built program.

### Bugs
Both use this bushy tree:
```stet
tree = Tree("0", List.filled_by(999_999, k => Branch { category: "{k + 1}", parent: "{k / 10}" }))
```

**1. A search for a small sample among large members is over 25 times as slow as one for a slightly larger sample.** A user would meet it by asking which of 400 stores is most like one shopper.
```stet
var stores = Collection(tree, :proportions)
for m in 0..400 {
  stores.put("{m}", List.filled_by(20_000, k => ("{(m * 7919 + k * 47) % 1_000_000}", 1)))
}

small: Sample = List.filled_by(30, k => ("{k * 33_331}", 1))
large: Sample = List.filled_by(40, k => ("{k * 24_999}", 1))
for _ in 0..30 { _ = stores.nearest(small, limit: 10) }
for _ in 0..30 { _ = stores.nearest(large, limit: 10) }
```
- **Right:** both loops take seconds. README.md says that in a bushy tree a search is "over ten times as fast as a call of `distance` for each", unless the amounts are deep or heavy. These are at most 6 branches deep, and are all 1.
- **Seen:** the searches for `small` took 138 s, and those for `large` 5 s. That's 4.6 s for each small search, where calling `distance` for all 400 took 3.6 s. `nearest_to_member` took 4.1 s for a member with the `small` sample.
- **Other sizes,** with random samples: among 5,000 members of 2,000 amounts, a search for 2 amounts took 5.4 s, and one for 3 took 0.28 s. In a tree of 100,000, among 500 such members, they took 150 ms and 8 ms.

**2. `distances` on a few small samples is slow in a large tree.** A user would meet it by making a table for each household.
```stet
group: List<Sample> = [[("111", 1)], [("112", 1)], [("999", 1)]]
for _ in 0..100_000 { _ = tree.distances(group) }
```
- **Right:** well under a second. Rule 12 of NOTES.md says that small samples are cheap however large the tree is, and README.md that `distances` takes time in proportion to the pairs times the size of a sample. It gives a cost for each category in memory, but not in time.
- **Seen:** 29 s. Calling `distance` for the same three pairs, as many times, took 0.06 s. In a tree of 1,000 categories, the same calls of `distances` took 0.09 s.

### For the owner to decide
README.md or NOTES.md allows each of these, but they could hurt a user.
- **A shopper can't return everything.** With `:proportions`, put ann (gala 3), and take (gala 3) or (gala 5) away. It fails with `member "ann" totals 0, so it has no proportions`, and searches still find her with all 3. The ticket says that asking for too much is no error, so a caller may not expect to handle this. It's the first question in NOTES.md.
- **Without scaling, nothing can be taken away once there are two members.** With ann (gala 3) and bo (fuji 3), taking (gala 1) from ann fails with `:unequal_totals`, though the ticket asks for the call "with or without proportions". It's the second question in NOTES.md.
- **Finer units can make a search 2,000 times as slow.** In a bushy tree of 100,000 categories, with 10,000 members of 30 amounts and `:proportions`, I searched for a sample with 100,000 in every category. It took 0.06 s with lengths of 1, and 119 s with lengths of 10^9. README.md says that heavy samples lose the gain, but it also tells users to pick smaller units, and puts the gain at "over ten times".
- **Many small changes to one member take quadratic time.** Adding 10,000 new categories to a member, one call each, took 19 s. Rule 16 allows it, but it would hurt if a member were a store that's updated on each sale.
- **`distances` doesn't say which pair is too far apart.** Under a branch x of length 1,000, the samples (root 1), (x 10^18) and (root 10^18) are refused with `:proportions`, and the error names none of them. Among thousands, the caller has to try each pair. A collection's error does name both.
