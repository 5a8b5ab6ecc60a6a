# Notes

## Open questions about the spec
- **Can amounts and lengths be fractional?** The spec wants exact plans and costs, which floats can't give. So they're whole numbers, in a unit that the user picks, and answers are exact fractions.
- **What are the proportions of a sample whose total is 0?** It has none, so scaling refuses it. Unscaled, two such samples are at distance 0.
- **Should a small distance between huge totals be refused?** With `:proportions`, the limit of 2^127 is on the distance times both totals, before the fraction is reduced. So two samples of 10^18 that are 1,000 apart are refused, and the user has to pick coarser units. The alternative is arithmetic with no limit, which is slower, and changes the type of a `Fraction`'s fields.

## Rules that must always hold
1. The distance is the earth mover's distance: the sum, over the branches, of length times the surplus that must cross. No plan is cheaper.
2. Carrying out the plan turns the first distribution exactly into the second.
3. The plan costs exactly the reported distance.
4. Nothing crosses a branch in both directions.
5. The distance is the same either way round.
6. Unequal totals are refused unless scaling was requested.
7. Every call agrees on the distance: the contributions add up to it, and comparing many samples at once gives what comparing each pair does.
8. Branches are accepted exactly when they form a tree, and every answer is over the parents and lengths that were given.
9. The contributions are the costliest branches, in order, each listed once.
10. A refusal names a fault that the input really has.
11. Every call ends, and no branches or samples make one panic.
12. Small samples are cheap however deep the tree is. Only the contributions take longer for a longer route.

## Other rules
- Contributions that cost the same are ordered by the bytes of their names.
- A branch of length 0 is never a contribution, but the plan still has the transfers that cross it.
- A category that isn't in the tree is refused even if its amount is 0, and a negative amount is refused even if a repeat would make up for it.
- Of several faults, the first in the input is reported. But a repeated category or a negative length comes before an unknown parent, and that before a cycle. A sample's items come before its total, and every sample before a distance that's too large.
- The cycle that's reported is the one above the first branch that doesn't lead to the root, and any of its categories may be named.
- `:proportions` scales samples whose totals are equal too.
- A plan has at most one transfer for each pair of categories, and fewer transfers than there are categories in the two samples, if those have any. Where several plans are cheapest, which one is given may depend on the order of the branches.
- One bad sample, or one pair whose distance is too large, refuses the whole call of `distances`.
- `Distances.between` panics on a position that's out of range, as a list does.
