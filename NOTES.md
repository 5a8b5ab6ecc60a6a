# Notes

## Rules that must always hold
1. The distance is the earth mover's distance: the sum, over the branches, of length times the surplus that must cross. No plan is cheaper.
2. Carrying out the plan turns the first distribution exactly into the second.
3. The plan costs exactly the reported distance.
4. Nothing crosses a branch in both directions.
5. The distance is the same either way round.
6. Unequal totals are refused unless scaling was requested.
7. Every call agrees on the distance: the contributions add up to it, and comparing many samples at once gives what comparing each pair does.
8. Branches are accepted exactly when they form a tree, and every answer is over the parents and lengths that were given.
9. The contributions are the costliest branches, in order, each listed once.
10. A refusal names a fault that the input really has.
11. Every call ends, and no branches or samples make one panic.
12. Small samples are cheap however large or deep the tree is, in a table or a collection too. Only the contributions take longer for a longer route.
13. A search of a collection gives exactly what comparing with each present member in turn, sorting and cutting would, whatever changes came before.
14. A refused change leaves the collection as it was.
15. A distance that's too large refuses every search that covers its pair, whatever the limit or greatest distance. It never refuses a change.
16. A change's usual cost depends on that member's size, and not on the number of members.
17. Finding every member's nearest needs memory for the members and the results, and not for every pair.
18. Among 100,000 members of 30 amounts, in a bushy tree of 100,000 categories, finding the ten nearest is at least five times as fast as comparing with each in turn.
19. After amounts are taken away, what the member has left and what was given back add up, in every category, to exactly what it had.
20. Taking amounts away changes no other member.
21. Taking amounts away is about as quick as adding them.
22. With proportions, taking all that a member has is refused. The caller can remove the member instead.
23. Without scaling, a take that would leave a member with less than the others is refused.
24. Apart from its answers, a table peaks at most a quarter above comparing each pair in turn, or about a megabyte in a small program. It may take as long as that does.
25. A search for a small sample, or by a small member's name, is about as quick as one for a larger.
26. A search's gain shrinks by degrees as the members get deeper. Among 5,000 members of one amount that are 200 branches deep, a search for 100,000 amounts takes under a second.
27. A member keeps its sample, and at most 1 KB more for each amount.

## Other rules
- Contributions that cost the same are ordered by the bytes of their names.
- A branch of length 0 is never a contribution, but the plan still has the transfers that cross it.
- A category that isn't in the tree is refused even if its amount is 0, and a negative amount is refused even if a repeat would make up for it.
- Of several faults, the first in the input is reported. But a repeated category or a negative length comes before an unknown parent, and that before a cycle. A sample's items come before its total, and every sample before a distance that's too large.
- The cycle that's reported is the one above the first branch that doesn't lead to the root, and any of its categories may be named.
- `:proportions` scales samples whose totals are equal too.
- A plan has at most one transfer for each pair of categories, and fewer transfers than there are categories in the two samples, if those have any. Where several plans are cheapest, which one is given may depend on the order of the branches.
- One bad sample, or one pair whose distance is too large, refuses the whole call of `distances`.
- `Distances.between` panics on a position that's out of range, as a list does.
- In a collection, a name that isn't a member is reported before any fault in the amounts that are added to it or taken from it. A fault in those amounts comes before one in the member's new total.
- If a search covers several pairs whose distances are too large, the error names the first of them in byte order of the names.
- Without scaling, a member may total 0, and then reads back as an empty sample.
