# Notes

## Rules that must always hold
1. The distance is the earth mover's distance: the sum, over the branches, of length times the surplus that must cross. It's the same either way round, and no plan is cheaper.
2. Carrying out the plan turns the first distribution exactly into the second, and costs exactly the reported distance. Nothing crosses a branch in both directions.
3. The contributions are the costliest branches, in order, each listed once.
4. Every call agrees on the distance. The contributions add up to it, and a table gives what comparing each pair does. A search gives exactly what comparing with each present member in turn, sorting and cutting would, whatever changes came before.
5. Branches are accepted exactly when they form a tree, and every answer is over the parents and lengths that were given.
6. Unequal totals are refused unless scaling was requested, and a total of 0 is refused if it was. That goes for what a member would have left after amounts are taken away, too.
7. A refusal names a fault that the input really has.
8. A distance that's too large refuses every search that covers its pair, whatever the limit or greatest distance. It never refuses a change.
9. A change alters no other member, and a refused one leaves the collection as it was. After amounts are taken away, what the member has left and what was given back add up, in every category, to exactly what it had.
10. Every call ends, and no branches or samples make one panic.
11. Comparing and searching are quick. Small samples are cheap however large or deep the tree is, in a table or a collection too, and only the contributions take longer for a longer route. A search for a small sample, or by a small member's name, is about as quick as one for a larger, and its gain shrinks by degrees as the members get deeper. These two figures hold:
    - Among 100,000 members of 30 amounts, in a bushy tree of 100,000 categories, finding the ten nearest is at least five times as fast as comparing with each in turn.
    - Among 5,000 members of one amount that are 200 branches deep, a search for 100,000 amounts takes under a second.
12. A change's usual cost depends on that member's size, and not on the number of members. Taking amounts away is about as quick as adding them.
13. Memory stays in proportion to the input and the answers:
    - A member keeps its sample, and at most 1 KB more for each amount.
    - Finding every member's nearest needs memory for the members and the results, and not for every pair.
    - Apart from its answers, a table peaks at most a quarter above comparing each pair in turn, or about a megabyte in a small program. It may take as long as that does.

## Other rules
- A branch of length 0 is never a contribution, but the plan still has the transfers that cross it.
- A plan has at most one transfer for each pair of categories, and fewer transfers than there are categories in the two samples, if those have any. Where several plans are cheapest, which one is given may depend on the order of the branches.
- `:proportions` scales samples whose totals are equal too.
- A category that isn't in the tree is refused even if its amount is 0, and a negative amount is refused even if a repeat would make up for it.
- Of several faults, the first in the input is reported, except in these cases:
  - In a tree, a repeated category or a negative length comes before an unknown parent, and that before a cycle.
  - A sample's items come before its total, and every sample before a distance that's too large.
  - In a collection, a name that isn't a member comes before any fault in the amounts that are added to it or taken from it, and that before a fault in the member's new total.
- The cycle that's reported is the one above the first branch that doesn't lead to the root, and any of its categories may be named.
- One bad sample, or one pair whose distance is too large, refuses the whole call of `distances`.
- If a search covers several pairs whose distances are too large, the error names the first of them in byte order of the names.
- Without scaling, a member may total 0, and then reads back as an empty sample.
