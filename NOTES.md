# Notes

## Open questions about the spec
- **Can amounts and lengths be fractional?** The spec wants exact plans and costs, which floats can't give. So they're whole numbers, in a unit that the user picks, and answers are exact fractions.
- **What are the proportions of a sample whose total is 0?** It has none, so scaling refuses it. Unscaled, two such samples are at distance 0.

## Rules that must always hold
1. The distance is the earth mover's distance: the sum, over the branches, of length times the surplus that must cross. No plan is cheaper.
2. Carrying out the plan turns the first distribution exactly into the second.
3. The plan costs exactly the reported distance.
4. Nothing crosses a branch in both directions.
5. The distance is the same either way round.
6. Unequal totals are refused unless scaling was requested.
7. Every call agrees on the distance: the contributions add up to it, and comparing many samples at once gives what comparing each pair does.
