// Picks the branches that add most to a distance.

must not panic

import ./categories { Categories }
import ./crossings { Crossing, branch_cost, cost_of_crossings, has_cost }
import ./profile { crossing_cost }

// A crossing that costs something, with what it's sorted by, so that comparing two needs no lookup
// that could panic.
data CostlyBranch { crossing: Crossing, cost: i128, name: Str } where cost > 0

// Returns the crossings that cost anything, costliest first and then by name, as far as the limit.
pub fn costliest(categories: Categories, crossings: [Crossing], limit: Size?) -> List<Crossing> {
  proved require crossings.all_distinct(crossing => crossing.node)
    and every crossing in crossings { has_cost(categories.shape, crossing) }
  claim is_top_of(categories, crossings, limit, result)
  claim if limit is none {
    cost_of_crossings(categories.shape, result) == cost_of_crossings(categories.shape, crossings)
  }

  var costly = List<CostlyBranch>()
  for at, crossing in crossings {
    invariant are_costly_branches(categories, crossings[..at], costly)

    cost = branch_cost(categories.shape, crossing)
    if cost > 0 {
      costly.push(CostlyBranch { crossing, cost, name: categories.name(crossing.node) })
    }
  }

  costly.sort_by(each => (-each.cost, each.name))
  prove are_costly_branches(categories, crossings, costly)
  spec ranked = costly.map(each => each.crossing)
  prove is_top_of(categories, crossings, none, ranked)
  if limit is some(most) { costly.truncate(most) }
  top = costly.map(each => each.crossing)
  prove top == ranked[..top.size]
  top
}

// The claims are written in terms of these definitions, which are never compiled.

pub spec fn is_top_of(
  categories: Categories,
  crossings: [Crossing],
  limit: Size?,
  top: [Crossing],
) -> Bool {
  (if limit is some(most) { top.size <= most })
    and (every crossing in top { crossings.has(crossing) and weight(categories, crossing) > 0 })
    and (every later in 0..top.size, earlier in 0..later {
      top[earlier].node != top[later].node and is_before(categories, top[earlier], top[later])
    })
    and every crossing in crossings {
      weight(categories, crossing) == 0
        or top.has(crossing)
        or (limit is some(most)
          and top.size == most
          and every kept in top { is_before(categories, kept, crossing) })
    }
}

spec fn weight(categories: Categories, crossing: Crossing) -> Int {
  crossing_cost(categories.shape, crossing.node, crossing.within)
}

spec fn is_before(categories: Categories, a: Crossing, b: Crossing) -> Bool {
  0 <= a.node < categories.names.size
    and 0 <= b.node < categories.names.size
    and (weight(categories, a) > weight(categories, b)
      or (weight(categories, a) == weight(categories, b)
        and categories.names[a.node] < categories.names[b.node]))
}

// Whether there's one costly branch for each crossing that costs anything, in any order.
spec fn are_costly_branches(
  categories: Categories,
  crossings: [Crossing],
  costly: [CostlyBranch],
) -> Bool {
  costly.all_distinct(each => each.crossing.node)
    and costly.sum(each => weight(categories, each.crossing))
      == cost_of_crossings(categories.shape, crossings)
    and (every each in costly {
      crossings.has(each.crossing)
        and each.cost == weight(categories, each.crossing)
        and categories.node(each.name) == each.crossing.node
    })
    and every crossing in crossings {
      weight(categories, crossing) == 0 or any each in costly { each.crossing == crossing }
    }
}
