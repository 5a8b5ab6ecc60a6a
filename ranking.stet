// Picks the branches that add most to a distance.

must not panic

import ./categories { Categories }
import ./crossings { Crossing, branch_cost, cost_of_crossings, has_cost }
import ./profile { crossing_cost }

// A crossing with what it's sorted by, so that comparing two needs no lookup that could panic.
data Candidate { crossing: Crossing, cost: i128, name: Str } where cost > 0

// Returns the crossings that cost anything, costliest first and then by name, as far as the limit.
pub fn costliest(categories: Categories, crossings: [Crossing], limit: Size?) -> List<Crossing> {
  proved require crossings.all_distinct(crossing => crossing.node)
    and every crossing in crossings { has_cost(categories.shape, crossing) }
  claim is_top_of(categories, crossings, limit, result)
  claim if limit is none {
    cost_of_crossings(categories.shape, result) == cost_of_crossings(categories.shape, crossings)
  }

  var candidates = List<Candidate>()
  for at, crossing in crossings {
    invariant are_candidates(categories, crossings[..at], candidates)

    cost = branch_cost(categories.shape, crossing)
    if cost > 0 {
      candidates.push(Candidate { crossing, cost, name: categories.name(crossing.node) })
    }
  }

  candidates.sort_by(each => (-each.cost, each.name))
  prove are_candidates(categories, crossings, candidates)
  spec ranked = candidates.map(each => each.crossing)
  prove is_top_of(categories, crossings, none, ranked)
  if limit is some(most) { candidates.truncate(most) }
  top = candidates.map(each => each.crossing)
  prove top == ranked[..top.size]
  top
}

// The claims are written in terms of these definitions, which are never compiled.

pub spec fn is_top_of(
  categories: Categories,
  crossings: [Crossing],
  limit: Size?,
  top: [Crossing],
) -> Bool {
  (if limit is some(most) { top.size <= most })
    and (every crossing in top { crossings.has(crossing) and weight(categories, crossing) > 0 })
    and (every later in 0..top.size, earlier in 0..later {
      top[earlier].node != top[later].node and is_before(categories, top[earlier], top[later])
    })
    and every crossing in crossings {
      weight(categories, crossing) == 0
        or top.has(crossing)
        or (limit is some(most)
          and top.size == most
          and every kept in top { is_before(categories, kept, crossing) })
    }
}

spec fn weight(categories: Categories, crossing: Crossing) -> Int {
  crossing_cost(categories.shape, crossing.node, crossing.within)
}

spec fn is_before(categories: Categories, a: Crossing, b: Crossing) -> Bool {
  0 <= a.node < categories.names.size
    and 0 <= b.node < categories.names.size
    and (weight(categories, a) > weight(categories, b)
      or (weight(categories, a) == weight(categories, b)
        and categories.names[a.node] < categories.names[b.node]))
}

// Whether there's one candidate for each crossing that costs anything, in any order.
spec fn are_candidates(
  categories: Categories,
  crossings: [Crossing],
  candidates: [Candidate],
) -> Bool {
  candidates.all_distinct(each => each.crossing.node)
    and candidates.sum(each => weight(categories, each.crossing))
      == cost_of_crossings(categories.shape, crossings)
    and (every each in candidates {
      crossings.has(each.crossing)
        and each.cost == weight(categories, each.crossing)
        and categories.node(each.name) == each.crossing.node
    })
    and every crossing in crossings {
      weight(categories, crossing) == 0 or any each in candidates { each.crossing == crossing }
    }
}
