// Picks the branches that add most to a distance.

must not panic

import ./categories { Categories }
import ./profile { Entry, branch_cost, cost_of_entries, crossing_cost, has_cost }

// An entry with what it's sorted by, so that comparing two needs no lookup that could panic.
data Candidate { entry: Entry, cost: i128, name: Str } where cost > 0

// Returns the entries that cost anything, costliest first and then by name, as far as the limit.
pub fn costliest(categories: Categories, entries: [Entry], limit: Size?) -> List<Entry> {
  proved require entries.all_distinct(entry => entry.node)
    and every entry in entries { has_cost(categories.shape, entry) }
  claim is_top_of(categories, entries, limit, result)
  claim if limit is none {
    cost_of_entries(categories.shape, result) == cost_of_entries(categories.shape, entries)
  }

  var candidates = List<Candidate>()
  for at, entry in entries {
    invariant are_candidates(categories, entries[..at], candidates)

    cost = branch_cost(categories.shape, entry)
    if cost > 0 {
      candidates.push(Candidate { entry, cost, name: categories.name(entry.node) })
    }
  }

  candidates.sort_by(each => (-each.cost, each.name))
  prove are_candidates(categories, entries, candidates)
  spec ranked = candidates.map(each => each.entry)
  prove is_top_of(categories, entries, none, ranked)
  if limit is some(most) { candidates.truncate(most) }
  top = candidates.map(each => each.entry)
  prove top == ranked[..top.size]
  top
}

// The claims are written in terms of these definitions, which are never compiled.

pub spec fn is_top_of(
  categories: Categories,
  entries: [Entry],
  limit: Size?,
  top: [Entry],
) -> Bool {
  (if limit is some(most) { top.size <= most })
    and (every entry in top { entries.has(entry) and weight(categories, entry) > 0 })
    and (every later in 0..top.size, earlier in 0..later {
      top[earlier].node != top[later].node and is_before(categories, top[earlier], top[later])
    })
    and every entry in entries {
      weight(categories, entry) == 0
        or top.has(entry)
        or (limit is some(most)
          and top.size == most
          and every kept in top { is_before(categories, kept, entry) })
    }
}

spec fn weight(categories: Categories, entry: Entry) -> Int {
  crossing_cost(categories.shape, entry.node, entry.within)
}

spec fn is_before(categories: Categories, a: Entry, b: Entry) -> Bool {
  0 <= a.node < categories.names.size
    and 0 <= b.node < categories.names.size
    and (weight(categories, a) > weight(categories, b)
      or (weight(categories, a) == weight(categories, b)
        and categories.names[a.node] < categories.names[b.node]))
}

// Whether there's one candidate for each entry that costs anything, in any order.
spec fn are_candidates(categories: Categories, entries: [Entry], candidates: [Candidate]) -> Bool {
  candidates.all_distinct(each => each.entry.node)
    and candidates.sum(each => weight(categories, each.entry))
      == cost_of_entries(categories.shape, entries)
    and (every each in candidates {
      entries.has(each.entry)
        and each.cost == weight(categories, each.entry)
        and categories.node(each.name) == each.entry.node
    })
    and every entry in entries {
      weight(categories, entry) == 0 or any each in candidates { each.entry == entry }
    }
}
