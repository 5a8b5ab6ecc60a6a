// Picks the branches that add most to a distance.

import ./categories { Categories }
import ./profile { Entry, branch_cost, cost_of_entries, crossing_cost }

// Returns the entries that cost anything, costliest first and then by name, as far as the limit.
pub fn costliest(categories: Categories, entries: [Entry], limit: Size?) -> List<Entry> {
  proved require entries.all_distinct(entry => entry.node)
    and every entry in entries { 0 <= entry.node < categories.names.size }
  claim is_top_of(categories, entries, limit, result)
  claim if limit is none {
    cost_of_entries(categories.shape, result) == cost_of_entries(categories.shape, entries)
  }

  shape = categories.shape
  var costly = entries.filter(entry => branch_cost(shape, entry) > 0)
  costly.sort_by(entry => (-branch_cost(shape, entry), categories.name(entry.node)))
  prove costly.all_distinct(entry => entry.node)
  prove is_top_of(categories, entries, none, costly)
  if limit is some(most) { costly.truncate(most) }
  costly
}

// The claims are written in terms of these definitions, which are never compiled.

pub spec fn is_top_of(
  categories: Categories,
  entries: [Entry],
  limit: Size?,
  top: [Entry],
) -> Bool {
  (if limit is some(most) { top.size <= most })
    and (every entry in top { entries.has(entry) and weight(categories, entry) > 0 })
    and (every later in 0..top.size, earlier in 0..later {
      top[earlier].node != top[later].node and is_before(categories, top[earlier], top[later])
    })
    and every entry in entries {
      weight(categories, entry) == 0
        or top.has(entry)
        or (limit is some(most)
          and top.size == most
          and every kept in top { is_before(categories, kept, entry) })
    }
}

spec fn weight(categories: Categories, entry: Entry) -> Int {
  crossing_cost(categories.shape, entry.node, entry.within)
}

spec fn is_before(categories: Categories, a: Entry, b: Entry) -> Bool {
  0 <= a.node < categories.names.size
    and 0 <= b.node < categories.names.size
    and (weight(categories, a) > weight(categories, b)
      or (weight(categories, a) == weight(categories, b)
        and categories.names[a.node] < categories.names[b.node]))
}
