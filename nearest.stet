// Picks the nearest few from among many distances.

must not panic

import ./fraction { Fraction, compare_ratios }

part proofs/nearest

// A member and its distance. That's left unreduced, since most candidates are never listed.
pub data Candidate { name: Str, cost: i128, denominator: i128 } where cost >= 0 and denominator > 0

// Returns the candidates that are no farther than `max_distance`, nearest first and then by name,
// as far as the limit.
pub fn nearest_of(
  candidates: [Candidate],
  limit: Size?,
  max_distance: Fraction?,
) -> List<Candidate> {
  proved require candidates.all_distinct(candidate => candidate.name)
  claim are_nearest_of(candidates, limit, max_distance, result)

  most = limit else Int.max_value()

  // The farthest is on top, so one comparison turns most candidates away.
  var kept = Heap<Candidate>()
  for at, candidate in candidates {
    invariant is_in_heap_order(kept.items()) and kept.size <= at

    // The heap has the nearest few of the candidates so far.
    invariant is_shortlist(candidates[..at], most, max_distance, kept.items())

    spec before = kept.items()
    if is_within(candidate, max_distance) { offer(edit kept, candidate, most) }
    proof shortlist_goes_on(candidates, at, most, max_distance, before, kept.items())
  }

  var nearest = kept.into_list()
  spec unsorted = nearest
  proof can_be_sorted(nearest)
  nearest.sort_with(is_nearer)
  proof sorted_shortlist(candidates, limit, max_distance, unsorted, nearest)
  nearest
}

fn offer(edit kept: Heap<Candidate>, candidate: Candidate, most: Int) {
  from candidate

  proved require is_in_heap_order(kept.items())
  claim is_in_heap_order(kept.items()) and kept.size <= old kept.size + 1
  claim is_offered(old kept.items(), candidate, most, kept.items())

  proof heap_orders_agree(kept.items())
  proof top_is_farthest(kept.items())
  if kept.size < most {
    proof can_be_sorted(kept.items() + [candidate])
    kept.push(candidate, is_farther)
  } else if kept.peek() is some(farthest) and is_nearer(candidate, farthest) {
    proof can_be_sorted(kept.items().with_item_at(0, candidate))
    kept.replace_first(candidate, is_farther)
  }

  proof heap_orders_agree(kept.items())
}

fn is_within(candidate: Candidate, max_distance: Fraction?) -> Bool {
  claim result == is_allowed(candidate, max_distance)

  most = max_distance else return true
  compare_ratios(candidate.cost, candidate.denominator, most.numerator, most.denominator) <= 0
}

fn is_nearer(a: Candidate, b: Candidate) -> Bool {
  claim result == comes_before(a, b)

  order = compare_ratios(a.cost, a.denominator, b.cost, b.denominator)
  order < 0 or (order == 0 and a.name < b.name)
}

fn is_farther(a: Candidate, b: Candidate) -> Bool { is_nearer(b, a) }

// The claims are written in terms of these definitions, which are never compiled.

pub spec fn are_nearest_of(
  candidates: [Candidate],
  limit: Size?,
  max_distance: Fraction?,
  nearest: [Candidate],
) -> Bool {
  (if limit is some(most) { nearest.size <= most })
    and (every each in nearest { candidates.has(each) and is_allowed(each, max_distance) })
    and (every later in 0..nearest.size, earlier in 0..later {
      nearest[earlier].name != nearest[later].name
        and comes_before(nearest[earlier], nearest[later])
    })
    and every candidate in candidates {
      not is_allowed(candidate, max_distance)
        or nearest.has(candidate)
        or (limit is some(most)
          and nearest.size == most
          and every each in nearest { comes_before(each, candidate) })
    }
}

pub spec fn is_allowed(candidate: Candidate, max_distance: Fraction?) -> Bool {
  if max_distance is some(most) {
    candidate.cost * most.denominator <= most.numerator * candidate.denominator
  }
}

pub spec fn comes_before(a: Candidate, b: Candidate) -> Bool {
  opaque

  gap = a.cost * b.denominator - b.cost * a.denominator
  gap < 0 or (gap == 0 and a.name < b.name)
}
