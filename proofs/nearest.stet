part of nearest

// Whether `kept` has the nearest few of those that were seen, in any order.
spec fn is_shortlist(
  seen: [Candidate],
  most: Int,
  max_distance: Fraction?,
  kept: [Candidate],
) -> Bool {
  kept.size <= most
    and kept.all_distinct(each => each.name)
    and (every each in kept { seen.has(each) and is_allowed(each, max_distance) })
    and every candidate in seen {
      not is_allowed(candidate, max_distance)
        or kept.has(candidate)
        or (kept.size == most and every each in kept { comes_before(each, candidate) })
    }
}

// Whether a candidate was added, took the place of the farthest, or was rightly turned away.
spec fn is_offered(
  before: [Candidate],
  candidate: Candidate,
  most: Int,
  after: [Candidate],
) -> Bool {
  if before.size < most { return is_permutation(after, before + [candidate]) }
  if before.size == 0 { return after.size == 0 }
  (every each in before { not comes_before(before[0], each) })
    and if comes_before(candidate, before[0]) {
      is_permutation(after, before.with_item_at(0, candidate))
    } else {
      identical(after, before)
    }
}

proof fn is_an_order(xs: [Candidate]) {
  claim every a in xs, b in xs { not (comes_before(a, b) and comes_before(b, a)) }
  claim every a in xs, b in xs { a.name == b.name or comes_before(a, b) or comes_before(b, a) }
  claim every a in xs, b in xs, c in xs {
    if comes_before(a, c) { comes_before(a, b) or comes_before(b, c) }
  }
}

proof fn can_be_sorted(xs: [Candidate]) {
  claim is_strict_weak_order(xs, is_nearer) and is_strict_weak_order(xs, is_farther)

  is_an_order(xs)
  prove every a in xs, b in xs { is_nearer(a, b) returns _ }
  prove every a in xs, b in xs { is_nearer(a, b) == comes_before(a, b) }
  prove every a in xs, b in xs { is_farther(a, b) == comes_before(b, a) }
}

// This is `is_heap` without a call of ordinary code, which a `proved require` mustn't have.
spec fn is_in_heap_order(heap: [Candidate]) -> Bool { is_heap(heap, (a, b) => comes_before(b, a)) }

proof fn heap_orders_agree(heap: [Candidate]) {
  claim is_in_heap_order(heap) == is_heap(heap, is_farther)
}

proof fn top_is_farthest(heap: [Candidate]) {
  require is_heap(heap, is_farther)
  claim every each in heap { not comes_before(heap[0], each) }

  can_be_sorted(heap)
}

proof fn shortlist_goes_on(
  candidates: [Candidate],
  at: Int,
  most: Int,
  max_distance: Fraction?,
  before: [Candidate],
  after: [Candidate],
) {
  require 0 <= at < candidates.size, candidates.all_distinct(each => each.name)
  require is_shortlist(candidates[..at], most, max_distance, before)
  require if is_allowed(candidates[at], max_distance) {
    is_offered(before, candidates[at], most, after)
  } else {
    identical(after, before)
  }

  claim is_shortlist(candidates[..at + 1], most, max_distance, after)

  next = candidates[at]
  prove every each in before { each.name != next.name }
}

proof fn sorted_shortlist(
  candidates: [Candidate],
  limit: Size?,
  max_distance: Fraction?,
  kept: [Candidate],
  nearest: [Candidate],
) {
  spec most = limit else Int.max_value()

  require is_shortlist(candidates, most, max_distance, kept), kept.size <= 1 << 56
  require is_permutation(nearest, kept), nearest.sorted(is_nearer)

  claim are_nearest_of(candidates, limit, max_distance, nearest)
}
