// Picks the nearest few from among many distances.

must not panic

import ./fraction { Fraction, compare_ratios }

// A member and its distance. That's left unreduced, since most candidates are never listed.
pub data Candidate { name: Str, cost: i128, denominator: i128 } where cost >= 0 and denominator > 0

// Returns the candidates that are no farther than `max_distance`, nearest first and then by name,
// as far as the limit.
pub fn nearest_of(
  candidates: [Candidate],
  limit: Size?,
  max_distance: Fraction?,
) -> List<Candidate> {
  most = limit else candidates.size

  // The farthest is on top, so one comparison turns most candidates away.
  var kept = Heap<Candidate>()
  for candidate in candidates {
    if not is_within(candidate, max_distance) { continue }
    if kept.size < most {
      kept.push(candidate, is_farther)
    } else if kept.peek() is some(farthest) and is_nearer(candidate, farthest) {
      kept.replace_first(candidate, is_farther)
    }
  }

  var nearest = kept.into_list()
  nearest.sort_with(is_nearer)
  nearest
}

fn is_within(candidate: Candidate, max_distance: Fraction?) -> Bool {
  most = max_distance else return true
  compare_ratios(candidate.cost, candidate.denominator, most.numerator, most.denominator) <= 0
}

fn is_nearer(a: Candidate, b: Candidate) -> Bool {
  order = compare_ratios(a.cost, a.denominator, b.cost, b.denominator)
  order < 0 or (order == 0 and a.name < b.name)
}

fn is_farther(a: Candidate, b: Candidate) -> Bool { is_nearer(b, a) }
