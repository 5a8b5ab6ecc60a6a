// Works out what taking amounts away does to a member's sample.

must not panic

import ./prepared { is_tidy }
import ./samples { Sample, amount_at }

// Returns what's left of a tidy sample once amounts are taken from it, and what was really taken.
pub fn split(tidy: Sample, amounts: Sample) -> (Sample, Sample) {
  proved require is_tidy(tidy) and every item in amounts { item.1 >= 0 }
  claim result.0 == left_of(tidy, amounts) and is_tidy(result.1)
  claim every category: Text {
    amount_at(result.1, category) == min(amount_at(tidy, category), amount_at(amounts, category))
  }

  claim every category: Text {
    amount_at(result.0, category) + amount_at(result.1, category) == amount_at(tidy, category)
  }

  asked = totals_by_category(amounts)
  var left = Sample(), taken = Sample()
  for at, (category, amount) in tidy {
    invariant left == left_of(tidy[..at], amounts) and is_tidy(taken)
    invariant every item in taken, later in tidy[at..] { item.0 < later.0 }
    invariant every name: Text {
      amount_at(taken, name) == min(amount_at(tidy[..at], name), amount_at(amounts, name))
        and amount_at(left, name) + amount_at(taken, name) == amount_at(tidy[..at], name)
    }

    lost = Int(min(i128(amount), asked.get(category) else 0))
    left.push((category, amount - lost))
    if lost > 0 { taken.push((category, lost)) }
  }

  (left, taken)
}

// Repeats can add up to more than an Int holds.
fn totals_by_category(amounts: Sample) -> Map<Str, i128> {
  proved require every item in amounts { item.1 >= 0 }
  claim every name: Text { (result.get(name) else 0) == amount_at(amounts, name) }

  var totals = Map<Str, i128>()
  for at, (category, amount) in amounts {
    invariant every name: Text { (totals.get(name) else 0) == amount_at(amounts[..at], name) }
    invariant every _, total in totals { 0 <= total <= at * (1 << 63) }

    totals.get_or_insert(category, 0) += amount
  }

  totals
}

// The claims are written in terms of these definitions, which are never compiled.

// What a tidy sample has once amounts are taken away. A category that's emptied has an amount of 0.
pub spec fn left_of(tidy: [(Text, Int)], amounts: [(Text, Int)]) -> [(Text, Int)] {
  tidy.map(item => (item.0, max(item.1 - amount_at(amounts, item.0), 0)))
}
