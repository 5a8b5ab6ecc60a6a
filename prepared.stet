// A sample that's checked and tidied once, so that it can be kept and compared with many others.

must not panic

import ./categories { Categories }
import ./earthmover { Tree }
import ./samples {
  Fault, Sample, Scaling, amount_at, amount_under, cost_between, denominator_of, has_fault,
  has_good_items, is_valid, read_sample, total_of,
}
import ./summary { Side, Summary, most_to_keep }

part proofs/prepared

// The sample has one amount for each category where it isn't 0, in byte order of the categories.
pub type Prepared { pub readonly sample: Sample, pub readonly summary: Summary }

pub fn Prepared.new(tree: Tree, given: Sample) -> Prepared fails Fault {
  claim succeeds == is_valid(tree.categories, given)
  claim if fails fault { has_fault(tree.categories, given, fault) }
  claim if succeeds {
    result.is_over(tree) and is_tidied(tree.categories, given, result.sample)
  }

  // Tidying could hide a bad item, so the sample is checked as it was given. It's read again so
  // that zeros and repeats don't make a deep sample seem large enough to have loads.
  _ = read_sample(tree.categories, given)
  sample = tidied(given, proof_only(tree.categories.value))
  summary = Summary(tree, sample, most_to_keep(sample))
  Prepared { sample, summary }
}

pub fn Prepared.side(self) -> Side { Side { sample: @sample, summary: @summary } }

fn tidied(given: Sample, categories: ProofOnly<Categories>) -> Sample {
  proved require is_valid(categories, given)
  claim is_tidied(categories, given, result)

  var items = given.filter(item => item.1 != 0), tidy = Sample()
  proof zeros_add_nothing(categories, given)
  spec unsorted = items
  items.sort_by(item => item.0[..])
  proof order_is_ignored(categories, unsorted, items)
  for at, item in items {
    // The items so far are merged, and only the last category can be added to.
    invariant is_tidied(categories, items[..at], tidy)
    invariant if at == 0 {
      tidy.size == 0
    } else {
      tidy.size > 0 and tidy[tidy.size - 1].0 == items[at - 1].0
    }

    spec before = tidy
    last = tidy.size - 1
    proof next_item_fits(categories, items, at, tidy)
    if last >= 0 and tidy[last].0 == item.0 { tidy[last].1 += item.1 } else { tidy.push(item) }
    proof tidying_goes_on(categories, items, at, before, tidy)
  }

  tidy
}

// The claims are written in terms of these definitions, which are never compiled.

// Whether the sample is a good one for a tree, and all that's kept beside it is right.
pub spec fn Prepared.is_over(self, tree: Tree) -> Bool {
  is_tidy(@sample) and @summary.is_of(tree, @sample)
}

// Whether the categories are in byte order, with no repeats, and no amount is 0.
pub spec fn is_tidy(sample: [(Text, Int)]) -> Bool {
  (every item in sample { item.1 > 0 })
    and every later in 0..sample.size, earlier in 0..later { sample[earlier].0 < sample[later].0 }
}

pub spec fn is_tidied(categories: Categories, given: [(Text, Int)], tidy: [(Text, Int)]) -> Bool {
  is_tidy(tidy) and has_good_items(categories, tidy) and has_same_amounts(categories, given, tidy)
}

// Whether two samples have as much as each other at every category, under it, and in all.
pub spec fn has_same_amounts(categories: Categories, a: [(Text, Int)], b: [(Text, Int)]) -> Bool {
  total_of(a) == total_of(b)
    and (every name in categories.names { amount_at(a, name) == amount_at(b, name) })
    and every top in 0..categories.names.size {
      amount_under(categories, a, top) == amount_under(categories, b, top)
    }
}
