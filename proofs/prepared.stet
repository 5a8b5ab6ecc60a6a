part of prepared

proof fn zeros_add_nothing(categories: Categories, given: [(Text, Int)]) {
  spec kept = given.filter(item => item.1 != 0)
  claim has_same_amounts(categories, given, kept)

  prove total_of(given) == total_of(kept)
  prove every name in categories.names { amount_at(given, name) == amount_at(kept, name) } by {
    zeros_add_nothing_at(given, name)
  }

  prove every top in 0..categories.names.size {
    amount_under(categories, given, top) == amount_under(categories, kept, top)
  } by {
    zeros_add_nothing_under(categories, given, top)
  }
}

proof fn zeros_add_nothing_at(given: [(Text, Int)], name: Str) {
  claim amount_at(given, name) == amount_at(given.filter(item => item.1 != 0), name)
}

proof fn zeros_add_nothing_under(categories: Categories, given: [(Text, Int)], top: Int) {
  claim amount_under(categories, given, top)
    == amount_under(categories, given.filter(item => item.1 != 0), top)
}

proof fn order_is_ignored(categories: Categories, a: [(Text, Int)], b: [(Text, Int)]) {
  require is_permutation(b, a)
  claim has_same_amounts(categories, a, b)

  prove total_of(a) == total_of(b)
  prove every name in categories.names { amount_at(a, name) == amount_at(b, name) } by {
    permutation_sum(b, a, item => if item.0 == name { item.1 } else { 0 })
  }

  prove every top in 0..categories.names.size {
    amount_under(categories, a, top) == amount_under(categories, b, top)
  } by {
    permutation_sum(b, a, item => if categories.shape.is_under(categories.node(item.0), top) {
      item.1
    } else {
      0
    })
  }
}

proof fn next_item_fits(
  categories: Categories,
  items: [(Text, Int)],
  at: Int,
  tidy: [(Text, Int)],
) {
  require 0 <= at < items.size, is_tidied(categories, items[..at], tidy)
  require every item in items { item.1 > 0 }
  claim if tidy.size > 0 { tidy[tidy.size - 1].1 + items[at].1 <= total_of(items) }
}

proof fn tidying_goes_on(
  categories: Categories,
  items: [(Text, Int)],
  at: Int,
  before: [(Text, Int)],
  after: [(Text, Int)],
) {
  require 0 <= at < items.size, is_tidied(categories, items[..at], before)
  require items[at].1 > 0, categories.nodes.has(items[at].0)

  spec item = items[at]
  spec last = before.size - 1

  require if last >= 0 { before[last].0 <= item.0 }
  require if last >= 0 and before[last].0 == item.0 {
    after.size == before.size
      and identical(after[..last], before[..last])
      and after[last].0 == item.0
      and after[last].1 == before[last].1 + item.1
  } else {
    identical(after, before + [item])
  }

  claim is_tidied(categories, items[..at + 1], after)

  one_more(categories, items[..at + 1])
  one_more(categories, after)
  if last >= 0 { one_more(categories, before) }
}

proof fn one_more(categories: Categories, sample: [(Text, Int)]) {
  require sample.size > 0

  spec rest = sample[..sample.size - 1]
  spec item = sample[sample.size - 1]

  claim total_of(sample) == total_of(rest) + item.1
  claim every name in categories.names {
    amount_at(sample, name) == amount_at(rest, name) + if item.0 == name { item.1 } else { 0 }
  }

  claim every top in 0..categories.names.size {
    amount_under(categories, sample, top)
      == amount_under(categories, rest, top)
        + if categories.shape.is_under(categories.node(item.0), top) { item.1 } else { 0 }
  }
}

// A sample's distances only depend on its amounts, so tidying changes none of them.
pub proof fn same_amounts_are_as_far(
  categories: Categories,
  a: Sample,
  b: Sample,
  other: Sample,
  scaling: Scaling,
) {
  require has_same_amounts(categories, a, b)
  claim cost_between(categories, a, other, scaling) == cost_between(categories, b, other, scaling)
  claim cost_between(categories, other, a, scaling) == cost_between(categories, other, b, scaling)
  claim denominator_of(a, other, scaling) == denominator_of(b, other, scaling)
  claim denominator_of(other, a, scaling) == denominator_of(other, b, scaling)
}
