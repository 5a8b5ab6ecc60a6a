part of samples

// Lots add up as the items that they came from do.
pub proof fn same_sums(categories: Categories, sample: [(Text, Int)], lots: [Lot], factor: Int) {
  require are_lots_of(categories, sample, lots, factor)
  decreases lots.size
  claim surplus(categories.shape, lots, 0) == total_of(sample) * factor
  claim every node, name in categories.names {
    held(lots, node) == amount_at(sample, name) * factor
  }

  claim every top in 0..categories.names.size {
    surplus(categories.shape, lots, top) == amount_under(categories, sample, top) * factor
  }

  if lots.size > 0 {
    same_sums(categories, sample[..lots.size - 1], lots[..lots.size - 1], factor)
  }
}

proof fn lots_are_the_difference(
  categories: Categories,
  first: Sample,
  second: Sample,
  scaling: Scaling,
  plus: [Lot],
  minus: [Lot],
) {
  require can_compare(categories, first, second, scaling)

  spec first_whole = whole_of(first, scaling)
  spec second_whole = whole_of(second, scaling)

  require are_lots_of(categories, first, plus, second_whole),
    are_lots_of(categories, second, minus, -first_whole)

  claim is_difference(categories, first, second, scaling, plus + minus)
  claim can_be_added(plus + minus)

  prove can_be_added(plus + minus) by {
    // Each side's bulk is at most the product of the totals, which is under 2^126.
    bulk_of_sample(categories, first, plus, second_whole)
    bulk_of_sample(categories, second, minus, -first_whole)
    prove bulk(plus + minus) == bulk(plus) + bulk(minus)
  }

  same_sums(categories, first, plus, second_whole)
  same_sums(categories, second, minus, -first_whole)
}

pub proof fn never_negative(categories: Categories, sample: [(Text, Int)]) {
  require every item in sample { item.1 >= 0 }
  decreases sample.size
  claim every top in 0..categories.names.size { amount_under(categories, sample, top) >= 0 }

  if sample.size > 0 { never_negative(categories, sample[..sample.size - 1]) }
}

// Valid samples can only differ at a category that's in the tree.
pub proof fn only_known_differ(
  categories: Categories,
  first: Sample,
  second: Sample,
  scaling: Scaling,
  category: Str,
) {
  require is_valid(categories, first), is_valid(categories, second)
  claim categories.nodes.has(category) or gap_at(first, second, scaling, category) == 0
}

proof fn bulk_of_sample(categories: Categories, sample: [(Text, Int)], lots: [Lot], factor: Int) {
  require are_lots_of(categories, sample, lots, factor), every item in sample { item.1 >= 0 }
  decreases lots.size
  claim bulk(lots) == total_of(sample) * max(factor, -factor)

  if lots.size > 0 {
    bulk_of_sample(categories, sample[..lots.size - 1], lots[..lots.size - 1], factor)
  }
}
