part of distance_table

// Whether a row has the distances from a sample to the first few of several.
spec fn is_row(
  tree: Tree,
  row: [Fraction],
  sample: Sample,
  all: [Sample],
  scaling: Scaling,
) -> Bool {
  row.size <= all.size and every at, value in row {
    tree.accepts(sample, all[at], scaling) and tree.is_distance(value, sample, all[at], scaling)
  }
}

// The rest of the table follows from the half that's stored.
proof fn rows_fill_the_table(tree: Tree, rows: [List<Fraction>], all: [Sample], scaling: Scaling) {
  require rows.size == all.size,
    every at, row in rows { row.size == at and is_row(tree, row, all[at], all, scaling) }
  require every sample in all {
    is_valid(tree.categories, sample) and is_comparable(sample, all[0], scaling)
  }

  claim every a in 0..all.size, b in 0..all.size { tree.accepts(all[a], all[b], scaling) }
  claim every a in 0..all.size, b in 0..a { tree.is_distance(rows[a][b], all[b], all[a], scaling) }
  claim every sample in all { tree.is_distance(Fraction(0), sample, sample, scaling) }

  prove every first in all, second in all {
    cost_between(tree.categories, first, second, scaling)
      == cost_between(tree.categories, second, first, scaling)
  }

  prove every sample in all { cost_between(tree.categories, sample, sample, scaling) == 0 }
}
