// What's worked out once for a sample that's to be compared with many others.
//
// A sample takes these forms on its way to such a comparison:
//
//   Stock     samples.stet   The sample once it's checked, with numbers in place of names. It's
//                            only kept until the loads are worked out.
//   Loads     loads.stet     The sample's cost on each branch between its amounts and the root.
//   Loading   loads.stet     Its Loads if they're listed, or else how many they'd be, or that it's
//                            too heavy to have any.
//   Summary   here           Its total and its Loading. It can be made again from the sample.
//   Prepared  prepared.stet  A tidied copy of the sample, and its Summary. A collection has one for
//                            each member, and makes one for a searched sample.
//   Side      here           A sample and its Summary, borrowed from a Prepared or from a table's
//                            TableSample. This is what yardstick.stet compares.
//   Spread    loads.stet     One sample's Loads, laid out by node for other samples to look up.

must not panic

import ./earthmover { Tree }
import ./loads { Loading, Loads, loads_of }
import ./profile { cost_of, crossing_cost }
import ./samples {
  Fault, Sample, amount_under, has_fault, is_valid, read_sample, same_sums, total_of,
}

// A sample keeps no more loads than this for each amount.
const loads_per_amount = 64

pub data Summary { total: Int, loading: Loading }

// One side of a comparison. It only borrows, since a collection owns its samples, but a table would
// need far more memory if it copied its caller's.
pub data Side { sample: read Sample, summary: read Summary }

// Returns the most loads that a sample may keep.
pub fn most_to_keep(sample: Sample) -> Int { loads_per_amount * sample.size }

// Checks a sample, and lists its loads unless there are more than `most`.
pub fn Summary.new(tree: Tree, sample: Sample, most: Int) -> Summary fails Fault {
  claim succeeds == is_valid(tree.categories, sample)
  claim if fails fault { has_fault(tree.categories, sample, fault) }
  claim if succeeds { result.is_of(tree, sample) }
  claim if succeeds and result.loading is :counted(count) { count > most }

  stock = read_sample(tree.categories, sample)
  proof same_sums(tree.categories, sample, stock.lots, 1)
  prove cost_of(tree.categories.shape, stock.lots) == weight_of(tree, sample)
  Summary { total: stock.total, loading: loads_of(tree.categories.shape, stock.lots, most) }
}

// Lists a sample's loads after all, if they're few enough to keep.
pub fn Summary.list(edit self, tree: Tree, sample: Sample) {
  proved require @is_of(tree, sample)
  claim @is_of(tree, sample)

  if @loading is :counted(count) and count <= most_to_keep(sample) {
    @loading = :listed(work_out(tree, sample))
  }
}

// Frees any loads that are listed.
pub fn Summary.unlist(edit self) {
  if @loading is :listed(loads) { @loading = :counted(loads.size()) }
}

pub fn Summary.listed_size(self) -> Size {
  if @loading is :listed(loads) { loads.size() } else { 0 }
}

// Lists loads that were only counted, however many they are.
pub fn work_out(tree: Tree, sample: Sample) -> Loads {
  proved require is_valid(tree.categories, sample) and not is_heavy(tree, sample)
  claim tree.has_loads(sample, result)

  summary = Summary(tree, sample, most: Int.max_value()) catch _ { never }
  :listed(loads) = take summary.loading else never
  loads
}

// The claims are written in terms of these definitions, which are never compiled.

pub spec fn Summary.is_of(self, tree: Tree, sample: Sample) -> Bool {
  is_valid(tree.categories, sample)
    and @total == total_of(sample)
    and @total >= 0
    and (@loading is :too_heavy) == is_heavy(tree, sample)
    and if @loading is :listed(loads) { tree.has_loads(sample, loads) }
}

pub spec fn Side.is_over(self, tree: Tree) -> Bool { @summary.is_of(tree, @sample) }

pub spec fn is_heavy(tree: Tree, sample: Sample) -> Bool { weight_of(tree, sample) >= 1 << 63 }

// The cost of moving all of a sample to the root, which is the sum of its loads.
spec fn weight_of(tree: Tree, sample: Sample) -> Int {
  range_list(0, tree.categories.shape.nodes.size).sum(
    top => crossing_cost(tree.categories.shape, top, amount_under(tree.categories, sample, top))
  )
}
