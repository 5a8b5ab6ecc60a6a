// Small samples have to stay cheap however deep the tree is. Each job has over ten times the CPU
// time that it needs, and a small part of what it would take to climb to the root from every
// amount.

import earthmover { Branch, CompareError, Fraction, Sample, Tree }
import tasks

const size = 1_000_000

fn main() { try_neighbors() }

// The two deepest categories of a chain are one branch apart.
fn try_neighbors() {
  tree = Tree("0", List.filled_by(size, n => Branch { category: "{n + 1}", parent: "{n}" }))
  first: Sample = [("{size}", 1)]
  second: Sample = [("{size - 1}", 1)]
  check_quickly("the distance between neighbors", () => {
    List.filled_by(20_000, _ => tree.distance(first, second)).all(each => each == Fraction(1))
  })
}

fn check_quickly(title: Str, is_right: fn() -> Bool fails CompareError) {
  limits = tasks.Limits { cpu: :total(5s), memory: 256 << 20 }
  was_right = tasks.isolated(limits: limits, () => is_right()) catch tasks.StopReport(report) {
    panic("{title} was stopped: {report}")
  }

  if not was_right { panic("{title} is wrong") }
}
