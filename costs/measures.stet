// The trees that the checks use, and how they measure.

import earthmover { Branch, Collection, Sample, Tree }
import random
import unix { Process }

// Categories are named by their numbers. A stem of so many more may be above category 0.
pub fn bushy(size: Size, stem: Size = 0) -> Tree {
  var branches = List.filled_by(size - 1, n => Branch { category: "{n + 1}", parent: "{n / 10}" })
  for n in 0..stem {
    branches.push(Branch { category: if n + 1 == stem { "0" } else { "s{n + 1}" }, parent: "s{n}" })
  }

  Tree(if stem == 0 { "0" } else { "s0" }, branches)
}

pub fn chain(size: Size) -> Tree {
  Tree("0", List.filled_by(size - 1, n => Branch { category: "{n + 1}", parent: "{n}" }))
}

pub fn random_sample(edit rng: random.Rng, categories: Size, items: Size) -> Sample {
  List.filled_by(items, _ => ("{rng.below(categories)}", 1 + rng.below(100)))
}

pub fn collection_of(tree: Tree, all: [Sample]) -> Collection {
  var members = Collection(tree, :proportions)
  for at, sample in all { members.put("{at}", sample) }
  members
}

// Returns the least CPU time of a few runs, since other programs can only slow one down.
pub fn best_time<E>(job: fn() fails E) -> Duration fails E {
  var best = Int.max_value()
  for _ in 0..3 {
    start = Process.read_clock(:thread)
    job()
    best = min(best, Process.read_clock(:thread) - start)
  }

  1us * (best / 1_000)
}

// Returns the most bytes that the process has had so far.
pub fn peak_memory() -> Int {
  :ok(_, _, peak) = Process.resource_usage() else panic("the peak can't be read")
  peak
}

// An optimized build leaves the values out of a panic's message, so the complaint is printed.
pub fn check(complaint: Str, is_right: Bool) {
  if not is_right {
    Console.print(complaint)
    panic("a check failed")
  }
}
