// The large trees and drawn samples that are used to check time and memory. Categories are named by
// their numbers, from the root at "0", and each comes after its parent.

import earthmover { Branch, Collection, Sample, Tree }
import random

pub type Form =
  | bushy       // Each category has ten under it.
  | star        // All are directly under the root.
  | chain       // Each is under the one before.
  | two_chains  // Two chains meet at the root.
  | comb        // A chain has a leaf at each step.
  | broom       // A chain has half of the categories as leaves at its end.
  | vine        // Each is under one of the few before it.

// Returns the parent of any category but the root, in a tree of `size` categories.
pub fn Form.parent_of(self, category: Int, size: Size) -> Int {
  match self {
    :bushy => (category - 1) / 10
    :star => 0
    :chain => category - 1
    :two_chains => max(category - 2, 0)
    :comb => (category - 1) / 2 * 2
    :broom => min(category - 1, size / 2)
    :vine => max(category - 1 - category * category % 7, 0)
  }
}

// Returns the branches for categories 1, 2 and so on, each of length 1.
pub fn Form.branches(self, size: Size) -> List<Branch> {
  List.filled_by(size - 1, n => Branch { category: "{n + 1}", parent: "{@parent_of(n + 1, size)}" })
}

pub fn Form.random_branches(self, edit rng: random.Rng, size: Size) -> List<Branch> {
  var branches = @branches(size)
  for edit branch in branches { branch.length = 1 + rng.below(1000) }
  branches
}

// A stem of so many more categories may be put above category 0, to make the rest deeper.
pub fn Form.tree(self, size: Size, stem: Size = 0) -> Tree {
  var branches = @branches(size)
  for n in 0..stem {
    branches.push(Branch { category: if n + 1 == stem { "0" } else { "s{n + 1}" }, parent: "s{n}" })
  }

  Tree(if stem == 0 { "0" } else { "s0" }, branches)
}

pub fn random_sample(edit rng: random.Rng, categories: Size, items: Size) -> Sample {
  List.filled_by(items, _ => ("{rng.below(categories)}", 1 + rng.below(100)))
}

// Each member is named by its position.
pub fn collection_of(tree: Tree, all: [Sample]) -> Collection {
  var members = Collection(tree, :proportions)
  for at, sample in all { members.put("{at}", sample) }
  members
}
