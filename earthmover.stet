// The earth mover's distance between distributions over a category tree.

pub module

import ./categories { Categories }

pub type Branch = categories.Branch
pub type TreeError = categories.TreeError

pub type Tree { categories: Categories }

// Builds a tree from the name of its root, and one branch for each other category, in any order.
pub fn Tree.new(root: Str, branches: [Branch]) -> Tree fails TreeError {
  Tree { categories: Categories(root, branches) }
}

pub fn Tree.has(self, category: Str) -> Bool { @categories.nodes.has(category) }
