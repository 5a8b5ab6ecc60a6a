// The earth mover's distance between distributions over a category tree.

pub module

import ./categories { Categories }
import ./fraction
import ./profile { profile_of, total_cost }
import ./samples

pub type Branch = categories.Branch
pub type TreeError = categories.TreeError
pub type Sample = samples.Sample
pub type Scaling = samples.Scaling
pub type CompareError = samples.CompareError
pub type Fraction = fraction.Fraction

pub type Tree { categories: Categories }

// Builds a tree from the name of its root, and one branch for each other category, in any order.
pub fn Tree.new(root: Str, branches: [Branch]) -> Tree fails TreeError {
  Tree { categories: Categories(root, branches) }
}

pub fn Tree.has(self, category: Str) -> Bool { @categories.nodes.has(category) }

// Returns the least that it can cost to turn one sample into the other, where moving an amount
// costs that amount times the length of its route.
pub fn Tree.distance(self, first: Sample, second: Sample, scaling: Scaling = :unscaled) -> Fraction
    fails CompareError {
  difference = samples.difference(@categories, first, second, scaling)
  entries = profile_of(@categories.shape, difference.lots)
  cost = total_cost(@categories.shape, entries) else fail :distance_too_large
  Fraction(cost, difference.denominator)
}
