// Generated trees, and a slow model that works from the names alone.

import earthmover { Branch, Sample, Tree }
import random

pub type Length = Int where 0 <= it <= 9
pub type Amount = Int where 0 <= it <= 20

// A generated tree. Its root is "0", and the nth link hangs "n + 1" under an earlier category.
pub data Model { links: List<(u8, Length)>, seed: u8 }

pub fn Model.branches(self) -> List<Branch> {
  List.filled_by(@links.size, n => {
    (back, length) = @links[n]
    Branch { category: "{n + 1}", parent: "{n - Int(back) % (n + 1)}", length }
  })
}

// The branches are shuffled, so that a child may come before its parent.
pub fn Model.tree(self) -> Tree {
  var branches = @branches(), rng = random.new(@seed)
  rng.shuffle(edit branches)
  Tree("0", branches)
}

pub fn Model.sample(self, picks: [(u8, Amount)]) -> Sample {
  picks.map(((pick, amount)) => ("{Int(pick) % (@links.size + 1)}", Int(amount)))
}

// Returns two samples that have the same total, by topping up the smaller one.
pub fn Model.even_samples(self, a: [(u8, Amount)], b: [(u8, Amount)]) -> (Sample, Sample) {
  var first = @sample(a), second = @sample(b)
  gap = total(first) - total(second)
  if gap > 0 {
    second.push(("{@links.size}", gap))
  } else {
    first.push(("{@links.size / 2}", -gap))
  }

  (first, second)
}

pub fn total(sample: Sample) -> Int { sample.sum(((_, amount)) => amount) }

pub fn times(sample: Sample, factor: Int) -> Sample {
  sample.map(((category, amount)) => (category, amount * factor))
}

// Returns the branches from a category up to the root.
pub fn Model.climb(self, category: Str) -> List<Branch> {
  var path = List<Branch>(), at: Text = category
  for branch in reverse @branches() {
    if branch.category == at {
      at = branch.parent
      path.push(branch)
    }
  }

  path
}

// Returns the branches that a trip goes up, and those that it goes down.
pub fn Model.route(self, from: Str, to: Str) -> (List<Branch>, List<Branch>) {
  up = @climb(from)
  down = @climb(to)
  (up.filter(branch => not down.has(branch)), down.filter(branch => not up.has(branch)))
}

pub fn Model.route_length(self, from: Str, to: Str) -> Int {
  (up, down) = @route(from, to)
  (up + down).sum(branch => branch.length)
}

// Returns how much more the first sample has below each branch than the second does.
pub fn Model.surpluses(self, first: Sample, second: Sample) -> Map<Text, Int> {
  var surpluses = Map.of(@branches(), branch => (branch.category, 0))
  for (category, amount) in first {
    for branch in @climb(category) { surpluses[branch.category] += amount }
  }

  for (category, amount) in second {
    for branch in @climb(category) { surpluses[branch.category] -= amount }
  }

  surpluses
}

pub fn Model.distance(self, first: Sample, second: Sample) -> Int {
  surpluses = @surpluses(first, second)
  @branches().sum(branch => branch.length * surpluses[branch.category].abs())
}

// The definition of the earth mover's distance: it tries every way to pair single units.
pub fn Model.cheapest_pairing(self, from: [Text], to: [Text]) -> Int {
  first = from.first() else return 0
  costs = List.filled_by(to.size, at => {
    @route_length(first, to[at]) + @cheapest_pairing(from[1..], to[..at] + to[at + 1..])
  })

  costs.min() else panic("both sides have as many units")
}
