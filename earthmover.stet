// The earth mover's distance between distributions over a category tree.

pub module

must not panic
must terminate

import ./categories { Categories, is_fault_of, is_tree }
import ./collection
import ./crossings {
  Crossing, are_crossings, branch_cost, cost_of_crossings, crossings_of,
  no_crossing_costs_more_than_all,
}
import ./distance_table { distances_by_batch, room_for }
import ./fraction
import ./loads { Loads, gap }
import ./moves {
  Flow, Move, cheapest_moves, clears, cost_of_flows, cost_of_moves, goes_up, is_direct, is_one_way,
  net_flow, net_sent, no_move_costs_more_than_all, one_way_costs_the_distance, one_way_is_cheapest,
  route_length,
}
import ./profile {
  Entry, Lot, cost_of, crossing_cost, is_profile, profile_has_whole_cost, profile_of, surplus,
  total_cost,
}
import ./ranking { costliest, is_top_of }
import ./samples {
  amount_under, blames, can_compare, cost_between, denominator_of, gap_at, gap_under, is_comparable,
  is_difference, is_valid, never_negative, only_known_differ, total_of, whole_of,
}
import ./shape { Shape }

part proofs/earthmover

pub type Branch = categories.Branch
pub type TreeError = categories.TreeError
pub type Sample = samples.Sample
pub type Scaling = samples.Scaling
pub type CompareError = samples.CompareError
pub type Fraction = fraction.Fraction
pub type Distances = distance_table.Distances
pub type Collection = collection.Collection
pub type CollectionError = collection.CollectionError
pub type Owner = collection.Owner
pub type Neighbor = collection.Neighbor
pub type Neighborhood = collection.Neighborhood

// Which way a surplus crosses a branch. `up` is out of its category, toward the root.
pub type Direction = up | down

// What has to cross the branch above `category`. The cost is the amount times the branch's length.
pub data Contribution { category: Text, direction: Direction, amount: Fraction, cost: Fraction }

// The cost is the amount times the length of the route between the two categories.
pub data Transfer { from: Text, to: Text, amount: Fraction, cost: Fraction }

// `cost` is the distance, and is what the costs of the transfers add up to.
pub data Plan { transfers: List<Transfer>, cost: Fraction }

// Copies of a tree share its categories, so a copy is cheap however large the tree is.
pub type Tree { internal readonly categories: Frozen<Categories> }

// Builds a tree from the name of its root, and one branch for each other category, in any order.
pub fn Tree.new(root: Str, branches: [Branch]) -> Tree fails TreeError {
  claim succeeds == is_tree(root, branches)
  claim if succeeds { result.categories.is_made_of(root, branches) }
  claim if fails error { is_fault_of(error, root, branches) }

  Tree { categories: Frozen.of(Categories(root, branches)) }
}

pub fn Tree.has(self, category: Str) -> Bool { @categories.nodes.has(category) }

// Returns the least that it can cost to turn one sample into the other, where moving an amount
// costs that amount times the length of its route.
pub fn Tree.distance(self, first: Sample, second: Sample, scaling: Scaling = :unscaled) -> Fraction
    fails CompareError {
  claim succeeds == @accepts(first, second, scaling)
  claim if fails error { @is_why_refused(error, first, second, scaling) }
  claim if scaling is :unscaled and total_of(first) != total_of(second) { fails }
  claim if succeeds { @is_distance(result, first, second, scaling) }
  claim if succeeds { @no_plan_is_under(result, first, second, scaling) }

  comparison = @compare(first, second, scaling)
  distance = Fraction(comparison.cost, comparison.denominator)
  proof nothing_is_cheaper(self, first, second, scaling, comparison.lots, distance)
  distance
}

// Lists the branches that add to the distance, costliest first, and by name where they tie. Without
// a `limit` it lists them all, and their costs add up to the distance.
pub fn Tree.contributions(
  self,
  first: Sample,
  second: Sample,
  scaling: Scaling = :unscaled,
  limit: Size? = none,
) -> List<Contribution> fails CompareError {
  claim succeeds == @accepts(first, second, scaling)
  claim if fails error { @is_why_refused(error, first, second, scaling) }
  claim if succeeds {
    every each in result { @is_contribution(each, first, second, scaling) }
  }

  claim if succeeds and limit is none {
    result.sum(each => each.cost.parts_of(denominator_of(first, second, scaling)))
      == cost_between(@categories, first, second, scaling)
  }

  claim if succeeds { @is_ranked(result, first, second, scaling) }
  claim if succeeds { @has_the_costliest(result, first, second, scaling, limit) }

  shape = @categories.shape
  comparison = @compare(first, second, scaling)
  crossings = crossings_of(shape, comparison.entries, comparison.lots)
  proof no_crossing_costs_more_than_all(shape, crossings)
  costly = costliest(@categories, crossings, limit)
  found = costly.map(crossing => Contribution {
    category: @categories.name(crossing.node),
    direction: if crossing.within > 0 { :up } else { :down },
    amount: Fraction(crossing.within.abs(), comparison.denominator),
    cost: Fraction(branch_cost(shape, crossing), comparison.denominator),
  })

  proof contributions_add_up(shape, costly, found, comparison.denominator)
  proof ranked_by_name(
    self, first, second, scaling, limit, comparison.lots, crossings, costly, found,
  )
  found
}

// Returns the transfers that turn the first sample into the second at the least cost. No category
// both sends and receives, so they can be carried out in any order.
pub fn Tree.plan(self, first: Sample, second: Sample, scaling: Scaling = :unscaled) -> Plan
    fails CompareError {
  claim succeeds == @accepts(first, second, scaling)
  claim if fails error { @is_why_refused(error, first, second, scaling) }
  claim if succeeds { @is_distance(result.cost, first, second, scaling) }
  claim if succeeds { @turns_into(result.transfers, first, second, scaling) }
  claim if succeeds {
    @costs_the_distance(result.transfers, first, second, scaling)
  }

  claim if succeeds { @is_one_way(result.transfers) }
  claim if succeeds { @is_cheapest(result, first, second, scaling) }

  comparison = @compare(first, second, scaling)
  moves = cheapest_moves(@categories.shape, comparison.entries, comparison.lots)
  proof one_way_costs_the_distance(@categories.shape, comparison.lots, moves)
  proof no_move_costs_more_than_all(@categories.shape, moves)
  transfers = moves.map(move => Transfer {
    from: @categories.name(move.from),
    to: @categories.name(move.to),
    amount: Fraction(move.amount, comparison.denominator),
    cost: Fraction(move.amount * move.length, comparison.denominator),
  })

  proof transfers_keep_the_rules(self, first, second, scaling, comparison.lots, moves, transfers)
  plan = Plan { transfers, cost: Fraction(comparison.cost, comparison.denominator) }
  proof nothing_is_cheaper(self, first, second, scaling, comparison.lots, plan.cost)
  proof is_a_cheapest_plan(self, first, second, scaling, plan)
  plan
}

// Returns the distance between every two samples. It's usually much faster than a call for each
// pair.
pub fn Tree.distances(self, all: [Sample], scaling: Scaling = :unscaled) -> Distances
    fails CompareError {
  claim succeeds == every first in all, second in all { @accepts(first, second, scaling) }
  claim if fails error { @is_why_all_refused(error, all, scaling) }
  claim if succeeds {
    result.size() == all.size and every a in 0..all.size, b in 0..all.size {
      @is_distance(result.between(a, b), all[a], all[b], scaling)
    }
  }

  distances_by_batch(self, all, scaling, room_for(self, all))
}

// The surplus of one sample over another, and its cost. Both are to be divided by `denominator`.
internal data Comparison {
  entries: List<Entry>,
  cost: i128,
  denominator: i128,
  lots: ProofOnly<List<Lot>>,
}

internal fn Tree.compare(self, first: Sample, second: Sample, scaling: Scaling) -> Comparison
    fails CompareError {
  claim succeeds == @accepts(first, second, scaling)
  claim if fails error { @is_why_refused(error, first, second, scaling) }
  claim if succeeds {
    result.cost == cost_between(@categories, first, second, scaling)
      and result.denominator == denominator_of(first, second, scaling)
  }

  claim if succeeds {
    result.cost == cost_of(@categories.shape, result.lots)
      and is_difference(@categories, first, second, scaling, result.lots)
      and is_profile(@categories.shape, result.lots, result.entries)
  }

  difference = samples.difference(@categories, first, second, scaling)
  spec lots = difference.lots
  entries = profile_of(@categories.shape, difference.lots)
  proof profile_has_whole_cost(@categories.shape, lots, entries)
  prove cost_of(@categories.shape, lots) == cost_between(@categories, first, second, scaling)
  cost = total_cost(@categories.shape, entries) else fail :distance_too_large
  Comparison { entries, cost, denominator: difference.denominator, lots: proof_only(lots) }
}

// The claims are written in terms of these definitions, which are never compiled.

// Whether two samples are valid, have totals that can be compared, and have a distance that fits.
pub spec fn Tree.accepts(self, first: Sample, second: Sample, scaling: Scaling) -> Bool {
  can_compare(@categories, first, second, scaling)
    and cost_between(@categories, first, second, scaling) <= i128.max_value()
}

// Whether an error gives a true reason not to compare two samples.
pub spec fn Tree.is_why_refused(
  self,
  error: CompareError,
  first: Sample,
  second: Sample,
  scaling: Scaling,
) -> Bool {
  blames(@categories, error, 0, first, first, scaling)
    or blames(@categories, error, 1, second, first, scaling)
    or (error is :distance_too_large and @is_too_far(first, second, scaling))
}

pub spec fn Tree.is_why_all_refused(
  self,
  error: CompareError,
  all: [Sample],
  scaling: Scaling,
) -> Bool {
  (any at, sample in all { blames(@categories, error, at, sample, all[0], scaling) })
    or (error is :distance_too_large
      and any first in all, second in all { @is_too_far(first, second, scaling) })
}

pub spec fn Tree.is_too_far(self, first: Sample, second: Sample, scaling: Scaling) -> Bool {
  can_compare(@categories, first, second, scaling)
    and cost_between(@categories, first, second, scaling) >= 1 << 127
}

pub spec fn Tree.is_distance(
  self,
  value: Fraction,
  first: Sample,
  second: Sample,
  scaling: Scaling,
) -> Bool {
  cost = cost_between(@categories, first, second, scaling)
  denominator = denominator_of(first, second, scaling)
  value.equals(cost, denominator) and value.is_reduced_from(cost, denominator)
}

// Whether a contribution gives the surplus that crosses its branch, and the cost of that.
pub spec fn Tree.is_contribution(
  self,
  contribution: Contribution,
  first: Sample,
  second: Sample,
  scaling: Scaling,
) -> Bool {
  whole = denominator_of(first, second, scaling)
  branch = @categories.node(contribution.category)
  excess = gap_under(@categories, first, second, scaling, branch)
  cost = crossing_cost(@categories.shape, branch, excess)
  cost > 0
    and contribution.cost.equals(cost, whole)
    and contribution.amount.equals(
      if contribution.direction is :up { excess } else { -excess },
      whole,
    )
}

// What the branch above a category adds to the distance.
pub spec fn Tree.cost_over(
  self,
  category: Str,
  first: Sample,
  second: Sample,
  scaling: Scaling,
) -> Int {
  branch = @categories.node(category)
  crossing_cost(@categories.shape, branch, gap_under(@categories, first, second, scaling, branch))
}

// Whether one category's branch adds more than another's, or as much and has an earlier name.
pub spec fn Tree.outranks(
  self,
  a: Str,
  b: Str,
  first: Sample,
  second: Sample,
  scaling: Scaling,
) -> Bool {
  a_cost = @cost_over(a, first, second, scaling)
  b_cost = @cost_over(b, first, second, scaling)
  a_cost > b_cost or (a_cost == b_cost and a < b)
}

// Whether the contributions are in order, with no branch listed twice.
pub spec fn Tree.is_ranked(
  self,
  listed: [Contribution],
  first: Sample,
  second: Sample,
  scaling: Scaling,
) -> Bool {
  every later in 0..listed.size, earlier in 0..later {
    listed[earlier].category != listed[later].category
      and @outranks(listed[earlier].category, listed[later].category, first, second, scaling)
  }
}

// Whether the list keeps to its limit, and only leaves out a branch that adds something when it's
// full of branches that outrank that one.
pub spec fn Tree.has_the_costliest(
  self,
  listed: [Contribution],
  first: Sample,
  second: Sample,
  scaling: Scaling,
  limit: Size?,
) -> Bool {
  (if limit is some(most) { listed.size <= most }) and every category in @categories.names {
    @cost_over(category, first, second, scaling) == 0
      or (any each in listed { each.category == category })
      or (limit is some(most)
        and listed.size == most
        and every each in listed { @outranks(each.category, category, first, second, scaling) })
  }
}

// Whether each category sends exactly what it has too much of, or receives exactly what it lacks.
pub spec fn Tree.turns_into(
  self,
  transfers: [Transfer],
  first: Sample,
  second: Sample,
  scaling: Scaling,
) -> Bool {
  whole = denominator_of(first, second, scaling)
  (every transfer in transfers {
    parts = transfer.amount.parts_of(whole)
    parts > 0
      and transfer.amount.equals(parts, whole)
      and gap_at(first, second, scaling, transfer.from) > 0
      and gap_at(first, second, scaling, transfer.to) < 0
  })
    and every category in @categories.names {
      net_sent_by(transfers, category, whole) == gap_at(first, second, scaling, category)
    }
}

// What a category sends, less what it receives, in parts of `whole`.
pub spec fn net_sent_by(transfers: [Transfer], category: Str, whole: Int) -> Int {
  transfers.sum(transfer => {
    parts = transfer.amount.parts_of(whole)
    (if transfer.from == category { parts } else { 0 })
      - (if transfer.to == category { parts } else { 0 })
  })
}

// Whether each cost is the amount times the length of its route, and they add up to the distance.
pub spec fn Tree.costs_the_distance(
  self,
  transfers: [Transfer],
  first: Sample,
  second: Sample,
  scaling: Scaling,
) -> Bool {
  whole = denominator_of(first, second, scaling)
  (every transfer in transfers {
    length = @route(transfer.from, transfer.to)
    transfer.cost.equals(transfer.amount.parts_of(whole) * length, whole)
  })
    and transfers.sum(transfer => transfer.cost.parts_of(whole))
      == cost_between(@categories, first, second, scaling)
}

// Whether any transfers at all turn the first sample into the second. They may take detours, or
// pass amounts on. `whole` is a common denominator of their amounts, which every list has.
pub spec fn Tree.is_a_plan(
  self,
  transfers: [Transfer],
  whole: Int,
  first: Sample,
  second: Sample,
  scaling: Scaling,
) -> Bool {
  whole > 0
    and (every transfer in transfers {
      @categories.nodes.has(transfer.from)
        and @categories.nodes.has(transfer.to)
        and transfer.amount.equals(transfer.amount.parts_of(whole), whole)
    })
    and every category in @categories.names {
      net_sent_by(transfers, category, whole) * denominator_of(first, second, scaling)
        == gap_at(first, second, scaling, category) * whole
    }
}

// Any list of transfers, with a common denominator of their amounts.
pub spec data Rival { transfers: List<Transfer>, whole: Int }

// Whether every way of turning the first sample into the second costs at least this much.
pub spec fn Tree.no_plan_is_under(
  self,
  cost: Fraction,
  first: Sample,
  second: Sample,
  scaling: Scaling,
) -> Bool {
  opaque

  every rival: Rival {
    if @is_a_plan(rival.transfers, rival.whole, first, second, scaling) {
      cost.numerator * rival.whole <= @spent_by(rival.transfers, rival.whole) * cost.denominator
    }
  }
}

// Whether a plan passes the test that its rivals have to, costs what it says, and beats or ties
// them all.
pub spec fn Tree.is_cheapest(
  self,
  plan: Plan,
  first: Sample,
  second: Sample,
  scaling: Scaling,
) -> Bool {
  whole = denominator_of(first, second, scaling)
  @is_a_plan(plan.transfers, whole, first, second, scaling)
    and plan.cost.equals(@spent_by(plan.transfers, whole), whole)
    and @no_plan_is_under(plan.cost, first, second, scaling)
}

// What it takes to carry transfers out, in parts of `whole`, whatever costs they state.
pub spec fn Tree.spent_by(self, transfers: [Transfer], whole: Int) -> Int {
  transfers.sum(transfer => transfer.amount.parts_of(whole) * @route(transfer.from, transfer.to))
}

// The length of the route between two categories.
pub spec fn Tree.route(self, from: Str, to: Str) -> Int {
  route_length(@categories.shape, @categories.node(from), @categories.node(to))
}

pub spec fn Tree.is_one_way(self, transfers: [Transfer]) -> Bool {
  every a in transfers, b in transfers, branch in 0..@categories.names.size {
    not (@goes_up(a.from, a.to, branch) and @goes_up(b.to, b.from, branch))
  }
}

pub spec fn Tree.goes_up(self, from: Str, to: Str, branch: Int) -> Bool {
  goes_up(@categories.shape, @categories.node(from), @categories.node(to), branch)
}
