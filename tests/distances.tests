import earthmover { Branch, Fraction, Sample, Scaling, Tree }
import sim
import tasks
import /harness/inputs { Form }
import ./model { Amount, Model, total }
import ./shoppers { shop }

test "three shoppers at once" {
  found = shop().distances([[("gala", 2)], [("fuji", 2)], [("tires", 1), ("gala", 1)]])
  expect found.size() == 3
  rows = List.filled_by(3, a => List.filled_by(3, b => found.between(a, b)))
  expect "{rows}" == "[[0, 4, 17], [4, 0, 19], [17, 19, 0]]"
}

expect shop().distances([]).size() == 0
expect shop().distances([[]]).between(0, 0) == Fraction(0)
expect shop().distances([[], [("gala", 0)], []]).between(1, 2) == Fraction(0)

test "a position that's out of range panics" {
  found = shop().distances([[("gala", 1)], [("fuji", 1)]])
  (a, b) = each((2, 2), (-1, -1), (0, 2), (2, 0), (-1, 1), (1, -1))
  sim.allow_panics(1)
  expect tasks.isolated(() => found.between(a, b)) fails tasks.StopReport { .. }
}

test "the sample at fault is named" {
  one: Sample = [("gala", 1)]
  expect shop().distances([one, one, [("fuji", 2)]]) fails :unequal_totals(2, 2, 1)
  expect shop().distances([one, one, [("kiwi", 1)]]) fails :unknown_category(2, "kiwi")
  expect shop().distances([one, one, []], :proportions) fails :empty_sample(2)
  expect shop().distances([[]], :proportions) fails :empty_sample(0)
}

test "a sample's total is checked before a later sample's items" {
  expect shop().distances([[("gala", 1)], [("fuji", 2)], [("pears", 1)]]) fails :unequal_totals(
    1,
    2,
    1,
  )
  expect shop().distances([[("gala", 1)], [], [("pears", 1)]], :proportions) fails :empty_sample(1)
}

test "the largest totals are exact, or else refused" {
  most = Int.max_value()
  first: Sample = [("gala", most - 1), ("fuji", 1)]
  second: Sample = [("gala", 1), ("fuji", most - 2)]
  expect shop().distances([first, second], :proportions).between(0, 1)
    == shop().distance(first, second, :proportions)
  expect shop().distances([first, [("tires", most)]], :proportions) fails :distance_too_large
}

test "light and heavy samples can be mixed" {
  tree = Tree("a", [
    Branch { category: "near", parent: "a" },
    Branch { category: "far", parent: "a", length: Int.max_value() },
  ])

  all: List<Sample> = [
    [("near", 2)],
    [("far", 2)],
    [("a", 1), ("far", 1)],
    [("far", 1), ("near", 1)],
    [("a", 2)],
  ]
  for scaling in Scaling.all {
    found = tree.distances(all, scaling)
    for a, first in all {
      for b, second in all {
        expect found.between(a, b) == tree.distance(first, second, scaling)
      }
    }
  }
}

test "deep and shallow samples can be mixed" {
  chain = Form.chain.tree(1_001)
  places = [3, 1_000, 0, 999, 20, 500]
  all: List<Sample> = places.map(place => [("{place}", 2)])
  found = chain.distances(all)
  for a, first in places {
    for b, second in places {
      expect found.between(a, b) == Fraction(2 * (first - second).abs())
    }
  }
}

test "each distance is that of its pair, and no detour is shorter" (
  model: Model,
  picks: [List<(u8, Amount)>; 4],
  scaling: Scaling,
) {
  var all = picks.map(each => model.sample(each + [(u8(1), Amount(1))]))
  if scaling is :unscaled {
    most = all.map(sample => total(sample)).max() else panic("there are four")
    for edit sample in all { sample.push(("0", most - total(sample))) }
  }

  tree = model.tree()
  found = tree.distances(all, scaling)
  for a in 0..4 {
    for b in 0..4 {
      direct = found.between(a, b)
      expect direct == tree.distance(all[a], all[b], scaling)
      for via in 0..4 {
        expect direct.compare(plus(found.between(a, via), found.between(via, b))) <= 0
      }
    }
  }
}

fn plus(a: Fraction, b: Fraction) -> Fraction {
  Fraction(a.numerator * b.denominator + b.numerator * a.denominator, a.denominator * b.denominator)
}
