// Takes a collection and its slow model through the same changes, and compares all their answers.

import earthmover { Branch, Collection, Fraction, Sample, Scaling, Tree }
import random
import ./ledger { Ledger, outcome }

const names: List<Text> = ["", "Zed", "a", "ann", "bo", "cy", "di", "é"]

// Small numbers make ties. In the other two, some samples are too deep or too heavy to be compared
// the quick way, and in the last, some pairs are too far apart.
table World | categories: Size | reach: Int | length: Int | amount: Int {
  small     | 6                | 6          | 1           | 1
  deep      | 600              | 2          | 1           | 1
  heavy     | 6                | 6          | 1_000       | 1_000_000_000_000_000_003
}

test "a collection agrees with its model after every change" (seed: u16, scaling: Scaling) {
  world = each(World.all)
  var rng = random.new(seed)
  tree = world.tree(edit rng)
  var real = Collection(tree, scaling), model = Ledger { tree, scaling }
  for _ in 0..32 {
    name = names[rng.below(names.size)]
    sample = world.sample(edit rng)
    match rng.below(8) {
      0 => expect outcome(() => real.remove(name)) == outcome(() => model.remove(name))
      1 => expect outcome(() => real.add(name, sample)) == outcome(() => model.add(name, sample))
      2 | 3 => {
        asked = sample + returns(model, name, edit rng)
        expect outcome(() => real.take_away(name, asked))
          == outcome(() => model.take_away(name, asked))
      }
      else => expect outcome(() => real.put(name, sample)) == outcome(() => model.put(name, sample))
    }

    expect real.size() == model.members.size
    expect names.filter(each => real.has(each)) == model.names()
    expect model.names().all(each => real.sample(each) == model.sample(each))
    compare_searches(real, model, world, edit rng)
  }
}

// A random sample seldom meets a member in a large tree, so these are drawn from what it has. They
// may repeat, and be less than is there, just that or more.
fn returns(model: Ledger, name: Str, edit rng: random.Rng) -> Sample {
  held = model.sample(name) catch :not_a_member(_) { return [] }
  if held.is_empty() { return [] }
  List.filled_by(rng.below(4), _ => {
    (category, amount) = held[rng.below(held.size)]
    (category, [1, amount / 2, amount, Int.max_value()][rng.below(4)])
  })
}

fn compare_searches(real: Collection, model: Ledger, world: World, edit rng: random.Rng) {
  name = names[rng.below(names.size)]
  sample = world.sample(edit rng)
  limit: Size? = if rng.below(3) == 0 { none } else { Size(rng.below(5)) }
  most: Fraction? = if rng.below(2) == 0 {
    none
  } else {
    Fraction(rng.below(2 * world.categories) * world.length, 1 + rng.below(2))
  }

  expect outcome(() => real.nearest(sample, limit, most))
    == outcome(() => model.nearest(:searched_sample, sample, limit, most))
  expect outcome(() => real.nearest_to_member(name, limit, most))
    == outcome(() => model.nearest_to_member(name, limit, most))
  expect outcome(() => real.nearest_to_each(limit, most))
    == outcome(() => model.nearest_to_each(limit, most))
}

// Each category's parent is one of the `reach` before it.
fn World.tree(self, edit rng: random.Rng) -> Tree {
  Tree("0", List.filled_by(@categories - 1, n => Branch {
    category: "{n + 1}",
    parent: "{n - rng.below(min(n + 1, @reach))}",
    length: rng.below(3) * @length,
  }))
}

// Most samples have the same total, so that they're accepted without scaling too.
fn World.sample(self, edit rng: random.Rng) -> Sample {
  var sample: Sample = List.filled_by(3, _ => ("{rng.below(@categories)}", @amount))
  category = "{rng.below(@categories)}"
  match rng.below(16) {
    0 => sample.push(("pears", 0))
    1 => sample.push((category, -1))
    2 => sample.push((category, Int.max_value()))
    3 | 4 => sample.push((category, 0))
    5 | 6 => sample = [(category, rng.below(3))]
    7 | 8 => sample = [("0", 3 * @amount)]
    else => {}
  }

  sample
}
