// A slow model of a collection, written from its rules. It keeps each sample as it was given, and
// compares with each member in turn.

import earthmover {
  CollectionError, Fraction, Neighbor, Neighborhood, Owner, Sample, Scaling, Tree,
}

pub data Ledger { tree: Tree, scaling: Scaling, members: List<(Text, Sample)> = [] }

pub fn Ledger.names(self) -> List<Text> { @members.map(((name, _)) => name).sorted() }

pub fn Ledger.put(edit self, name: Str, sample: Sample) fails CollectionError {
  @check(:member(name), sample)
  @members = @others(:member(name)) + [(Text(name), sample)]
}

pub fn Ledger.add(edit self, name: Str, amounts: Sample) fails CollectionError {
  @put(name, @given(name) + amounts)
}

// Each amount in turn is taken from each of the member's items that has its category.
pub fn Ledger.take_away(edit self, name: Str, amounts: Sample) -> Sample fails CollectionError {
  var left = @given(name), taken = Sample()
  for (category, amount) in amounts {
    if not @tree.has(category) { fail :unknown_category(:member(name), category) }
    if amount < 0 { fail :negative_amount(:member(name), category) }

    var owed = amount
    for edit item in left {
      if item.0 != category { continue }
      paid = min(item.1, owed)
      item.1 -= paid
      owed -= paid
      taken.push((category, paid))
    }
  }

  @put(name, left)
  merged(taken)
}

pub fn Ledger.remove(edit self, name: Str) fails CollectionError {
  _ = @given(name)
  @members = @others(:member(name))
}

pub fn Ledger.sample(self, name: Str) -> Sample fails CollectionError { merged(@given(name)) }

fn merged(sample: Sample) -> Sample {
  var amounts = Map<Text, Int>()
  for (category, amount) in sample { amounts.get_or_insert(category, 0) += amount }
  amounts.into_list().filter(((_, amount)) => amount != 0).sorted()
}

pub fn Ledger.nearest(
  self,
  owner: Owner,
  sample: Sample,
  limit: Size?,
  max_distance: Fraction?,
) -> List<Neighbor> fails CollectionError {
  @check(owner, sample)
  var found = List<Neighbor>()
  for (name, other) in @others(owner).sorted() {
    distance = @tree.distance(sample, other, @scaling) catch error {
      expect error == :distance_too_large
      fail CollectionError.distance_too_large(owner, name)
    }

    found.push(Neighbor { name, distance })
  }

  found.sort_with((a, b) => a.distance.compare(b.distance) < 0)
  if max_distance is some(most) { found.retain(each => each.distance.compare(most) <= 0) }
  if limit is some(most) { found.truncate(most) }
  found
}

pub fn Ledger.nearest_to_member(
  self,
  name: Str,
  limit: Size?,
  max_distance: Fraction?,
) -> List<Neighbor> fails CollectionError {
  @nearest(:member(name), @given(name), limit, max_distance)
}

pub fn Ledger.nearest_to_each(self, limit: Size?, max_distance: Fraction?) -> List<Neighborhood>
    fails CollectionError {
  @names()
    .map(name => Neighborhood { name, nearest: @nearest_to_member(name, limit, max_distance) })
}

fn Ledger.given(self, name: Str) -> Sample fails CollectionError {
  (@members.first_where(member => member.0 == name) else fail :not_a_member(name)).1
}

fn Ledger.others(self, owner: Owner) -> List<(Text, Sample)> {
  @members.filter(((name, _)) => owner != :member(name))
}

fn Ledger.check(self, owner: Owner, sample: Sample) fails CollectionError {
  for (category, amount) in sample {
    if not @tree.has(category) { fail :unknown_category(owner, category) }
    if amount < 0 { fail :negative_amount(owner, category) }
  }

  total = Int.of(wide_total(sample)) else fail :total_too_large(owner)
  if @scaling is :proportions and total == 0 { fail :empty_sample(owner) }
  for (_, other) in @others(owner) {
    if @scaling is :unscaled and wide_total(other) != total {
      fail :unequal_totals(owner, total, Int(wide_total(other)))
    }
  }
}

fn wide_total(sample: Sample) -> i128 { sample.sum(((_, amount)) => i128(amount)) }

// What a call gave, so that the model and a collection can be compared even when they refuse.
pub type Outcome<T> = answer(T) | refusal(CollectionError)

pub fn outcome<T>(call: fn() -> T fails CollectionError) -> Outcome<T> {
  :answer(call() catch error { return :refusal(error) })
}
