// Named samples over one tree, which can be searched for those that are nearest to another.

must not panic

import ./earthmover { Tree }
import ./fraction { Fraction }
import ./nearest { Candidate, are_nearest_of, comes_before, nearest_of }
import ./prepared { Prepared, has_same_amounts, is_tidied, is_tidy, same_amounts_are_as_far }
import ./samples {
  Fault, Sample, Scaling, amount_at, can_compare, check_items, common_denominator, cost_between,
  denominator_of, has_good_items, is_comparable, is_valid, total_of,
}
import ./taking { left_of, split }
import ./yardstick { Yardstick, saving }

part proofs/collection

// Whose sample an error is about.
pub type Owner = member(name: Text) | searched_sample

Owner is Shown {
  fn text(self) -> Text {
    match self {
      :member(name) => "member \"{name}\""
      :searched_sample => "the searched sample"
    }
  }
}

fn Owner.is_member(self, name: Str) -> Bool { self is :member(own) and own == name }

// Why a collection refuses a call. A member's total is the one that it would have after the change.
pub type CollectionError =
  | not_a_member(name: Text)
  | unknown_category(owner: Owner, category: Text)
  | negative_amount(owner: Owner, category: Text)
  | total_too_large(owner: Owner)
  | unequal_totals(owner: Owner, total: Int, others_total: Int)
  | empty_sample(owner: Owner)
  | distance_too_large(owner: Owner, other: Text)

CollectionError is Shown {
  fn text(self) -> Text {
    match self {
      :not_a_member(name) => "\"{name}\" isn't a member"
      :unknown_category(owner, category) => "{owner} has \"{category}\", which isn't in the tree"
      :negative_amount(owner, category) => "{owner} has a negative amount of \"{category}\""
      :total_too_large(owner) => "the total of {owner} is 2^63 or more"
      :unequal_totals(owner, total, others_total) =>
        "{owner} totals {total} but the others total {others_total}, and scaling wasn't requested"
      :empty_sample(owner) => "{owner} totals 0, so it has no proportions"
      :distance_too_large(owner, other) => "the distance from {owner} to member \"{other}\", times both totals if scaled, is 2^127 or more, so use coarser units"
    }
  }
}

fn error_for(owner: Owner, fault: Fault) -> CollectionError {
  match fault {
    :unknown_category(category) => :unknown_category(owner, category)
    :negative_amount(category) => :negative_amount(owner, category)
    :total_too_large => :total_too_large(owner)
  }
}

// A member that a search found.
pub data Neighbor { name: Text, distance: Fraction }

// A member, and those that are nearest to it.
pub data Neighborhood { name: Text, nearest: List<Neighbor> }

// `total` is that of the last sample to be put. Without scaling, it's every member's.
pub type Collection {
  internal readonly tree: Tree,
  internal readonly scaling: Scaling,
  members: Map<Text, Prepared>,
  total: Int,
}
  claim every _, member in @members {
    member.is_over(@tree)
      and if @scaling is :unscaled {
        member.summary.total == @total
      } else {
        member.summary.total > 0
      }
  }

// Returns an empty collection. It shares the tree, and doesn't copy it.
pub fn Collection.new(tree: Tree, scaling: Scaling = :unscaled) -> Collection {
  claim result.size() == 0 and result.scaling == scaling and identical(result.tree, tree)

  Collection { tree, scaling, members: Map(), total: 0 }
}

// Returns the number of members.
pub fn Collection.size(self) -> Size { @members.size }

pub fn Collection.has(self, name: Str) -> Bool { @members.has(name) }

// Returns a member's amount for each category where it isn't 0, in byte order of the categories.
pub fn Collection.sample(self, name: Str) -> Sample fails CollectionError {
  claim succeeds == @has(name)
  claim if fails error { error == :not_a_member(name) }
  claim if succeeds { result == @kept(name) }

  @member(name).sample
}

// Keeps a sample under a name, in place of any member that has that name.
pub fn Collection.put(edit self, name: Str, sample: Sample) fails CollectionError {
  claim succeeds == (old self).admits(:member(name), sample)
  claim if fails error {
    identical(self, old self) and @is_why_refused(error, :member(name), sample)
  }

  claim if succeeds { @keeps(name, sample) and @differs_only_at(name, old self) }

  member = @prepare(:member(name), sample)
  @total = member.summary.total
  @members[name] = member
}

// Adds further amounts to a member.
pub fn Collection.add(edit self, name: Str, amounts: Sample) fails CollectionError {
  spec sum = (old self).kept(name) + amounts
  claim succeeds == ((old self).has(name) and (old self).admits(:member(name), sum))
  claim if fails error {
    identical(self, old self)
      and if @has(name) {
        @is_why_refused(error, :member(name), sum)
      } else {
        error == :not_a_member(name)
      }
  }

  claim if succeeds { @keeps(name, sum) and @differs_only_at(name, old self) }

  @put(name, @member(name).sample + amounts)
}

// Takes amounts away from a member, or as much of each as it has. Returns what was taken, in the
// form in which a member is read back. What's left has to keep to the rules on totals.
pub fn Collection.take_away(edit self, name: Str, amounts: Sample) -> Sample fails CollectionError {
  spec had = (old self).kept(name)
  spec are_good = has_good_items((old self).tree.categories, amounts)
  claim succeeds
    == ((old self).has(name)
      and are_good
      and (old self).admits(:member(name), left_of(had, amounts)))
  claim if fails error {
    identical(self, old self)
      and if not @has(name) {
        error == :not_a_member(name)
      } else if not are_good {
        @is_why_refused(error, :member(name), amounts)
          and error is :unknown_category(..) | :negative_amount(..)
      } else {
        @is_why_refused(error, :member(name), left_of(had, amounts))
      }
  }

  claim if succeeds {
    @has(name) and @differs_only_at(name, old self) and is_tidy(result)
  }

  claim if succeeds {
    every category: Text {
      amount_at(result, category) == min(amount_at(had, category), amount_at(amounts, category))
    }
  }

  // Nothing is lost, and nothing is made up.
  claim if succeeds {
    every category: Text {
      amount_at(@kept(name), category) + amount_at(result, category) == amount_at(had, category)
    }
  }

  member = @member(name)
  check_items(@tree.categories, amounts) catch fault { fail error_for(:member(name), fault) }
  (left, taken) = split(member.sample, amounts)
  @put(name, left)
  taken
}

pub fn Collection.remove(edit self, name: Str) fails CollectionError {
  claim succeeds == (old self).has(name)
  claim if fails error { identical(self, old self) and error == :not_a_member(name) }
  claim if succeeds { not @has(name) and @differs_only_at(name, old self) }

  if @members.swap_remove(name) is none { fail :not_a_member(name) }
}

// Lists the members that are nearest to a sample, nearest first, and by name where they tie. It
// gives at most `limit` of them, and none that's farther than `max_distance`.
pub fn Collection.nearest(
  self,
  sample: Sample,
  limit: Size? = none,
  max_distance: Fraction? = none,
) -> List<Neighbor> fails CollectionError {
  claim succeeds == (@admits(:searched_sample, sample) and @reaches_all(:searched_sample, sample))
  claim if fails error {
    @is_why_refused(error, :searched_sample, sample) or @is_too_far(error, :searched_sample, sample)
  }

  claim if succeeds {
    @are_nearest(result, :searched_sample, sample, limit, max_distance)
  }

  searched = @prepare(:searched_sample, sample)
  var yardstick = Yardstick(@tree)
  @search(:searched_sample, proof_only(sample), searched, limit, max_distance, edit yardstick)
}

// Does the same for a member's sample, and leaves that member out.
pub fn Collection.nearest_to_member(
  self,
  name: Str,
  limit: Size? = none,
  max_distance: Fraction? = none,
) -> List<Neighbor> fails CollectionError {
  claim succeeds == (@has(name) and @reaches_all(:member(name), @kept(name)))
  claim if fails error {
    if @has(name) {
      @is_too_far(error, :member(name), @kept(name))
    } else {
      error == :not_a_member(name)
    }
  }

  claim if succeeds {
    @are_nearest(result, :member(name), @kept(name), limit, max_distance)
  }

  searched = @member(name)
  var yardstick = Yardstick(@tree)
  @search(:member(name), proof_only(searched.sample), searched, limit, max_distance, edit yardstick)
}

// Does that for every member, in byte order of their names.
pub fn Collection.nearest_to_each(
  self,
  limit: Size? = none,
  max_distance: Fraction? = none,
) -> List<Neighborhood> fails CollectionError {
  claim succeeds == every name, _ in @members { @reaches_all(:member(name), @kept(name)) }
  claim if fails error {
    any name, _ in @members { @is_too_far(error, :member(name), @kept(name)) }
  }

  claim if succeeds { result.map(each => each.name) == @members.keys().sorted() }
  claim if succeeds {
    every each in result {
      @are_nearest(each.nearest, :member(each.name), @kept(each.name), limit, max_distance)
    }
  }

  var all = List<Neighborhood>(), yardstick = Yardstick(@tree)
  names = @members.keys().sorted()
  for at, name in names {
    invariant all.map(each => each.name) == names[..at] and yardstick.fits(@tree)
    invariant every done in names[..at] { @reaches_all(:member(done), @kept(done)) }
    invariant every each in all {
      @are_nearest(each.nearest, :member(each.name), @kept(each.name), limit, max_distance)
    }

    searched = @members[name]
    nearest = @search(
      :member(name),
      proof_only(searched.sample),
      searched,
      limit,
      max_distance,
      edit yardstick,
    )
    all.push(Neighborhood { name, nearest })
  }

  all
}

fn Collection.search(
  self,
  owner: Owner,
  given: ProofOnly<Sample>,
  searched: Prepared,
  limit: Size?,
  max_distance: Fraction?,
  edit yardstick: Yardstick,
) -> List<Neighbor> fails CollectionError {
  proved require @admits(owner, given) and @is_prepared(searched, given) and yardstick.fits(@tree)
  claim succeeds == @reaches_all(owner, given)
  claim if fails error { @is_too_far(error, owner, given) }
  claim if succeeds { @are_nearest(result, owner, given, limit, max_distance) }
  claim yardstick.fits(@tree)

  yardstick.set_to(@tree, searched.side(), @members.size, at => {
    is_left_out = owner.is_member(@members.key_at(at))
    if is_left_out { 0 } else { saving(searched.side(), @members.value_at(at).side()) }
  })

  candidates = @candidates(owner, given, searched, yardstick)
  nearest = nearest_of(candidates, limit, max_distance)
  found = nearest.map(each => Neighbor {
    name: each.name,
    distance: Fraction(each.cost, each.denominator),
  })

  proof neighbors_follow_candidates(
    self, owner, given, limit, max_distance, candidates, nearest, found,
  )
  found
}

// Compares a sample with every member but its owner.
fn Collection.candidates(
  self,
  owner: Owner,
  given: ProofOnly<Sample>,
  searched: Prepared,
  yardstick: Yardstick,
) -> List<Candidate> fails CollectionError {
  proved require @admits(owner, given) and @is_prepared(searched, given)
  proved require yardstick.is_set_to(@tree, searched.sample)
  claim succeeds == @reaches_all(owner, given)
  claim if fails error { @is_too_far(error, owner, given) }
  claim if succeeds { @are_candidates(result, owner, given) }

  // The members' order depends on the changes so far, so the error has the least name, and not the
  // first that's met.
  var candidates = List<Candidate>(), too_far: Str? = none
  for name, member in @members {
    invariant candidates.all_distinct(each => each.name)
    invariant every each in candidates {
      not _rest.has(each.name) and @is_candidate(each, owner, given)
    }

    invariant if too_far is some(far) {
      @covers(owner, far) and @tree.is_too_far(given, @kept(far), @scaling)
    } else {
      every done, _ in @members {
        _rest.has(done) or not @covers(owner, done) or any each in candidates { each.name == done }
      }
    }

    if owner.is_member(name) { continue }
    proof stands_for_the_given(self, owner, given, searched, name)
    if yardstick.measure(@tree, searched.side(), member.side(), @scaling) is some(cost) {
      denominator = common_denominator(searched.summary.total, member.summary.total, @scaling)
      candidates.push(Candidate { name, cost, denominator })
    } else if name <= (too_far else name) {
      too_far = name
    }
  }

  if too_far is some(name) { fail :distance_too_large(owner, name) }
  candidates
}

fn Collection.member(self, name: Str) -> read Prepared fails CollectionError {
  @members.get(name) else fail :not_a_member(name)
}

// Checks that a sample can be compared with every member but its owner.
fn Collection.prepare(self, owner: Owner, sample: Sample) -> Prepared fails CollectionError {
  claim succeeds == @admits(owner, sample)
  claim if fails error { @is_why_refused(error, owner, sample) }
  claim if succeeds {
    @is_prepared(result, sample) and is_tidied(@tree.categories, sample, result.sample)
  }

  prepared = Prepared(@tree, sample) catch fault { fail error_for(owner, fault) }
  match @scaling {
    :unscaled => if prepared.summary.total != @total and @has_others(owner) {
      fail :unequal_totals(owner, prepared.summary.total, @total)
    }
    :proportions => if prepared.summary.total == 0 { fail :empty_sample(owner) }
  }

  prepared
}

fn Collection.has_others(self, owner: Owner) -> Bool {
  claim result == any name, _ in @members { @covers(owner, name) }

  @members.size > if owner is :member(name) and @has(name) { 1 } else { 0 }
}

// The claims are written in terms of these definitions, which are never compiled.

// A member's sample, as it's read back.
pub spec fn Collection.kept(self, name: Str) -> Sample {
  if @members.get(name) is some(member) { member.sample } else { [] }
}

// Whether a name is a member's, and it has a sample's amounts, in order and without zeros.
pub spec fn Collection.keeps(self, name: Str, sample: [(Text, Int)]) -> Bool {
  @members.has(name) and is_tidied(@tree.categories, sample, @kept(name))
}

pub spec fn Collection.differs_only_at(self, name: Str, before: Collection) -> Bool {
  identical(@tree, before.tree) and @scaling == before.scaling and every other: Text {
    other == name
      or (@members.has(other) == before.members.has(other) and @kept(other) == before.kept(other))
  }
}

// Whether a name is that of a member other than the owner.
pub spec fn Collection.covers(self, owner: Owner, name: Str) -> Bool {
  @members.has(name) and not (owner is :member(own) and own == name)
}

// Whether a sample is valid, and has a total that can be compared with the other members'.
pub spec fn Collection.admits(self, owner: Owner, sample: [(Text, Int)]) -> Bool {
  is_valid(@tree.categories, sample)
    and if @scaling is :unscaled {
      every name, _ in @members {
        if @covers(owner, name) { total_of(@kept(name)) == total_of(sample) }
      }
    } else {
      total_of(sample) > 0
    }
}

// Whether `Tree.distance` would compare a sample with each of the other members.
pub spec fn Collection.reaches_all(self, owner: Owner, sample: Sample) -> Bool {
  every name, _ in @members {
    if @covers(owner, name) { @tree.accepts(sample, @kept(name), @scaling) }
  }
}

// Whether an error names a sample's owner, and a fault that the sample really has.
pub spec fn Collection.is_why_refused(
  self,
  error: CollectionError,
  owner: Owner,
  sample: [(Text, Int)],
) -> Bool {
  match error {
    :unknown_category(whose, category) => whose == owner
      and not @tree.categories.nodes.has(category)
      and any item in sample { item.0 == category }
    :negative_amount(whose, category) => whose == owner
      and any item in sample { item.0 == category and item.1 < 0 }
    :total_too_large(whose) =>
      whose == owner and has_good_items(@tree.categories, sample) and total_of(sample) >= 1 << 63
    :unequal_totals(whose, total, others_total) => whose == owner
      and @scaling is :unscaled
      and total == total_of(sample)
      and total != others_total
      and any name, _ in @members {
        @covers(owner, name) and total_of(@kept(name)) == others_total
      }
    :empty_sample(whose) => whose == owner and @scaling is :proportions and total_of(sample) == 0
    :not_a_member(_) | :distance_too_large(..) => false
  }
}

// Whether an error names a sample's owner, and another member that's too far from it.
pub spec fn Collection.is_too_far(
  self,
  error: CollectionError,
  owner: Owner,
  sample: Sample,
) -> Bool {
  error is :distance_too_large(whose, other)
    and whose == owner
    and @covers(owner, other)
    and @tree.is_too_far(sample, @kept(other), @scaling)
}

// Whether the neighbors have their true distances, are in order and keep to both bounds. A member
// that's near enough is only left out when the list is full of those that come before it.
pub spec fn Collection.are_nearest(
  self,
  listed: [Neighbor],
  owner: Owner,
  sample: Sample,
  limit: Size?,
  max_distance: Fraction?,
) -> Bool {
  opaque

  (if limit is some(most) { listed.size <= most })
    and (every each in listed {
      @covers(owner, each.name)
        and @tree.is_distance(each.distance, sample, @kept(each.name), @scaling)
        and @is_within(each.name, sample, max_distance)
    })
    and (every later in 0..listed.size, earlier in 0..later {
      @is_nearer(listed[earlier].name, listed[later].name, sample)
    })
    and every name, _ in @members {
      not (@covers(owner, name) and @is_within(name, sample, max_distance))
        or (any each in listed { each.name == name })
        or (limit is some(most)
          and listed.size == most
          and every each in listed { @is_nearer(each.name, name, sample) })
    }
}

pub spec fn Collection.is_within(self, name: Str, sample: Sample, max_distance: Fraction?) -> Bool {
  if max_distance is some(most) {
    @cost_to(name, sample) * most.denominator <= most.numerator * @denominator_to(name, sample)
  }
}

// Whether one member is nearer to a sample than another is, or as near and has an earlier name.
pub spec fn Collection.is_nearer(self, a: Str, b: Str, sample: Sample) -> Bool {
  a_side = @cost_to(a, sample) * @denominator_to(b, sample)
  b_side = @cost_to(b, sample) * @denominator_to(a, sample)
  a_side < b_side or (a_side == b_side and a < b)
}

// The distance from a sample to a member is this over `denominator_to`.
pub spec fn Collection.cost_to(self, name: Str, sample: Sample) -> Int {
  cost_between(@tree.categories, sample, @kept(name), @scaling)
}

pub spec fn Collection.denominator_to(self, name: Str, sample: Sample) -> Int {
  denominator_of(sample, @kept(name), @scaling)
}
