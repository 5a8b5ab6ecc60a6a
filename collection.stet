// Named samples over one tree, which can be searched for those that are nearest to another.

must not panic

import ./earthmover { Tree }
import ./fraction { Fraction }
import ./loads { Spread }
import ./nearest { Candidate, nearest_of }
import ./prepared { Prepared }
import ./samples { Sample, Scaling, divisor }

// About how many nodes of a spread can be cleared in the time that it takes to compare one amount
// afresh.
const nodes_per_amount = 64

// Whose sample an error is about.
pub type Owner = member(name: Text) | searched_sample

Owner is Shown {
  fn text(self) -> Text {
    match self {
      :member(name) => "member \"{name}\""
      :searched_sample => "the searched sample"
    }
  }
}

fn Owner.is_member(self, name: Str) -> Bool { self is :member(own) and own == name }

// Why a collection refuses a call. A member's total is the one that it would have after the change.
pub type CollectionError =
  | not_a_member(name: Text)
  | unknown_category(owner: Owner, category: Text)
  | negative_amount(owner: Owner, category: Text)
  | total_too_large(owner: Owner)
  | unequal_totals(owner: Owner, total: Int, others_total: Int)
  | empty_sample(owner: Owner)
  | distance_too_large(owner: Owner, other: Text)

CollectionError is Shown {
  fn text(self) -> Text {
    match self {
      :not_a_member(name) => "\"{name}\" isn't a member"
      :unknown_category(owner, category) => "{owner} has \"{category}\", which isn't in the tree"
      :negative_amount(owner, category) => "{owner} has a negative amount of \"{category}\""
      :total_too_large(owner) => "the total of {owner} is 2^63 or more"
      :unequal_totals(owner, total, others_total) =>
        "{owner} totals {total} but the others total {others_total}, and scaling wasn't requested"
      :empty_sample(owner) => "{owner} totals 0, so it has no proportions"
      :distance_too_large(owner, other) => "the distance from {owner} to member \"{other}\", times both totals if scaled, is 2^127 or more, so use coarser units"
    }
  }
}

// A member that a search found.
pub data Neighbor { name: Text, distance: Fraction }

// A member, and those that are nearest to it.
pub data Neighborhood { name: Text, nearest: List<Neighbor> }

// `total` is that of the last sample to be put. Without scaling, it's every member's.
pub type Collection { tree: Tree, scaling: Scaling, members: Map<Text, Prepared>, total: Int }

// Returns an empty collection. It shares the tree, and doesn't copy it.
pub fn Collection.new(tree: Tree, scaling: Scaling = :unscaled) -> Collection {
  Collection { tree, scaling, members: Map(), total: 0 }
}

// Returns the number of members.
pub fn Collection.size(self) -> Size { @members.size }

pub fn Collection.has(self, name: Str) -> Bool { @members.has(name) }

// Returns a member's amount for each category where it isn't 0, in byte order of the categories.
pub fn Collection.sample(self, name: Str) -> Sample fails CollectionError { @member(name).sample }

// Keeps a sample under a name, in place of any member that has that name.
pub fn Collection.put(edit self, name: Str, sample: Sample) fails CollectionError {
  member = @prepare(:member(name), sample)
  @total = member.total
  @members[name] = member
}

// Adds further amounts to a member.
pub fn Collection.add(edit self, name: Str, amounts: Sample) fails CollectionError {
  @put(name, @member(name).sample + amounts)
}

pub fn Collection.remove(edit self, name: Str) fails CollectionError {
  if @members.swap_remove(name) is none { fail :not_a_member(name) }
}

// Lists the members that are nearest to a sample, nearest first, and by name where they tie. It
// gives at most `limit` of them, and none that's farther than `max_distance`.
pub fn Collection.nearest(
  self,
  sample: Sample,
  limit: Size? = none,
  max_distance: Fraction? = none,
) -> List<Neighbor> fails CollectionError {
  searched = @prepare(:searched_sample, sample)
  var spread = @spread_for(searched.sample.size)
  @search(:searched_sample, searched, limit, max_distance, edit spread)
}

// Does the same for a member's sample, and leaves that member out.
pub fn Collection.nearest_to_member(
  self,
  name: Str,
  limit: Size? = none,
  max_distance: Fraction? = none,
) -> List<Neighbor> fails CollectionError {
  searched = @member(name)
  var spread = @spread_for(searched.sample.size)
  @search(:member(name), searched, limit, max_distance, edit spread)
}

// Does that for every member, in byte order of their names.
pub fn Collection.nearest_to_each(
  self,
  limit: Size? = none,
  max_distance: Fraction? = none,
) -> List<Neighborhood> fails CollectionError {
  amounts = @members.map((_, member) => member.sample.size).sum(size => i128(size))
  var all = List<Neighborhood>(), spread = @spread_for(amounts)
  for name in @members.keys().sorted() {
    nearest = @search(:member(name), @members[name], limit, max_distance, edit spread)
    all.push(Neighborhood { name, nearest })
  }

  all
}

// A spread is as large as the tree, so this only returns one if it would be slower to compare so
// many amounts afresh with each member.
fn Collection.spread_for(self, amounts: i128) -> Spread? {
  shape = @tree.categories.shape
  if shape.nodes.size / (nodes_per_amount * (@members.size + 1)) > amounts { return none }
  Spread(shape)
}

fn Collection.search(
  self,
  owner: Owner,
  searched: Prepared,
  limit: Size?,
  max_distance: Fraction?,
  edit spread: Spread?,
) -> List<Neighbor> fails CollectionError {
  if edit spread is some(held) and searched.loads is some(loads) { held.hold(loads) }
  nearest = nearest_of(@candidates(owner, searched, spread), limit, max_distance)
  nearest.map(each => Neighbor { name: each.name, distance: Fraction(each.cost, each.denominator) })
}

// Compares a sample with every member but its owner.
fn Collection.candidates(self, owner: Owner, searched: Prepared, spread: Spread?) -> List<Candidate>
    fails CollectionError {
  // The members' order depends on the changes so far, so the error has the least name, and not the
  // first that's met.
  var candidates = List<Candidate>(), too_far: Str? = none
  for name, member in @members {
    if owner.is_member(name) { continue }
    if searched.cost_to(member, @tree, @scaling, spread) is some(cost) {
      denominator = i128(divisor(searched.total, @scaling)) * divisor(member.total, @scaling)
      candidates.push(Candidate { name, cost, denominator })
    } else if name <= (too_far else name) {
      too_far = name
    }
  }

  if too_far is some(name) { fail :distance_too_large(owner, name) }
  candidates
}

fn Collection.member(self, name: Str) -> read Prepared fails CollectionError {
  @members.get(name) else fail :not_a_member(name)
}

// Checks that a sample can be compared with every member but its owner.
fn Collection.prepare(self, owner: Owner, sample: Sample) -> Prepared fails CollectionError {
  prepared = Prepared(@tree.categories, sample) catch error {
    fail match error {
      :unknown_category(_, category) => CollectionError.unknown_category(owner, category)
      :negative_amount(_, category) => CollectionError.negative_amount(owner, category)
      :total_too_large(_) => CollectionError.total_too_large(owner)
      else => never
    }
  }

  match @scaling {
    :unscaled => if prepared.total != @total and @has_others(owner) {
      fail :unequal_totals(owner, prepared.total, @total)
    }
    :proportions => if prepared.total == 0 { fail :empty_sample(owner) }
  }

  prepared
}

fn Collection.has_others(self, owner: Owner) -> Bool {
  @members.size > if owner is :member(name) and @has(name) { 1 } else { 0 }
}
