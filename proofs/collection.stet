part of collection

spec fn Collection.is_prepared(self, prepared: Prepared, given: Sample) -> Bool {
  prepared.is_over(@tree) and has_same_amounts(@tree.categories, given, prepared.sample)
}

spec fn Collection.is_candidate(self, candidate: Candidate, owner: Owner, sample: Sample) -> Bool {
  @covers(owner, candidate.name)
    and @tree.accepts(sample, @kept(candidate.name), @scaling)
    and candidate.cost == @cost_to(candidate.name, sample)
    and candidate.denominator == @denominator_to(candidate.name, sample)
}

// Whether there's one candidate for each member but the owner, in any order.
spec fn Collection.are_candidates(
  self,
  candidates: [Candidate],
  owner: Owner,
  sample: Sample,
) -> Bool {
  candidates.all_distinct(each => each.name)
    and (every each in candidates { @is_candidate(each, owner, sample) })
    and every name, _ in @members {
      if @covers(owner, name) {
        any each in candidates { each.name == name }
      }
    }
}

// A prepared sample can be compared with a member in place of the one that was given.
proof fn stands_for_the_given(
  collection: Collection,
  owner: Owner,
  given: Sample,
  searched: Prepared,
  name: Str,
) {
  spec categories = collection.tree.categories.value
  spec scaling = collection.scaling
  spec kept = collection.kept(name)

  require collection.admits(owner, given), collection.is_prepared(searched, given)
  require collection.covers(owner, name)

  claim can_compare(categories, given, kept, scaling)
  claim can_compare(categories, searched.sample, kept, scaling)
  claim cost_between(categories, searched.sample, kept, scaling) == collection.cost_to(name, given)
  claim denominator_of(searched.sample, kept, scaling) == collection.denominator_to(name, given)

  same_amounts_are_as_far(categories, given, searched.sample, kept, scaling)
}

// Neighbors rank as the candidates that they come from do.
proof fn neighbors_follow_candidates(
  collection: Collection,
  owner: Owner,
  sample: Sample,
  limit: Size?,
  max_distance: Fraction?,
  candidates: [Candidate],
  nearest: [Candidate],
  found: [Neighbor],
) {
  require collection.are_candidates(candidates, owner, sample)
  require are_nearest_of(candidates, limit, max_distance, nearest)
  require found.size == nearest.size,
    every at, each in nearest {
      found[at].name == each.name
        and found[at].distance.equals(each.cost, each.denominator)
        and found[at].distance.is_reduced_from(each.cost, each.denominator)
    }

  claim collection.are_nearest(found, owner, sample, limit, max_distance)

  prove every a in candidates, b in candidates {
    comes_before(a, b) == collection.is_nearer(a.name, b.name, sample)
  }

  prove every each in nearest {
    any neighbor in found { neighbor.name == each.name }
  }

  prove every at, each in found {
    collection.covers(owner, each.name)
      and collection.tree.is_distance(
        each.distance,
        sample,
        collection.kept(each.name),
        collection.scaling,
      )
      and collection.is_within(each.name, sample, max_distance)
  } by {
    prove collection.is_candidate(nearest[at], owner, sample)
  }

  prove every later in 0..found.size, earlier in 0..later {
    collection.is_nearer(found[earlier].name, found[later].name, sample)
  } by {
    prove comes_before(nearest[earlier], nearest[later])
  }
}
