type Cost = Int where 0 <= it <= 6
type Denominator = Int where 1 <= it <= 3
type Limit = Int where 0 <= it <= 8

test "the nearest are what sorting and cutting gives" (
  ratios: List<(Cost, Denominator)>,
  limit: Limit?,
  most_sixths: u8?,
) {
  names = List.filled_by(ratios.size, at => "{ratios.size - at}")
  var candidates = List<Candidate>()
  for at, (cost, denominator) in ratios {
    candidates.push(Candidate { name: names[at], cost, denominator })
  }

  var expected = candidates.sorted_by(each => (sixths(each), each.name))
  if most_sixths is some(most) { expected.retain(each => sixths(each) <= most) }
  if limit is some(most) { expected.truncate(most) }
  max_distance = most_sixths.map(most => Fraction(most, 6))
  expect nearest_of(candidates, limit.map(most => Size(most)), max_distance) == expected
}

fn sixths(candidate: Candidate) -> i128 { candidate.cost * 6 / candidate.denominator }
