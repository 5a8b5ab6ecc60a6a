// Exact answers. A proportion such as a third has no exact float or decimal.

must not panic

part proofs/fraction

// Three digits in this base hold an i128, and a few products of two digits add up in one.
const base = 1 << 43

// A number that isn't negative. It's kept in lowest terms, so `==` compares values.
pub type Fraction { pub readonly numerator: i128, pub readonly denominator: i128 }
  where numerator >= 0 and denominator > 0
  claim common_divisor(@denominator, @numerator) == 1

// Prints as "7" or "7/3".
Fraction is Shown {
  fn text(self) -> Text {
    if @denominator == 1 { "{@numerator}" } else { "{@numerator}/{@denominator}" }
  }
}

pub fn Fraction.new(numerator: i128, denominator: i128 = 1) -> Fraction {
  require numerator >= 0, denominator > 0
  claim result.equals(numerator, denominator) and result.is_reduced_from(numerator, denominator)
  claim result.parts_of(denominator) == numerator

  if denominator == 1 { return Fraction { numerator, denominator } }
  divisor = gcd(denominator, numerator)
  proof common_factor(denominator / divisor, numerator / divisor, divisor)
  Fraction { numerator: numerator / divisor, denominator: denominator / divisor }
}

// Returns none unless the number is whole and fits in an Int.
pub fn Fraction.to_int(self) -> Int? {
  claim (result is not none)
    == (@numerator % @denominator == 0 and @numerator / @denominator < 1 << 63)
  claim if result is some(whole) { @equals(whole, 1) }

  if @denominator == 1 { Int.of(@numerator) } else { none }
}

// This rounds, so use `compare` to order numbers that may agree to 15 digits.
pub fn Fraction.to_float(self) -> F64 { F64(@numerator) / F64(@denominator) }

// Returns -1, 0 or 1, as this number is less than, equal to or greater than the other.
pub fn Fraction.compare(self, other: Fraction) -> Int {
  spec gap = @numerator * other.denominator - other.numerator * @denominator
  claim result == if gap < 0 { -1 } else if gap == 0 { 0 } else { 1 }

  compare_ratios(@numerator, @denominator, other.numerator, other.denominator)
}

// Compares a/b with c/d, which needn't be in lowest terms.
pub fn compare_ratios(a: i128, b: i128, c: i128, d: i128) -> Int {
  require a >= 0, b >= 0, c >= 0, d >= 0
  claim result == if a * d < c * b { -1 } else if a * d == c * b { 0 } else { 1 }

  left = product(a, d)
  right = product(c, b)
  if left < right { -1 } else if left == right { 0 } else { 1 }
}

// Returns a product in three parts, highest first. A search compares a ratio for every member, so
// this doesn't allocate, as a big number would.
fn product(a: i128, b: i128) -> (i128, i128, i128) {
  require a >= 0, b >= 0
  claim (result.0 * base * base + result.1) * base * base + result.2 == a * b
  claim 0 <= result.1 < base * base and 0 <= result.2 < base * base

  (a2, a1, a0) = digits(a)
  (b2, b1, b0) = digits(b)
  sum0 = a0 * b0
  sum1 = a0 * b1 + a1 * b0 + sum0 / base
  sum2 = a0 * b2 + a1 * b1 + a2 * b0 + sum1 / base
  sum3 = a1 * b2 + a2 * b1 + sum2 / base
  (a2 * b2 + sum3 / base, sum3 % base * base + sum2 % base, sum1 % base * base + sum0 % base)
}

fn digits(number: i128) -> (i128, i128, i128) {
  require number >= 0
  claim (result.0 * base + result.1) * base + result.2 == number
  claim 0 <= result.0 < base and 0 <= result.1 < base and 0 <= result.2 < base

  (number / base / base, number / base % base, number % base)
}

fn gcd(a: i128, b: i128) -> i128 {
  require a > 0, b >= 0
  claim result == common_divisor(a, b)
  claim result > 0 and a % result == 0 and b % result == 0

  var larger = a, smaller = b
  while smaller != 0 {
    invariant larger > 0
      and smaller >= 0
      and common_divisor(larger, smaller) == common_divisor(a, b)

    (larger, smaller) = (smaller, larger % smaller)
  }

  proof divides_both(a, b)
  larger
}

// The claims are written in terms of these definitions, which are never compiled.

// Whether the fraction is exactly `parts` / `whole`.
pub spec fn Fraction.equals(self, parts: Int, whole: Int) -> Bool {
  @numerator * whole == parts * @denominator
}

// The fraction's numerator when it's written over `whole`, if it can be.
pub spec fn Fraction.parts_of(self, whole: Int) -> Int { @numerator * whole / @denominator }

// Only one fraction is reduced from given numbers, so this lets a proof conclude `==`.
pub spec fn Fraction.is_reduced_from(self, parts: Int, whole: Int) -> Bool {
  divisor = common_divisor(whole, parts)
  divisor > 0 and @numerator == parts / divisor and @denominator == whole / divisor
}

spec fn common_divisor(a: Int, b: Int) -> Int {
  decreases max(b, 0)

  if a <= 0 or b <= 0 { a } else { common_divisor(b, a % b) }
}

// Nothing but 1 divides both of a fraction's numbers.
pub proof fn is_in_lowest_terms(value: Fraction, factor: Int) {
  claim if factor > 1 {
    value.numerator % factor != 0 or value.denominator % factor != 0
  }

  if factor > 1 and value.numerator % factor == 0 and value.denominator % factor == 0 {
    common_factor(value.denominator / factor, value.numerator / factor, factor)
  }
}

// Two fractions are `==` just when they're the same number.
pub proof fn equal_numbers_are_equal(a: Fraction, b: Fraction) {
  claim (a == b) == a.equals(b.numerator, b.denominator)

  common_factor(a.denominator, a.numerator, b.denominator)
  common_factor(b.denominator, b.numerator, a.denominator)
}
