import big

expect "{Fraction(14, 6)} {Fraction(12, 4)} {Fraction(0, 5)}" == "7/3 3 0"
expect Fraction(12, 4).to_int() == 3
expect Fraction(7, 3).to_int() is none
expect Fraction(i128(Int.max_value()) + 1).to_int() is none
expect Fraction(3, 4).to_float() == 0.75

test "a common factor makes no difference" (numerator: u32, denominator: u32, factor: u64) {
  if denominator == 0 or factor == 0 { return }
  scaled = Fraction(i128(numerator) * factor, i128(denominator) * factor)
  expect scaled == Fraction(numerator, denominator)
  expect scaled.numerator * denominator == scaled.denominator * numerator
  expect Int(scaled.numerator).gcd(Int(scaled.denominator)) == 1
}

test "numbers that are the same as floats still compare exactly" {
  most = i128.max_value()
  lower = Fraction(most - 2, most - 1)
  higher = Fraction(most - 1, most)
  expect lower.to_float() == higher.to_float()
  expect lower.compare(higher) == -1 and higher.compare(lower) == 1 and lower.compare(lower) == 0
}

test "ratios compare alike at any scale" (a: u8, b: u8, c: u8, d: u8) {
  scale = i128(1) << each(0, 60, 119)
  expect compare_ratios(a * scale, b * scale, c * scale, d * scale)
    == (Int(a) * d - Int(c) * b).sign()
}

test "the largest ratios compare as big numbers do" (parts: [(u64, u64); 4]) {
  [a, b, c, d] = parts.map(((high, low)) => (i128(high >> 1) << 64) + low) else never
  left = big.Integer.from_i128(a).mul(big.Integer.from_i128(d))
  right = big.Integer.from_i128(c).mul(big.Integer.from_i128(b))
  expect compare_ratios(a, b, c, d) == left.compare(right)
}
