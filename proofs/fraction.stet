part of fraction

proof fn divides_both(a: Int, b: Int) {
  require a > 0, b >= 0
  decreases b
  claim common_divisor(a, b) > 0 and a % common_divisor(a, b) == 0 and b % common_divisor(a, b) == 0

  if b > 0 { divides_both(b, a % b) }
}

proof fn common_factor(a: Int, b: Int, factor: Int) {
  require a > 0, b >= 0, factor > 0
  decreases b
  claim common_divisor(a * factor, b * factor) == common_divisor(a, b) * factor

  if b > 0 {
    common_factor(b, a % b, factor)
    prove (a * factor) % (b * factor) == (a % b) * factor
  }
}
