part of other_total

// Whether x is between `low / one` and `high / one`.
spec fn is_between(x: Rational, low: Int, high: Int, one: Int) -> Bool {
  low * x.bottom <= x.top * one <= high * x.bottom
}

proof fn quotient_is_between(top: Int, bottom: Int, low: Int, high: Int, one: Int) {
  require bottom > 0, low * bottom <= top * one <= high * bottom
  claim is_between(quotient(top, bottom), low, high, one)
}

proof fn sum_is_between(x: Rational, y: Rational, a: (Int, Int), b: (Int, Int), one: Int) {
  require is_between(x, a.0, a.1, one), is_between(y, b.0, b.1, one)
  claim is_between(x.plus(y), a.0 + b.0, a.1 + b.1, one)

  quotient_is_between(
    x.top * y.bottom + y.top * x.bottom,
    x.bottom * y.bottom,
    a.0 + b.0,
    a.1 + b.1,
    one,
  )
}

proof fn rounds_between(x: Rational, low: Int, high: Int, one: Int) {
  require one > 0, is_between(x, low, high, one)
  claim rounds_no_higher(quotient(low, one), x) and rounds_no_higher(x, quotient(high, one))

  rational.is_quotient(x)
  rounding_keeps_order(low, one, x.top, x.bottom)
  rounding_keeps_order(x.top, x.bottom, high, one)
}

proof fn rounding_keeps_order(a: Int, b: Int, c: Int, d: Int) {
  require b > 0, d > 0, a * d <= c * b
  claim rounds_no_higher(quotient(a, b), quotient(c, d))

  (floor, ceiling) = (quotient(a, b).floor(), quotient(c, d).ceiling())
  rational.round_quotient(a, b)
  rational.round_quotient(c, d)
  mul_monotonic(floor * b, a, d)
}

proof fn one_more_part(parts: [Fraction], at: Int) {
  require 0 <= at < parts.size
  claim sum_of_parts(parts[..at + 1]) == sum_of_parts(parts[..at]).plus(parts[at].value())
}
