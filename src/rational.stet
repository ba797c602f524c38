// The rational numbers, which claims use to say what a Fraction is worth. None of this is compiled.

// Each number has just one form, so a proof can put one for another wherever they're equal.
pub spec data Rational { top: Int, bottom: Int }
  where bottom > 0 and lowest_terms(top, bottom) == (top, bottom)

// Takes a fraction apart by Euclid's algorithm, and builds it again from the quotients alone.
spec fn lowest_terms(top: Int, bottom: Int) -> (Int, Int) {
  opaque

  require bottom > 0
  decreases bottom
  claim result.1 > 0 and result.0 * bottom == top * result.1

  whole = top.floor_div(bottom)
  rest = top - whole * bottom
  if rest == 0 { return (whole, 1) }
  flipped = lowest_terms(bottom, rest)
  (whole * flipped.0 + flipped.1, flipped.0)
}

proof fn scale_is_ignored(top: Int, bottom: Int, scale: Int) {
  require bottom > 0, scale > 0
  decreases bottom
  claim lowest_terms(top * scale, bottom * scale) == lowest_terms(top, bottom)

  whole = top.floor_div(bottom)
  rest = top - whole * bottom
  prove (top * scale).floor_div(bottom * scale) == whole
  if rest != 0 { scale_is_ignored(bottom, rest, scale) }
}

proof fn one_form(a: Int, b: Int, c: Int, d: Int) {
  require b > 0, d > 0, a * d == c * b
  claim lowest_terms(a, b) == lowest_terms(c, d)

  scale_is_ignored(a, b, d)
  scale_is_ignored(c, d, b)
}

// The number `top / bottom`.
pub spec fn quotient(top: Int, bottom: Int) -> Rational {
  opaque

  require bottom > 0
  claim result.top * bottom == top * result.bottom

  lowest = lowest_terms(top, bottom)
  proof one_form(lowest.0, lowest.1, top, bottom)
  Rational { top: lowest.0, bottom: lowest.1 }
}

pub spec fn whole(number: Int) -> Rational { quotient(number, 1) }

pub spec fn Rational.plus(self, other: Rational) -> Rational {
  opaque
  quotient(@top * other.bottom + other.top * @bottom, @bottom * other.bottom)
}

pub spec fn Rational.times(self, other: Rational) -> Rational {
  opaque
  quotient(@top * other.top, @bottom * other.bottom)
}

pub spec fn Rational.minus(self, other: Rational) -> Rational { @plus(whole(-1).times(other)) }

pub spec fn Rational.inverse(self) -> Rational {
  opaque
  if @top == 0 { whole(0) } else { quotient(@top * @bottom, @top * @top) }
}

pub spec fn Rational.half(self) -> Rational { @times(whole(2).inverse()) }

pub spec fn Rational.is_negative(self) -> Bool { @top < 0 }

pub spec fn Rational.floor(self) -> Int {
  opaque

  claim result * @bottom <= @top < (result + 1) * @bottom

  @top.floor_div(@bottom)
}

pub spec fn Rational.ceiling(self) -> Int {
  opaque

  claim (result - 1) * @bottom < @top <= result * @bottom
  claim @floor() <= result <= @floor() + 1

  if @floor() * @bottom == @top { @floor() } else { @floor() + 1 }
}

// Whether `number` is less than 1 away. So a whole number is near only to itself.
pub spec fn Rational.is_near(self, number: Int) -> Bool { @floor() <= number <= @ceiling() }

pub spec fn sum_of(terms: [Rational]) -> Rational {
  last = terms.last() else return whole(0)
  sum_of(terms[..terms.size - 1]).plus(last)
}

pub spec fn product_of(factors: [Rational]) -> Rational {
  last = factors.last() else return whole(1)
  product_of(factors[..factors.size - 1]).times(last)
}

// The rest of this file is the usual laws of arithmetic.

// Equality means what it should: two quotients are equal exactly when they cross-multiply.
pub proof fn equal_quotients(a: Int, b: Int, c: Int, d: Int) {
  require b > 0, d > 0
  claim (quotient(a, b) == quotient(c, d)) == (a * d == c * b)

  if a * d == c * b { one_form(a, b, c, d) }
}

pub proof fn is_quotient(x: Rational) { claim x == quotient(x.top, x.bottom) }

pub proof fn add_quotients(a: Int, b: Int, c: Int, d: Int) {
  require b > 0, d > 0
  claim quotient(a, b).plus(quotient(c, d)) == quotient(a * d + c * b, b * d)

  x = quotient(a, b)
  y = quotient(c, d)
  equal_quotients(x.top * y.bottom + y.top * x.bottom, x.bottom * y.bottom, a * d + c * b, b * d)
}

pub proof fn multiply_quotients(a: Int, b: Int, c: Int, d: Int) {
  require b > 0, d > 0
  claim quotient(a, b).times(quotient(c, d)) == quotient(a * c, b * d)

  x = quotient(a, b)
  y = quotient(c, d)
  equal_quotients(x.top * y.top, x.bottom * y.bottom, a * c, b * d)
}

pub proof fn zero_and_one(x: Rational) {
  claim x.plus(whole(0)) == x and x.times(whole(1)) == x and x.times(whole(0)) == whole(0)
  claim whole(0).plus(x) == x and whole(1).times(x) == x and x.minus(x) == whole(0)

  is_quotient(x)
  commutative(x, whole(0))
  commutative(x, whole(1))
  add_quotients(x.top, x.bottom, 0, 1)
  multiply_quotients(x.top, x.bottom, 1, 1)
  multiply_quotients(x.top, x.bottom, 0, 1)
  subtract_quotients(x.top, x.bottom, x.top, x.bottom)
  equal_quotients(0, x.bottom, 0, 1)
}

pub proof fn subtract_quotients(a: Int, b: Int, c: Int, d: Int) {
  require b > 0, d > 0
  claim quotient(a, b).minus(quotient(c, d)) == quotient(a * d - c * b, b * d)

  multiply_quotients(-1, 1, c, d)
  add_quotients(a, b, -c, d)
}

pub proof fn same_bottom(a: Int, c: Int, bottom: Int) {
  require bottom > 0
  claim quotient(a, bottom).plus(quotient(c, bottom)) == quotient(a + c, bottom)
  claim quotient(a, bottom).minus(quotient(c, bottom)) == quotient(a - c, bottom)

  add_quotients(a, bottom, c, bottom)
  subtract_quotients(a, bottom, c, bottom)
  equal_quotients(a * bottom + c * bottom, bottom * bottom, a + c, bottom)
  equal_quotients(a * bottom - c * bottom, bottom * bottom, a - c, bottom)
}

pub proof fn commutative(x: Rational, y: Rational) {
  claim x.plus(y) == y.plus(x) and x.times(y) == y.times(x)
}

pub proof fn plus_is_associative(x: Rational, y: Rational, z: Rational) {
  claim x.plus(y).plus(z) == x.plus(y.plus(z))

  is_quotient(x)
  add_quotients(x.top * y.bottom + y.top * x.bottom, x.bottom * y.bottom, z.top, z.bottom)
  add_quotients(x.top, x.bottom, y.top * z.bottom + z.top * y.bottom, y.bottom * z.bottom)
}

pub proof fn times_is_associative(x: Rational, y: Rational, z: Rational) {
  claim x.times(y).times(z) == x.times(y.times(z))

  is_quotient(x)
  multiply_quotients(x.top * y.top, x.bottom * y.bottom, z.top, z.bottom)
  multiply_quotients(x.top, x.bottom, y.top * z.top, y.bottom * z.bottom)
}

pub proof fn distributive(x: Rational, y: Rational, z: Rational) {
  claim x.times(y.plus(z)) == x.times(y).plus(x.times(z))

  (a, c, bottom) = (y.top * z.bottom, z.top * y.bottom, y.bottom * z.bottom)
  is_quotient(x)
  is_quotient(y)
  is_quotient(z)
  equal_quotients(y.top, y.bottom, a, bottom)
  equal_quotients(z.top, z.bottom, c, bottom)
  multiply_quotients(x.top, x.bottom, a, bottom)
  multiply_quotients(x.top, x.bottom, c, bottom)
  multiply_quotients(x.top, x.bottom, a + c, bottom)
  same_bottom(x.top * a, x.top * c, x.bottom * bottom)
}

pub proof fn swap_factors(x: Rational, y: Rational, z: Rational) {
  claim x.times(y.times(z)) == y.times(x.times(z))

  times_is_associative(x, y, z)
  commutative(x, y)
}

pub proof fn swap_terms(a: Rational, b: Rational, c: Rational, d: Rational) {
  claim a.plus(b).plus(c.plus(d)) == a.plus(c).plus(b.plus(d))

  plus_is_associative(a.plus(b), c, d)
  swap_last_two(a, b, c)
}

pub proof fn swap_last_two(x: Rational, y: Rational, z: Rational) {
  claim x.plus(y).plus(z) == x.plus(z).plus(y) and x.times(y).times(z) == x.times(z).times(y)

  commutative(y, z)
  plus_is_associative(x, y, z)
  times_is_associative(x, y, z)
}

pub proof fn take_any_last(numbers: [Rational], at: Int) {
  require 0 <= at < numbers.size
  decreases numbers.size
  claim sum_of(numbers) == sum_of(numbers.without(at)).plus(numbers[at])
  claim product_of(numbers) == product_of(numbers.without(at)).times(numbers[at])

  rest = numbers[..numbers.size - 1]
  if at < rest.size {
    take_any_last(rest, at)
    swap_last_two(sum_of(rest.without(at)), numbers[at], numbers[rest.size])
    swap_last_two(product_of(rest.without(at)), numbers[at], numbers[rest.size])
  }
}

pub proof fn order_is_ignored(a: [Rational], b: [Rational]) {
  require is_permutation(a, b)
  decreases a.size
  claim sum_of(a) == sum_of(b) and product_of(a) == product_of(b)

  if a.last() is some(last) and b.find(last) is some(at) {
    take_any_last(b, at)
    order_is_ignored(a[..a.size - 1], b.without(at))
  }
}

pub proof fn only_inverse(inverse: Rational, x: Rational) {
  require inverse.times(x) == whole(1)
  claim inverse == x.inverse()

  is_quotient(inverse)
  equal_quotients(inverse.top * x.top, inverse.bottom * x.bottom, 1, 1)
  equal_quotients(inverse.top, inverse.bottom, x.top * x.bottom, x.top * x.top)
}

pub proof fn round_quotient(top: Int, bottom: Int) {
  require bottom > 0

  spec x = quotient(top, bottom)
  claim x.floor() * bottom <= top < (x.floor() + 1) * bottom
  claim (x.ceiling() - 1) * bottom < top <= x.ceiling() * bottom

  compare_quotient(top, bottom, x.floor())
}

proof fn compare_quotient(top: Int, bottom: Int, number: Int) {
  require bottom > 0

  spec x = quotient(top, bottom)
  claim (top - number * bottom).sign() == (x.top - number * x.bottom).sign()
}

pub proof fn round_plus(x: Rational, y: Rational) {
  claim x.floor() + y.floor() <= x.plus(y).floor()
  claim x.plus(y).ceiling() <= x.ceiling() + y.ceiling()

  (top, bottom) = (x.top * y.bottom + y.top * x.bottom, x.bottom * y.bottom)
  unfold x.plus(y)
  round_quotient(top, bottom)
  mul_monotonic(y.floor() * y.bottom, y.top, x.bottom)
  mul_monotonic(x.top, x.ceiling() * x.bottom, y.bottom)
}

// A sum, rounded either way, can be reached by rounding each of its terms down or up.
pub proof fn round_sum(terms: [Rational]) {
  decreases terms.size
  claim terms.sum(term => term.floor()) <= sum_of(terms).floor()
  claim sum_of(terms).ceiling() <= terms.sum(term => term.ceiling())

  if terms.last() is some(last) {
    round_sum(terms[..terms.size - 1])
    round_plus(sum_of(terms[..terms.size - 1]), last)
  }
}

pub proof fn scale_sum(terms: [Rational], scaled: [Rational], scale: Rational) {
  require scaled.size == terms.size, every at, term in terms { scaled[at] == term.times(scale) }
  decreases terms.size
  claim sum_of(scaled) == sum_of(terms).times(scale)

  zero_and_one(scale)
  if terms.last() is some(last) {
    rest = terms[..terms.size - 1]
    scale_sum(rest, scaled[..rest.size], scale)
    distributive(scale, sum_of(rest), last)
  }
}

pub proof fn sum_both(a: [Rational], b: [Rational]) {
  decreases b.size
  claim sum_of(a + b) == sum_of(a).plus(sum_of(b))

  zero_and_one(sum_of(a))
  if b.last() is some(last) {
    rest = b[..b.size - 1]
    sum_both(a, rest)
    plus_is_associative(sum_of(a), sum_of(rest), last)
  }
}

pub proof fn once_more(count: Int, x: Rational) {
  claim whole(count + 1).times(x) == whole(count).times(x).plus(x)

  same_bottom(count, 1, 1)
  distributive(x, whole(count), whole(1))
  zero_and_one(x)
}

pub proof fn sum_equal_terms(terms: [Rational], x: Rational) {
  require every term in terms { term == x }
  decreases terms.size
  claim sum_of(terms) == whole(terms.size).times(x)

  zero_and_one(x)
  if terms.size > 0 {
    sum_equal_terms(terms[..terms.size - 1], x)
    once_more(terms.size - 1, x)
  }
}

pub proof fn sum_one_term(terms: [Rational], at: Int) {
  require 0 <= at < terms.size, every i, term in terms { i == at or term == whole(0) }
  claim sum_of(terms) == terms[at]

  zero_and_one(terms[at])
}

pub proof fn inverse_cancels(x: Rational) {
  require x != whole(0)
  claim x.inverse().times(x) == whole(1)

  is_quotient(x)
  multiply_quotients(x.top * x.bottom, x.top * x.top, x.top, x.bottom)
  equal_quotients(x.top * x.bottom * x.top, x.top * x.top * x.bottom, 1, 1)
}

pub proof fn invert_whole(count: Int) {
  require count > 0
  claim whole(count).inverse() == quotient(1, count)
  claim whole(count).times(quotient(1, count)) == whole(1)

  multiply_quotients(1, count, count, 1)
  equal_quotients(count, count, 1, 1)
  only_inverse(quotient(1, count), whole(count))
}

// In these three, x goes from x0 to x1, and y goes from y0 to y1.
pub proof fn change_in_sum(x0: Rational, x1: Rational, y0: Rational, y1: Rational) {
  claim x1.plus(y1).minus(x0.plus(y0)) == x1.minus(x0).plus(y1.minus(y0))

  (less_x0, less_y0) = (whole(-1).times(x0), whole(-1).times(y0))
  distributive(whole(-1), x0, y0)
  plus_is_associative(x1, y1, less_x0.plus(less_y0))
  commutative(y1, less_x0)
  plus_is_associative(x1, less_x0, y1.plus(less_y0))
}

pub proof fn change_in_difference(x0: Rational, x1: Rational, y0: Rational, y1: Rational) {
  claim x1.minus(y1).minus(x0.minus(y0)) == x1.minus(x0).minus(y1.minus(y0))

  change_in_sum(x0, x1, whole(-1).times(y0), whole(-1).times(y1))
  distributive(whole(-1), y1, whole(-1).times(y0))
}

pub proof fn change_in_inverse(x0: Rational, x1: Rational, y0: Rational, y1: Rational) {
  require y0.times(x0) == whole(1), y1.times(x1) == whole(1)
  claim whole(-1).times(y0.times(y1)).times(x1.minus(x0)) == y1.minus(y0)

  both = y0.times(y1)
  prove both.times(x1) == y0 and both.times(x0) == y1 by {
    times_is_associative(y0, y1, x1)
    commutative(y0, y1)
    times_is_associative(y1, y0, x0)
    zero_and_one(y0)
    zero_and_one(y1)
  }

  prove both.times(x1.minus(x0)) == y0.minus(y1) by {
    distributive(both, x1, whole(-1).times(x0))
    times_is_associative(both, whole(-1), x0)
    commutative(both, whole(-1))
    times_is_associative(whole(-1), both, x0)
  }

  prove whole(-1).times(y0.minus(y1)) == y1.minus(y0) by {
    distributive(whole(-1), y0, whole(-1).times(y1))
    times_is_associative(whole(-1), whole(-1), y1)
    multiply_quotients(-1, 1, -1, 1)
    zero_and_one(y1)
    commutative(y1, whole(-1).times(y0))
  }

  times_is_associative(whole(-1), both, x1.minus(x0))
}

pub proof fn scale_both(x: Rational, y: Rational, scale: Rational) {
  claim x.plus(y).times(scale) == x.times(scale).plus(y.times(scale))
  claim x.minus(y).times(scale) == x.times(scale).minus(y.times(scale))

  distributive(scale, x, y)
  distributive(scale, x, whole(-1).times(y))
  times_is_associative(whole(-1), y, scale)
}

pub proof fn minus_undoes_plus(x: Rational, y: Rational) {
  claim x.plus(y).minus(y) == x and x.minus(y).plus(y) == x

  plus_is_associative(x, y, whole(-1).times(y))
  swap_last_two(x, y, whole(-1).times(y))
  zero_and_one(x)
  zero_and_one(y)
}

pub proof fn inverse_undoes_times(x: Rational, y: Rational) {
  require y != whole(0)
  claim x.times(y).times(y.inverse()) == x and x.times(y.inverse()).times(y) == x

  times_is_associative(x, y.inverse(), y)
  inverse_cancels(y)
  zero_and_one(x)
}

// Going from x to y, and then on to z.
pub proof fn steps_add_up(x: Rational, y: Rational, z: Rational) {
  claim z.minus(y).plus(y.minus(x)) == z.minus(x) and y.minus(x).plus(z.minus(y)) == z.minus(x)

  plus_is_associative(z.minus(y), y, whole(-1).times(x))
  minus_undoes_plus(z, y)
}

pub proof fn negate_difference(x: Rational, y: Rational) {
  claim whole(-1).times(x.minus(y)) == y.minus(x)

  steps_add_up(x, y, x)
  minus_undoes_plus(y.minus(x), x.minus(y))
  zero_and_one(x)
  zero_and_one(whole(-1).times(x.minus(y)))
}

pub proof fn halves_add_up(x: Rational) {
  claim x.half().plus(x.half()) == x and x.plus(x).half() == x

  once_more(1, x)
  zero_and_one(x)
  scale_both(x, x, whole(2).inverse())
  inverse_undoes_times(x, whole(2))
}

pub proof fn sum_in_step(a: [Rational], b: [Rational], both: [Rational]) {
  require a.size == both.size, b.size == both.size
  require every at, term in both { term == a[at].plus(b[at]) }
  decreases both.size
  claim sum_of(both) == sum_of(a).plus(sum_of(b))

  if both.size > 0 {
    at = both.size - 1
    sum_in_step(a[..at], b[..at], both[..at])
    swap_terms(sum_of(a[..at]), a[at], sum_of(b[..at]), b[at])
  }
}

pub proof fn sum_is_positive(terms: [Rational]) {
  require terms.size > 0, every term in terms { term != whole(0) and not term.is_negative() }
  decreases terms.size
  claim sum_of(terms) != whole(0) and not sum_of(terms).is_negative()

  (rest, last) = (terms[..terms.size - 1], terms[terms.size - 1])
  if rest.size > 0 { sum_is_positive(rest) }
  plus_is_positive(sum_of(rest), last)
}

proof fn plus_is_positive(x: Rational, y: Rational) {
  require not x.is_negative(), not y.is_negative(), y != whole(0)
  claim x.plus(y) != whole(0) and not x.plus(y).is_negative()

  is_quotient(y)
  equal_quotients(y.top, y.bottom, 0, 1)
}
