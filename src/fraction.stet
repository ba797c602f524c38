// Exact fractions of any size.

import big { Integer }
import decimal
import ./rational { Rational, quotient, whole }

// A fraction is kept in lowest terms, so `==` compares values.
pub type Fraction { pub readonly numerator: Integer, pub readonly denominator: Integer }
  claim @denominator.value() > 0

pub Fraction is Equal

pub Fraction is Shown {
  fn text(self) -> Text {
    if @denominator.to_int() == 1 { "{@numerator}" } else { "{@numerator}/{@denominator}" }
  }
}

// The number that this stands for, for use in claims.
pub spec fn Fraction.value(self) -> Rational { quotient(@numerator.value(), @denominator.value()) }

pub fn Fraction.from_int(number: Int) -> Fraction {
  claim result.value() == whole(number)

  Fraction.from_integer(Integer.from_int(number))
}

pub fn Fraction.from_integer(take number: Integer) -> Fraction {
  claim result.value() == whole((old number).value())

  Fraction { numerator: number, denominator: Integer.from_int(1) }
}

// Returns none if the denominator is zero.
pub fn Fraction.from_ratio(numerator: Integer, denominator: Integer) -> Fraction? {
  claim (result is none) == (denominator.value() == 0)
  claim if result is some(ratio) and denominator.value() > 0 {
    ratio.value() == quotient(numerator.value(), denominator.value())
  }

  if denominator.is_zero() { return none }
  reduced =
    cancel(if denominator.negative { numerator.neg() } else { numerator }, denominator.abs())
  proof rational.equal_quotients(
    reduced.left.value(),
    reduced.right.value(),
    numerator.value(),
    denominator.value().abs(),
  )
  Fraction { numerator: reduced.left, denominator: reduced.right }
}

// Reads "12", "-0.025", "1.5e6" or "2/3" exactly, and returns none for anything else. A few bytes
// of exponent could fill all memory, so `max_digits` limits the power of ten as well as the digits.
pub fn Fraction.parse(text: Str, max_digits: Size = big.max_decimal_digits) -> Fraction? {
  (top, rest) = text.cut('/')
  if rest is some(bottom) {
    numerator = try Integer.parse_decimal(top, max_digits)
    return Fraction.from_ratio(numerator, try Integer.parse_decimal(bottom, max_digits))
  }

  written = try decimal.split(text)
  zeros = written.scale().abs()
  if zeros > max_digits { return none }
  magnitude = try big.Nat.parse_decimal(written.digits(), max_digits)
  digits = Fraction.from_integer(Integer.from_sign_and_magnitude(written.is_negative, magnitude))
  power = Fraction.from_integer(Integer.from_int(10).pow(zeros))
  if written.scale() < 0 { digits.div(power) } else { digits.mul(power) }
}

pub fn Fraction.is_zero(self) -> Bool {
  claim result == (@value() == whole(0))

  @numerator.is_zero()
}

pub fn Fraction.is_negative(self) -> Bool {
  claim result == @value().is_negative()

  @numerator.sign() < 0
}

// Returns -1, 0 or 1, as this fraction is less than, equal to or greater than `other`.
pub fn Fraction.compare(self, other: Fraction) -> Int {
  claim result == if @is_above(other) { 1 } else if other.is_above(self) { -1 } else { 0 }

  @numerator.mul(other.denominator).compare(other.numerator.mul(@denominator))
}

pub fn Fraction.neg(self) -> Fraction {
  claim result.value() == whole(-1).times(@value())

  proof rational.multiply_quotients(-1, 1, @top(), @bottom())
  Fraction { numerator: @numerator.neg(), denominator: @denominator }
}

pub fn Fraction.add(self, other: Fraction) -> Fraction {
  claim result.value() == @value().plus(other.value()) by {
    rational.add_quotients(@top(), @bottom(), other.top(), other.bottom())
    result.is_worth(@top() * other.bottom() + other.top() * @bottom(), @bottom() * other.bottom())
  }

  // Only a factor that the denominators share can cancel (Knuth, TAOCP 4.5.1). So adding a short
  // fraction to a long total never needs the slow gcd of two long numbers.
  bottoms = cancel(@denominator, other.denominator)
  top = @numerator.mul(bottoms.right).add(other.numerator.mul(bottoms.left))
  reduced = cancel(top, bottoms.common)
  Fraction {
    numerator: reduced.left,
    denominator: bottoms.left.mul(bottoms.right).mul(reduced.right),
  }
}

pub fn Fraction.sub(self, other: Fraction) -> Fraction {
  claim result.value() == @value().minus(other.value())

  @add(other.neg())
}

pub fn Fraction.mul(self, other: Fraction) -> Fraction {
  claim result.value() == @value().times(other.value()) by {
    rational.multiply_quotients(@top(), @bottom(), other.top(), other.bottom())
    result.is_worth(@top() * other.top(), @bottom() * other.bottom())
  }

  first = cancel(@numerator, other.denominator)
  second = cancel(other.numerator, @denominator)
  Fraction { numerator: first.left.mul(second.left), denominator: first.right.mul(second.right) }
}

// Returns 1 divided by this fraction, or none if it's zero.
pub fn Fraction.reciprocal(self) -> Fraction? {
  claim (result is none) == (@value() == whole(0))
  claim if result is some(inverse) { inverse.value().times(@value()) == whole(1) }

  if @is_zero() { return none }
  numerator = if @numerator.negative { @denominator.neg() } else { @denominator }
  inverse = Fraction { numerator, denominator: @numerator.abs() }
  proof rational.multiply_quotients(inverse.top(), inverse.bottom(), @top(), @bottom())
  proof rational.equal_quotients(inverse.top() * @top(), inverse.bottom() * @bottom(), 1, 1)
  inverse
}

// Returns none if `divisor` is zero.
pub fn Fraction.div(self, divisor: Fraction) -> Fraction? { @mul(try divisor.reciprocal()) }

// Rounds to a whole number.
pub fn Fraction.round(self, rounding: Round) -> Integer {
  claim @value().is_near(result.value())
  claim if rounding is :floor { result.value() == @value().floor() }
  claim if rounding is :ceiling { result.value() == @value().ceiling() }

  proof rational.round_quotient(@top(), @bottom())
  @numerator.div_rounded(@denominator, rounding) else panic("a denominator is positive")
}

// Returns the nearest float, or none if that would be infinite.
pub fn Fraction.to_float(self) -> F64? { @numerator.divide_to_float(@denominator) }

// How many binary places an estimate keeps past the leading zeros. Any number gives the same
// answers. This many fit in about a word, and still seldom leave the exact fractions to decide.
pub const estimate_bits = 64

// About how many zeros follow the binary point. An estimate has to look past them.
pub fn leading_zeros(number: Fraction) -> Size {
  max(number.denominator.magnitude.bit_length() - number.numerator.magnitude.bit_length(), 0)
}

// The greatest common divisor of two numbers, and what's left of each without it.
data Canceled { common: Integer, left: Integer, right: Integer }

fn cancel(left: Integer, right: Integer) -> Canceled {
  proved require right.value() > 0
  claim result.common.value() > 0 and result.right.value() > 0
  claim left.value() == result.left.value() * result.common.value()
  claim right.value() == result.right.value() * result.common.value()

  common = left.magnitude.gcd(right.magnitude).to_integer()
  Canceled { left: divide_exactly(left, common), right: divide_exactly(right, common), common }
}

// big's gcd isn't proved, so this checks that its answer really is a divisor.
fn divide_exactly(multiple: Integer, divisor: Integer) -> Integer {
  claim divisor.value() != 0 and multiple.value() == result.value() * divisor.value()

  division = multiple.div_rem_floor(divisor) else panic("a denominator's divisor isn't zero")
  if not division.remainder.is_zero() { panic("a common divisor leaves no remainder") }
  division.quotient
}

pub spec fn Fraction.top(self) -> Int { @numerator.value() }

pub spec fn Fraction.bottom(self) -> Int { @denominator.value() }

pub spec fn Fraction.is_above(self, other: Fraction) -> Bool {
  @top() * other.bottom() > other.top() * @bottom()
}

proof fn Fraction.is_worth(self, top: Int, bottom: Int) {
  require bottom > 0, @top() * bottom == top * @bottom()
  claim @value() == quotient(top, bottom)

  rational.equal_quotients(@top(), @bottom(), top, bottom)
}
