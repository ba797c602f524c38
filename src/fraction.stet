// Exact fractions of any size.

import big { Integer }
import decimal

// A fraction is kept in lowest terms, so `==` compares values.
pub type Fraction { pub readonly numerator: Integer, pub readonly denominator: Integer }
  claim @denominator.value() > 0

pub Fraction is Equal

pub Fraction is Shown {
  fn text(self) -> Text {
    if @denominator.to_int() == 1 { "{@numerator}" } else { "{@numerator}/{@denominator}" }
  }
}

pub fn Fraction.from_int(whole: Int) -> Fraction { Fraction.from_integer(Integer.from_int(whole)) }

pub fn Fraction.from_integer(take whole: Integer) -> Fraction {
  Fraction { numerator: whole, denominator: Integer.from_int(1) }
}

// Returns none if the denominator is zero.
pub fn Fraction.from_ratio(numerator: Integer, denominator: Integer) -> Fraction? {
  Fraction.from_integer(numerator).div(Fraction.from_integer(denominator))
}

// Reads "12", "-0.025", "1.5e6" or "2/3" exactly, and returns none for anything else. A few bytes
// of exponent could fill all memory, so `max_digits` limits the power of ten as well as the digits.
pub fn Fraction.parse(text: Str, max_digits: Size = big.max_decimal_digits) -> Fraction? {
  (top, rest) = text.cut('/')
  if rest is some(bottom) {
    numerator = try Integer.parse_decimal(top, max_digits)
    return Fraction.from_ratio(numerator, try Integer.parse_decimal(bottom, max_digits))
  }

  written = try decimal.split(text)
  zeros = written.scale().abs()
  if zeros > max_digits { return none }
  magnitude = try big.Nat.parse_decimal(written.digits(), max_digits)
  digits = Fraction.from_integer(Integer.from_sign_and_magnitude(written.is_negative, magnitude))
  power = Fraction.from_integer(Integer.from_int(10).pow(zeros))
  if written.scale() < 0 { digits.div(power) } else { digits.mul(power) }
}

pub fn Fraction.is_zero(self) -> Bool { @numerator.is_zero() }

// Returns -1, 0 or 1, as this fraction is less than, equal to or greater than `other`.
pub fn Fraction.compare(self, other: Fraction) -> Int {
  @numerator.mul(other.denominator).compare(other.numerator.mul(@denominator))
}

pub fn Fraction.neg(self) -> Fraction {
  Fraction { numerator: @numerator.neg(), denominator: @denominator }
}

pub fn Fraction.add(self, other: Fraction) -> Fraction {
  // Only a factor that the denominators share can cancel (Knuth, TAOCP 4.5.1). So adding a short
  // fraction to a long total never needs the slow gcd of two long numbers.
  bottoms = cancel(@denominator, other.denominator)
  top = @numerator.mul(bottoms.right).add(other.numerator.mul(bottoms.left))
  reduced = cancel(top, bottoms.common)
  Fraction {
    numerator: reduced.left,
    denominator: bottoms.left.mul(bottoms.right).mul(reduced.right),
  }
}

pub fn Fraction.sub(self, other: Fraction) -> Fraction { @add(other.neg()) }

pub fn Fraction.mul(self, other: Fraction) -> Fraction {
  first = cancel(@numerator, other.denominator)
  second = cancel(other.numerator, @denominator)
  Fraction { numerator: first.left.mul(second.left), denominator: first.right.mul(second.right) }
}

// Returns 1 divided by this fraction, or none if it's zero.
pub fn Fraction.reciprocal(self) -> Fraction? {
  if @is_zero() { return none }
  numerator = if @numerator.negative { @denominator.neg() } else { @denominator }
  Fraction { numerator, denominator: @numerator.abs() }
}

// Returns none if `divisor` is zero.
pub fn Fraction.div(self, divisor: Fraction) -> Fraction? { @mul(try divisor.reciprocal()) }

// Rounds to a whole number.
pub fn Fraction.round(self, rounding: Round) -> Integer {
  @numerator.div_rounded(@denominator, rounding) else panic("a denominator is positive")
}

// Returns the nearest float, or none if that would be infinite.
pub fn Fraction.to_float(self) -> F64? { @numerator.divide_to_float(@denominator) }

// The greatest common divisor of two numbers, and what's left of each without it.
data Canceled { common: Integer, left: Integer, right: Integer }

fn cancel(left: Integer, right: Integer) -> Canceled {
  common = left.magnitude.gcd(right.magnitude).to_integer()
  Canceled { left: divide_exactly(left, common), right: divide_exactly(right, common), common }
}

fn divide_exactly(multiple: Integer, divisor: Integer) -> Integer {
  division = multiple.div_rem_floor(divisor) else panic("a denominator's divisor isn't zero")
  if not division.remainder.is_zero() { panic("a common divisor leaves no remainder") }
  division.quotient
}
