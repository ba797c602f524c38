import ./samples { number, over }

type Bottom = i32 where it != 0

test "a fraction is in lowest terms, with its sign on top" (top: i32, bottom: Bottom) {
  common = Int(top).gcd(bottom) * Int(bottom).sign()
  expect over(top, bottom).numerator.to_int() == Int(top) / common
  expect over(top, bottom).denominator.to_int() == Int(bottom) / common
}

test "arithmetic follows the schoolbook rules" (a: i16, b: Bottom, c: i16, d: Bottom) {
  (x, y) = (over(a, b), over(c, d))
  (ad, cb, bd) = (Int(a) * d, Int(c) * b, Int(b) * d)
  expect x.add(y) == over(ad + cb, bd)
  expect x.sub(y) == over(ad - cb, bd)
  expect x.mul(y) == over(Int(a) * c, bd)
  expect x.div(y) == if c == 0 { none } else { some(over(ad, cb)) }
  expect x.compare(y) == (ad - cb).sign() * bd.sign()
}

test "a fraction reads back from its text" (top: Int, bottom: Bottom) {
  expect Fraction.parse("{over(top, bottom)}") == over(top, bottom)
}

test "decimals are read exactly" {
  expect number("0.1").add(number("0.2")) == over(3, 10)
  expect "{number("-0.025")} {number("1.5e6")} {number("+25E-2")} {number("-0")}"
    == "-1/40 1500000 1/4 0"
}

test "other text is refused" {
  expect Fraction.parse(each("", "-", " 1", "1,000", "5%", "1/0", "1/", "1.5/2", "1/2/3", "nan"))
    is none
}

test "a huge exponent is refused unless the caller allows it" {
  expect Fraction.parse(each("1e5001", "1e-5001", "1e99999999999999999999999")) is none
  expect Fraction.parse("1e5001", 6000) == number("1e5000").mul(number("10"))
}

// The number that's written as `digits` nines, made without reading any text.
fn nines(digits: Size) -> Fraction { power_of_ten(digits).sub(over(1, 1)) }

fn power_of_ten(zeros: Size) -> Fraction { Fraction.from_integer(Integer.from_int(10).pow(zeros)) }

fn expect_digit_limit(limit: Size, parse: fn(Str) -> Fraction?) {
  (most, value) = ("9".repeat(limit), nines(limit))
  expect parse(most) == value and parse("-{most}") == value.neg()
  expect parse("-{most}/7") == value.div(over(-7, 1))
  expect parse("7/{most}") == over(7, 1).div(value)
  expect parse("{most}/{most}") == over(1, 1)
  expect parse(".{most}") == value.div(power_of_ten(limit))
  expect parse("1e{limit}") == power_of_ten(limit)
  expect parse("1e-{limit}") == power_of_ten(limit).reciprocal()

  for text in ["9{most}", "9{most}/7", "7/9{most}", "9.{most}", "1e{limit + 1}", "1e-{limit + 1}"] {
    expect parse(text) is none
  }
}

test "each part of a number may have 5,000 digits, and no more" {
  expect_digit_limit(5000, text => Fraction.parse(text))
}

test "the caller's limit applies to each part, whether it's lower or higher" {
  limit = each(3, 6000)
  expect_digit_limit(limit, text => Fraction.parse(text, limit))
}

test "long numbers are in lowest terms too" (a: i16, b: Bottom, c: i16, d: Bottom, digits: u8) {
  long = nines(20 + Int(digits))
  (x, y) = (over(a, b), over(c, d))
  short = long.reciprocal() else panic("it isn't zero")
  expect Fraction.from_ratio(x.numerator.mul(long.numerator), x.denominator.mul(long.numerator))
    == x
  expect x.mul(long).mul(y.mul(short)) == x.mul(y)
  expect x.add(short).add(y.sub(short)) == x.add(y)
}

test "fractions that no float tells apart are still compared exactly" {
  nearly_one = nines(400).div(power_of_ten(400)) else panic("it isn't zero")
  expect nearly_one.to_float() == 1.0
  expect nearly_one.compare(over(1, 1)) == -1 and over(1, 1).compare(nearly_one) == 1
}

test "a fraction converts to a whole number or a float" {
  expect over(-5, 2).round(:floor).to_int() == -3 and over(-5, 2).round(:ceiling).to_int() == -2
  expect over(-5, 2).to_float() == -2.5 and number("1e400").to_float() is none
}

test "each way of rounding agrees with Int's" {
  rounding = each(Round.all)
  for top in -12..=12 {
    for bottom in 1..=4 {
      expect over(top, bottom).round(rounding).to_int() == top.mul_div(1, bottom, rounding)
    }
  }
}
