import ./samples { number, over }

type Bottom = i32 where it != 0

test "a fraction is in lowest terms, with its sign on top" (top: i32, bottom: Bottom) {
  common = Int(top).gcd(bottom) * Int(bottom).sign()
  expect over(top, bottom).numerator.to_int() == Int(top) / common
  expect over(top, bottom).denominator.to_int() == Int(bottom) / common
}

test "arithmetic follows the schoolbook rules" (a: i16, b: Bottom, c: i16, d: Bottom) {
  (x, y) = (over(a, b), over(c, d))
  (ad, cb, bd) = (Int(a) * d, Int(c) * b, Int(b) * d)
  expect x.add(y) == over(ad + cb, bd)
  expect x.sub(y) == over(ad - cb, bd)
  expect x.mul(y) == over(Int(a) * c, bd)
  expect x.div(y) == if c == 0 { none } else { some(over(ad, cb)) }
  expect x.compare(y) == (ad - cb).sign() * bd.sign()
}

test "a fraction reads back from its text" (top: Int, bottom: Bottom) {
  expect Fraction.parse("{over(top, bottom)}") == over(top, bottom)
}

test "decimals are read exactly" {
  expect number("0.1").add(number("0.2")) == over(3, 10)
  expect "{number("-0.025")} {number("1.5e6")} {number("+25E-2")} {number("-0")}"
    == "-1/40 1500000 1/4 0"
}

test "other text is refused" {
  expect Fraction.parse(each("", "-", " 1", "1,000", "5%", "1/0", "1/", "1.5/2", "1/2/3", "nan"))
    is none
}

test "a huge exponent is refused unless the caller allows it" {
  expect Fraction.parse(each("1e5001", "1e-5001", "1e99999999999999999999999")) is none
  expect Fraction.parse("1e5001", 6000) == number("1e5000").mul(number("10"))
}

test "a fraction converts to a whole number or a float" {
  expect over(-5, 2).round(:floor).to_int() == -3 and over(-5, 2).round(:ceiling).to_int() == -2
  expect over(-5, 2).to_float() == -2.5 and number("1e400").to_float() is none
}
