// Short ways for tests to write their data.

import big { Integer }
import ./fraction { Fraction }

pub fn number(text: Str) -> Fraction { Fraction.parse(text) else panic("not a number") }

pub fn over(top: Int, bottom: Int) -> Fraction {
  Fraction.from_ratio(Integer.from_int(top), Integer.from_int(bottom)) else panic("over zero")
}
