// Short ways for tests to write their data.

import big { Integer }
import ./fraction { Fraction }

pub fn number(text: Str) -> Fraction { Fraction.parse(text) else panic("not a number") }

pub fn over(top: Int, bottom: Int) -> Fraction {
  Fraction.from_ratio(Integer.from_int(top), Integer.from_int(bottom)) else panic("over zero")
}

type SmallTop = Int where -12 <= it <= 12
type SmallBottom = Int where 1 <= it <= 8

// A generated fraction. There are few of them, so zeros, ties and unchanged values are common.
pub data Small { top: SmallTop, bottom: SmallBottom }

pub fn Small.fraction(self) -> Fraction { over(@top, @bottom) }
