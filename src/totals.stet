// Rounds the total of the rows that a short table leaves out.

import big { Integer }
import ./fraction { Fraction }

// Rounds the sum of `left_out` down or up, whichever is closer to `wanted`. `both` is the sum of
// `kept` and `left_out` together.
//
// Adding up thousands of long fractions can take minutes. So this adds up a low and a high estimate
// of each, which nearly always lead to the same answer.
pub fn round_left_out(
  left_out: [Fraction],
  kept: [Fraction],
  both: Fraction,
  wanted: Integer,
) -> Integer {
  (low, high) = estimate_sum(left_out)
  figure = round_toward(low, wanted)
  if figure == round_toward(high, wanted) { return figure }

  exact = if kept.size < left_out.size { both.sub(add_up(kept)) } else { add_up(left_out) }
  round_toward(exact, wanted)
}

fn round_toward(exact: Fraction, wanted: Integer) -> Integer {
  floor = exact.round(:floor)
  if wanted.compare(floor) <= 0 { floor } else { exact.round(:ceiling) }
}

// Adds up the parts to 64 binary places, once with each rounded down and once with each rounded up.
fn estimate_sum(parts: [Fraction]) -> (Fraction, Fraction) {
  var low = Integer.from_int(0), high = Integer.from_int(0)
  for part in parts {
    shifted =
      part.numerator.shl(64).div_rem_floor(part.denominator) else panic("a denominator is positive")
    low = low.add(shifted.quotient)
    high = high.add(shifted.quotient).add_int(shifted.remainder.sign())
  }

  (unshifted(low), unshifted(high))
}

fn unshifted(number: Integer) -> Fraction {
  Fraction.from_ratio(number, Integer.from_int(1).shl(64)) else panic("a power of two isn't zero")
}

fn add_up(parts: [Fraction]) -> Fraction {
  var total = Fraction.from_int(0)
  for part in parts { total = total.add(part) }
  total
}
