// Rounds the total of the rows that a short table leaves out.

part proofs/other_total

import big { Integer }
import ./fraction { Fraction, estimate_bits, leading_zeros }
import ./rational { Rational, quotient, sum_of }

// Rounds the sum of `left_out` down or up, whichever is closer to `wanted`. `both` is the sum of
// `kept` and `left_out` together.
//
// Adding up thousands of long fractions can take minutes. So this adds up a low and a high estimate
// of each, which nearly always lead to the same answer.
pub fn round_left_out(
  left_out: [Fraction],
  kept: [Fraction],
  both: Fraction,
  wanted: Integer,
) -> Integer {
  proved require both.value() == sum_of_parts(kept).plus(sum_of_parts(left_out))
  claim result.value() == toward(sum_of_parts(left_out), wanted.value())

  zeros = left_out.filter_map(part => if part.is_zero() { none } else { some(leading_zeros(part)) })
  (low, high) = estimate_sum(left_out, estimate_bits + (zeros.min() else 0))
  figure = round_toward(low, wanted)
  if figure == round_toward(high, wanted) { return figure }

  proof rational.minus_undoes_plus(sum_of_parts(left_out), sum_of_parts(kept))
  exact = if kept.size < left_out.size { both.sub(add_up(kept)) } else { add_up(left_out) }
  round_toward(exact, wanted)
}

fn round_toward(exact: Fraction, wanted: Integer) -> Integer {
  claim result.value() == toward(exact.value(), wanted.value())

  floor = exact.round(:floor)
  if wanted.compare(floor) <= 0 { floor } else { exact.round(:ceiling) }
}

// Adds up the parts to `bits` binary places, once with each rounded down and once with each rounded
// up.
fn estimate_sum(parts: [Fraction], bits: Size) -> (Fraction, Fraction) {
  claim rounds_no_higher(result.0.value(), sum_of_parts(parts))
  claim rounds_no_higher(sum_of_parts(parts), result.1.value())

  spec one = big.power(2, bits)
  proof quotient_is_between(0, 1, 0, 0, one)
  var low = Integer.from_int(0), high = Integer.from_int(0)
  for at, part in parts {
    invariant is_between(sum_of_parts(parts[..at]), low.value(), high.value(), one)

    shifted = part.numerator.shl(bits).div_rem_floor(part.denominator)
      else panic("a denominator is positive")
    proof {
      (down, up) =
        (shifted.quotient.value(), shifted.quotient.value() + shifted.remainder.value().sign())
      quotient_is_between(part.top(), part.bottom(), down, up, one)
      sum_is_between(
        sum_of_parts(parts[..at]),
        part.value(),
        (low.value(), high.value()),
        (down, up),
        one,
      )
      one_more_part(parts, at)
    }

    low = low.add(shifted.quotient)
    high = high.add(shifted.quotient).add_int(shifted.remainder.sign())
  }

  proof rounds_between(sum_of_parts(parts), low.value(), high.value(), one)
  (unshifted(low, bits), unshifted(high, bits))
}

fn unshifted(number: Integer, bits: Size) -> Fraction {
  claim result.value() == quotient(number.value(), big.power(2, bits))

  Fraction.from_ratio(number, Integer.from_int(1).shl(bits)) else panic("a power of two isn't zero")
}

fn add_up(parts: [Fraction]) -> Fraction {
  claim result.value() == sum_of_parts(parts)

  var total = Fraction.from_int(0)
  for at, part in parts {
    invariant total.value() == sum_of_parts(parts[..at])

    proof one_more_part(parts, at)
    total = total.add(part)
  }

  total
}

pub spec fn sum_of_parts(parts: [Fraction]) -> Rational { sum_of(parts.map(part => part.value())) }

pub spec fn toward(exact: Rational, wanted: Int) -> Int {
  min(max(wanted, exact.floor()), exact.ceiling())
}

spec fn rounds_no_higher(x: Rational, y: Rational) -> Bool {
  x.floor() <= y.floor() and x.ceiling() <= y.ceiling()
}
