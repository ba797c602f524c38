// Puts fractions in order, quickly even if they're long.

import big { Integer }
import ./fraction { Fraction }

// Returns the numbers' positions, from the largest to the smallest. A tie goes to the earlier one.
//
// Comparing two fractions multiplies them out, which is slow if they're long. So this only does
// that if they agree to `bits` binary places. The result is the same for any `bits`.
pub fn largest_first(numbers: [Fraction], bits: Size) -> List<Int> {
  claim every at in 0..numbers.size { result.has(at) }

  estimates = numbers.map(number => estimate(number, bits))
  var positions = List.filled_by(numbers.size, at => at)
  positions.sort_with((a, b) => estimates[a].exceeds(estimates[b]))
  positions
}

type Estimate { exact: read Fraction, bits: Size, first_bits: Integer }
  claim @first_bits.value() * @exact.bottom() <= @exact.top() * big.power(2, @bits)
  claim @exact.top() * big.power(2, @bits) < (@first_bits.value() + 1) * @exact.bottom()

fn estimate(exact: Fraction, bits: Size) -> Estimate {
  first_bits = exact.numerator.shl(bits).div_rounded(exact.denominator, :floor)
    else panic("a denominator is positive")
  Estimate { exact, bits, first_bits }
}

fn Estimate.exceeds(self, other: Estimate) -> Bool {
  claim if @bits == other.bits { result == @exact.is_above(other.exact) }

  order = @first_bits.compare(other.first_bits)
  if order != 0 { return order > 0 }
  @exact != other.exact and @exact.compare(other.exact) > 0
}
