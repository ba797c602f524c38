// Puts fractions in order, quickly even if they're long.

import big { Integer }
import ./fraction { Fraction, estimate_bits, leading_zeros }

// Leading zeros are counted in steps of this many. So numbers of about one size get the same
// places, and their estimates compare without a shift.
const zeros_step = 64

// Returns the numbers' positions, from the largest to the smallest. A tie goes to the earlier one.
//
// Comparing two fractions multiplies them out, which is slow if they're long. So this only does
// that if they agree to at least `bits` binary places past their leading zeros. The result is the
// same for any `bits`.
pub fn largest_first(numbers: [Fraction], bits: Size = estimate_bits) -> List<Int> {
  claim every at in 0..numbers.size { result.has(at) }
  claim is_permutation(result, range_list(0, numbers.size))
  claim is_in_order(numbers, result)

  estimates =
    numbers.map(number => estimate(number, bits + (leading_zeros(number) + 1).round_up(zeros_step)))
  var positions = List.filled_by(numbers.size, at => at)
  prove every at, known in estimates { known.exact == numbers[at] }
  positions.sort_with((a, b) => estimates[a].exceeds(estimates[b]))

  // The sort's own claim needs a comparison that's proved to return, and big's multiplication could
  // run out of stack. So this checks the order.
  for turn, behind in positions {
    invariant is_in_order(numbers, positions[..turn])

    if turn == 0 { continue }
    ahead = positions[turn - 1]
    first = estimates[ahead]
    second = estimates[behind]
    is_ahead = if ahead < behind { not second.exceeds(first) } else { first.exceeds(second) }
    if not is_ahead { panic("a sorted list is in order") }
    prove every earlier in positions[..turn] { beats(numbers, earlier, behind) } by {
      beats_is_transitive(numbers, earlier, ahead, behind)
    }
  }

  positions
}

// A fraction, and a short stand-in for it: `first_bits` is `exact` times 2 to the power `bits`,
// rounded down. If two of those differ, they give the order of the fractions.
type Estimate { exact: read Fraction, bits: Size, first_bits: Integer }
  claim @first_bits.value() * @exact.bottom() <= @exact.top() * big.power(2, @bits)
  claim @exact.top() * big.power(2, @bits) < (@first_bits.value() + 1) * @exact.bottom()

fn estimate(exact: Fraction, bits: Size) -> Estimate {
  first_bits = exact.numerator.shl(bits).div_rounded(exact.denominator, :floor)
    else panic("a denominator is positive")
  Estimate { exact, bits, first_bits }
}

fn Estimate.cut_to(self, bits: Size) -> Estimate {
  proved require bits <= @bits
  claim result.exact == @exact and result.bits == bits

  proof big.exponents_add(2, bits, @bits - bits)
  Estimate { exact: @exact, bits, first_bits: @first_bits.shr(@bits - bits) }
}

fn Estimate.exceeds(self, other: Estimate) -> Bool {
  claim result == @exact.is_above(other.exact)

  if @bits == other.bits { return @exceeds_peer(other) }
  bits = min(@bits, other.bits)
  @cut_to(bits).exceeds_peer(other.cut_to(bits))
}

fn Estimate.exceeds_peer(self, other: Estimate) -> Bool {
  proved require @bits == other.bits
  claim result == @exact.is_above(other.exact)

  order = @first_bits.compare(other.first_bits)
  if order != 0 { return order > 0 }
  @exact != other.exact and @exact.compare(other.exact) > 0
}

pub spec fn is_in_order(numbers: [Fraction], order: [Int]) -> Bool {
  every turn, behind in order {
    every ahead in order[..turn] { beats(numbers, ahead, behind) }
  }
}

// Whether the number at `a` is larger than the one at `b`, or is equal and earlier.
pub spec fn beats(numbers: [Fraction], a: Int, b: Int) -> Bool {
  numbers.get(a) is some(x)
    and numbers.get(b) is some(y)
    and (x.is_above(y) or (a < b and not y.is_above(x)))
}

proof fn beats_is_transitive(numbers: [Fraction], a: Int, b: Int, c: Int) {
  claim if beats(numbers, a, b) and beats(numbers, b, c) { beats(numbers, a, c) }
}
