// Rounds a list of fractions so that they add up to a given whole number.

import big { Integer }
import ./fraction { Fraction }
import ./ranking { largest_first }

// Rounds every part down, and then rounds up instead those that lost most, until they reach
// `total`. This is the largest remainder method. A tie goes to the earlier part.
//
// `total` has to be within reach, as the parts' exact sum is when it's rounded down or up. So a
// part that's already whole, such as a zero, never moves.
pub fn apportion(total: Integer, parts: [Fraction]) -> List<Integer> {
  spec exact = parts.map(part => part.value())
  proved require exact.sum(part => part.floor()) <= total.value()
  proved require total.value() <= exact.sum(part => part.ceiling())
  claim result.sum(whole => whole.value()) == total.value()
  claim are_near(parts, result)

  var wholes = parts.map(part => part.round(:floor)), missing = copy total
  prove wholes.sum(whole => whole.value()) == exact.sum(part => part.floor())
  for at, floor in wholes {
    invariant wholes[..at].sum(whole => whole.value()) + missing.value() == total.value()

    missing = missing.sub(floor)
  }

  if missing.is_zero() { return wholes }
  order = by_largest_remainder(parts)
  for turn, at in order {
    invariant are_near(parts, wholes) and missing.value() >= 0
    invariant wholes.sum(whole => whole.value()) + missing.value() == total.value()
    invariant every i, part in parts {
      if order[..turn].has(i) { wholes[i].value() == part.value().ceiling() }
    }

    if missing.is_zero() { break }
    raised = parts[at].round(:ceiling)
    missing = missing.sub(raised.sub(wholes[at]))
    wholes[at] = raised
  }

  // If any were still missing, every part would be rounded up, and that's never too little.
  prove if missing.value() != 0 {
    wholes.sum(whole => whole.value()) == exact.sum(part => part.ceiling())
  }

  wholes
}

// Returns the parts' positions, in the order in which they should be rounded up.
fn by_largest_remainder(parts: [Fraction]) -> List<Int> {
  claim every at in 0..parts.size { result.has(at) }

  // Tiny negative parts all have remainders just below 1, which are slow to tell apart. Their
  // offsets are tiny instead, and are in the same order.
  offsets = parts.map(offset_from_nearest)
  order = largest_first(offsets)
  order.filter(at => offsets[at].is_negative()) + order.filter(at => not offsets[at].is_negative())
}

// The part's remainder, less 1 if that's a half or more.
fn offset_from_nearest(part: Fraction) -> Fraction {
  part.sub(
    Fraction.from_integer(part.round(if part.is_negative() { :half_down } else { :half_up }))
  )
}

pub spec fn are_near(parts: [Fraction], wholes: [Integer]) -> Bool {
  wholes.size == parts.size and every at, part in parts { part.value().is_near(wholes[at].value()) }
}
