// Rounds a list of fractions so that they add up to a given whole number.

import big { Integer }
import ./fraction { Fraction }

// Rounds every part down, and then rounds up instead those that lost most, until they reach
// `total`. This is the largest remainder method. A tie goes to the earlier part.
//
// `total` has to be the parts' exact sum, rounded down or up. Then enough of them have a remainder,
// so a part that's already whole, such as a zero, never moves.
pub fn apportion(total: Integer, parts: [Fraction]) -> List<Integer> {
  var wholes = parts.map(part => part.round(:floor)), missing = copy total
  for whole in wholes { missing = missing.sub(whole) }

  for at in by_largest_remainder(parts) {
    if missing.is_zero() { break }
    raised = parts[at].round(:ceiling)
    missing = missing.sub(raised.sub(wholes[at]))
    wholes[at] = raised
  }

  wholes
}

// Returns the parts' positions, in the order in which they should be rounded up.
fn by_largest_remainder(parts: [Fraction]) -> List<Int> {
  remainders = parts.map(part => part.sub(Fraction.from_integer(part.round(:floor))))
  var positions = List.filled_by(parts.size, at => at)
  positions.sort_with((a, b) => remainders[a].compare(remainders[b]) > 0)
  positions
}
