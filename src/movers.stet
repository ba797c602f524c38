// Chooses the rows of one list that a short table keeps.

import ./fraction { Fraction }
import ./ranking { largest_first }

// Positions in the list, each in rising order.
pub data Choice { kept: List<Int>, left_out: List<Int> }

// Keeps the `keep` largest amounts, ignoring sign, or all of them if only one would be left out. A
// tie goes to the earlier one.
pub fn choose(amounts: [Fraction], keep: Size) -> Choice {
  if amounts.size <= keep + 1 {
    return Choice { kept: List.filled_by(amounts.size, at => at), left_out: [] }
  }

  sizes = amounts.map(without_sign)
  order = largest_first(sizes, 64 + most_leading_zeros(sizes))
  Choice { kept: order[..keep].sorted(), left_out: order[keep..].sorted() }
}

fn without_sign(amount: Fraction) -> Fraction {
  if amount.is_negative() { amount.neg() } else { amount }
}

// About how many zeros follow the binary point in the smallest size that isn't zero. Ranking has to
// look past them, or tiny amounts would all be compared the slow way.
fn most_leading_zeros(sizes: [Fraction]) -> Size {
  var most = 0
  for size in sizes {
    most =
      max(most, size.denominator.magnitude.bit_length() - size.numerator.magnitude.bit_length())
  }

  most
}
