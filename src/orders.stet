// Adds up a factor's effect on a product over all n! orders of change, in about n² steps.
//
// When a factor changes, the product moves by that change times all the other factors, of which
// some have changed already and the rest haven't. A given set of k others comes ahead of it in
// k! × (n - 1 - k)! of the orders. So only the size of the set matters, and a *tally* with one
// number for each k can take in the other factors one at a time.

import big { Integer }

pub data Factor { before: Integer, after: Integer }

// Returns how many orders there are of `size` things.
pub fn count(size: Size) -> Integer {
  var orders = Integer.from_int(1)
  for placed in 0..size { orders = orders.mul_int(placed + 1) }
  orders
}

// For each factor, returns the product of the others as it changes, added up over all the orders.
pub fn total_weights(factors: [Factor]) -> List<Integer> {
  counts = List.filled_by(factors.size, size => count(size))
  totals_from(
    List.filled_by(factors.size, k => counts[k].mul(counts[factors.size - 1 - k])),
    factors,
  )
}

// `tally[k]` covers the factors that aren't in `factors`, for the orders in which a given k of
// `factors` go first. All in one half need the other half taken in, so they share that work.
fn totals_from(tally: [Integer], factors: [Factor]) -> List<Integer> {
  require tally.size == factors.size
  claim terminates

  if factors.size <= 1 { return tally }
  half = factors.size / 2
  left = totals_from(take_in(tally, factors[half..]), factors[..half])
  right = totals_from(take_in(tally, factors[..half]), factors[half..])
  left + right
}

// Each factor either hasn't changed yet, or has and is one more that went first.
fn take_in(tally: [Integer], factors: [Factor]) -> List<Integer> {
  require factors.size < tally.size

  var taken = copy tally
  for factor in factors {
    taken = List.filled_by(
      taken.size - 1,
      k => factor.before.mul(taken[k]).add(factor.after.mul(taken[k + 1])),
    )
  }

  taken
}
