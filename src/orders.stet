// Adds up a factor's effect on a product over all n! orders of change, in about n² steps.
//
// When a factor changes, the product moves by that change times all the other factors, of which
// some have changed already and the rest haven't. A given set of k others comes ahead of it in
// k! × (n - 1 - k)! of the orders. So only the size of the set matters, and a *tally* with one
// number for each k can take in the other factors one at a time.

part proofs/orders

import big { Integer }

pub data Factor { before: Integer, after: Integer }

// Returns how many orders there are of `size` things.
pub fn count(size: Size) -> Integer {
  claim result.value() == factorial(size)

  var orders = Integer.from_int(1)
  for placed in 0..size { orders = orders.mul_int(placed + 1) }
  orders
}

// For each factor, returns the product of the others as it changes, added up over all the orders.
pub fn total_multipliers(factors: [Factor]) -> List<Integer> {
  claim result.size == factors.size
  claim every at, total in result { total.value() == over_orders(factors.without(at), 0, 0) }

  totals_from(empty_tally(factors.size), factors, proof_only([]))
}

// The same for just one factor, given the others.
pub fn total_product(others: [Factor]) -> Integer {
  claim result.value() == over_orders(others, 0, 0)

  take_in(empty_tally(others.size + 1), others, proof_only([]))[0]
}

fn empty_tally(factors: Size) -> List<Integer> {
  claim result.size == factors and is_tally_of(result, [])

  counts = List.filled_by(factors, size => count(size))
  List.filled_by(factors, k => counts[k].mul(counts[factors - 1 - k]))
}

// All the factors in one half need the other half taken in, so they share that work. `outside`
// is the factors that the tally has taken in already.
fn totals_from(
  tally: [Integer],
  factors: [Factor],
  outside: ProofOnly<List<Factor>>,
) -> List<Integer> {
  proved require tally.size == factors.size, is_tally_of(tally, outside)
  claim terminates
  claim result.size == factors.size
  claim every at, total in result {
    total.value() == over_orders(outside + factors.without(at), 0, 0)
  } by {
    either_half(outside, factors, factors.size / 2, at)
  }

  if factors.size <= 1 { return tally }
  left = factors[..factors.size / 2]
  right = factors[factors.size / 2..]

  // allow(deep-input): each level halves the list.
  totals_from(take_in(tally, right, outside), left, proof_only(outside + right))
    + totals_from(take_in(tally, left, outside), right, proof_only(outside + left))
}

// Each factor either hasn't changed yet, or has and is one more that went first.
fn take_in(tally: [Integer], factors: [Factor], outside: ProofOnly<List<Factor>>) -> List<Integer> {
  proved require factors.size < tally.size, is_tally_of(tally, outside)
  claim result.size == tally.size - factors.size and is_tally_of(result, outside + factors)

  var taken = copy tally
  for at, factor in factors {
    invariant taken.size == tally.size - at and is_tally_of(taken, outside + factors[..at])

    prove (outside + factors[..at + 1])[..outside.size + at] == outside + factors[..at]
    taken = List.filled_by(
      taken.size - 1,
      k => factor.before.mul(taken[k]).add(factor.after.mul(taken[k + 1])),
    )
  }

  taken
}

pub spec fn factorial(size: Int) -> Int {
  claim result > 0

  if size <= 0 { 1 } else { size * factorial(size - 1) }
}

// The product of `others` at the moment that one more factor changes, added up over all orders. Of
// any further factors, a given `ahead` of them have to go before that one, and `behind` after it.
pub spec fn over_orders(others: [Factor], ahead: Int, behind: Int) -> Int {
  last = others.last() else return factorial(ahead) * factorial(behind)
  rest = others[..others.size - 1]
  last.before.value() * over_orders(rest, ahead, behind + 1)
    + last.after.value() * over_orders(rest, ahead + 1, behind)
}

// Entry k is for the orders in which a given k of the factors that aren't taken yet go first.
spec fn is_tally_of(tally: [Integer], taken: [Factor]) -> Bool {
  every k, entry in tally { entry.value() == over_orders(taken, k, tally.size - 1 - k) }
}

// The effects of the first `size` factors on the product, added up over all orders.
pub spec fn effects(factors: [Factor], size: Int, ahead: Int, behind: Int) -> Int {
  if size <= 0 or size > factors.size { return 0 }
  change = factors[size - 1].after.value() - factors[size - 1].before.value()
  effects(factors, size - 1, ahead, behind)
    + change * over_orders(factors.without(size - 1), ahead, behind)
}

pub spec fn product_before(factors: [Factor]) -> Int {
  last = factors.last() else return 1
  product_before(factors[..factors.size - 1]) * last.before.value()
}

pub spec fn product_after(factors: [Factor]) -> Int {
  last = factors.last() else return 1
  product_after(factors[..factors.size - 1]) * last.after.value()
}
