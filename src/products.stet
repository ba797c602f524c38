// Divides a product's change without taking its *steady* factors, the ones that didn't move,
// through all the orders. They're the same in every order, so they only scale the rest.

part proofs/products

import ./fraction { Fraction }
import ./rational { Rational, product_of, whole }
import ./shares
import ./splits { Movement, Split, adds_up, afters, befores, changes }

// A factor is *fixed* if nothing in it moved. It has no use for a multiplier, which would be about
// as long as the whole product, so zero stands in.
pub fn split(factors: [Movement], is_fixed: [Bool]) -> Split {
  proved require is_fixed.size == factors.size
  proved require every at, factor in factors { not (is_fixed[at] and factor.has_moved()) }
  claim result.movement.goes(product_of(befores(factors)), product_of(afters(factors)))
  claim adds_up(result.movement, result.multipliers, factors)
  claim are_needed_multipliers(result.multipliers, factors, is_fixed)

  if factors.all(factor => factor.has_moved()) { return splits.of_product(factors) }

  moved = factors.filter(factor => factor.has_moved())
  (alone, steady) = (splits.of_product(moved), steady_product(factors))
  var found = List<Fraction>(), turn = 0, average: Fraction? = none
  for at, factor in factors {
    invariant found.size == at and turn == moved_of(factors[..at]).size
    invariant are_needed_multipliers(found, factors, is_fixed)
    invariant are_scaled(found, factors[..at], alone.multipliers, steady.value())
    invariant if average is some(known) { known.value() == exact_average(factors) }

    if factor.has_moved() {
      proof multiplier_of_moved(factors, at)
      found.push(steady.mul(alone.multipliers[turn]))
      turn += 1
    } else if is_fixed[at] {
      found.push(Fraction.from_int(0))
    } else if factor.before.reciprocal() is some(inverse) {
      // Dividing this one out is much faster than multiplying all the others.
      proof multiplier_of_steady(factors, at, inverse.value())
      known = average else average_of(factors)
      found.push(inverse.mul(known))
      average = known
    } else {
      found.push(multiplier_of_zero(factors, at))
    }
  }

  proof values_are_scaled(factors)
  proof shares_are_scaled(found, factors, alone.multipliers, steady.value())
  proof rational.scale_both(
    alone.movement.after.value(),
    alone.movement.before.value(),
    steady.value(),
  )
  Split {
    movement: Movement {
      before: steady.mul(alone.movement.before),
      after: steady.mul(alone.movement.after),
    },
    multipliers: found,
  }
}

fn multiplier_of_zero(factors: [Movement], at: Size) -> Fraction {
  proved require at < factors.size
  claim result.value() == shares.multiplier(:product, changes(factors), at)

  proof multiplier_is_average(factors, at)
  (left, right) = (factors[..at], factors[at + 1..])
  if left.any(stays_zero) or right.any(stays_zero) {
    proof zero_makes_zero(left + right)
    return Fraction.from_int(0)
  }

  average_of(left + right)
}

fn stays_zero(factor: Movement) -> Bool { factor.before.is_zero() and factor.after.is_zero() }

// The product of the factors at the moment that one more changes, averaged over all orders.
fn average_of(factors: [Movement]) -> Fraction {
  claim result.value() == exact_average(factors) by { steady_factors_scale(factors, []) }

  steady_product(factors).mul(splits.average_product(factors.filter(factor => factor.has_moved())))
}

fn steady_product(factors: [Movement]) -> Fraction {
  claim result.value() == steady_of(factors)

  var product = Fraction.from_int(1)
  for at, factor in factors {
    invariant product.value() == steady_of(factors[..at])

    if not factor.has_moved() { product = product.mul(factor.before) }
  }

  product
}

spec fn are_needed_multipliers(found: [Fraction], factors: [Movement], is_fixed: [Bool]) -> Bool {
  found.size <= factors.size and found.size <= is_fixed.size and every at, multiplier in found {
    is_fixed[at] or multiplier.value() == shares.multiplier(:product, changes(factors), at)
  }
}
