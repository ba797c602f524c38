// How the change in one operation's result is divided among its operands.
//
// An operand's share is its effect on the result, averaged over every order in which the operands
// could have changed (its Shapley value). That's always the operand's own change times some number,
// its *multiplier*. Working with multipliers means never dividing by a change, which may be zero.
//
// A node's *worth* is the product of the multipliers from the root down to it. A *weight* is only
// ever a segment's, and *units* count a rounded figure's last decimal place.

part proofs/splits

import big { Integer }
import ./fraction { Fraction }
import ./orders { Factor }
import ./rational { Rational, product_of, quotient, sum_of, whole }
import ./shares { Change, Operation }

// The two values of an input, or of any other part of a formula.
pub data Movement { before: Fraction, after: Fraction }

pub fn Movement.change(self) -> Fraction {
  claim result.value() == @exact_change()

  @after.sub(@before)
}

pub fn Movement.has_moved(self) -> Bool { @before != @after }

// How an operation's result moved, and the multiplier of each of its operands.
pub data Split { movement: Movement, multipliers: List<Fraction> }

pub fn of_sum(terms: [Movement]) -> Split {
  claim result.movement.goes(sum_of(befores(terms)), sum_of(afters(terms)))
  claim adds_up(result.movement, result.multipliers, terms) by {
    sum_adds_up(result.multipliers, terms)
  }

  claim are_multipliers_of(result.multipliers, :sum, changes(terms))

  var before = Fraction.from_int(0), after = Fraction.from_int(0)
  for at, term in terms {
    invariant before.value() == sum_of(befores(terms)[..at])
    invariant after.value() == sum_of(afters(terms)[..at])

    before = before.add(term.before)
    after = after.add(term.after)
  }

  Split {
    movement: Movement { before, after },
    multipliers: List.filled(terms.size, Fraction.from_int(1)),
  }
}

pub fn of_difference(left: Movement, right: Movement) -> Split {
  claim result.movement.goes(
    left.before.value().minus(right.before.value()),
    left.after.value().minus(right.after.value()),
  )
  claim are_multipliers_of(result.multipliers, :difference, changes([left, right]))
  claim adds_up(result.movement, result.multipliers, [left, right]) by {
    rational.change_in_difference(
      left.before.value(),
      left.after.value(),
      right.before.value(),
      right.after.value(),
    )
    rational.zero_and_one(left.exact_change())
  }

  Split {
    movement: Movement {
      before: left.before.sub(right.before),
      after: left.after.sub(right.after),
    },
    multipliers: [Fraction.from_int(1), Fraction.from_int(-1)],
  }
}

// Takes every factor through all the orders. worths.stet sets aside those that didn't move first.
pub fn of_product(factors: [Movement]) -> Split {
  claim result.movement.goes(product_of(befores(factors)), product_of(afters(factors)))
  claim adds_up(result.movement, result.multipliers, factors)
  claim are_multipliers_of(result.multipliers, :product, changes(factors))

  var before = Fraction.from_int(1), after = Fraction.from_int(1)
  for at, factor in factors {
    invariant before.value() == product_of(befores(factors)[..at])
    invariant after.value() == product_of(afters(factors)[..at])

    before = before.mul(factor.before)
    after = after.mul(factor.after)
  }

  Split { movement: Movement { before, after }, multipliers: factor_multipliers(factors) }
}

// The orders are added up in whole numbers, since reducing a fraction at each step is far slower.
// Each factor is multiplied by its scale to make it whole, and the scales are divided out at the
// end.
fn factor_multipliers(factors: [Movement]) -> List<Fraction> {
  claim result.size == factors.size
  claim are_multipliers_of(result, :product, changes(factors))
  claim total_share(result, factors)
    == product_of(afters(factors)).minus(product_of(befores(factors)))

  if factors.size == 1 {
    proof lone_factor(factors)
    return [Fraction.from_int(1)]
  }

  (wholes, scales) = as_wholes(factors)
  divisor = orders.count(factors.size).mul(scales)
  var multipliers = List<Fraction>()
  for at, total in orders.total_multipliers(wholes) {
    invariant multipliers.size == at

    // Each multiplier is the product of the other factors, averaged over all orders.
    invariant every i, multiplier in multipliers {
      multiplier.value() == average_multiplier(wholes, factors, i)
    }

    multipliers.push(
      Fraction.from_ratio(total.mul(scale_of(factors[at])), divisor)
        else panic("scales are positive")
    )
  }

  proof product_adds_up(multipliers, wholes, factors)
  proof scales_cancel(multipliers, wholes, factors)
  multipliers
}

// The product of `others` at the moment that one more factor changes, averaged over all orders.
pub fn average_product(others: [Movement]) -> Fraction {
  claim result.value() == shares.average_product(changes(others))

  (wholes, scales) = as_wholes(others)
  (total, count) = (orders.total_product(wholes), orders.count(others.size + 1))
  proof total_is_scaled(wholes, others, 0, 0)
  proof rational.multiply_quotients(total.value(), scales.value(), 1, count.value())
  Fraction.from_ratio(total, scales.mul(count)) else panic("scales are positive")
}

// Also returns the product of the factors' scales.
fn as_wholes(factors: [Movement]) -> (List<Factor>, Integer) {
  claim are_wholes_of(result.0, factors) and result.1.value() == all_scales(factors)

  var wholes = List<Factor>(), scales = Integer.from_int(1)
  for at, factor in factors {
    invariant are_wholes_of(wholes, factors[..at]) and scales.value() == all_scales(factors[..at])

    wholes.push(as_whole(factor))
    scales = scales.mul(scale_of(factor))
  }

  (wholes, scales)
}

fn scale_of(factor: Movement) -> Integer { factor.before.denominator.mul(factor.after.denominator) }

fn as_whole(factor: Movement) -> Factor {
  claim is_whole_of(result, factor) by {
    widen(factor.before, factor.after.denominator)
    widen(factor.after, factor.before.denominator)
  }

  Factor {
    before: factor.before.numerator.mul(factor.after.denominator),
    after: factor.after.numerator.mul(factor.before.denominator),
  }
}

// Returns none if the denominator is zero, before or after. It has no other value in any order.
pub fn of_ratio(numerator: Movement, denominator: Movement) -> Split? {
  claim (result is none)
    == (denominator.before.value() == whole(0) or denominator.after.value() == whole(0))
  claim if result is some(split) {
    split.movement.goes(
      numerator.before.value().times(denominator.before.value().inverse()),
      numerator.after.value().times(denominator.after.value().inverse()),
    ) and adds_up(split.movement, split.multipliers, [numerator, denominator])
  }

  claim if result is some(split) {
    are_multipliers_of(split.multipliers, :ratio, changes([numerator, denominator]))
  }

  inverse = Movement {
    before: try denominator.before.reciprocal(),
    after: try denominator.after.reciprocal(),
  }

  product = of_product([numerator, inverse])

  // 1/b - 1/a is (b - a) × -1/ab, which turns the inverse's multiplier into the denominator's.
  slope = inverse.before.mul(inverse.after).neg()
  multipliers: List<Fraction> = [product.multipliers[0], product.multipliers[1].mul(slope)]
  proof {
    product_is_ratio(befores([numerator, inverse]), denominator.before.value())
    product_is_ratio(afters([numerator, inverse]), denominator.after.value())
    rational.change_in_inverse(
      denominator.before.value(),
      denominator.after.value(),
      inverse.before.value(),
      inverse.after.value(),
    )
    rational.times_is_associative(
      product.multipliers[1].value(),
      slope.value(),
      denominator.exact_change(),
    )
    unfold total_share(product.multipliers, [numerator, inverse]) 3
    unfold total_share(multipliers, [numerator, denominator]) 3
    rational.only_inverse(inverse.before.value(), denominator.before.value())
    rational.only_inverse(inverse.after.value(), denominator.after.value())
    ratio_multipliers(multipliers, product.multipliers, numerator, denominator, inverse)
  }

  Split { movement: product.movement, multipliers }
}

// Whether the operands' shares add up to exactly the change in their operation's result.
pub spec fn adds_up(outcome: Movement, multipliers: [Fraction], operands: [Movement]) -> Bool {
  multipliers.size == operands.size and total_share(multipliers, operands) == outcome.exact_change()
}

pub spec fn are_multipliers_of(
  multipliers: [Fraction],
  operation: Operation,
  operands: [Change],
) -> Bool {
  multipliers.size == operands.size and every at, multiplier in multipliers {
    multiplier.value() == shares.multiplier(operation, operands, at)
  }
}

pub spec fn total_share(multipliers: [Fraction], operands: [Movement]) -> Rational {
  require operands.size <= multipliers.size

  last = operands.last() else return whole(0)
  at = operands.size - 1
  total_share(multipliers, operands[..at]).plus(multipliers[at].value().times(last.exact_change()))
}

pub spec fn Movement.exact_change(self) -> Rational { @after.value().minus(@before.value()) }

pub spec fn Movement.goes(self, start: Rational, end: Rational) -> Bool {
  @before.value() == start and @after.value() == end
}

pub spec fn befores(operands: [Movement]) -> [Rational] {
  operands.map(operand => operand.before.value())
}

pub spec fn afters(operands: [Movement]) -> [Rational] {
  operands.map(operand => operand.after.value())
}

pub spec fn changes(operands: [Movement]) -> [Change] { operands.map(operand => operand.exact()) }

pub spec fn Movement.exact(self) -> Change {
  Change { before: @before.value(), after: @after.value() }
}
