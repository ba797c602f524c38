part of worths

spec fn moved_of(factors: [Movement]) -> [Movement] { factors.filter(factor => factor.has_moved()) }

spec fn steady_of(factors: [Movement]) -> Rational {
  last = factors.last() else return whole(1)
  earlier = steady_of(factors[..factors.size - 1])
  if last.has_moved() { earlier } else { earlier.times(last.before.value()) }
}

spec fn exact_average(factors: [Movement]) -> Rational { shares.average_product(changes(factors)) }

// Whether each factor that moved has the multiplier that it has without the steady ones, times
// `scale`.
spec fn are_scaled(
  found: [Fraction],
  factors: [Movement],
  alone: [Fraction],
  scale: Rational,
) -> Bool {
  factors.size <= found.size and every at, factor in factors {
    if factor.has_moved() {
      alone.get(moved_of(factors[..at]).size) is some(own)
        and found[at].value() == scale.times(own.value())
    }
  }
}

// Whether these are the worths of a product's first few factors.
spec fn are_worths(found: [Fraction], nodes: [Node], worth: Rational) -> Bool {
  factors = changes(nodes.map(node => node.movement))
  found.size <= nodes.size and every at, own in found {
    own.value()
      == if nodes[at].is_fixed {
        whole(0)
      } else {
        worth.times(shares.multiplier(:product, factors, at))
      }
  }
}

proof fn steady_factor_scales(factors: [Movement], at: Int) {
  require 0 <= at < factors.size, factors[at].before.value() == factors[at].after.value()
  claim exact_average(factors)
    == factors[at].before.value().times(exact_average(factors.without(at)))

  prove changes(factors).without(at) == changes(factors.without(at))

  shares.steady_factor_scales(changes(factors), at)
}

proof fn steady_factors_scale(factors: [Movement], more: [Movement]) {
  decreases factors.size
  claim exact_average(factors + more)
    == steady_of(factors).times(exact_average(moved_of(factors) + more))

  rational.zero_and_one(exact_average(more))
  if factors.last() is some(last) {
    rest = factors[..factors.size - 1]
    if last.has_moved() {
      steady_factors_scale(rest, [last] + more)
    } else {
      steady_factor_scales(factors + more, rest.size)
      steady_factors_scale(rest, more)
      rational.commutative(last.before.value(), steady_of(rest))
      rational.times_is_associative(
        last.before.value(),
        steady_of(rest),
        exact_average(moved_of(rest) + more),
      )
    }
  }
}

proof fn multiplier_is_average(factors: [Movement], at: Int) {
  require 0 <= at < factors.size
  claim shares.multiplier(:product, changes(factors), at) == exact_average(factors.without(at))
}

proof fn worth_of_moved(factors: [Movement], at: Int, worth: Rational) {
  require 0 <= at < factors.size, factors[at].has_moved()

  spec moved = moved_of(factors)
  spec turn = moved_of(factors[..at]).size
  claim turn < moved.size
  claim worth.times(shares.multiplier(:product, changes(factors), at))
    == worth.times(steady_of(factors)).times(shares.multiplier(:product, changes(moved), turn))

  without_moved(factors, at)
  multiplier_is_average(factors, at)
  steady_factors_scale(factors.without(at), [])
  rational.times_is_associative(
    worth,
    steady_of(factors),
    shares.multiplier(:product, changes(moved), turn),
  )
}

proof fn without_moved(factors: [Movement], at: Int) {
  require 0 <= at < factors.size, factors[at].has_moved()
  decreases factors.size

  spec turn = moved_of(factors[..at]).size
  claim turn < moved_of(factors).size
  claim moved_of(factors.without(at)) == moved_of(factors).without(turn)
  claim steady_of(factors.without(at)) == steady_of(factors)

  rest = factors[..factors.size - 1]
  if at < rest.size { without_moved(rest, at) }
}

proof fn worth_of_steady(factors: [Movement], at: Int, inverse: Rational, worth: Rational) {
  require 0 <= at < factors.size, not factors[at].has_moved()
  require inverse.times(factors[at].before.value()) == whole(1)
  claim worth.times(shares.multiplier(:product, changes(factors), at))
    == inverse.times(worth.times(exact_average(factors)))
  claim worth.times(exact_average(factors))
    == worth.times(steady_of(factors)).times(exact_average(moved_of(factors)))

  others = exact_average(factors.without(at))
  multiplier_is_average(factors, at)
  steady_factor_scales(factors, at)
  rational.times_is_associative(inverse, factors[at].before.value(), others)
  rational.zero_and_one(others)
  rational.swap_factors(worth, inverse, exact_average(factors))
  steady_factors_scale(factors, [])
}

proof fn zero_makes_zero(factors: [Movement]) {
  require factors.any(factor => factor.goes(whole(0), whole(0)))
  claim exact_average(factors) == whole(0)

  if factors.find_where(factor => factor.goes(whole(0), whole(0))) is some(at) {
    steady_factor_scales(factors, at)
    rational.zero_and_one(exact_average(factors.without(at)))
    rational.commutative(whole(0), exact_average(factors.without(at)))
  }
}

proof fn values_are_scaled(factors: [Movement]) {
  decreases factors.size

  spec moved = moved_of(factors)
  claim product_of(befores(factors)) == steady_of(factors).times(product_of(befores(moved)))
  claim product_of(afters(factors)) == steady_of(factors).times(product_of(afters(moved)))

  rational.zero_and_one(whole(1))
  if factors.last() is some(last) {
    rest = factors[..factors.size - 1]
    (start, end) = (product_of(befores(moved_of(rest))), product_of(afters(moved_of(rest))))
    values_are_scaled(rest)
    one_more_factor(rest, last)
    one_more_factor(moved_of(rest), last)
    rational.times_is_associative(steady_of(rest), start, last.before.value())
    rational.times_is_associative(steady_of(rest), end, last.after.value())
    rational.swap_last_two(steady_of(rest), start, last.before.value())
    rational.swap_last_two(steady_of(rest), end, last.after.value())
  }
}

proof fn one_more_factor(factors: [Movement], last: Movement) {
  claim product_of(befores(factors + [last]))
    == product_of(befores(factors)).times(last.before.value())
  claim product_of(afters(factors + [last]))
    == product_of(afters(factors)).times(last.after.value())
}

proof fn shares_are_scaled(
  found: [Fraction],
  factors: [Movement],
  alone: [Fraction],
  scale: Rational,
) {
  require are_scaled(found, factors, alone, scale), moved_of(factors).size <= alone.size
  decreases factors.size
  claim splits.total_share(found, factors)
    == scale.times(splits.total_share(alone, moved_of(factors)))

  rational.zero_and_one(scale)
  if factors.last() is some(last) {
    rest = factors[..factors.size - 1]
    shares_are_scaled(found, rest, alone, scale)
    if last.has_moved() {
      own = alone[moved_of(rest).size].value()
      rational.times_is_associative(scale, own, last.exact_change())
      rational.distributive(
        scale,
        splits.total_share(alone, moved_of(rest)),
        own.times(last.exact_change()),
      )
    } else {
      rational.zero_and_one(last.before.value())
      rational.zero_and_one(found[rest.size].value())
      rational.zero_and_one(splits.total_share(found, rest))
    }
  }
}

proof fn listed_shares_are_scaled(
  found: [Fraction],
  operands: [Movement],
  multipliers: [Fraction],
  worth: Rational,
) {
  require operands.size <= found.size, operands.size <= multipliers.size
  require every at, operand in operands {
    not operand.has_moved() or found[at].value() == worth.times(multipliers[at].value())
  }

  decreases operands.size
  claim total_share(found, operands) == worth.times(total_share(multipliers, operands))

  rational.zero_and_one(worth)
  if operands.last() is some(last) {
    rest = operands[..operands.size - 1]
    own = multipliers[rest.size].value()
    listed_shares_are_scaled(found, rest, multipliers, worth)
    rational.times_is_associative(worth, own, last.exact_change())
    rational.distributive(worth, total_share(multipliers, rest), own.times(last.exact_change()))
    rational.zero_and_one(last.before.value())
    rational.zero_and_one(found[rest.size].value())
    rational.zero_and_one(worth.times(own))
  }
}
