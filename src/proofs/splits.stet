part of splits

proof fn sum_adds_up(multipliers: [Fraction], terms: [Movement]) {
  require terms.size <= multipliers.size,
    every multiplier in multipliers { multiplier.value() == whole(1) }
  decreases terms.size
  claim total_share(multipliers, terms) == sum_of(afters(terms)).minus(sum_of(befores(terms)))

  rational.zero_and_one(whole(0))
  if terms.last() is some(last) {
    rest = terms[..terms.size - 1]
    prove befores(terms)[..rest.size] == befores(rest)
      and afters(terms)[..rest.size] == afters(rest)
    sum_adds_up(multipliers, rest)
    rational.zero_and_one(last.exact_change())
    rational.change_in_sum(
      sum_of(befores(rest)),
      sum_of(afters(rest)),
      last.before.value(),
      last.after.value(),
    )
  }
}

proof fn lone_factor(factors: [Movement]) {
  require factors.size == 1
  claim shares.multiplier(:product, changes(factors), 0) == whole(1)
  claim whole(0).plus(whole(1).times(factors[0].exact_change()))
    == product_of(afters(factors)).minus(product_of(befores(factors)))

  rational.zero_and_one(whole(1))
  rational.zero_and_one(factors[0].before.value())
  rational.zero_and_one(factors[0].after.value())
  rational.zero_and_one(factors[0].exact_change())
}

proof fn product_is_ratio(factors: [Rational], denominator: Rational) {
  require factors.size == 2 and factors[1].times(denominator) == whole(1)
  claim product_of(factors) == factors[0].times(denominator.inverse())

  unfold product_of(factors) 3
  rational.zero_and_one(factors[0])
  rational.only_inverse(factors[1], denominator)
}

spec fn scale(factor: Movement) -> Int {
  claim result > 0

  factor.before.denominator.value() * factor.after.denominator.value()
}

spec fn all_scales(factors: [Movement]) -> Int {
  claim result > 0

  last = factors.last() else return 1
  all_scales(factors[..factors.size - 1]) * scale(last)
}

spec fn is_whole_of(scaled: Factor, factor: Movement) -> Bool {
  factor.goes(
    quotient(scaled.before.value(), scale(factor)),
    quotient(scaled.after.value(), scale(factor)),
  )
}

spec fn are_wholes_of(wholes: [Factor], factors: [Movement]) -> Bool {
  wholes.size == factors.size and every at, factor in factors { is_whole_of(wholes[at], factor) }
}

spec fn common_divisor(factors: [Movement]) -> Int {
  claim result > 0

  orders.factorial(factors.size) * all_scales(factors)
}

spec fn average_multiplier(wholes: [Factor], factors: [Movement], at: Int) -> Rational {
  require 0 <= at < factors.size, wholes.size == factors.size

  quotient(
    orders.over_orders(wholes.without(at), 0, 0) * scale(factors[at]),
    common_divisor(factors),
  )
}

proof fn product_adds_up(multipliers: [Fraction], wholes: [Factor], factors: [Movement]) {
  require are_wholes_of(wholes, factors), multipliers.size == factors.size
  require every at, multiplier in multipliers {
    multiplier.value() == average_multiplier(wholes, factors, at)
  }

  claim total_share(multipliers, factors)
    == product_of(afters(factors)).minus(product_of(befores(factors)))

  (start, end) = (orders.product_before(wholes), orders.product_after(wholes))
  shares_are_scaled_effects(multipliers, wholes, factors, factors.size)
  products_are_scaled(wholes, factors)
  orders.effects_add_up(wholes)
  rational.same_bottom(end, start, all_scales(factors))
  rational.equal_quotients(
    orders.effects(wholes, factors.size, 0, 0),
    common_divisor(factors),
    end - start,
    all_scales(factors),
  )
}

proof fn shares_are_scaled_effects(
  multipliers: [Fraction],
  wholes: [Factor],
  factors: [Movement],
  size: Int,
) {
  require are_wholes_of(wholes, factors),
    multipliers.size == factors.size,
    0 <= size <= factors.size
  require every at, multiplier in multipliers {
    multiplier.value() == average_multiplier(wholes, factors, at)
  }

  decreases size
  claim total_share(multipliers, factors[..size])
    == quotient(orders.effects(wholes, size, 0, 0), common_divisor(factors))

  divisor = common_divisor(factors)
  if size == 0 {
    rational.equal_quotients(0, 1, 0, divisor)
  } else {
    at = size - 1
    (start, end, own) = (wholes[at].before.value(), wholes[at].after.value(), scale(factors[at]))
    total = orders.over_orders(wholes.without(at), 0, 0)
    shares_are_scaled_effects(multipliers, wholes, factors, at)
    rational.same_bottom(end, start, own)
    rational.multiply_quotients(total * own, divisor, end - start, own)
    rational.equal_quotients(
      total * own * (end - start),
      divisor * own,
      (end - start) * total,
      divisor,
    )
    rational.same_bottom(orders.effects(wholes, at, 0, 0), (end - start) * total, divisor)
  }
}

proof fn products_are_scaled(wholes: [Factor], factors: [Movement]) {
  require are_wholes_of(wholes, factors)
  decreases factors.size
  claim product_of(befores(factors)) == quotient(orders.product_before(wholes), all_scales(factors))
  claim product_of(afters(factors)) == quotient(orders.product_after(wholes), all_scales(factors))

  if factors.size > 0 {
    at = factors.size - 1
    (rest, own) = (factors[..at], scale(factors[at]))
    prove befores(factors)[..at] == befores(rest) and afters(factors)[..at] == afters(rest)
    products_are_scaled(wholes[..at], rest)
    rational.multiply_quotients(
      orders.product_before(wholes[..at]),
      all_scales(rest),
      wholes[at].before.value(),
      own,
    )
    rational.multiply_quotients(
      orders.product_after(wholes[..at]),
      all_scales(rest),
      wholes[at].after.value(),
      own,
    )
  }
}

proof fn widen(fraction: Fraction, by_factor: Integer) {
  require by_factor.value() > 0

  spec top = fraction.numerator.value()
  spec bottom = fraction.denominator.value()
  claim fraction.value() == quotient(top * by_factor.value(), bottom * by_factor.value())

  rational.equal_quotients(top, bottom, top * by_factor.value(), bottom * by_factor.value())
}

// Working in whole numbers gives the same multipliers, however each fraction happens to be written.
proof fn scales_cancel(multipliers: [Fraction], wholes: [Factor], factors: [Movement]) {
  require are_wholes_of(wholes, factors), multipliers.size == factors.size
  require every at, multiplier in multipliers {
    multiplier.value() == average_multiplier(wholes, factors, at)
  }

  claim are_multipliers_of(multipliers, :product, changes(factors))

  prove every at, multiplier in multipliers {
    multiplier.value() == shares.average_product(changes(factors).without(at))
  } by {
    scales_cancel_at(wholes, factors, at)
  }
}

proof fn scales_cancel_at(wholes: [Factor], factors: [Movement], at: Int) {
  require are_wholes_of(wholes, factors), 0 <= at < factors.size
  claim average_multiplier(wholes, factors, at)
    == shares.average_product(changes(factors).without(at))

  (total, count) = (orders.over_orders(wholes.without(at), 0, 0), orders.factorial(factors.size))
  others = all_scales(factors.without(at))
  prove changes(factors).without(at) == changes(factors.without(at))
  total_is_scaled(wholes.without(at), factors.without(at), 0, 0)
  scales_without(factors, at)
  rational.multiply_quotients(total, others, 1, count)
  rational.equal_quotients(
    total * scale(factors[at]),
    common_divisor(factors),
    total,
    others * count,
  )
}

proof fn scales_without(factors: [Movement], at: Int) {
  require 0 <= at < factors.size
  decreases factors.size
  claim all_scales(factors) == all_scales(factors.without(at)) * scale(factors[at])

  rest = factors[..factors.size - 1]
  if at < rest.size { scales_without(rest, at) }
}

proof fn total_is_scaled(wholes: [Factor], factors: [Movement], ahead: Int, behind: Int) {
  require are_wholes_of(wholes, factors)
  decreases factors.size
  claim shares.total_product(changes(factors), ahead, behind)
    == quotient(orders.over_orders(wholes, ahead, behind), all_scales(factors))

  if factors.size > 0 {
    at = factors.size - 1
    (own, others) = (scale(factors[at]), all_scales(factors[..at]))
    (start, end) = (wholes[at].before.value(), wholes[at].after.value())
    late = orders.over_orders(wholes[..at], ahead, behind + 1)
    early = orders.over_orders(wholes[..at], ahead + 1, behind)
    prove changes(factors)[..at] == changes(factors[..at])
    total_is_scaled(wholes[..at], factors[..at], ahead, behind + 1)
    total_is_scaled(wholes[..at], factors[..at], ahead + 1, behind)
    rational.multiply_quotients(start, own, late, others)
    rational.multiply_quotients(end, own, early, others)
    rational.same_bottom(start * late, end * early, own * others)
  }
}

proof fn ratio_multipliers(
  multipliers: [Fraction],
  as_product: [Fraction],
  top: Movement,
  bottom: Movement,
  inverse: Movement,
) {
  require inverse.exact() == bottom.exact().inverse()
  require are_multipliers_of(as_product, :product, changes([top, inverse]))
  require multipliers.size == 2, multipliers[0].value() == as_product[0].value()
  require multipliers[1].value() == as_product[1].value().times(bottom.exact().slope_of_inverse())
  claim are_multipliers_of(multipliers, :ratio, changes([top, bottom]))

  prove changes([top, inverse]).without(0)
    == changes([top, bottom]).without(0).map(other => other.inverse())
  prove changes([top, inverse]).without(1) == changes([top, bottom]).without(1)
}
