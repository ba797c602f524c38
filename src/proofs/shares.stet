part of shares

// A factor's multiplier doesn't depend on how the others are listed.
pub proof fn listing_is_ignored(a: [Change], b: [Change], ahead: Int, behind: Int) {
  require is_permutation(a, b)
  decreases a.size
  claim total_product(a, ahead, behind) == total_product(b, ahead, behind)

  if a.last() is some(last) and b.find(last) is some(at) {
    rest = a[..a.size - 1]
    take_any_last(b, at, ahead, behind)
    listing_is_ignored(rest, b.without(at), ahead, behind + 1)
    listing_is_ignored(rest, b.without(at), ahead + 1, behind)
  }
}

// A factor that didn't move is the same in every order.
pub proof fn steady_factor_scales(others: [Change], at: Int) {
  require 0 <= at < others.size, others[at].before == others[at].after
  claim average_product(others) == others[at].before.times(average_product(others.without(at)))

  (rest, places) = (others.without(at), others.size + 1)
  (total, each) = (total_product(rest, 0, 0), quotient(1, factorial(places)))
  take_any_last(others, at, 0, 0)
  late_or_early(rest, 0, 0)
  rational.distributive(others[at].before, total_product(rest, 0, 1), total_product(rest, 1, 0))
  prove whole(places).times(each) == quotient(1, factorial(others.size)) by {
    rational.multiply_quotients(places, 1, 1, factorial(places))
    rational.equal_quotients(places, factorial(places), 1, factorial(others.size))
  }

  rational.times_is_associative(others[at].before, whole(places).times(total), each)
  rational.times_is_associative(total, whole(places), each)
}

// One more factor can take any place in each order of the rest.
proof fn late_or_early(others: [Change], ahead: Int, behind: Int) {
  require ahead >= 0, behind >= 0
  decreases others.size

  spec places = others.size + ahead + behind + 2
  claim total_product(others, ahead, behind + 1).plus(total_product(others, ahead + 1, behind))
    == whole(places).times(total_product(others, ahead, behind))

  if others.last() is some(last) {
    rest = others[..others.size - 1]
    middle = total_product(rest, ahead + 1, behind + 1)
    late_or_early(rest, ahead, behind + 1)
    late_or_early(rest, ahead + 1, behind)
    mix_adds(
      last,
      total_product(rest, ahead, behind + 2),
      middle,
      middle,
      total_product(rest, ahead + 2, behind),
    )
    mix_scales(
      last,
      whole(places),
      total_product(rest, ahead, behind + 1),
      total_product(rest, ahead + 1, behind),
    )
  } else {
    (first, last) = (factorial(ahead), factorial(behind))
    rational.same_bottom(first * factorial(behind + 1), factorial(ahead + 1) * last, 1)
    rational.multiply_quotients(places, 1, first * last, 1)
  }
}

proof fn take_any_last(others: [Change], at: Int, ahead: Int, behind: Int) {
  require 0 <= at < others.size
  decreases others.size
  claim total_product(others, ahead, behind) == others[at].mix(
    total_product(others.without(at), ahead, behind + 1),
    total_product(others.without(at), ahead + 1, behind),
  )

  rest = others[..others.size - 1]
  if at < rest.size {
    neither = rest.without(at)
    take_any_last(rest, at, ahead, behind + 1)
    take_any_last(rest, at, ahead + 1, behind)
    mix_either_first(
      others[at],
      others[rest.size],
      total_product(neither, ahead, behind + 2),
      total_product(neither, ahead + 1, behind + 1),
      total_product(neither, ahead + 2, behind),
    )
  }
}

proof fn mix_either_first(x: Change, y: Change, late: Rational, middle: Rational, early: Rational) {
  claim x.mix(y.mix(late, middle), y.mix(middle, early))
    == y.mix(x.mix(late, middle), x.mix(middle, early))

  mix_scales(y, x.before, late, middle)
  mix_scales(y, x.after, middle, early)
  mix_adds(
    y,
    x.before.times(late),
    x.before.times(middle),
    x.after.times(middle),
    x.after.times(early),
  )
}

proof fn mix_scales(x: Change, scale: Rational, late: Rational, early: Rational) {
  claim scale.times(x.mix(late, early)) == x.mix(scale.times(late), scale.times(early))

  rational.distributive(scale, x.before.times(late), x.after.times(early))
  rational.swap_factors(scale, x.before, late)
}

proof fn mix_adds(x: Change, a: Rational, b: Rational, c: Rational, d: Rational) {
  claim x.mix(a, b).plus(x.mix(c, d)) == x.mix(a.plus(c), b.plus(d))

  rational.distributive(x.before, a, c)
  rational.distributive(x.after, b, d)
  rational.swap_terms(x.before.times(a), x.after.times(b), x.before.times(c), x.after.times(d))
}
