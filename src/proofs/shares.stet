part of shares

// A factor's weight doesn't depend on how the others are listed.
pub proof fn listing_is_ignored(a: [Change], b: [Change], ahead: Int, behind: Int) {
  require is_permutation(a, b)
  decreases a.size
  claim total_product(a, ahead, behind) == total_product(b, ahead, behind)

  if a.last() is some(last) and b.find(last) is some(at) {
    rest = a[..a.size - 1]
    take_any_last(b, at, ahead, behind)
    listing_is_ignored(rest, b.without(at), ahead, behind + 1)
    listing_is_ignored(rest, b.without(at), ahead + 1, behind)
  }
}

proof fn take_any_last(others: [Change], at: Int, ahead: Int, behind: Int) {
  require 0 <= at < others.size
  decreases others.size
  claim total_product(others, ahead, behind) == others[at].mix(
    total_product(others.without(at), ahead, behind + 1),
    total_product(others.without(at), ahead + 1, behind),
  )

  rest = others[..others.size - 1]
  if at < rest.size {
    neither = rest.without(at)
    take_any_last(rest, at, ahead, behind + 1)
    take_any_last(rest, at, ahead + 1, behind)
    mix_either_first(
      others[at],
      others[rest.size],
      total_product(neither, ahead, behind + 2),
      total_product(neither, ahead + 1, behind + 1),
      total_product(neither, ahead + 2, behind),
    )
  }
}

proof fn mix_either_first(x: Change, y: Change, late: Rational, middle: Rational, early: Rational) {
  claim x.mix(y.mix(late, middle), y.mix(middle, early))
    == y.mix(x.mix(late, middle), x.mix(middle, early))

  mix_scales(y, x.before, late, middle)
  mix_scales(y, x.after, middle, early)
  mix_adds(
    y,
    x.before.times(late),
    x.before.times(middle),
    x.after.times(middle),
    x.after.times(early),
  )
}

proof fn mix_scales(x: Change, scale: Rational, late: Rational, early: Rational) {
  claim scale.times(x.mix(late, early)) == x.mix(scale.times(late), scale.times(early))

  rational.distributive(scale, x.before.times(late), x.after.times(early))
  rational.swap_factors(scale, x.before, late)
}

proof fn mix_adds(x: Change, a: Rational, b: Rational, c: Rational, d: Rational) {
  claim x.mix(a, b).plus(x.mix(c, d)) == x.mix(a.plus(c), b.plus(d))

  rational.distributive(x.before, a, c)
  rational.distributive(x.after, b, d)
  rational.swap_terms(x.before.times(a), x.after.times(b), x.before.times(c), x.after.times(d))
}
