part of orders

// A factor's multiplier doesn't depend on how the others are listed.
pub proof fn listing_is_ignored(a: [Factor], b: [Factor], ahead: Int, behind: Int) {
  require is_permutation(a, b)
  decreases a.size
  claim over_orders(a, ahead, behind) == over_orders(b, ahead, behind)

  if a.last() is some(last) {
    if b.find(last) is some(at) {
      rest = a[..a.size - 1]
      take_any_last(b, at, ahead, behind)
      listing_is_ignored(rest, b.without(at), ahead, behind + 1)
      listing_is_ignored(rest, b.without(at), ahead + 1, behind)
    }
  }
}

proof fn take_any_last(others: [Factor], at: Int, ahead: Int, behind: Int) {
  require 0 <= at < others.size
  decreases others.size
  claim over_orders(others, ahead, behind)
    == others[at].before.value() * over_orders(others.without(at), ahead, behind + 1)
      + others[at].after.value() * over_orders(others.without(at), ahead + 1, behind)

  rest = others[..others.size - 1]
  if at < rest.size {
    prove others.without(at)[..rest.size - 1] == rest.without(at)
    take_any_last(rest, at, ahead, behind + 1)
    take_any_last(rest, at, ahead + 1, behind)
    unfold over_orders(others.without(at), ahead, behind + 1)
  }
}

// Taking in the other half first, and then the rest of its own, gives a factor all of its others.
proof fn either_half(outside: [Factor], factors: [Factor], half: Int, at: Int) {
  require 0 <= half <= factors.size, 0 <= at < factors.size

  spec others = if at < half {
    outside + factors[half..] + factors[..half].without(at)
  } else {
    outside + factors[..half] + factors[half..].without(at - half)
  }

  claim over_orders(others, 0, 0) == over_orders(outside + factors.without(at), 0, 0)

  listing_is_ignored(others, outside + factors.without(at), 0, 0)
}

// In each of the n! orders, the factors' effects add up to the product's change.
pub proof fn effects_add_up(factors: [Factor]) {
  claim effects(factors, factors.size, 0, 0)
    == factorial(factors.size) * (product_after(factors) - product_before(factors))

  effects_telescope(factors, 0, 0)
}

// The same for any `ahead` and `behind`, which the induction needs. It's a summation by parts.
proof fn effects_telescope(factors: [Factor], ahead: Int, behind: Int) {
  require ahead >= 0, behind >= 0
  decreases factors.size

  spec end = if behind == 0 { product_after(factors) } else { 0 }
  spec start = if ahead == 0 { product_before(factors) } else { 0 }
  claim effects(factors, factors.size, ahead, behind)
    == factorial(factors.size + ahead + behind) * (end - start)
      - ahead * over_orders(factors, ahead - 1, behind)
      + behind * over_orders(factors, ahead, behind - 1)

  if factors.size > 0 {
    rest = factors[..factors.size - 1]
    prove factors.without(rest.size) == rest
    last_scales_effects(factors, rest.size, ahead, behind)
    effects_telescope(rest, ahead, behind + 1)
    effects_telescope(rest, ahead + 1, behind)
  }
}

proof fn last_scales_effects(factors: [Factor], size: Int, ahead: Int, behind: Int) {
  require 0 <= size < factors.size
  decreases size

  spec rest = factors[..factors.size - 1]
  spec last = factors[factors.size - 1]
  claim effects(factors, size, ahead, behind)
    == last.before.value() * effects(rest, size, ahead, behind + 1)
      + last.after.value() * effects(rest, size, ahead + 1, behind)

  if size > 0 {
    last_scales_effects(factors, size - 1, ahead, behind)
    prove factors.without(size - 1)[..rest.size - 1] == rest.without(size - 1)
  }
}
