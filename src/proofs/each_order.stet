// `total_product` really is a sum over every order. Both are split up by which factor goes first.

part of shares

pub proof fn total_covers_every_order(factors: [Change], at: Int) {
  require 0 <= at < factors.size
  claim total_product(factors.without(at), 0, 0)
    == total_at_turn(factors, orders_of(range_list(0, factors.size)), at)

  positions = range_list(0, factors.size)
  add_up_turns(factors, positions, at, factors.size)
  prove pick(factors, positions.without(at)) == factors.without(at)
}

// The product of the other factors in `order`, when the turn comes for the one at `at`.
spec fn product_at_turn(factors: [Change], order: [Int], at: Int) -> Rational {
  first = order.first() else return whole(1)
  if first == at { return product_before(pick(factors, order[1..])) }
  operand_at(factors, first).after.times(product_at_turn(factors, order[1..], at))
}

spec fn total_at_turn(factors: [Change], listed: [List<Int>], at: Int) -> Rational {
  sum_of(listed.map(order => product_at_turn(factors, order, at)))
}

spec fn product_before(factors: [Change]) -> Rational {
  product_of(factors.map(factor => factor.before))
}

spec fn pick(operands: [Change], positions: [Int]) -> [Change] {
  positions.map(at => operand_at(operands, at))
}

// The part of `total_product` from the orders that start with one of the first `choices` others.
spec fn led_by_others(others: [Change], choices: Int, ahead: Int, behind: Int) -> Rational {
  decreases max(choices, 0)

  first = others.get(choices - 1) else return whole(0)
  led_by_others(others, choices - 1, ahead, behind)
    .plus(first.after.times(total_product(others.without(choices - 1), ahead, behind)))
}

// The rest of it. Those orders start with one of the `ahead`, or else with the factor itself.
spec fn led_by_rest(others: [Change], ahead: Int, behind: Int) -> Rational {
  if ahead == 0 {
    return whole(factorial(others.size + behind)).times(product_before(others))
  }

  whole(ahead).times(total_product(others, ahead - 1, behind))
}

proof fn split_by_first(others: [Change], ahead: Int, behind: Int) {
  require ahead >= 0, behind >= 0
  decreases others.size
  claim total_product(others, ahead, behind)
    == led_by_others(others, others.size, ahead, behind).plus(led_by_rest(others, ahead, behind))

  if others.last() is some(last) {
    rest = others[..others.size - 1]
    late = led_by_others(rest, rest.size, ahead, behind + 1)
    early = led_by_others(rest, rest.size, ahead + 1, behind)
    led_by_last = last.after.times(total_product(rest, ahead, behind))
    split_by_first(rest, ahead, behind + 1)
    split_by_first(rest, ahead + 1, behind)
    mix_adds(
      last,
      late,
      early,
      led_by_rest(rest, ahead, behind + 1),
      led_by_rest(rest, ahead + 1, behind),
    )
    mix_led_by_others(others, rest.size, ahead, behind)
    mix_led_by_rest(others, ahead, behind)
    rational.plus_is_associative(
      last.mix(late, early),
      led_by_last,
      led_by_rest(others, ahead, behind),
    )
  } else {
    rational.zero_and_one(led_by_rest(others, ahead, behind))
    rational.zero_and_one(whole(factorial(behind)))
    rational.multiply_quotients(ahead, 1, factorial(ahead - 1) * factorial(behind), 1)
  }
}

proof fn mix_led_by_others(others: [Change], choices: Int, ahead: Int, behind: Int) {
  require 0 <= choices < others.size
  decreases choices

  spec rest = others[..others.size - 1]
  spec last = others[others.size - 1]
  claim led_by_others(others, choices, ahead, behind) == last.mix(
    led_by_others(rest, choices, ahead, behind + 1),
    led_by_others(rest, choices, ahead + 1, behind),
  )

  if choices == 0 {
    rational.zero_and_one(last.before)
    rational.zero_and_one(last.after)
    rational.zero_and_one(whole(0))
  } else {
    at = choices - 1
    late = total_product(rest.without(at), ahead, behind + 1)
    early = total_product(rest.without(at), ahead + 1, behind)
    prove others.without(at)[..rest.size - 1] == rest.without(at)
    mix_led_by_others(others, at, ahead, behind)
    mix_scales(last, rest[at].after, late, early)
    mix_adds(
      last,
      led_by_others(rest, at, ahead, behind + 1),
      led_by_others(rest, at, ahead + 1, behind),
      rest[at].after.times(late),
      rest[at].after.times(early),
    )
  }
}

proof fn mix_led_by_rest(others: [Change], ahead: Int, behind: Int) {
  require others.size > 0, ahead >= 0, behind >= 0

  spec rest = others[..others.size - 1]
  spec last = others[others.size - 1]
  spec total = total_product(rest, ahead, behind)
  claim last.mix(led_by_rest(rest, ahead, behind + 1), led_by_rest(rest, ahead + 1, behind))
    == last.after.times(total).plus(led_by_rest(others, ahead, behind))

  (late, early) = (led_by_rest(rest, ahead, behind + 1), whole(ahead).times(total))
  if ahead == 0 {
    prove others.map(other => other.before)[..rest.size] == rest.map(other => other.before)
    rational.commutative(last.before, product_before(rest))
    rational.swap_factors(last.before, whole(factorial(others.size + behind)), product_before(rest))
    rational.zero_and_one(total)
    rational.zero_and_one(last.after)
    rational.zero_and_one(last.before.times(late))
  } else {
    mix_scales(last, whole(ahead), total_product(rest, ahead - 1, behind + 1), total)
  }

  prove led_by_rest(others, ahead, behind) == last.mix(late, early)
  rational.once_more(ahead, total)
  rational.distributive(last.after, early, total)
  rational.plus_is_associative(
    last.before.times(late),
    last.after.times(early),
    last.after.times(total),
  )
  rational.commutative(last.mix(late, early), last.after.times(total))
}

// `waiting` is the positions of the factors that haven't changed yet, and `waiting[own]` is the one
// whose turn we're after.
proof fn add_up_turns(factors: [Change], waiting: [Int], own: Int, choices: Int) {
  require 0 <= own < waiting.size, 0 <= choices <= waiting.size
  require every i, position in waiting { i == own or position != waiting[own] }
  decreases (waiting.size, choices)

  spec others = pick(factors, waiting.without(own))
  spec total = total_at_turn(factors, starting_within(waiting, choices), waiting[own])
  claim total
    == if choices <= own {
      led_by_others(others, choices, 0, 0)
    } else {
      led_by_others(others, choices - 1, 0, 0).plus(led_by_rest(others, 0, 0))
    }

  claim if choices == waiting.size { total == total_product(others, 0, 0) }

  split_by_first(others, 0, 0)
  if choices > 0 {
    first = choices - 1
    add_up_turns(factors, waiting, own, first)
    one_more_choice(factors, waiting, first, waiting[own])
    if first < own {
      add_up_turns(factors, waiting.without(first), own - 1, waiting.size - 1)
      prove pick(factors, waiting.without(first).without(own - 1)) == others.without(first)
    } else if first > own {
      add_up_turns(factors, waiting.without(first), own, waiting.size - 1)
      prove pick(factors, waiting.without(first).without(own)) == others.without(first - 1)
      rational.swap_last_two(
        led_by_others(others, first - 1, 0, 0),
        led_by_rest(others, 0, 0),
        others[first - 1].after.times(total_product(others.without(first - 1), 0, 0)),
      )
    }
  }
}

// What the orders that start with `waiting[first]` add to the total.
proof fn one_more_choice(factors: [Change], waiting: [Int], first: Int, at: Int) {
  require 0 <= first < waiting.size

  spec rest = waiting.without(first)
  spec added = if waiting[first] == at {
    led_by_rest(pick(factors, rest), 0, 0)
  } else {
    operand_at(factors, waiting[first]).after.times(total_at_turn(factors, orders_of(rest), at))
  }

  claim total_at_turn(factors, starting_within(waiting, first + 1), at)
    == total_at_turn(factors, starting_within(waiting, first), at).plus(added)

  led = orders_of(rest).map(order => [waiting[first]] + order)
  earlier = starting_within(waiting, first).map(order => product_at_turn(factors, order, at))
  products = led.map(order => product_at_turn(factors, order, at))
  prove starting_within(waiting, first + 1).map(order => product_at_turn(factors, order, at))
    == earlier + products
  rational.sum_both(earlier, products)
  if waiting[first] == at {
    all_orders.count_orders(rest, rest.size)
    all_orders.lists_only_orders(rest, rest.size)
    prove every i, product in products { product == product_before(pick(factors, rest)) } by {
      same_product_before(factors, orders_of(rest)[i], rest)
    }

    rational.sum_equal_terms(products, product_before(pick(factors, rest)))
  } else {
    changed = operand_at(factors, waiting[first]).after
    inner = orders_of(rest).map(order => product_at_turn(factors, order, at))
    prove every i, product in inner { products[i] == product.times(changed) } by {
      rational.commutative(product, changed)
    }

    rational.scale_sum(inner, products, changed)
  }
}

proof fn same_product_before(factors: [Change], a: [Int], b: [Int]) {
  require is_permutation(a, b)
  claim product_before(pick(factors, a)) == product_before(pick(factors, b))

  rational.order_is_ignored(
    pick(factors, a).map(factor => factor.before),
    pick(factors, b).map(factor => factor.before),
  )
}
