// An operand's multiplier, times its change, is its average effect over all orders.

part of shares

pub proof fn multiplier_gives_average(operation: Operation, operands: [Change], at: Int) {
  require 0 <= at < operands.size, operation.accepts(operands)
  claim multiplier(operation, operands, at).times(operands[at].amount())
    == average_effect(operation, operands, at)

  match operation {
    :sum => average_in_sum(operands, at)
    :product => average_in_product(operands, at)
    :difference => average_in_difference(operands, at)
    :ratio => average_in_ratio(operands, at)
  }
}

proof fn average_in_sum(terms: [Change], at: Int) {
  require 0 <= at < terms.size
  claim average_effect(:sum, terms, at) == terms[at].amount()

  positions = range_list(0, terms.size)
  effects = orders_of(positions).map(order => effect(:sum, terms, order, at))
  prove every i, each in effects { each == terms[at].amount() } by {
    effect_of_term(terms, orders_of(positions)[i], at)
  }

  all_orders.count_orders(positions, terms.size)
  rational.sum_equal_terms(effects, terms[at].amount())
  rational.invert_whole(effects.size)
  rational.swap_last_two(whole(effects.size), terms[at].amount(), quotient(1, effects.size))
  rational.zero_and_one(terms[at].amount())
}

proof fn effect_of_term(terms: [Change], order: [Int], at: Int) {
  require 0 <= at < terms.size
  claim effect(:sum, terms, order, at) == terms[at].amount()

  earlier = order[..order.find(at) else order.size]
  others = sum_of(values_once(terms, earlier).without(at))
  only_one_changes(terms, earlier, at)
  rational.change_in_sum(others, others, terms[at].before, terms[at].after)
  rational.zero_and_one(others)
  rational.zero_and_one(terms[at].amount())
}

proof fn only_one_changes(operands: [Change], earlier: [Int], at: Int) {
  require 0 <= at < operands.size, not earlier.has(at)

  spec start = values_once(operands, earlier)
  spec end = values_once(operands, earlier + [at])
  spec others = start.without(at)
  claim sum_of(start) == sum_of(others).plus(operands[at].before)
  claim sum_of(end) == sum_of(others).plus(operands[at].after)
  claim product_of(start) == product_of(others).times(operands[at].before)
  claim product_of(end) == product_of(others).times(operands[at].after)

  prove end.without(at) == others
  rational.take_any_last(start, at)
  rational.take_any_last(end, at)
}

proof fn average_in_product(factors: [Change], at: Int) {
  require 0 <= at < factors.size
  claim average_effect(:product, factors, at)
    == average_product(factors.without(at)).times(factors[at].amount())

  (positions, change) = (range_list(0, factors.size), factors[at].amount())
  effects = orders_of(positions).map(order => effect(:product, factors, order, at))
  products = orders_of(positions).map(order => product_at_turn(factors, order, at))
  all_orders.lists_only_orders(positions, factors.size)
  prove every i, product in products { effects[i] == product.times(change) } by {
    effect_of_factor(factors, orders_of(positions)[i], at)
  }

  all_orders.count_orders(positions, factors.size)
  total_covers_every_order(factors, at)
  rational.scale_sum(products, effects, change)
  rational.invert_whole(effects.size)
  rational.swap_last_two(sum_of(products), change, quotient(1, effects.size))
}

proof fn effect_of_factor(factors: [Change], order: [Int], at: Int) {
  require 0 <= at < factors.size, is_permutation(order, range_list(0, factors.size))
  claim effect(:product, factors, order, at)
    == product_at_turn(factors, order, at).times(factors[at].amount())

  all_orders.has_each_position_once(order, factors.size)
  if order.find(at) is some(turn) {
    values = values_once(factors, order[..turn])
    in_order = order.map(position => values.get(position) else whole(0))
    all_orders.moving_permutes(values, in_order, order)
    rational.order_is_ignored(in_order.without(turn), values.without(at))
    multiply_in_order(factors, order, turn, in_order)
    only_one_changes(factors, order[..turn], at)

    others = product_of(values.without(at))
    rational.distributive(others, factors[at].after, whole(-1).times(factors[at].before))
    rational.swap_factors(others, whole(-1), factors[at].before)
  }
}

proof fn multiply_in_order(factors: [Change], order: [Int], turn: Int, values: [Rational]) {
  require 0 <= turn < order.size, values.size == order.size
  require every i in 0..turn {
    order[i] != order[turn] and values[i] == operand_at(factors, order[i]).after
  }

  require every i in turn + 1..order.size { values[i] == operand_at(factors, order[i]).before }
  decreases turn
  claim product_at_turn(factors, order, order[turn]) == product_of(values.without(turn))

  if turn == 0 {
    prove pick(factors, order[1..]).map(factor => factor.before) == values.without(0)
  } else {
    multiply_in_order(factors, order[1..], turn - 1, values[1..])
    rational.take_any_last(values.without(turn), 0)
  }
}

// A difference is a sum whose second term is negated.
proof fn average_in_difference(operands: [Change], at: Int) {
  require 0 <= at < operands.size, operands.size == 2
  claim average_effect(:difference, operands, at)
    == multiplier(:difference, operands, at).times(operands[at].amount())

  (left, right) = (operands[0], operands[1])
  negated = Change { before: whole(-1).times(right.before), after: whole(-1).times(right.after) }
  listed = orders_of(range_list(0, 2))
  prove every order in listed {
    effect(:difference, operands, order, at) == effect(:sum, [left, negated], order, at)
  } by {
    effect_in_pair(:difference, operands, order, at)
    effect_in_pair(:sum, [left, negated], order, at)
  }

  prove listed.map(order => effect(:difference, operands, order, at))
    == listed.map(order => effect(:sum, [left, negated], order, at))
  average_in_sum([left, negated], at)
  rational.zero_and_one(left.amount())
  rational.distributive(whole(-1), right.after, negated.before)
}

// A ratio is a product whose second factor is inverted.
proof fn average_in_ratio(operands: [Change], at: Int) {
  require 0 <= at < operands.size, Operation.ratio.accepts(operands)
  claim average_effect(:ratio, operands, at)
    == multiplier(:ratio, operands, at).times(operands[at].amount())

  (top, bottom) = (operands[0], operands[1])
  inverse = bottom.inverse()
  listed = orders_of(range_list(0, 2))
  prove every order in listed {
    effect(:ratio, operands, order, at) == effect(:product, [top, inverse], order, at)
  } by {
    effect_in_pair(:ratio, operands, order, at)
    effect_in_pair(:product, [top, inverse], order, at)
  }

  prove listed.map(order => effect(:ratio, operands, order, at))
    == listed.map(order => effect(:product, [top, inverse], order, at))
  average_in_product([top, inverse], at)
  if at == 0 {
    prove [top, inverse].without(0) == operands.without(0).map(other => other.inverse())
  } else {
    prove [top, inverse].without(1) == operands.without(1)
    rational.inverse_cancels(bottom.before)
    rational.inverse_cancels(bottom.after)
    rational.change_in_inverse(bottom.before, bottom.after, inverse.before, inverse.after)
    rational.times_is_associative(
      average_product(operands.without(1)),
      bottom.slope_of_inverse(),
      bottom.amount(),
    )
  }
}

proof fn effect_in_pair(operation: Operation, pair: [Change], order: [Int], at: Int) {
  require pair.size == 2

  spec earlier = order[..order.find(at) else order.size]
  claim effect(operation, pair, order, at) == result_of_pair(operation, pair, earlier + [at])
    .minus(result_of_pair(operation, pair, earlier))

  // Once for the result just before this operand's turn, and once for just after it.
  apply_to_pair(operation, pair, earlier)
  apply_to_pair(operation, pair, earlier + [at])
}

proof fn apply_to_pair(operation: Operation, pair: [Change], changed: [Int]) {
  require pair.size == 2
  claim operation.apply(values_once(pair, changed)) == result_of_pair(operation, pair, changed)

  values = values_once(pair, changed)
  unfold sum_of(values) 3
  unfold product_of(values) 3
  rational.zero_and_one(values[0])
}

spec fn result_of_pair(operation: Operation, pair: [Change], changed: [Int]) -> Rational {
  require pair.size == 2

  left = if changed.has(0) { pair[0].after } else { pair[0].before }
  right = if changed.has(1) { pair[1].after } else { pair[1].before }
  match operation {
    :sum => left.plus(right)
    :product => left.times(right)
    :difference => left.minus(right)
    :ratio => left.times(right.inverse())
  }
}
