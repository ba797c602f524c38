// What each operand's share should be, in terms of the numbers alone. Only claims use this.

part proofs/shares, proofs/each_order, proofs/averages

import ./all_orders { orders_of, starting_within }
import ./orders { factorial }
import ./rational { Rational, product_of, quotient, sum_of, whole }

pub type Operation = sum | product | difference | ratio

// The two values of an operand.
pub spec data Change { before: Rational, after: Rational }

pub spec fn Change.amount(self) -> Rational { @after.minus(@before) }

// An operand's share, in the words of SPEC.md: its effect, averaged over every order of change.
pub spec fn average_effect(operation: Operation, operands: [Change], at: Int) -> Rational {
  effects =
    orders_of(range_list(0, operands.size)).map(order => effect(operation, operands, order, at))
  sum_of(effects).times(whole(effects.size).inverse())
}

// How far the result moves at one operand's turn, if they change one at a time in this order.
spec fn effect(operation: Operation, operands: [Change], order: [Int], at: Int) -> Rational {
  earlier = order[..order.find(at) else order.size]
  operation.apply(values_once(operands, earlier + [at]))
    .minus(operation.apply(values_once(operands, earlier)))
}

// The operands' values, once those at the given positions have changed.
spec fn values_once(operands: [Change], changed: [Int]) -> [Rational] {
  range_list(0, operands.size).map(at => {
    operand = operand_at(operands, at)
    if changed.has(at) { operand.after } else { operand.before }
  })
}

// A spec needs a value for every position, though no order has one that's out of range.
spec fn operand_at(operands: [Change], at: Int) -> Change {
  operands.get(at) else Change { before: whole(1), after: whole(1) }
}

spec fn Operation.apply(self, values: [Rational]) -> Rational {
  (left, right) = (values.get(0) else whole(0), values.get(1) else whole(0))
  match self {
    :sum => sum_of(values)
    :product => product_of(values)
    :difference => left.minus(right)
    :ratio => left.times(right.inverse())
  }
}

// Whether the operation has a result in every order.
pub spec fn Operation.accepts(self, operands: [Change]) -> Bool {
  match self {
    :sum | :product => true
    :difference => operands.size == 2
    :ratio =>
      operands.size == 2 and operands[1].before != whole(0) and operands[1].after != whole(0)
  }
}

// What each unit of change in the operand at `at` adds to the operation's result. Times that
// change, it's the `average_effect`, as `multiplier_gives_average` proves.
pub spec fn multiplier(operation: Operation, operands: [Change], at: Int) -> Rational {
  require 0 <= at < operands.size

  others = operands.without(at)
  match operation {
    :sum => whole(1)
    :difference => if at == 0 { whole(1) } else { whole(-1) }
    :product => average_product(others)
    // A ratio is its numerator times the inverse of its denominator.
    :ratio if at == 0 => average_product(others.map(other => other.inverse()))
    :ratio => average_product(others).times(operands[at].slope_of_inverse())
  }
}

pub spec fn Change.inverse(self) -> Change {
  Change { before: @before.inverse(), after: @after.inverse() }
}

// 1/b - 1/a is (b - a) times this.
pub spec fn Change.slope_of_inverse(self) -> Rational {
  whole(-1).times(@before.inverse().times(@after.inverse()))
}

// The product of `others` at the moment that one more factor changes, averaged over all orders.
pub spec fn average_product(others: [Change]) -> Rational {
  total_product(others, 0, 0).times(quotient(1, factorial(others.size + 1)))
}

// The same, added up and not averaged. Of any further factors, a given `ahead` of them have to go
// before the one that changes, and `behind` after it.
pub spec fn total_product(others: [Change], ahead: Int, behind: Int) -> Rational {
  last = others.last() else return whole(factorial(ahead) * factorial(behind))
  rest = others[..others.size - 1]
  last.mix(total_product(rest, ahead, behind + 1), total_product(rest, ahead + 1, behind))
}

// Multiplies in one factor, given the totals for the orders in which it's late and early.
pub spec fn Change.mix(self, late: Rational, early: Rational) -> Rational {
  @before.times(late).plus(@after.times(early))
}
