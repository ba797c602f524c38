// What each operand's share should be, in terms of the numbers alone. Only claims use this.

part proofs/shares, proofs/each_order

import ./all_orders { orders_of, starting_within }
import ./orders { factorial }
import ./rational { Rational, product_of, quotient, sum_of, whole }

pub type Operation = sum | product | difference | ratio

// The two values of an operand.
pub spec data Change { before: Rational, after: Rational }

// What each unit of change in the operand at `at` adds to the operation's result.
pub spec fn weight(operation: Operation, operands: [Change], at: Int) -> Rational {
  require 0 <= at < operands.size

  others = operands.without(at)
  match operation {
    :sum => whole(1)
    :difference => if at == 0 { whole(1) } else { whole(-1) }
    :product => average_product(others)
    // A ratio is its numerator times the inverse of its denominator.
    :ratio if at == 0 => average_product(others.map(other => other.inverse()))
    :ratio => average_product(others).times(operands[at].slope_of_inverse())
  }
}

pub spec fn Change.inverse(self) -> Change {
  Change { before: @before.inverse(), after: @after.inverse() }
}

// 1/b - 1/a is (b - a) times this.
pub spec fn Change.slope_of_inverse(self) -> Rational {
  whole(-1).times(@before.inverse().times(@after.inverse()))
}

// The product of `others` at the moment that one more factor changes, averaged over all orders.
pub spec fn average_product(others: [Change]) -> Rational {
  total_product(others, 0, 0).times(quotient(1, factorial(others.size + 1)))
}

// The same, added up and not averaged. Of any further factors, a given `ahead` of them have to go
// before the one that changes, and `behind` after it.
pub spec fn total_product(others: [Change], ahead: Int, behind: Int) -> Rational {
  last = others.last() else return whole(factorial(ahead) * factorial(behind))
  rest = others[..others.size - 1]
  last.mix(total_product(rest, ahead, behind + 1), total_product(rest, ahead + 1, behind))
}

// Multiplies in one factor, given the totals for the orders in which it's late and early.
pub spec fn Change.mix(self, late: Rational, early: Rational) -> Rational {
  @before.times(late).plus(@after.times(early))
}
