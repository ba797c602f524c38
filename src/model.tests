// A slow model, written from the words of SPEC.md. It really does try every order.

import ./fraction { Fraction }
import ./samples { over }

pub type Operation = sum | difference | product | ratio

pub data ZeroDivisor {}

pub fn Operation.apply(self, operands: [Fraction]) -> Fraction {
  match self {
    :sum => total(operands)
    :difference => operands[0].sub(operands[1])
    :product => {
      var product = over(1, 1)
      for operand in operands { product = product.mul(operand) }
      product
    }
    :ratio => operands[0].div(operands[1]) else fail ZeroDivisor {}
  }
}

pub fn total(numbers: [Fraction]) -> Fraction {
  var sum = over(0, 1)
  for number in numbers { sum = sum.add(number) }
  sum
}

// Changes the operands one at a time, and averages what each one's step did to the result.
pub fn average_effects(
  operation: Operation,
  before: [Fraction],
  after: [Fraction],
) -> List<Fraction> {
  orders = all_orders(before.size)
  var effects = List.filled(before.size, over(0, 1))
  for order in orders {
    var operands = copy before, previous = operation.apply(before)
    for i in order {
      operands[i] = after[i]
      next = operation.apply(operands)
      effects[i] = effects[i].add(next.sub(previous))
      previous = next
    }
  }

  effects.map(effect => effect.mul(over(1, orders.size)))
}

// What each unit of one operand's change adds to the result, even if it didn't change.
pub fn multiplier(
  operation: Operation,
  before: [Fraction],
  after: [Fraction],
  at: Int,
) -> Fraction {
  change = after[at].sub(before[at])
  if average_effects(operation, before, after)[at].div(change) is some(found) { return found }

  // The slope of x / y is -x / y², and x has changed already in one of the two orders.
  if operation is :ratio and at == 1 {
    top = before[0].add(after[0]).mul(over(-1, 2))
    return top.div(before[1].mul(before[1])) else fail ZeroDivisor {}
  }

  // Any other operand's effect is in proportion to its change, so this tries a change of 1.
  var raised = copy after
  raised[at] = before[at].add(over(1, 1))
  average_effects(operation, before, raised)[at]
}

fn all_orders(size: Int) -> List<List<Int>> {
  if size == 0 { return [[]] }
  all_orders(size - 1)
    .flat_map(order => List.filled_by(size, at => order[..at] + [size - 1] + order[at..]))
}

// A product's average effects, for when there are too many orders to try. It's a different method
// from the package's. If each factor changes at a random time from 0 to 1, every order is equally
// likely, and a factor's expected value at time t is before + t × change. So a factor's multiplier
// is the integral of the product of those lines for the others (Owen, 1972).
pub fn integrated_effects(before: [Fraction], after: [Fraction]) -> List<Fraction> {
  changes = List.filled_by(before.size, at => after[at].sub(before[at]))
  List.filled_by(before.size, at => {
    var coefficients: List<Fraction> = [over(1, 1)]
    for other, change in changes {
      if other != at {
        coefficients = times_line(coefficients, before[other], change)
      }
    }

    terms = List.filled_by(coefficients.size, power => coefficients[power].mul(over(1, power + 1)))
    total(terms).mul(changes[at])
  })
}

// Multiplies a polynomial in t, with its lowest power first, by start + t × slope.
fn times_line(coefficients: [Fraction], start: Fraction, slope: Fraction) -> List<Fraction> {
  var product = List.filled(coefficients.size + 1, over(0, 1))
  for power, coefficient in coefficients {
    product[power] = product[power].add(coefficient.mul(start))
    product[power + 1] = coefficient.mul(slope)
  }

  product
}
