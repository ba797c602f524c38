// How the change in one operation's result is divided among its operands.
//
// An operand's share is its effect on the result, averaged over every order in which the operands
// could have changed (its Shapley value). That's always the operand's own change times some number,
// its *weight*. Working with weights means never dividing by a change, which may be zero.

import big { Integer }
import ./fraction { Fraction }
import ./orders { Factor }

// The two values of an input, or of any other part of a formula.
pub data Movement { before: Fraction, after: Fraction }

pub fn Movement.change(self) -> Fraction { @after.sub(@before) }

// How an operation's result moved, and the weight of each of its operands.
pub data Split { movement: Movement, weights: List<Fraction> }

pub fn of_sum(terms: [Movement]) -> Split {
  var before = Fraction.from_int(0), after = Fraction.from_int(0)
  for term in terms {
    before = before.add(term.before)
    after = after.add(term.after)
  }

  Split {
    movement: Movement { before, after },
    weights: List.filled(terms.size, Fraction.from_int(1)),
  }
}

pub fn of_difference(left: Movement, right: Movement) -> Split {
  Split {
    movement: Movement {
      before: left.before.sub(right.before),
      after: left.after.sub(right.after),
    },
    weights: [Fraction.from_int(1), Fraction.from_int(-1)],
  }
}

pub fn of_product(factors: [Movement]) -> Split {
  // The orders are added up in whole numbers, since reducing a fraction at each step is far slower.
  // Each factor is multiplied by its scale to make it whole, and the scales are divided out below.
  wholes = factors.map(as_whole)
  var before = Fraction.from_int(1), after = Fraction.from_int(1), scales = Integer.from_int(1)
  for factor in factors {
    before = before.mul(factor.before)
    after = after.mul(factor.after)
    scales = scales.mul(scale_of(factor))
  }

  totals = orders.total_weights(wholes)
  divisor = orders.count(factors.size).mul(scales)
  weights = List.filled_by(factors.size, i => {
    Fraction.from_ratio(totals[i].mul(scale_of(factors[i])), divisor)
      else panic("scales are positive")
  })

  Split { movement: Movement { before, after }, weights }
}

fn scale_of(factor: Movement) -> Integer { factor.before.denominator.mul(factor.after.denominator) }

fn as_whole(factor: Movement) -> Factor {
  Factor {
    before: factor.before.numerator.mul(factor.after.denominator),
    after: factor.after.numerator.mul(factor.before.denominator),
  }
}

// Returns none if the denominator is zero, before or after. It has no other value in any order.
pub fn of_ratio(numerator: Movement, denominator: Movement) -> Split? {
  inverse = Movement {
    before: try denominator.before.reciprocal(),
    after: try denominator.after.reciprocal(),
  }

  var split = of_product([numerator, inverse])

  // 1/b - 1/a is (b - a) × -1/ab, which turns the inverse's weight into the denominator's.
  split.weights[1] = split.weights[1].mul(inverse.before.mul(inverse.after).neg())
  split
}
