// Works out each child's worth from its parent's, and saves the work for what didn't move.
//
// A node is *steady* if it has the same value before and after. A product's steady factors are the
// same in every order, so they aren't taken through the orders, and only scale the rest.
//
// A steady node is also *fixed* if nothing inside it moved. Every amount in it is then zero,
// whatever its worth. One that isn't fixed has changes that cancel, and those need the true worth.

part proofs/worths

import ./formula { Node, movements }
import ./fraction { Fraction }
import ./rational { Rational, product_of, whole }
import ./shares
import ./splits { Movement, afters, befores, changes, total_share }

// The multipliers of a node's children.
pub type Multipliers =
  | listed(List<Fraction>)   // One for each child.
  | factored(Box<Factored>)  // For a product with steady factors, where each would be very long.

// The product of the steady factors, and the multipliers that the others have without them.
pub type Factored { steady: Fraction, alone: List<Fraction> }

// Returns how a product moved, and its factors' multipliers.
pub fn split_product(factors: [Movement]) -> (Movement, Multipliers) {
  claim result.0.goes(product_of(befores(factors)), product_of(afters(factors)))
  claim result.1.fit(result.0, factors)
  claim every at in 0..factors.size {
    result.1.of_child(factors, at) == shares.multiplier(:product, changes(factors), at)
  }

  if factors.all(factor => factor.has_moved()) {
    split = splits.of_product(factors)
    return (split.movement, :listed(split.multipliers))
  }

  alone = splits.of_product(factors.filter(factor => factor.has_moved()))
  steady = steady_product(factors)
  proof values_are_scaled(factors)
  proof rational.scale_both(
    alone.movement.after.value(),
    alone.movement.before.value(),
    steady.value(),
  )
  movement = Movement {
    before: steady.mul(alone.movement.before),
    after: steady.mul(alone.movement.after),
  }

  (movement, :factored(Box.of(Factored { steady, alone: alone.multipliers })))
}

// Multiplies each child's multiplier by the node's worth. Zero stands in for a fixed child's.
pub fn of_children(node: Node, worth: Fraction) -> List<Fraction> {
  claim result.size == node.children.size
  claim every at, own in result { own.value() == of_child(node, at, worth.value()) }
  claim node.kind is :input
    or total_share(result, node.operands()) == worth.value().times(node.movement.exact_change())

  match node.multipliers {
    :listed(multipliers) => {
      found = List.filled_by(node.children.size, at => {
        if node.children[at].is_fixed { Fraction.from_int(0) } else { worth.mul(multipliers[at]) }
      })

      proof if node.kind is not :input {
        listed_shares_are_scaled(found, node.operands(), multipliers, worth.value())
      }

      found
    }
    :factored(factored) => {
      proof rational.times_is_associative(
        worth.value(),
        factored.steady.value(),
        total_share(factored.alone, moved_of(node.operands())),
      )
      of_factors(node.children, factored.value, worth)
    }
  }
}

// The worth and the steady factors may both be long, and multiplying two long fractions is slow. So
// this does it once for the factors that moved, and once for those whose changes cancel.
fn of_factors(nodes: [Node], factored: Factored, worth: Fraction) -> List<Fraction> {
  spec factors = nodes.map(node => node.movement)
  proved require factored.is_for(factors)
  claim result.size == nodes.size and are_worths(result, nodes, worth.value())
  claim total_share(result, factors) == worth.value()
    .times(factored.steady.value())
    .times(total_share(factored.alone, moved_of(factors)))

  scale = worth.mul(factored.steady)

  // `average` is the worth times the whole product, averaged over all orders, once a factor needs
  // it.
  var found = List<Fraction>(), turn = 0, average: Fraction? = none
  for at, node in nodes {
    invariant found.size == at and turn == moved_of(factors[..at]).size

    // Each factor so far has the worth that trying every order would give, unless it's fixed.
    invariant are_worths(found, nodes, worth.value())
    invariant are_scaled(found, factors[..at], factored.alone, scale.value())
    invariant if average is some(known) {
      known.value() == worth.value().times(exact_average(factors))
    }

    if node.is_fixed {
      found.push(Fraction.from_int(0))
    } else if node.movement.has_moved() {
      proof worth_of_moved(factors, at, worth.value())
      found.push(scale.mul(factored.alone[turn]))
      turn += 1
    } else if node.movement.before.reciprocal() is some(inverse) {
      // Dividing this one out is much faster than multiplying all the others.
      proof worth_of_steady(factors, at, inverse.value(), worth.value())
      known = average else scale.mul(average_of_moved(movements(nodes)))
      found.push(inverse.mul(known))
      average = known
    } else {
      found.push(worth.mul(multiplier_of_zero(nodes, at)))
    }
  }

  proof shares_are_scaled(found, factors, factored.alone, scale.value())
  found
}

fn multiplier_of_zero(nodes: [Node], at: Size) -> Fraction {
  spec factors = nodes.map(node => node.movement)
  proved require at < nodes.size
  claim result.value() == shares.multiplier(:product, changes(factors), at)

  proof multiplier_is_average(factors, at)
  (left, right) = (nodes[..at], nodes[at + 1..])
  if left.any(stays_zero) or right.any(stays_zero) {
    proof zero_makes_zero(factors.without(at))
    return Fraction.from_int(0)
  }

  others = movements(left) + movements(right)
  prove others == factors.without(at)
  proof steady_factors_scale(others, [])
  steady_product(others).mul(average_of_moved(others))
}

fn stays_zero(node: Node) -> Bool {
  node.movement.before.is_zero() and node.movement.after.is_zero()
}

// The product of the factors that moved, at the moment that one more changes, averaged over all
// orders.
fn average_of_moved(factors: [Movement]) -> Fraction {
  claim result.value() == exact_average(moved_of(factors))

  splits.average_product(factors.filter(factor => factor.has_moved()))
}

fn steady_product(factors: [Movement]) -> Fraction {
  claim result.value() == steady_of(factors)

  var product = Fraction.from_int(1)
  for at, factor in factors {
    invariant product.value() == steady_of(factors[..at])

    if not factor.has_moved() { product = product.mul(factor.before) }
  }

  product
}

// Whether these multipliers make the operands' shares add up to the change in `outcome`.
pub spec fn Multipliers.fit(self, outcome: Movement, operands: [Movement]) -> Bool {
  match self {
    :listed(multipliers) => splits.adds_up(outcome, multipliers, operands)
    :factored(factored) => factored.is_for(operands)
      and outcome.exact_change()
        == factored.steady.value().times(total_share(factored.alone, moved_of(operands)))
  }
}

spec fn Factored.is_for(self, factors: [Movement]) -> Bool {
  @steady.value() == steady_of(factors)
    and splits.are_multipliers_of(@alone, :product, changes(moved_of(factors)))
}

pub spec fn Multipliers.of_child(self, operands: [Movement], at: Int) -> Rational {
  require 0 <= at < operands.size

  match self {
    :listed(multipliers) => if multipliers.get(at) is some(own) { own.value() } else { whole(0) }
    :factored(_) => shares.multiplier(:product, changes(operands), at)
  }
}

// The worth that's passed down to the child at `at`.
pub spec fn of_child(node: Node, at: Int, worth: Rational) -> Rational {
  require 0 <= at < node.children.size

  if node.children[at].is_fixed { whole(0) } else { worth.times(node.multiplier(at)) }
}
