// The promises of SPEC.md in a caller's own terms, proved of the real `explain` and `round`.

import ./why_moved { Contribution, Formula, Rounded, Values, explain }
import ./src/contribution { describes, is_weighted }
import ./src/formula as formulas { operands_of }
import ./src/rational { Rational, whole }
import ./src/reordering { Moves }
import ./src/shares

// An input that the caller gave equal values gets zero wherever the formula uses it, both before
// and after rounding.
pub proof fn unchanged_inputs_get_zero(
  formula: Formula,
  before: Values,
  after: Values,
  name: Text,
  places: Size,
) {
  require before.get(name) is some(was)
    and after.get(name) is some(now)
    and was.value() == now.value()
  claim if explain(formula, before, after) returns exact and exact.round(places) returns shown {
    gets_zero(name, formula, exact, shown)
  }

  if explain(formula, before, after) returns exact and exact.round(places) returns shown {
    zero_at_each_use(formula, before, after, name, places, exact, shown)
  }
}

// Whether each use of the input has a node of that name in both trees, whose amount is zero.
spec fn gets_zero(name: Text, formula: Formula, exact: Contribution, shown: Rounded) -> Bool {
  if formula is :input(own) and own == name {
    return exact.name == name
      and exact.amount.value() == whole(0)
      and shown.name == name
      and shown.units.value() == 0
  }

  operands = operands_of(formula)
  exact.children.size == operands.size
    and shown.children.size == operands.size
    and every at, child in exact.children {
      gets_zero(name, operands[at], child, shown.children[at])
    }
}

proof fn zero_at_each_use(
  formula: Formula,
  before: Values,
  after: Values,
  name: Text,
  places: Size,
  exact: Contribution,
  shown: Rounded,
) {
  require formulas.result_of(:input(name), before) == formulas.result_of(:input(name), after)
  require describes(exact, :formula(formula), before, after), shown.is_rounding_of(exact, places)
  claim gets_zero(name, formula, exact, shown)

  operands = operands_of(formula)
  prove every at, child in exact.children {
    gets_zero(name, operands[at], child, shown.children[at])
  } by {
    zero_at_each_use(operands[at], before, after, name, places, child, shown.children[at])
  }
}

// Nor does such an input have any other total than zero, whatever the other nodes are called.
pub proof fn unchanged_inputs_total_zero(
  formula: Formula,
  before: Values,
  after: Values,
  name: Text,
) {
  require uses_input(formula, name)
  require before.get(name) is some(was)
    and after.get(name) is some(now)
    and was.value() == now.value()
  claim if explain(formula, before, after) returns exact and exact.total_for(name) returns total {
    total is some(amount) and amount.value() == whole(0)
  }

  if explain(formula, before, after) returns exact {
    zero_in_total(formula, before, after, name, exact)
  }
}

spec fn uses_input(formula: Formula, name: Text) -> Bool {
  (formula is :input(own) and own == name)
    or operands_of(formula).any(operand => uses_input(operand, name))
}

proof fn zero_in_total(
  formula: Formula,
  before: Values,
  after: Values,
  name: Text,
  exact: Contribution,
) {
  require formulas.result_of(:input(name), before) == formulas.result_of(:input(name), after)
  require describes(exact, :formula(formula), before, after)
  claim exact.has_input(name) == uses_input(formula, name)
  claim exact.input_total(name) == whole(0)

  operands = operands_of(formula)
  prove every at, child in exact.children {
    child.has_input(name) == uses_input(operands[at], name) and child.input_total(name) == whole(0)
  } by {
    zero_in_total(operands[at], before, after, name, child)
  }

  rational.sum_equal_terms(exact.children.map(child => child.input_total(name)), whole(0))
  rational.zero_and_one(whole(exact.children.size))
}

// Each child's share is its average effect over all the orders in which it and its siblings could
// have changed.
pub proof fn shares_are_averages(formula: Formula, before: Values, after: Values) {
  claim if explain(formula, before, after) returns found {
    has_average_shares(found, formula, before, after, whole(1))
  }

  if explain(formula, before, after) returns found {
    averages_at_each_level(found, formula, before, after, whole(1))
  }
}

// `worth` turns this node's units into the whole result's, for the node and its children alike.
spec fn has_average_shares(
  found: Contribution,
  formula: Formula,
  before: Values,
  after: Values,
  worth: Rational,
) -> Bool {
  (operation, operands) = (formulas.operation_of(formula), operands_of(formula))
  changes = formulas.changes_of(operands, before, after)
  found.amount.value() == worth.times(found.after.value().minus(found.before.value()))
    and found.children.size == operands.size
    and every at, child in found.children {
      child.amount.value() == worth.times(shares.average_effect(operation, changes, at))
        and has_average_shares(
          child,
          operands[at],
          before,
          after,
          worth.times(shares.weight(operation, changes, at)),
        )
    }
}

proof fn averages_at_each_level(
  found: Contribution,
  formula: Formula,
  before: Values,
  after: Values,
  worth: Rational,
) {
  require formulas.has_result(formula, before), formulas.has_result(formula, after)
  require describes(found, :formula(formula), before, after),
    is_weighted(found, :formula(formula), before, after, worth)
  claim has_average_shares(found, formula, before, after, worth)

  (operation, operands) = (formulas.operation_of(formula), operands_of(formula))
  changes = formulas.changes_of(operands, before, after)
  prove every at, child in found.children {
    child.amount.value() == worth.times(shares.average_effect(operation, changes, at))
      and has_average_shares(
        child,
        operands[at],
        before,
        after,
        worth.times(shares.weight(operation, changes, at)),
      )
  } by {
    weight = shares.weight(operation, changes, at)
    shares.weight_gives_average(operation, changes, at)
    rational.times_is_associative(worth, weight, changes[at].amount())
    averages_at_each_level(child, operands[at], before, after, worth.times(weight))
  }
}

// Reordering any of a formula's sums and products, at any depth, alters no exact share.
pub proof fn reordering_alters_no_share(
  moves: Moves,
  formula: Formula,
  reordered: Formula,
  before: Values,
  after: Values,
) {
  require moves.reorder(formula, reordered)
  claim if explain(formula, before, after) returns found
      and explain(reordered, before, after) returns other {
    moves.keep_shares(found, other)
  }

  // Nor does it make a problem or mend one, since these decide whether `explain` succeeds.
  claim formulas.has_result(reordered, before) == formulas.has_result(formula, before)
  claim formulas.has_result(reordered, after) == formulas.has_result(formula, after)

  reordering.same_result(moves, formula, reordered, before)
  reordering.same_result(moves, formula, reordered, after)
  if explain(formula, before, after) returns found
      and explain(reordered, before, after) returns other {
    reordering.same_shares(moves, formula, reordered, before, after, found, other, whole(1))
  }
}

// That promise would be empty if no moves met its condition. These turn a × (b + c) into (c + b) ×
// a.
pub proof fn moves_reach_every_level(name: Text, a: Text, b: Text, c: Text) {
  spec stay = Moves { sources: [], inner: [] }
  spec swap_terms = Moves { sources: [1, 0], inner: [stay, stay] }
  claim Moves { sources: [1, 0], inner: [swap_terms, stay] }.reorder(
    :product(name, [:input(a), :sum(name, [:input(b), :input(c)])]),
    :product(name, [:sum(name, [:input(c), :input(b)]), :input(a)]),
  )
}
