part of reordering

pub proof fn same_result(moves: Moves, formula: Formula, reordered: Formula, values: Values) {
  require moves.reorder(formula, reordered)
  claim result_of(reordered, values) == result_of(formula, values)
  claim has_result(reordered, values) == has_result(formula, values)

  (operands, moved) = (operands_of(formula), operands_of(reordered))
  all_orders.has_each_position_once(moves.sources, operands.size)
  prove every at in 0..moved.size {
    result_of(moved[at], values) == result_of(operands[moves.sources[at]], values)
      and has_result(moved[at], values) == has_result(operands[moves.sources[at]], values)
  } by {
    same_result(moves.inner[at], operands[moves.sources[at]], moved[at], values)
  }

  results = operands.map(operand => result_of(operand, values))
  moved_results = moved.map(operand => result_of(operand, values))
  all_orders.moving_permutes(results, moved_results, moves.sources)
  rational.order_is_ignored(moved_results, results)
  prove every at, operand in operands {
    if moved.all(each => has_result(each, values)) { has_result(operand, values) }
  } by {
    prove moves.sources.has(at)
  }
}

pub proof fn same_shares(
  moves: Moves,
  formula: Formula,
  reordered: Formula,
  before: Values,
  after: Values,
  found: Contribution,
  other: Contribution,
  worth: Rational,
) {
  require moves.reorder(formula, reordered)
  require is_weighted(found, :formula(formula), before, after, worth)
  require is_weighted(other, :formula(reordered), before, after, worth)
  claim moves.keep_shares(found, other)

  (operands, moved) = (operands_of(formula), operands_of(reordered))
  same_result(moves, formula, reordered, before)
  same_result(moves, formula, reordered, after)
  prove every at, inner in moves.inner {
    inner.keep_shares(found.children[moves.sources[at]], other.children[at])
  } by {
    source = moves.sources[at]
    weight = shares.weight(operation_of(formula), changes_of(operands, before, after), source)
    same_weight(moves, formula, reordered, before, after, at)
    same_shares(
      inner,
      operands[source],
      moved[at],
      before,
      after,
      found.children[source],
      other.children[at],
      worth.times(weight),
    )
  }
}

proof fn same_weight(
  moves: Moves,
  formula: Formula,
  reordered: Formula,
  before: Values,
  after: Values,
  at: Int,
) {
  spec changes = changes_of(operands_of(formula), before, after)
  spec moved_changes = changes_of(operands_of(reordered), before, after)

  require moves.reorder(formula, reordered), 0 <= at < moves.sources.size
  require 0 <= moves.sources[at] < changes.size

  claim shares.weight(operation_of(reordered), moved_changes, at)
    == shares.weight(operation_of(formula), changes, moves.sources[at])

  (operands, moved) = (operands_of(formula), operands_of(reordered))
  prove every i, source in moves.sources { moved_changes[i] == changes[source] } by {
    same_result(moves.inner[i], operands[source], moved[i], before)
    same_result(moves.inner[i], operands[source], moved[i], after)
  }

  all_orders.moving_permutes(changes, moved_changes, moves.sources)
  shares.listing_is_ignored(moved_changes.without(at), changes.without(moves.sources[at]), 0, 0)
}
