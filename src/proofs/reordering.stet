part of reordering

pub proof fn same_result(moves: Moves, formula: Formula, reordered: Formula, values: Values) {
  require moves.reorder(formula, reordered)
  claim result_of(reordered, values) == result_of(formula, values)
  claim has_result(reordered, values) == has_result(formula, values)

  if formula is :weighted_average(_, segments) and reordered is :weighted_average(_, others) {
    same_pairs(moves, segments, others, values)
    same_average(segments, others, moves.sources, values)
  } else {
    same_operation(moves, formula, reordered, values)
  }
}

proof fn same_operation(moves: Moves, formula: Formula, reordered: Formula, values: Values) {
  require moves.reorder(formula, reordered), formula is not :weighted_average(_, _)
  claim result_of(reordered, values) == result_of(formula, values)
  claim has_result(reordered, values) == has_result(formula, values)

  (operands, moved) = (operands_of(formula), operands_of(reordered))
  all_orders.has_each_position_once(moves.sources, operands.size)
  prove every at in 0..moved.size {
    result_of(moved[at], values) == result_of(operands[moves.sources[at]], values)
      and has_result(moved[at], values) == has_result(operands[moves.sources[at]], values)
  } by {
    same_result(moves.inner[at], operands[moves.sources[at]], moved[at], values)
  }

  results = operands.map(operand => result_of(operand, values))
  moved_results = moved.map(operand => result_of(operand, values))
  all_orders.moving_permutes(results, moved_results, moves.sources)
  rational.order_is_ignored(moved_results, results)
  prove every at, operand in operands {
    if moved.all(each => has_result(each, values)) { has_result(operand, values) }
  } by {
    prove moves.sources.has(at)
  }
}

spec fn have_same_pairs(
  segments: [Segment],
  moved: [Segment],
  sources: [Int],
  values: Values,
) -> Bool {
  is_permutation(sources, range_list(0, segments.size))
    and sources.size == moved.size
    and every at, source in sources {
      0 <= source < segments.size
        and pair_of(moved[at], values) == pair_of(segments[source], values)
        and has_pair(moved[at], values) == has_pair(segments[source], values)
    }
}

proof fn same_pairs(moves: Moves, segments: [Segment], moved: [Segment], values: Values) {
  require moves.reorder_segments(segments, moved)
  claim have_same_pairs(segments, moved, moves.sources, values)

  prove every at, source in moves.sources {
    0 <= source < segments.size
      and pair_of(moved[at], values) == pair_of(segments[source], values)
      and has_pair(moved[at], values) == has_pair(segments[source], values)
  } by {
    same_result(moves.inner[at].inner[0], segments[source].weight, moved[at].weight, values)
    same_result(moves.inner[at].inner[1], segments[source].rate, moved[at].rate, values)
  }
}

proof fn same_average(segments: [Segment], moved: [Segment], sources: [Int], values: Values) {
  require have_same_pairs(segments, moved, sources, values)

  spec pairs = segments.map(segment => pair_of(segment, values))
  spec moved_pairs = moved.map(segment => pair_of(segment, values))
  claim effects.total_weight(moved_pairs) == effects.total_weight(pairs)
  claim effects.average_of(moved_pairs) == effects.average_of(pairs)
  claim moved.all(segment => has_pair(segment, values))
    == segments.all(segment => has_pair(segment, values))

  all_orders.moving_permutes(pairs, moved_pairs, sources)
  effects.same_average(moved_pairs, pairs)
}

spec fn Explained.has_worth(self, worth: Rational, before: Values, after: Values) -> Bool {
  has_worth(@found, :formula(@formula), before, after, worth)
}

pub proof fn same_shares(
  moves: Moves,
  first: Explained,
  other: Explained,
  before: Values,
  after: Values,
  worth: Rational,
) {
  require moves.reorder(first.formula, other.formula)
  require first.has_worth(worth, before, after), other.has_worth(worth, before, after)
  claim moves.keep_shares(first, other, before, after)

  same_result(moves, first.formula, other.formula, before)
  same_result(moves, first.formula, other.formula, after)
  if first.formula is :weighted_average(_, segments)
      and other.formula is :weighted_average(_, others) {
    same_figures(moves, segments, others, before, after)
    effects_have_worth(first, segments, before, after, worth)
    effects_have_worth(other, others, before, after, worth)
    prove every at, inner in moves.inner {
      every effect: Effect {
        inner.keep_row(
          effect,
          first.row(effect, moves.sources[at], before, after),
          other.row(effect, at, before, after),
          before,
          after,
        )
      }
    } by {
      same_row(inner, effect, first, other, moves.sources[at], at, before, after, worth)
    }
  } else {
    prove every at, inner in moves.inner {
      first.operand(moves.sources[at]) is some(source)
        and other.operand(at) is some(moved)
        and inner.keep_shares(source, moved, before, after)
    } by {
      from = moves.sources[at]
      changes = changes_of(operands_of(first.formula), before, after)
      multiplier = shares.multiplier(operation_of(first.formula), changes, from)
      same_multiplier(moves, first.formula, other.formula, before, after, at)
      operand_has_worth(first, from, before, after, worth)
      operand_has_worth(other, at, before, after, worth)
      if first.operand(from) is some(source) and other.operand(at) is some(moved) {
        same_shares(inner, source, moved, before, after, worth.times(multiplier))
      }
    }
  }
}

proof fn operand_has_worth(
  parent: Explained,
  at: Int,
  before: Values,
  after: Values,
  worth: Rational,
) {
  spec changes = changes_of(operands_of(parent.formula), before, after)

  require parent.has_worth(worth, before, after), 0 <= at < changes.size

  spec multiplier = shares.multiplier(operation_of(parent.formula), changes, at)
  claim parent.operand(at) is some(child)
    and child.has_worth(worth.times(multiplier), before, after)

  unfold subjects.Subject.formula(parent.formula).multiplier(at, before, after)
}

proof fn same_figures(
  moves: Moves,
  segments: [Segment],
  moved: [Segment],
  before: Values,
  after: Values,
) {
  require moves.reorder_segments(segments, moved)
  claim subjects.figures_of(moved, before, after) == subjects.figures_of(segments, before, after)

  shifts = subjects.shifts_of(segments, before, after)
  moved_shifts = subjects.shifts_of(moved, before, after)
  same_pairs(moves, segments, moved, before)
  same_pairs(moves, segments, moved, after)
  all_orders.moving_permutes(shifts, moved_shifts, moves.sources)
  effects.order_is_ignored(moved_shifts, shifts)
}

proof fn effects_have_worth(
  average: Explained,
  segments: [Segment],
  before: Values,
  after: Values,
  worth: Rational,
) {
  require average.formula is :weighted_average(_, own) and identical(own, segments)
  require average.has_worth(worth, before, after)

  spec figures = subjects.figures_of(segments, before, after)
  claim contribution.amounts_of(average.found.children) == [
    worth.times(Effect.mix.change(figures).amount()),
    worth.times(Effect.rate.change(figures).amount()),
    worth.times(Effect.new.change(figures).amount()),
    worth.times(Effect.gone.change(figures).amount()),
  ]

  effect_has_worth(average, :mix, before, after, worth)
  effect_has_worth(average, :rate, before, after, worth)
  effect_has_worth(average, :new, before, after, worth)
  effect_has_worth(average, :gone, before, after, worth)
}

proof fn effect_has_worth(
  average: Explained,
  effect: Effect,
  before: Values,
  after: Values,
  worth: Rational,
) {
  require average.formula is :weighted_average(_, _), average.has_worth(worth, before, after)

  spec children = average.found.children
  claim children.size == 4
    and has_worth(children[Int(effect)], :effect(effect, average.segments()), before, after, worth)

  unfold subjects.Subject.formula(average.formula).multiplier(Int(effect), before, after)
  rational.zero_and_one(worth)
}

spec fn Explained.segments(self) -> [Segment] {
  if @formula is :weighted_average(_, segments) { segments } else { [] }
}

proof fn same_row(
  moves: Moves,
  effect: Effect,
  first: Explained,
  other: Explained,
  from: Int,
  at: Int,
  before: Values,
  after: Values,
  worth: Rational,
) {
  spec figures = subjects.figures_of(first.segments(), before, after)

  require 0 <= from < first.segments().size, 0 <= at < other.segments().size
  require moves.reorder_segment(first.segments()[from], other.segments()[at])
  require subjects.figures_of(other.segments(), before, after) == figures
  require first.has_worth(worth, before, after), other.has_worth(worth, before, after)

  spec row = first.row(effect, from, before, after)
  spec other_row = other.row(effect, at, before, after)
  claim moves.keep_row(effect, row, other_row, before, after)

  segment = first.segments()[from]
  same_shift(moves, segment, other.segments()[at], before, after)
  row_has_worth(first, effect, from, before, after, worth)
  row_has_worth(other, effect, at, before, after, worth)
  if row is some(source) and other_row is some(moved) {
    multiplier = effect.multiplier(figures, shift_of(segment, before, after))
    same_shares(
      moves.inner[if effect is :rate { 1 } else { 0 }],
      source.inner,
      moved.inner,
      before,
      after,
      worth.times(multiplier),
    )
  }
}

proof fn same_shift(moves: Moves, segment: Segment, moved: Segment, before: Values, after: Values) {
  require moves.reorder_segment(segment, moved)
  claim shift_of(moved, before, after) == shift_of(segment, before, after)

  same_result(moves.inner[0], segment.weight, moved.weight, before)
  same_result(moves.inner[0], segment.weight, moved.weight, after)
  same_result(moves.inner[1], segment.rate, moved.rate, before)
  same_result(moves.inner[1], segment.rate, moved.rate, after)
}

proof fn row_has_worth(
  average: Explained,
  effect: Effect,
  at: Int,
  before: Values,
  after: Values,
  worth: Rational,
) {
  spec segments = average.segments()

  require 0 <= at < segments.size, average.has_worth(worth, before, after)

  spec shift = shift_of(segments[at], before, after)
  spec multiplier = effect.multiplier(subjects.figures_of(segments, before, after), shift)
  claim (average.row(effect, at, before, after) is not none) == effect.lists(shift)
  claim if average.row(effect, at, before, after) is some(row) {
    row.amount == row.inner.found.amount.value()
      and identical(row.inner.formula, subjects.formula_under(effect, segments[at]))
      and row.inner.has_worth(worth.times(multiplier), before, after)
  }

  if effect.lists(shift) {
    effect_has_worth(average, effect, before, after, worth)
    listed_row_has_worth(
      average.found.children[Int(effect)],
      effect,
      segments,
      at,
      before,
      after,
      worth,
    )
  }
}

proof fn listed_row_has_worth(
  found: Contribution,
  effect: Effect,
  segments: [Segment],
  at: Int,
  before: Values,
  after: Values,
  worth: Rational,
) {
  require 0 <= at < segments.size, has_worth(found, :effect(effect, segments), before, after, worth)

  spec shift = shift_of(segments[at], before, after)
  spec multiplier = effect.multiplier(subjects.figures_of(segments, before, after), shift)
  spec place = listed(effect, segments[..at], before, after).size
  spec formula = subjects.formula_under(effect, segments[at])

  require effect.lists(shift)

  claim found.children.get(place) is some(row)
    and row.children.first() is some(child)
    and row.amount.value() == child.amount.value()
    and has_worth(child, :formula(formula), before, after, worth.times(multiplier))

  subjects.listed_at(effect, segments, at, before, after)
  prove subjects.Subject.effect(effect, segments).multiplier(place, before, after) == multiplier
  own = subjects.row_of(effect, segments[at])
  prove has_worth(found.children[place], own, before, after, worth.times(multiplier))
  unfold own.multiplier(0, before, after)
  rational.zero_and_one(worth.times(multiplier))
}

proof fn same_multiplier(
  moves: Moves,
  formula: Formula,
  reordered: Formula,
  before: Values,
  after: Values,
  at: Int,
) {
  spec changes = changes_of(operands_of(formula), before, after)
  spec moved_changes = changes_of(operands_of(reordered), before, after)

  require moves.reorder(formula, reordered), 0 <= at < moves.sources.size
  require 0 <= moves.sources[at] < changes.size

  claim shares.multiplier(operation_of(reordered), moved_changes, at)
    == shares.multiplier(operation_of(formula), changes, moves.sources[at])

  (operands, moved) = (operands_of(formula), operands_of(reordered))
  prove every i, source in moves.sources { moved_changes[i] == changes[source] } by {
    same_result(moves.inner[i], operands[source], moved[i], before)
    same_result(moves.inner[i], operands[source], moved[i], after)
  }

  all_orders.moving_permutes(changes, moved_changes, moves.sources)
  shares.listing_is_ignored(moved_changes.without(at), changes.without(moves.sources[at]), 0, 0)
}
