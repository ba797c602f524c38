// The nodes that are built for a weighted average add up, and are the ones that it should have.

part of formula

proof fn children_add_up(split: Split, children: [Node], terms: [Rational]) {
  require split.multipliers.size == children.size, terms.size == children.size
  require every at, child in children {
    terms[at] == split.multipliers[at].value().times(child.movement.exact_change())
  }

  require sum_of(terms) == split.movement.exact_change()
  claim splits.adds_up(split.movement, split.multipliers, children.map(child => child.movement))

  total_share_is_sum(split.multipliers, children.map(child => child.movement), terms)
}

proof fn total_share_is_sum(multipliers: [Fraction], operands: [Movement], terms: [Rational]) {
  require operands.size <= multipliers.size, terms.size == operands.size
  require every at, operand in operands {
    terms[at] == multipliers[at].value().times(operand.exact_change())
  }

  decreases terms.size
  claim splits.total_share(multipliers, operands) == sum_of(terms)

  if terms.size > 0 {
    total_share_is_sum(multipliers, operands[..terms.size - 1], terms[..terms.size - 1])
  }
}

proof fn effect_adds_up(effect: Effect, split: Split, rows: [Rows]) {
  spec shifts = shifts_in(rows)
  spec figures = effects.figures_of(shifts)

  require effects.have_averages(shifts),
    mix.is_split_of(split, effect, figures, effect.rows(shifts))

  claim splits.adds_up(
    split.movement,
    split.multipliers,
    nodes_under(effect, rows).map(child => child.movement),
  )

  (listed, children) = (effect.rows(shifts), nodes_under(effect, rows))
  terms = effect.row_shares(figures, listed)
  nodes_have_row_changes(effect, rows)
  prove every at, child in children {
    terms[at] == split.multipliers[at].value().times(child.movement.exact_change())
  } by {
    unfold effect.row_share(figures, listed[at])
  }

  effects.rows_add_up(effect, shifts)
  children_add_up(split, children, terms)
}

proof fn nodes_have_row_changes(effect: Effect, rows: [Rows]) {
  decreases rows.size

  spec listed = effect.rows(shifts_in(rows))
  spec children = nodes_under(effect, rows)
  claim children.size == listed.size
  claim every at, child in children { child.movement.exact() == effect.row_change(listed[at]) }

  if rows.last() is some(last) {
    rest = rows[..rows.size - 1]
    nodes_have_row_changes(effect, rest)
    prove shifts_in(rows) == shifts_in(rest) + [last.exact()]
  }
}

proof fn average_adds_up(split: Split, children: [Node], figures: Figures) {
  require is_in_full(split.multipliers, 4),
    split.movement.exact() == figures.average,
    children.size == 4
  require children[0].movement.exact() == Effect.mix.change(figures)
  require children[1].movement.exact() == Effect.rate.change(figures)
  require children[2].movement.exact() == Effect.new.change(figures)
  require children[3].movement.exact() == Effect.gone.change(figures)
  claim splits.adds_up(split.movement, split.multipliers, children.map(child => child.movement))

  terms = children.map(child => child.movement.exact_change())
  prove every term in terms { term == whole(1).times(term) } by { rational.zero_and_one(term) }
  prove sum_of(terms) == terms[0].plus(terms[1]).plus(terms[2]).plus(terms[3]) by {
    unfold sum_of(terms) 5
    rational.zero_and_one(terms[0])
  }

  effects.effects_add_up(figures)
  children_add_up(split, children, terms)
}

proof fn rows_give_results(rows: [Rows], segments: [Segment], before: Values, after: Values) {
  require are_rows_for(rows, segments, before, after), have_pairs(segments, before, after)

  spec shifts = shifts_in(rows)
  claim shifts == subjects.shifts_of(segments, before, after)
  claim effects.have_no_negative_weight(shifts)
  claim effects.starts(shifts) == segments.map(segment => pair_of(segment, before))
  claim effects.ends(shifts) == segments.map(segment => pair_of(segment, after))

  prove every at, segment in segments { shifts[at] == subjects.shift_of(segment, before, after) }
}

proof fn average_is_for(
  node: Node,
  name: Text,
  rows: [Rows],
  segments: List<Segment>,
  before: Values,
  after: Values,
) {
  require are_rows_for(rows, segments, before, after), have_pairs(segments, before, after)
  require node.lists(name, rows), are_rowless(node.rowless, segments, rows)
  claim node.is_for(:formula(:weighted_average(name, segments)), before, after)

  subject: Subject = :formula(:weighted_average(name, segments))
  rows_give_results(rows, segments, before, after)
  prove subject.has_rowless(node.rowless, before, after)
  prove every at in 0..4 { subject.multiplier(at, before, after) == whole(1) }
  effect_is_for(node.children[0], :mix, rows, segments, before, after)
  effect_is_for(node.children[1], :rate, rows, segments, before, after)
  effect_is_for(node.children[2], :new, rows, segments, before, after)
  effect_is_for(node.children[3], :gone, rows, segments, before, after)
}

proof fn effect_is_for(
  node: Node,
  effect: Effect,
  rows: [Rows],
  segments: [Segment],
  before: Values,
  after: Values,
) {
  require are_rows_for(rows, segments, before, after), node.is_effect(effect, rows)
  require shifts_in(rows) == subjects.shifts_of(segments, before, after)
  claim node.is_for(:effect(effect, segments), before, after)

  subject: Subject = :effect(effect, segments)
  nodes_are_for_rows(effect, rows, segments, before, after)
  subjects.listed_shifts(effect, segments, before, after)
  prove every at in 0..node.children.size {
    node.multiplier(at) == subject.multiplier(at, before, after)
  }
}

proof fn nodes_are_for_rows(
  effect: Effect,
  rows: [Rows],
  segments: [Segment],
  before: Values,
  after: Values,
) {
  require are_rows_for(rows, segments, before, after)
  decreases rows.size

  spec listed = subjects.listed(effect, segments, before, after)
  spec children = nodes_under(effect, rows)
  claim children.size == listed.size
  claim every at, child in children {
    child.is_for(subjects.row_of(effect, listed[at]), before, after)
  }

  if rows.size > 0 {
    at = rows.size - 1
    nodes_are_for_rows(effect, rows[..at], segments[..at], before, after)
  }
}

proof fn same_values_fail_before(formula: Formula, path: [Size], side: Side, values: Values) {
  require comes_first(formula, path, side, values, values)
  decreases path.size
  claim comes_first(formula, path, :before, values, values)

  if path.first() is some(step) {
    if formula is :weighted_average(_, segments) {
      (segment, rest) = (segments[step], path[1..])
      if rest.first() == 0 {
        same_values_fail_before(segment.weight, rest[1..], side, values)
      } else if rest.size > 0 and result_of(segment.weight, values) != whole(0) {
        same_values_fail_before(segment.rate, rest[1..], side, values)
      }
    } else {
      same_values_fail_before(operands_of(formula)[step], path[1..], side, values)
    }
  }
}
