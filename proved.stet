// The promises of SPEC.md in a caller's own terms, proved of the real `explain` and `round`. The
// terms that they use come after them, and their lemmas are in src/proofs/.

part src/proofs/unchanged_inputs, src/proofs/totals, src/proofs/average_shares

import ./why_moved { Contribution, Formula, Rounded, Segment, Values, explain }
import ./src/contribution {
  describes, has_label, has_row, has_worth, keeps_labels, meaning_of, total_of,
}
import ./src/effects { Effect }
import ./src/formula as formulas { operands_of, result_of }
import ./src/labels { Label }
import ./src/rational { Rational, sum_of, whole }
import ./src/reordering { Explained, Moves }
import ./src/shares
import ./src/subjects { Subject }

// An input that the caller gave equal values gets zero wherever it appears, both before and after
// rounding.
pub proof fn unchanged_inputs_get_zero(
  formula: Formula,
  before: Values,
  after: Values,
  name: Text,
  places: Size,
) {
  require before.get(name) is some(was)
    and after.get(name) is some(now)
    and was.value() == now.value()
  claim if explain(formula, before, after) returns exact and exact.round(places) returns shown {
    gets_zero(name, :formula(formula), before, after, exact, shown)
  }

  if explain(formula, before, after) returns exact and exact.round(places) returns shown {
    zero_at_each_use(:formula(formula), before, after, name, places, exact, shown)
  }
}

// Its total is zero if it has a row, and otherwise it has none, whatever the other nodes are
// called.
pub proof fn unchanged_inputs_total_zero(
  formula: Formula,
  before: Values,
  after: Values,
  name: Text,
) {
  require Label { name, kind: :input }.is_in(formula)
  require before.get(name) is some(was)
    and after.get(name) is some(now)
    and was.value() == now.value()
  claim if explain(formula, before, after) returns exact and exact.total_for(name) returns total {
    if shows_input(formula, name, before, after) {
      total is some(amount) and amount.value() == whole(0)
    } else {
      total is none
    }
  }

  if explain(formula, before, after) returns exact {
    keeps_labels(exact, :formula(formula), before, after, Label { name, kind: :input })
    zero_in_total(:formula(formula), before, after, name, exact)
  }
}

// The totals of all of a formula's inputs add up to the whole change. `total_for` claims to return
// `total_of` what a name means, or none in place of zero if there's no row.
pub proof fn input_totals_add_up(formula: Formula, before: Values, after: Values, inputs: [Label]) {
  require inputs.all_distinct(input => input)
  require every label: Label {
    inputs.has(label) == (label.kind is :input and label.is_in(formula))
  }

  claim if explain(formula, before, after) returns exact {
    sum_of(inputs.map(input => total_of(exact, meaning_of(exact, input.name))))
      == exact.amount.value()
  }

  if explain(formula, before, after) returns exact {
    prove every label: Label {
      if label.kind is :input { has_label(exact, label) == inputs.has(label) }
    } by {
      if label.kind is :input { keeps_labels(exact, :formula(formula), before, after, label) }
    }

    prove inputs.map(input => total_of(exact, meaning_of(exact, input.name)))
      == inputs.map(input => total_of(exact, input))
    inputs_make_up_row(exact, inputs)
  }
}

// What a name means to `total_for` depends on the formula alone, and never on the values.
pub proof fn meaning_ignores_values(formula: Formula, before: Values, after: Values, name: Text) {
  spec is_input = Label { name, kind: :input }.is_in(formula)
  spec is_other = Label { name, kind: :other }.is_in(formula)
  claim if explain(formula, before, after) returns exact {
    meaning_of(exact, name).kind
      == if is_input { :input } else if is_other { :other } else { :effect }
  }

  if explain(formula, before, after) returns exact {
    // The tree has each of these two labels just if the formula does.
    keeps_labels(exact, :formula(formula), before, after, Label { name, kind: :input })
    keeps_labels(exact, :formula(formula), before, after, Label { name, kind: :other })
  }
}

// An average's totals for the four effects add up to its amount, if it uses none of those names.
pub proof fn effect_totals_add_up(
  found: Contribution,
  name: Text,
  segments: List<Segment>,
  before: Values,
  after: Values,
) {
  spec average = Formula.weighted_average(name, segments)

  require describes(found, :formula(average), before, after)
  require every label: Label {
    if label.is_in(average) { not ["mix", "rate", "new", "gone"].has(label.name) }
  }

  claim if found.total_for("mix") returns mix
      and found.total_for("rate") returns rate
      and found.total_for("new") returns new
      and found.total_for("gone") returns gone {
    mix is some(a)
      and rate is some(b)
      and new is some(c)
      and gone is some(d)
      and sum_of([a.value(), b.value(), c.value(), d.value()]) == found.amount.value()
  }

  effect_is_its_total(found, average, 0, Label { name: "mix", kind: :effect }, before, after)
  effect_is_its_total(found, average, 1, Label { name: "rate", kind: :effect }, before, after)
  effect_is_its_total(found, average, 2, Label { name: "new", kind: :effect }, before, after)
  effect_is_its_total(found, average, 3, Label { name: "gone", kind: :effect }, before, after)
  amounts = contribution.amounts_of(found.children)
  prove amounts == [amounts[0], amounts[1], amounts[2], amounts[3]]
}

// Each operand's share is its average effect over all the orders in which it and its siblings could
// have changed. That holds inside a weighted average's weights and rates too.
pub proof fn shares_are_averages(formula: Formula, before: Values, after: Values) {
  claim if explain(formula, before, after) returns found {
    has_average_shares(found, :formula(formula), before, after, whole(1))
  }

  if explain(formula, before, after) returns found {
    averages_at_each_level(found, :formula(formula), before, after, whole(1))
  }
}

// Reordering any of a formula's sums, products and segments, at any depth, alters no exact share.
pub proof fn reordering_alters_no_share(
  moves: Moves,
  formula: Formula,
  reordered: Formula,
  before: Values,
  after: Values,
) {
  require moves.reorder(formula, reordered)
  claim if explain(formula, before, after) returns found
      and explain(reordered, before, after) returns other {
    moves.keep_shares(
      Explained { formula, found },
      Explained { formula: reordered, found: other },
      before,
      after,
    )
  }

  // Nor does it make a problem or mend one, since these decide whether `explain` succeeds.
  claim formulas.has_result(reordered, before) == formulas.has_result(formula, before)
  claim formulas.has_result(reordered, after) == formulas.has_result(formula, after)

  reordering.same_result(moves, formula, reordered, before)
  reordering.same_result(moves, formula, reordered, after)
  if explain(formula, before, after) returns found
      and explain(reordered, before, after) returns other {
    reordering.same_shares(
      moves,
      Explained { formula, found },
      Explained { formula: reordered, found: other },
      before,
      after,
      whole(1),
    )
  }
}

// That promise would be empty if no moves met its condition. These turn a × (b + c) into (c + b) ×
// a.
pub proof fn moves_reach_every_level(name: Text, a: Text, b: Text, c: Text) {
  spec stay = Moves { sources: [], inner: [] }
  spec swap_terms = Moves { sources: [1, 0], inner: [stay, stay] }
  claim Moves { sources: [1, 0], inner: [swap_terms, stay] }.reorder(
    :product(name, [:input(a), :sum(name, [:input(b), :input(c)])]),
    :product(name, [:sum(name, [:input(c), :input(b)]), :input(a)]),
  )
}

// And these swap two segments, and the terms of one's rate.
pub proof fn moves_reach_segments(name: Text, a: Text, b: Text) {
  spec stay = Moves { sources: [], inner: [] }
  spec swap_terms = Moves { sources: [1, 0], inner: [stay, stay] }
  spec keep = Moves { sources: [0, 1], inner: [stay, stay] }
  spec swap_in_rate = Moves { sources: [0, 1], inner: [stay, swap_terms] }
  spec plain = Segment { name, weight: :input(a), rate: :input(b) }
  claim Moves { sources: [1, 0], inner: [swap_in_rate, keep] }.reorder(
    :weighted_average(name, [plain, Segment { ..plain, rate: :sum(name, [:input(a), :input(b)]) }]),
    :weighted_average(name, [Segment { ..plain, rate: :sum(name, [:input(b), :input(a)]) }, plain]),
  )
}

// If the staying weights all change by one factor, mix is exactly zero. `explain` claims
// `describes` of every node, so this and the next two hold wherever an average appears.
pub proof fn one_factor_is_no_mix(
  found: Contribution,
  name: Text,
  segments: List<Segment>,
  before: Values,
  after: Values,
  factor: Rational,
) {
  spec average = Formula.weighted_average(name, segments)

  require formulas.has_result(average, before), formulas.has_result(average, after)
  require describes(found, :formula(average), before, after)
  require every segment in segments {
    if stays(segment, before, after) {
      result_of(segment.weight, after) == result_of(segment.weight, before).times(factor)
    }
  }

  claim found.children.get(0) is some(mix) and mix.name == "mix" and mix.amount.value() == whole(0)

  effects.one_factor_is_no_mix(subjects.shifts_of(segments, before, after), factor)
  prove describes(found.children[0], :effect(:mix, segments), before, after)
}

// If any segments stay, and their rates all change by one amount, that's rate's own change.
pub proof fn one_step_is_all_rate(
  found: Contribution,
  name: Text,
  segments: List<Segment>,
  before: Values,
  after: Values,
  step: Rational,
) {
  spec average = Formula.weighted_average(name, segments)

  require formulas.has_result(average, before), formulas.has_result(average, after)
  require describes(found, :formula(average), before, after)
  require segments.any(segment => stays(segment, before, after))
  require every segment in segments {
    if stays(segment, before, after) {
      result_of(segment.rate, after).minus(result_of(segment.rate, before)) == step
    }
  }

  claim found.children.get(1) is some(rate)
    and rate.name == "rate"
    and rate.after.value().minus(rate.before.value()) == step

  effects.one_step_is_all_rate(subjects.shifts_of(segments, before, after), step)
  prove describes(found.children[1], :effect(:rate, segments), before, after)
}

// Whether each use of the input has a node of that name in both trees, whose amount is zero.
spec fn gets_zero(
  name: Text,
  subject: Subject,
  before: Values,
  after: Values,
  exact: Contribution,
  shown: Rounded,
) -> Bool {
  if subject is :formula(:input(own)) and own == name {
    return exact.name == name
      and exact.amount.value() == whole(0)
      and shown.name == name
      and shown.units.value() == 0
  }

  inner = subject.children(before, after)
  exact.children.size == inner.size
    and shown.children.size == inner.size
    and every at, child in exact.children {
      gets_zero(name, inner[at], before, after, child, shown.children[at])
    }
}

// Whether the formula uses the input, other than in an idle segment or a new or gone one's rate.
spec fn shows_input(formula: Formula, name: Text, before: Values, after: Values) -> Bool {
  if formula is :weighted_average(_, segments) {
    return segments.any(segment => {
      (had, has) = (has_weight(segment, before), has_weight(segment, after))
      ((had or has) and shows_input(segment.weight, name, before, after))
        or (had and has and shows_input(segment.rate, name, before, after))
    })
  }

  (formula is :input(own) and own == name)
    or operands_of(formula).any(operand => shows_input(operand, name, before, after))
}

spec fn has_weight(segment: Segment, values: Values) -> Bool {
  result_of(segment.weight, values) != whole(0)
}

spec fn stays(segment: Segment, before: Values, after: Values) -> Bool {
  has_weight(segment, before) and has_weight(segment, after)
}

// `worth` turns this node's units into the whole result's, for the node and its children alike.
spec fn has_average_shares(
  found: Contribution,
  subject: Subject,
  before: Values,
  after: Values,
  worth: Rational,
) -> Bool {
  inner = subject.children(before, after)
  found.amount.value() == worth.times(found.after.value().minus(found.before.value()))
    and found.children.size == inner.size
    and every at, child in found.children {
      is_average_share(child, at, subject, before, after, worth)
        and has_average_shares(
          child,
          inner[at],
          before,
          after,
          worth.times(subject.multiplier(at, before, after)),
        )
    }
}

// A weighted average, its effects and their rows follow README.md's table instead.
spec fn is_average_share(
  child: Contribution,
  at: Int,
  parent: Subject,
  before: Values,
  after: Values,
  worth: Rational,
) -> Bool {
  :formula(formula) = parent else return true
  if formula is :weighted_average(_, _) { return true }
  changes = formulas.changes_of(operands_of(formula), before, after)
  child.amount.value()
    == worth.times(shares.average_effect(formulas.operation_of(formula), changes, at))
}
