// What each node of a tree of contributions is about. Only claims use this.

import ./effects { Effect, Figures, Shift }
import ./formula as formulas {
  Formula, Segment, Values, changes_of, operands_of, pair_of, result_of,
}
import ./labels { Kind, Label, Rowless }
import ./mix
import ./rational { Rational, whole }
import ./shares { Change }

pub spec type Subject =
  | formula(Formula)
  | effect(Effect, List<Segment>)  // One of the four, for an average of all these segments.
  | row(Text, Formula)             // A segment's name, and its weight or its rate.

pub spec fn Subject.name(self) -> Text {
  match self {
    :formula(formula) => formulas.name_of(formula)
    :effect(effect, _) => effect.name
    :row(name, _) => name
  }
}

pub spec fn Subject.kind(self) -> Kind {
  match self {
    :formula(formula) => labels.kind_of(formula)
    :effect(_, _) => :effect
    :row(_, _) => :other
  }
}

// Whether `rowless` is just the labels in this node's own parts that get no row.
pub spec fn Subject.has_rowless(self, rowless: Rowless, before: Values, after: Values) -> Bool {
  every label: Label { rowless.has(label) == @hides(label, before, after) }
}

pub spec fn Subject.hides(self, label: Label, before: Values, after: Values) -> Bool {
  self is :formula(:weighted_average(_, segments))
    and segments.any(
      segment => label.is_rowless_in(segment, mix.exact_status(shift_of(segment, before, after)))
    )
}

pub spec fn Subject.has_label(self, label: Label, before: Values, after: Values) -> Bool {
  match self {
    :formula(formula) => label.is_in(formula)
    :row(name, formula) => label.matches(name, :other) or label.is_in(formula)
    :effect(effect, segments) => label.matches(effect.name, @kind())
      or segments.any(
        segment => effect.lists(shift_of(segment, before, after))
          and (label.matches(segment.name, :other) or label.is_in(formula_under(effect, segment)))
      )
  }
}

pub spec fn Subject.has_result(self, values: Values) -> Bool {
  match self {
    :formula(formula) | :row(_, formula) => formulas.has_result(formula, values)
    :effect(_, segments) => segments.all(segment => formulas.has_pair(segment, values))
  }
}

pub spec fn Subject.change(self, before: Values, after: Values) -> Change {
  match self {
    :formula(formula) | :row(_, formula) => Change {
      before: result_of(formula, before),
      after: result_of(formula, after),
    }
    :effect(effect, segments) => effect.change(figures_of(segments, before, after))
  }
}

pub spec fn Subject.children(self, before: Values, after: Values) -> [Subject] {
  match self {
    :formula(:weighted_average(_, all)) => [
      :effect(:mix, all),
      :effect(:rate, all),
      :effect(:new, all),
      :effect(:gone, all),
    ]
    :formula(formula) => operands_of(formula).map(operand => Subject.formula(operand))
    :effect(effect, segments) =>
      listed(effect, segments, before, after).map(segment => row_of(effect, segment))
    :row(_, formula) => [:formula(formula)]
  }
}

// What a unit of change in the child at `at` adds to this node.
pub spec fn Subject.multiplier(self, at: Int, before: Values, after: Values) -> Rational {
  opaque

  require 0 <= at < @children(before, after).size

  match self {
    :formula(:weighted_average(_, _)) | :row(_, _) => whole(1)
    :formula(formula) => shares.multiplier(
      formulas.operation_of(formula),
      changes_of(operands_of(formula), before, after),
      at,
    )
    :effect(effect, segments) => {
      segment = listed(effect, segments, before, after)[at]
      effect.multiplier(figures_of(segments, before, after), shift_of(segment, before, after))
    }
  }
}

pub spec fn listed(
  effect: Effect,
  segments: [Segment],
  before: Values,
  after: Values,
) -> [Segment] {
  segments.filter(segment => effect.lists(shift_of(segment, before, after)))
}

pub spec fn row_of(effect: Effect, segment: Segment) -> Subject {
  :row(segment.name, formula_under(effect, segment))
}

pub spec fn formula_under(effect: Effect, segment: Segment) -> Formula {
  if effect is :rate { segment.rate } else { segment.weight }
}

pub spec fn figures_of(segments: [Segment], before: Values, after: Values) -> Figures {
  effects.figures_of(shifts_of(segments, before, after))
}

pub spec fn shifts_of(segments: [Segment], before: Values, after: Values) -> [Shift] {
  segments.map(segment => shift_of(segment, before, after))
}

pub spec fn shift_of(segment: Segment, before: Values, after: Values) -> Shift {
  Shift { before: pair_of(segment, before), after: pair_of(segment, after) }
}

pub proof fn child_has_results(subject: Subject, at: Int, before: Values, after: Values) {
  spec inner = subject.children(before, after)

  require subject.has_result(before), subject.has_result(after), 0 <= at < inner.size

  claim inner[at].has_result(before) and inner[at].has_result(after)
}

pub proof fn label_is_here_or_below(subject: Subject, label: Label, before: Values, after: Values) {
  require label.kind is not :effect
  claim subject.has_label(label, before, after)
    == (label.matches(subject.name(), subject.kind())
      or subject.hides(label, before, after)
      or subject.children(before, after).any(child => child.has_label(label, before, after)))
}

pub proof fn listed_shifts(effect: Effect, segments: [Segment], before: Values, after: Values) {
  decreases segments.size

  spec own = listed(effect, segments, before, after)
  spec rows = effect.rows(shifts_of(segments, before, after))
  claim rows.size == own.size
  claim every at, segment in own { rows[at] == shift_of(segment, before, after) }

  if segments.last() is some(last) {
    (rest, shift) = (segments[..segments.size - 1], shift_of(last, before, after))
    listed_shifts(effect, rest, before, after)
  }
}

pub proof fn listed_at(
  effect: Effect,
  segments: [Segment],
  at: Int,
  before: Values,
  after: Values,
) {
  require 0 <= at < segments.size, effect.lists(shift_of(segments[at], before, after))
  decreases segments.size

  spec all = listed(effect, segments, before, after)
  spec place = listed(effect, segments[..at], before, after).size
  claim place < all.size and identical(all[place], segments[at])

  rest = segments[..segments.size - 1]
  if at < rest.size { listed_at(effect, rest, at, before, after) }
}
