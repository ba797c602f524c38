// The names in a formula, and what kind of thing has each one.

import ./formula as formulas { Formula, Segment }
import ./mix { Status }

// `other` is for the caller's other nodes and segments, and `effect` for mix, rate, new and gone.
pub type Kind = input | other | effect

pub data Label { name: Text, kind: Kind }

// The labels in a weighted average's parts that get no row. For why they're boxed, see the note on
// depth in formula.stet.
pub data Rowless { labels: Box<Set<Label>>? = none }

pub fn Rowless.has(self, label: Label) -> Bool { @labels is some(all) and all.value.has(label) }

// Adds the labels in the parts of a segment that get no row.
pub fn add_rowless(edit labels: Set<Label>, segment: Segment, status: Status) {
  claim every label: Label {
    labels.has(label) == ((old labels).has(label) or label.is_rowless_in(segment, status))
  }

  match status {
    :staying => {}
    :new | :gone => add_all(edit labels, segment.rate)
    :idle => add_segment(edit labels, segment)
  }
}

fn add_segment(edit labels: Set<Label>, segment: Segment) {
  claim every label: Label {
    labels.has(label) == ((old labels).has(label) or label.is_in_segment(segment))
  }

  add_all(edit labels, segment.rate)
  labels.put(Label { name: segment.name, kind: :other })
  add_all(edit labels, segment.weight)
}

fn add_all(edit labels: Set<Label>, formula: Formula) {
  claim every label: Label {
    labels.has(label) == ((old labels).has(label) or label.is_in(formula))
  }

  labels.put(label_of(formula))
  match formula {
    :input(_) | :constant(_, _) => {}
    :sum(_, operands) | :product(_, operands) => for operand in operands {
      add_all(edit labels, operand)
    }
    :difference(_, left, right) | :ratio(_, left, right) => {
      add_all(edit labels, left)
      add_all(edit labels, right)
    }
    :weighted_average(_, segments) => for segment in segments { add_segment(edit labels, segment) }
  }
}

fn label_of(formula: Formula) -> Label {
  match formula {
    :input(name) => Label { name, kind: :input }
    :constant(name, _) | :sum(name, _) | :product(name, _) => Label { name, kind: :other }
    :difference(name, _, _) | :ratio(name, _, _) | :weighted_average(name, _) => Label {
      name,
      kind: :other,
    }
  }
}

// Whether anything in the formula has this label. That doesn't depend on any values.
pub spec fn Label.is_in(self, formula: Formula) -> Bool {
  if @matches(formulas.name_of(formula), kind_of(formula)) { return true }
  match formula {
    :input(_) | :constant(_, _) => false
    :sum(_, operands) | :product(_, operands) => operands.any(operand => @is_in(operand))
    :difference(_, left, right) | :ratio(_, left, right) => @is_in(left) or @is_in(right)
    :weighted_average(_, segments) => segments.any(
      segment => @matches(segment.name, :other) or @is_in(segment.weight) or @is_in(segment.rate)
    )
  }
}

spec fn Label.is_in_segment(self, segment: Segment) -> Bool {
  @matches(segment.name, :other) or @is_in(segment.weight) or @is_in(segment.rate)
}

pub spec fn Label.is_rowless_in(self, segment: Segment, status: Status) -> Bool {
  match status {
    :staying => false
    :new | :gone => @is_in(segment.rate)
    :idle => @is_in_segment(segment)
  }
}

pub spec fn Label.matches(self, name: Text, kind: Kind) -> Bool { @name == name and @kind == kind }

pub spec fn kind_of(formula: Formula) -> Kind {
  if formula is :input(_) { :input } else { :other }
}
