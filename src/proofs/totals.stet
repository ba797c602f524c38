// The inputs' totals make up each row, and an average's effects are their own totals.

part of proved

proof fn inputs_make_up_row(row: Contribution, inputs: [Label]) {
  require inputs.all_distinct(input => input), every input in inputs { input.kind is :input }
  require every label: Label {
    if label.kind is :input and has_label(row, label) { inputs.has(label) }
  }

  claim sum_of(inputs.map(input => total_of(row, input))) == row.amount.value()

  own = contribution.label_of(row)
  if own.kind is :input {
    prove has_label(row, own)
    if inputs.find(own) is some(at) {
      rational.sum_one_term(inputs.map(input => total_of(row, input)), at)
    }
  } else {
    prove every child in row.children {
      sum_of(inputs.map(input => total_of(child, input))) == child.amount.value()
    } by {
      inputs_make_up_row(child, inputs)
    }

    inputs_make_up_rows(row.children, inputs, inputs.map(input => total_of(row, input)))
  }
}

proof fn inputs_make_up_rows(rows: [Contribution], inputs: [Label], totals: [Rational]) {
  require every row in rows {
    sum_of(inputs.map(input => total_of(row, input))) == row.amount.value()
  }

  require totals.size == inputs.size
  require every at, input in inputs { totals[at] == sum_of(rows.map(row => total_of(row, input))) }
  decreases rows.size
  claim sum_of(totals) == sum_of(contribution.amounts_of(rows))

  if rows.last() is some(last) {
    rest = rows[..rows.size - 1]
    earlier = inputs.map(input => sum_of(rest.map(row => total_of(row, input))))
    inputs_make_up_rows(rest, inputs, earlier)
    rational.sum_in_step(earlier, inputs.map(input => total_of(last, input)), totals)
  } else {
    rational.sum_equal_terms(totals, whole(0))
    rational.zero_and_one(whole(totals.size))
  }
}

proof fn effect_is_its_total(
  found: Contribution,
  average: Formula,
  at: Int,
  label: Label,
  before: Values,
  after: Values,
) {
  require average is :weighted_average(_, _), describes(found, :formula(average), before, after)
  require 0 <= at < 4, label.matches(["mix", "rate", "new", "gone"][at], :effect)
  require not Label { ..label, kind: :input }.is_in(average),
    not Label { ..label, kind: :other }.is_in(average)
  claim found.children.size == 4 and meaning_of(found, label.name) == label
  claim has_row(found, label) and total_of(found, label) == found.children[at].amount.value()

  inner = Subject.formula(average).children(before, after)

  // No input and no other node has the name, so it means the effect.
  keeps_labels(found, :formula(average), before, after, Label { ..label, kind: :input })
  keeps_labels(found, :formula(average), before, after, Label { ..label, kind: :other })

  prove every i, child in found.children {
    has_row(child, label) == (i == at)
      and total_of(child, label) == if i == at { child.amount.value() } else { whole(0) }
  } by {
    prove describes(child, inner[i], before, after)
  }

  rational.sum_one_term(found.children.map(child => total_of(child, label)), at)
}
