// The rules about totals by name, tried on random formulas.

import why_moved { Contribution, Formula, Fraction, Segment, explain }
import /src/model
import ./cases { Case, labels, random_case, weight_names }
import ./plain { inputs_of, name_of, operands_of, value_of }

const effects: List<Text> = ["mix", "rate", "new", "gone"]

type Role = input | other | effect

// A model of README.md's rule, which is built from the formula and takes only amounts from the
// result.
data Part { name: Text, role: Role, rows: List<Part> = [], without_rows: List<Part> = [] }

fn with_row(formula: Formula, case: Case) -> Part {
  var part = alone(formula)
  :weighted_average(_, segments) = formula
    else return Part { ..part, rows: operands_of(formula).map(operand => with_row(operand, case)) }

  part.rows = effects.map(name => Part { name, role: :effect })
  for segment in segments {
    had = not value_of(segment.weight, case.before).is_zero()
    has = not value_of(segment.weight, case.after).is_zero()
    for at, is_listed in [had and has, had and has, has and not had, had and not has] {
      if not is_listed { continue }
      shown = with_row(if effects[at] == "rate" { segment.rate } else { segment.weight }, case)
      part.rows[at].rows.push(Part { name: segment.name, role: :other, rows: [shown] })
    }

    if had != has { part.without_rows += all_in(segment.rate) }
    if not had and not has { part.without_rows += all_in_segment(segment) }
  }

  part
}

fn alone(formula: Formula) -> Part {
  Part { name: name_of(formula), role: if formula is :input(_) { :input } else { :other } }
}

fn all_in(formula: Formula) -> List<Part> {
  if formula is :weighted_average(_, segments) {
    return [alone(formula)] + segments.flat_map(all_in_segment)
  }

  [alone(formula)] + operands_of(formula).flat_map(all_in)
}

fn all_in_segment(segment: Segment) -> List<Part> {
  [Part { name: segment.name, role: :other }] + all_in(segment.weight) + all_in(segment.rate)
}

fn Part.has(self, name: Str, role: Role) -> Bool {
  (@name == name and @role == role)
    or @rows.any(part => part.has(name, role))
    or @without_rows.any(part => part.has(name, role))
}

fn Part.amounts(self, found: Contribution, name: Str, role: Role) -> List<Fraction> {
  if @name == name and @role == role { return [found.amount] }
  if role is :effect and @role is :effect { return [] }
  List.filled_by(@rows.size, at => @rows[at].amounts(found.children[at], name, role)).join([])
}

fn expect_totals_as_in_model(found: Contribution, part: Part) {
  for name in labels + weight_names + effects {
    role: Role = if part.has(name, :input) {
      :input
    } else if part.has(name, :other) {
      :other
    } else {
      :effect
    }

    amounts = part.amounts(found, name, role)
    expect found.total_for(name)
      == if amounts.is_empty() { none } else { some(model.total(amounts)) }
  }

  for at, child in found.children { expect_totals_as_in_model(child, part.rows[at]) }
}

test "at every row, a name's total is that of the rows for what it means there" (
  seed: u64,
  first: u8,
) {
  var case = random_case(seed, has_averages: each(false, true))

  // None, one or all of the effects lose their names, to groups and segments, an input or a weight.
  for at, name in ["f", "g", "e", "u"].first_items(each(0, 1, 4)) {
    case.rename(name, effects[(Int(first) + at) % 4])
  }

  found = explain(case.formula, case.before, case.after) catch _ { return }
  expect_totals_as_in_model(found, with_row(case.formula, case))
}

test "all the inputs' totals add up to the whole change, and unchanged ones add nothing" (
  seed: u64,
) {
  case = random_case(seed, has_averages: each(false, true))
  found = explain(case.formula, case.before, case.after) catch _ { return }
  names = Set.of(inputs_of(case.formula))
  expect model.total(names.filter_map(name => found.total_for(name))) == found.amount
  for name in names {
    if case.before.get(name) == case.after.get(name) and found.total_for(name) is some(total) {
      expect total.is_zero()
    }
  }
}

fn expect_effects_to_add_up(found: Contribution) {
  if found.children.map(child => child.name) == effects {
    expect model.total(effects.filter_map(name => found.total_for(name))) == found.amount
  }

  for child in found.children { expect_effects_to_add_up(child) }
}

test "each average's totals for the four effects add up to its amount" (seed: u64) {
  case = random_case(seed, has_averages: true)
  found = explain(case.formula, case.before, case.after) catch _ { return }
  expect_effects_to_add_up(found)
}
