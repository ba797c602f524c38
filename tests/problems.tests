// Which of a formula's several problems is reported.

import why_moved { Formula, Problem, Side, Values, explain, parse_values }
import ./plain { joined, name_of, operands_of, value_of }

// "new" has no value before, "gone" has none after, and "unknown" has neither.
fn values_of(side: Side) -> Values {
  match side {
    :before => parse_values([("zero", "0"), ("rose", "0"), ("fell", "1"), ("gone", "1")])
    :after => parse_values([("zero", "0"), ("rose", "1"), ("fell", "0"), ("new", "1")])
  }
}

fn reported(formula: Formula) -> Problem? {
  (before, after) = (values_of(:before), values_of(:after))
  _ = explain(formula, before, after) catch problem { return problem }
  none
}

fn message(formula: Formula) -> Text { "{reported(formula) else panic("it has no problem")}" }

fn rate(top: Str, bottom: Str) -> Formula { :ratio("rate", :input(top), :input(bottom)) }

test "an input that's missing on both sides is reported as before" {
  expect message(:input("unknown")) == "missing value at unknown, before the change"
}

test "the left child's problem comes first, whichever side it's on" {
  (left, right) = (Formula.input("gone"), Formula.input("new"))
  for formula in joined("top", left, right) {
    expect message(formula) == "missing value at top > gone, after the change"
  }
}

test "a child's problem comes ahead of its parent's" {
  expect message(rate("gone", "zero")) == "missing value at rate > gone, after the change"
  expect message(:ratio("top", rate("rose", "fell"), :input("zero")))
    == "division by zero at top > rate, after the change"
}

test "a division by zero comes ahead of a missing value to its right" {
  expect message(:sum("top", [rate("rose", "fell"), :input("unknown")]))
    == "division by zero at top > rate, after the change"
}

test "every small formula reports the first of its problems" {
  inputs = ["zero", "rose", "fell", "new", "gone", "unknown"].map(name => Formula.input(name))
  pairs = inputs.flat_map(left => inputs.flat_map(right => joined("pair", left, right)))
  for pair in pairs {
    for input in inputs {
      for formula in joined("top", pair, input) + joined("top", input, pair) {
        expect reported(formula) == first_problem(formula)
      }
    }
  }
}

// The order in NOTES.md: children from left to right, then their parent, and before ahead of after.
fn first_problem(formula: Formula) -> Problem? {
  names: List<Text> = [name_of(formula)]
  for at, operand in operands_of(formula) {
    if first_problem(operand) is some(inner) {
      return Problem { ..inner, names: names + inner.names, path: [at] + inner.path }
    }
  }

  for side in [Side.before, :after] {
    values = values_of(side)
    if formula is :input(name) and not values.has(name) {
      return Problem { reason: :missing_value, side, names }
    }

    if formula is :ratio(_, _, bottom) and value_of(bottom, values).is_zero() {
      return Problem { reason: :division_by_zero, side, names }
    }
  }

  none
}
