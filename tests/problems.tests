// Which of a formula's several problems is reported.

import why_moved { Formula, Problem, Segment, Side, Values, explain, parse_values }
import /src/samples { number }
import ./by_hand { exactly, explained }
import ./cases { random_case }
import ./plain { joined, name_of, operands_of, value_of }

// "new" has no value before, "gone" has none after, and "unknown" has neither.
fn values_of(side: Side) -> Values {
  match side {
    :before => parse_values([("zero", "0"), ("rose", "0"), ("fell", "1"), ("gone", "1")])
    :after => parse_values([("zero", "0"), ("rose", "1"), ("fell", "0"), ("new", "1")])
  }
}

fn reported(formula: Formula) -> Problem? {
  (before, after) = (values_of(:before), values_of(:after))
  _ = explain(formula, before, after) catch problem { return problem }
  none
}

fn message(formula: Formula) -> Text { "{reported(formula) else panic("it has no problem")}" }

fn rate(top: Str, bottom: Str) -> Formula { :ratio("rate", :input(top), :input(bottom)) }

test "an input that's missing on both sides is reported as before" {
  expect message(:input("unknown")) == "missing value at unknown, before the change"
}

test "the left child's problem comes first, whichever side it's on" {
  (left, right) = (Formula.input("gone"), Formula.input("new"))
  for formula in joined("top", left, right) {
    expect message(formula) == "missing value at top > gone, after the change"
  }
}

test "a child's problem comes ahead of its parent's" {
  expect message(rate("gone", "zero")) == "missing value at rate > gone, after the change"
  expect message(:ratio("top", rate("rose", "fell"), :input("zero")))
    == "division by zero at top > rate, after the change"
}

test "a division by zero comes ahead of a missing value to its right" {
  expect message(:sum("top", [rate("rose", "fell"), :input("unknown")]))
    == "division by zero at top > rate, after the change"
}

test "a denominator that passes through zero is no problem" {
  gap: Formula = :difference("gap", :input("p"), :input("q"))
  formula: Formula = :ratio("all", :constant("top", number("100")), gap)
  expect exactly(explained(formula, [("p", "3", "2"), ("q", "2", "3")]))
    == "all -200 [top 0, gap -200 [p -100, q -100]]"
}

test "every small formula reports the first of its problems" {
  inputs = ["zero", "rose", "fell", "new", "gone", "unknown"].map(name => Formula.input(name))
  pairs = inputs.flat_map(left => inputs.flat_map(right => joined("pair", left, right)))
  sides = both_sides()
  for pair in pairs {
    for input in inputs {
      for formula in joined("top", pair, input) + joined("top", input, pair) {
        expect reported(formula) == first_problem(formula, sides)
      }
    }
  }
}

fn average(name: Str, pairs: [(Formula, Formula)]) -> Formula {
  :weighted_average(name, pairs.map(((weight, rate)) => Segment { name: "part", weight, rate }))
}

fn negated(name: Str) -> Formula { :difference("minus", :input("zero"), :input(name)) }

test "a rate that's only needed after the change has its problem there" {
  expect message(average("top", [(:input("rose"), :input("unknown"))]))
    == "missing value at top > part > unknown, after the change"
}

test "a negative weight is no problem in a rate that isn't needed" {
  // Its first weight is -1 before the change, and 0 after.
  inner = average("inner", [(negated("fell"), :input("zero")), (:input("rose"), :input("zero"))])
  expect message(inner) == "negative weight at inner > part, before the change"
  expect reported(average("top", [(:input("fell"), :input("gone")), (:input("rose"), inner)]))
    is none
}

test "every small average reports the first of its problems" {
  inputs = ["zero", "rose", "fell", "new", "gone", "unknown"].map(name => Formula.input(name))
  one: Formula = :product("one", [])
  weights = inputs + [one, negated("rose"), negated("fell"), :difference("minus", inputs[0], one)]
  rates = inputs[2..] + [rate("rose", "rose"), rate("fell", "fell"), rate("new", "gone")]
  pairs = weights.flat_map(weight => rates.map(own => (weight, own)))
  sides = both_sides()
  for first in pairs {
    for second in pairs {
      formula = average("top", [first, second])
      expect reported(formula) == first_problem(formula, sides)
    }
  }
}

test "a random formula with averages reports the first of its problems" (seed: u64) {
  var case = random_case(seed, has_averages: true)
  if each(false, true) { _ = case.before.swap_remove("a") }
  if each(false, true) { _ = case.after.swap_remove("b") }
  expected = first_problem(case.formula, [(:before, case.before), (:after, case.after)])
  _ = explain(case.formula, case.before, case.after) catch problem {
    expect expected == problem
    return
  }

  expect expected is none
}

fn both_sides() -> List<(Side, Values)> { Side.all.map(side => (side, values_of(side))) }

// The order in NOTES.md: children from left to right, then their parent, and before ahead of after.
// `sides` has just those on which this formula is needed.
fn first_problem(formula: Formula, sides: [(Side, Values)]) -> Problem? {
  names: List<Text> = [name_of(formula)]
  inner = if formula is :weighted_average(_, segments) {
    segments.map(segment => segment_problem(segment, sides))
  } else {
    operands_of(formula).map(operand => first_problem(operand, sides))
  }

  for at, found in inner {
    if found is some(problem) { return placed(problem, names[0], at) }
  }

  for (side, values) in sides {
    if formula is :input(name) and not values.has(name) {
      return Problem { reason: :missing_value, side, names }
    }

    if formula is :ratio(_, _, bottom) and value_of(bottom, values).is_zero() {
      return Problem { reason: :division_by_zero, side, names }
    }

    if formula is :weighted_average(_, segments)
        and value_of(:sum("total", segments.map(segment => segment.weight)), values).is_zero() {
      return Problem { reason: :division_by_zero, side, names }
    }
  }

  none
}

fn segment_problem(segment: Segment, sides: [(Side, Values)]) -> Problem? {
  if first_problem(segment.weight, sides) is some(inner) { return placed(inner, segment.name, 0) }

  var needed = List<(Side, Values)>()
  for (side, values) in sides {
    sign = value_of(segment.weight, values).numerator.sign()
    if sign < 0 {
      return Problem { reason: :negative_weight, side, names: [segment.name] }
    }

    if sign > 0 { needed.push((side, values)) }
  }

  placed(try first_problem(segment.rate, needed), segment.name, 1)
}

fn placed(inner: Problem, parent: Text, at: Size) -> Problem {
  Problem { ..inner, names: [parent] + inner.names, path: [at] + inner.path }
}
