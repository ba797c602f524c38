// The rules about exact shares, tried on whole formulas as a user would call them.

import random
import why_moved { Contribution, Formula, Fraction, Problem, Segment, explain, parse_values }
import /src/mix_model { Numbers }
import /src/model
import /src/samples { over }
import ./cases { Case, random_case }
import ./plain { joined, name_of, operands_of, operation_of, rebuilt, value_of }

// `worth` is what each unit of this node's change adds to the whole result.
fn expect_as_in_model(found: Contribution, formula: Formula, case: Case, worth: Fraction) {
  expect found.name == name_of(formula) and found.is_input == (formula is :input(_))
  expect found.before == value_of(formula, case.before)
  expect found.after == value_of(formula, case.after)
  if found.before == found.after { expect found.amount.is_zero() }
  if formula is :weighted_average(_, segments) {
    return expect_as_in_table(found, segments, case, worth)
  }

  operands = operands_of(formula)
  expect found.children.size == operands.size
  if operands.is_empty() { return }
  expect model.total(found.children.map(child => child.amount)) == found.amount

  operation = operation_of(formula)
  before = found.children.map(child => child.before)
  after = found.children.map(child => child.after)
  effects = model.average_effects(operation, before, after)
  for at, child in found.children {
    expect child.amount == worth.mul(effects[at])

    multiplier = model.multiplier(operation, before, after, at)
    expect_as_in_model(child, operands[at], case, worth.mul(multiplier))
  }
}

fn expect_as_in_table(found: Contribution, segments: [Segment], case: Case, worth: Fraction) {
  expect found.children.size == 4
  expect model.total(found.children.map(effect => effect.amount)) == found.amount
  for at, line in lines_of(segments, case) {
    effect = found.children[at]
    expect effect.name == line.name and not effect.is_input
    expect effect.before == line.before and effect.after == line.after
    expect effect.amount == worth.mul(line.after.sub(line.before))
    expect effect.children.size == line.rows.size
    expect model.total(effect.children.map(row => row.amount)) == effect.amount
    for i, row in effect.children {
      (source, multiplier) = line.rows[i]

      // A row is just like a sum of one term.
      alone: Formula = :sum(segments[source].name, [listed_under(line.name, segments[source])])
      expect_as_in_model(row, alone, case, worth.mul(multiplier))
    }
  }
}

// The model gets an unlikely number for a rate that has no result, since that shouldn't matter.
fn lines_of(segments: [Segment], case: Case) -> List<mix_model.Line> {
  mix_model.lines_of(segments.map(segment => Numbers {
    weight0: value_of(segment.weight, case.before),
    weight1: value_of(segment.weight, case.after),
    rate0: value_of(segment.rate, case.before) catch _ { over(999, 1) },
    rate1: value_of(segment.rate, case.after) catch _ { over(999, 1) },
  }))
}

fn listed_under(effect: Str, segment: Segment) -> Formula {
  if effect == "rate" { segment.rate } else { segment.weight }
}

fn expect_zero_denominator(problem: Problem, case: Case) {
  var node = copy case.formula, names: List<Text> = [name_of(case.formula)]
  for at in problem.path {
    node = operands_of(node)[at]
    names.push(name_of(node))
  }

  values = if problem.side is :before { case.before } else { case.after }
  expect problem.reason is :division_by_zero and problem.names == names
  expect node is :ratio(_, _, denominator) and value_of(denominator, values).is_zero()
}

test "a formula is divided as in the model, or its zero denominator is found" (seed: u64) {
  case = random_case(seed)
  found = explain(case.formula, case.before, case.after) catch problem {
    return expect_zero_denominator(problem, case)
  }

  expect found.amount == found.after.sub(found.before)
  expect_as_in_model(found, case.formula, case, over(1, 1))
}

// problems.tests checks the cases that are refused.
test "a formula with weighted averages is divided as in the models" (seed: u64) {
  case = random_case(seed, has_averages: true)
  found = explain(case.formula, case.before, case.after) catch _ { return }
  expect found.amount == found.after.sub(found.before)
  expect_as_in_model(found, case.formula, case, over(1, 1))
}

// Each operation, with `node` on the left and on the right.
fn parents_of(node: Formula, sibling: Formula) -> List<Formula> {
  joined("parent", node, sibling) + joined("parent", sibling, node)
}

test "changes that cancel have the model's size, in each operation and under any two more" {
  before = parse_values([("a", "2"), ("b", "3"), ("c", "13"), ("d", "-1/2")])
  after = parse_values([("a", "3"), ("b", "2"), ("c", "7"), ("d", "11")])
  steady: Formula = each(
    Formula.sum("steady", [:input("a"), :input("b")]),
    Formula.product("steady", [:input("a"), :input("b")]),
    Formula.difference(
      "steady",
      :sum("more", [:input("a"), :constant("k", over(4, 1))]),
      :input("a"),
    ),
    Formula.ratio("steady", :sum("twice", [:input("a"), :input("a")]), :input("a")),
  )

  alone = explain(steady, before, after)
  expect alone.before == alone.after and alone.children.all(child => not child.amount.is_zero())
  for parent in parents_of(steady, :input("c")) + parents_of(steady, :constant("k", over(9, 1))) {
    for formula in parents_of(parent, :input("d")) {
      case = Case { formula, before, after }
      expect_as_in_model(explain(formula, before, after), formula, case, over(1, 1))
    }
  }
}

fn shuffled(formula: Formula, edit rng: random.Rng) -> Formula {
  var operands = List<Formula>()
  for operand in operands_of(formula) { operands.push(shuffled(operand, edit rng)) }
  if formula is :sum(_, _) | :product(_, _) { rng.shuffle(edit operands) }

  var moved = rebuilt(formula, name_of(formula), operands)
  if edit moved is :weighted_average(_, segments) { rng.shuffle(edit segments) }
  moved
}

data Share { name: Text, amount: Fraction, children: List<Share> }

fn shares(found: Contribution) -> Share {
  Share { name: found.name, amount: found.amount, children: found.children.map(shares) }
}

// Given the same random numbers, this makes the same moves as `shuffled`.
fn shuffle_shares(edit share: Share, formula: Formula, edit rng: random.Rng) {
  for at, operand in operands_of(formula) {
    shuffle_shares(edit share.children[at], operand, edit rng)
  }

  if formula is :sum(_, _) | :product(_, _) { rng.shuffle(edit share.children) }
}

test "reordering sums and products moves the shares, and alters none" (seed: u64, order: u64) {
  case = random_case(seed)
  var rng = random.new(order), same_rng = random.new(order)
  reordered = shuffled(case.formula, edit rng)
  found = explain(case.formula, case.before, case.after) catch _ {
    expect explain(reordered, case.before, case.after) fails Problem {
      reason: :division_by_zero,
      ..,
    }

    return
  }

  var expected = shares(found)
  shuffle_shares(edit expected, case.formula, edit same_rng)
  expect shares(explain(reordered, case.before, case.after)) == expected
}

// The whole tree as text that doesn't depend on the order of any node's children.
fn unordered(found: Contribution) -> Text {
  children = found.children.map(unordered).sorted().join(", ")
  "{found.name} {found.before} {found.after} {found.amount} ({children})"
}

test "reordering segments, and what's in them, alters no share" (seed: u64, order: u64) {
  case = random_case(seed, has_averages: true)
  var rng = random.new(order)
  reordered = shuffled(case.formula, edit rng)
  found = explain(case.formula, case.before, case.after) catch _ {
    expect explain(reordered, case.before, case.after) fails Problem { .. }
    return
  }

  expect unordered(explain(reordered, case.before, case.after)) == unordered(found)
}

test "the random cases include deep trees that moved, and divisions by zero" {
  var deep = 0, refused = 0
  for seed in 0..200 {
    case = random_case(u64(seed))
    found = explain(case.formula, case.before, case.after) catch _ {
      refused += 1
      continue
    }

    if found.children.any(child => child.children.any(inner => not inner.amount.is_zero())) {
      deep += 1
    }
  }

  expect deep >= 50 and refused >= 10
}

test "the random averages include every effect, and averages inside others" {
  var moved = Map<Text, Int>(), nested = 0
  for seed in 0..200 {
    case = random_case(u64(seed), has_averages: true)
    found = explain(case.formula, case.before, case.after) catch _ { continue }
    if unordered(found).count("mix") > 1 { nested += 1 }
    for name in ["mix", "rate", "new", "gone"] {
      if found.total_for(name) != over(0, 1) { moved.increment(name) }
    }
  }

  expect nested >= 20 and moved.count((_, times) => times >= 20) == 4
}
