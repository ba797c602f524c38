// The rules about totals by name, on examples and then on random formulas.

import why_moved { Contribution, Formula, Fraction, Segment, explain }
import /src/model
import /src/samples { number }
import ./by_hand { average, explained, sum }
import ./cases { Case, labels, random_case, weight_names }
import ./plain { inputs_of, name_of, operands_of, value_of }

fn expect_totals(found: Contribution, totals: [(Str, Str)]) {
  for (name, total) in totals { expect found.total_for(name) == number(total) }
}

test "an input that's used twice has a total" {
  profit: Formula = :difference("profit", :input("revenue"), :input("cost"))
  found = explained(:ratio("margin", profit, :input("revenue")), [
    ("revenue", "100", "200"),
    ("cost", "80", "120"),
  ])

  expect found.children.map(child => "{child.amount}") == ["9/20", "-1/4"]
  expect_totals(found, [("revenue", "0.5"), ("cost", "-0.3"), ("profit", "0.45")])
  expect found.total_for("tax") is none
}

test "a node inside another of the same name isn't counted twice" {
  inputs = [("price", "1", "3"), ("traffic", "1", "2")]
  expect_totals(explained(sum("price", ["price"]), inputs), [("price", "2")])

  nested: Formula = :sum("all", [sum("all", ["price"]), :input("traffic")])
  expect_totals(explained(nested, inputs), [("all", "3")])
}

test "an input's total leaves out a group of the same name" {
  found = explained(:difference("revenue", :input("revenue"), :input("refunds")), [
    ("revenue", "100", "100"),
    ("refunds", "5", "20"),
  ])

  expect_totals(found, [("revenue", "0"), ("refunds", "-15")])
}

fn with_pro(price: Str, units_before: Str) -> Contribution {
  segments: List<Segment> = [
    Segment { name: "basic", weight: :input("basic units"), rate: :input("basic price") },
    Segment { name: "pro", weight: :input("pro units"), rate: :input(price) },
  ]

  explained(:weighted_average("price", segments), [
    ("basic units", "60", "60"),
    ("basic price", "10", "10"),
    ("pro units", units_before, "20"),
    (price, "24", "24"),
  ])
}

test "an input with no row has no total, even if a segment has its name" {
  found = with_pro("pro", "0")
  expect found.total_for("pro") is none and found.total_for("pro units") == number("7/2")
  expect found.children[2].total_for("pro") == number("7/2")
  expect with_pro("pro", "1").total_for("pro") == number("0")

  renamed = with_pro("pro price", "0")
  expect renamed.total_for("pro price") is none and renamed.total_for("pro") == number("7/2")
}

fn customers(first: Str, weight: Str) -> Contribution {
  explained(average("spend", [first, "returning", "trade"]), [
    ("{first} weight", weight, weight),
    ("{first} rate", "10", "8"),
    ("returning weight", "50", "50"),
    ("returning rate", "20", "20"),
    ("trade weight", "0", "100"),
    ("trade rate", "30", "30"),
  ])
}

test "a segment called new isn't added to the effect" {
  expect_totals(customers("new", "50"), [
    ("new", "-1"),
    ("returning", "0"),
    ("trade", "8"),
    ("rate", "-1"),
  ])
  expect_totals(customers("first", "50"), [("first", "-1"), ("new", "8")])
}

test "a segment with no weight still takes its name from the effect" {
  found = customers("new", "0")
  expect found.total_for("new") is none and found.total_for("trade") == number("20/3")
}

fn with_idle(name: Str) -> Contribution {
  explained(average("price", ["basic", name]), [
    ("basic weight", "1", "1"),
    ("basic rate", "10", "12"),
    ("{name} weight", "0", "0"),
  ])
}

test "results differ if a name with no row does, though their tables don't" {
  (spare, rate) = (with_idle("spare"), with_idle("rate"))
  expect spare.total_for("rate") == number("2") and rate.total_for("rate") is none
  expect spare != rate and spare.round(2) == rate.round(2)
}

const regional_sales = [
  ("west weight", "100", "100"),
  ("west rate", "15", "15"),
  ("east weight", "100", "100"),
  ("a weight", "80", "20"),
  ("a rate", "10", "10"),
  ("b weight", "20", "80"),
  ("b rate", "20", "20"),
]

test "an effect inside another isn't counted" {
  regions: List<Segment> = [
    Segment { name: "west", weight: :input("west weight"), rate: :input("west rate") },
    Segment { name: "east", weight: :input("east weight"), rate: average("inner", ["a", "b"]) },
  ]

  found = explained(:weighted_average("outer", regions), regional_sales)
  expect_totals(found, [("mix", "0"), ("rate", "3"), ("new", "0"), ("gone", "0")])
  expect_totals(found, [("a", "3/2"), ("b", "3/2")])
  expect_totals(found.children[1].children[1].children[0], [("mix", "3"), ("rate", "0")])
  expect found.children[1].total_for("mix") is none
}

test "averages side by side each count, even if one has an effect's name" {
  (name, rate) = each(("first", "0"), ("rate", "6"))
  both: Formula = :sum("both", [average(name, ["a", "b"]), average("second", ["a", "b"])])
  expect_totals(explained(both, regional_sales), [("both", "12"), ("mix", "12"), ("rate", rate)])
}

const effects: List<Text> = ["mix", "rate", "new", "gone"]

type Role = input | other | effect

// A model of README.md's rule, which is built from the formula and takes only amounts from the
// result.
data Part { name: Text, role: Role, rows: List<Part> = [], without_rows: List<Part> = [] }

fn with_row(formula: Formula, case: Case) -> Part {
  var part = alone(formula)
  :weighted_average(_, segments) = formula
    else return Part { ..part, rows: operands_of(formula).map(operand => with_row(operand, case)) }

  part.rows = effects.map(name => Part { name, role: :effect })
  for segment in segments {
    had = not value_of(segment.weight, case.before).is_zero()
    has = not value_of(segment.weight, case.after).is_zero()
    for at, is_listed in [had and has, had and has, has and not had, had and not has] {
      if not is_listed { continue }
      shown = with_row(if effects[at] == "rate" { segment.rate } else { segment.weight }, case)
      part.rows[at].rows.push(Part { name: segment.name, role: :other, rows: [shown] })
    }

    if had != has { part.without_rows += all_in(segment.rate) }
    if not had and not has { part.without_rows += all_in_segment(segment) }
  }

  part
}

fn alone(formula: Formula) -> Part {
  Part { name: name_of(formula), role: if formula is :input(_) { :input } else { :other } }
}

fn all_in(formula: Formula) -> List<Part> {
  if formula is :weighted_average(_, segments) {
    return [alone(formula)] + segments.flat_map(all_in_segment)
  }

  [alone(formula)] + operands_of(formula).flat_map(all_in)
}

fn all_in_segment(segment: Segment) -> List<Part> {
  [Part { name: segment.name, role: :other }] + all_in(segment.weight) + all_in(segment.rate)
}

fn Part.has(self, name: Str, role: Role) -> Bool {
  (@name == name and @role == role)
    or @rows.any(part => part.has(name, role))
    or @without_rows.any(part => part.has(name, role))
}

fn Part.amounts(self, found: Contribution, name: Str, role: Role) -> List<Fraction> {
  if @name == name and @role == role { return [found.amount] }
  if role is :effect and @role is :effect { return [] }
  List.filled_by(@rows.size, at => @rows[at].amounts(found.children[at], name, role)).join([])
}

fn expect_totals_as_in_model(found: Contribution, part: Part) {
  for name in labels + weight_names + effects {
    role: Role = if part.has(name, :input) {
      :input
    } else if part.has(name, :other) {
      :other
    } else {
      :effect
    }

    amounts = part.amounts(found, name, role)
    expect found.total_for(name)
      == if amounts.is_empty() { none } else { some(model.total(amounts)) }
  }

  for at, child in found.children { expect_totals_as_in_model(child, part.rows[at]) }
}

test "at every row, a name's total is that of the rows for what it means there" (
  seed: u64,
  first: u8,
) {
  var case = random_case(seed, has_averages: each(false, true))

  // None, one or all of the effects lose their names, to groups and segments, an input or a weight.
  for at, name in ["f", "g", "e", "u"].first_items(each(0, 1, 4)) {
    case.rename(name, effects[(Int(first) + at) % 4])
  }

  found = explain(case.formula, case.before, case.after) catch _ { return }
  expect_totals_as_in_model(found, with_row(case.formula, case))
}

test "all the inputs' totals add up to the whole change, and unchanged ones add nothing" (
  seed: u64,
) {
  case = random_case(seed, has_averages: each(false, true))
  found = explain(case.formula, case.before, case.after) catch _ { return }
  names = Set.of(inputs_of(case.formula))
  expect model.total(names.filter_map(name => found.total_for(name))) == found.amount
  for name in names {
    if case.before.get(name) == case.after.get(name) and found.total_for(name) is some(total) {
      expect total.is_zero()
    }
  }
}

fn expect_effects_to_add_up(found: Contribution) {
  if found.children.map(child => child.name) == effects {
    expect model.total(effects.filter_map(name => found.total_for(name))) == found.amount
  }

  for child in found.children { expect_effects_to_add_up(child) }
}

test "each average's totals for the four effects add up to its amount" (seed: u64) {
  case = random_case(seed, has_averages: true)
  found = explain(case.formula, case.before, case.after) catch _ { return }
  expect_effects_to_add_up(found)
}
