// The time for products whose factors mostly didn't move.

import random
import why_moved { Formula, Fraction, Rounded, Segment, parse_values }
import ./checks { check, explain_within, number }

pub fn check_all() {
  check_fixed_interest()
  for kind in Steady.all { check_steady_factors(kind) }
}

fn check_fixed_interest() {
  before = parse_values([("principal", "1000"), ("p", "1"), ("q", "1")])
  after = parse_values([("principal", "1200"), ("p", "2"), ("q", "0")])
  var factors =
    [Formula.input("principal")] + List.filled(3650, Formula.constant("day", number("1.0001")))
  (_, shown) = explain_within(5s, :product("balance", factors), before, after, "fixed interest")
  check(figures_under(shown) == "288.10" + " 0.00".repeat(3650), "fixed interest")

  factors.push(:sum("both", [:input("p"), :input("q")]))
  (_, doubled) = explain_within(5s, :product("balance", factors), before, after, "doubled interest")
  check(figures_under(doubled) == "576.20" + " 0.00".repeat(3651), "doubled interest")
  check(figures_under(doubled.children[3651]) == "1584.54 -1584.54", "changes that cancel")
}

// The kinds of steady factor. The first four are fixed, and in the last two, changes cancel.
type Steady = constant | input | ratio | average | canceling | zero

// Ten years of unlike daily factors, wherever their product stands. The limit on CPU time is
// about five times what the slowest takes.
fn check_steady_factors(kind: Steady) {
  var before = parse_values([("x", "1000"), ("weight", "0")])
  var after = parse_values([("x", "1200"), ("weight", "1")])
  var days = List<Formula>(), rng = random.new(1)
  for day in 0..3650 {
    growth = number("{1.0 + rng.float() / 100.0}")
    before["{day}"] = growth
    after["{day}"] = growth
    days.push(steady_factor(kind, :input("{day}"), growth))
  }

  x: Formula = :input("x")
  balance: Formula = :product("balance", [x] + days)
  var formulas: List<Formula> = [
    balance,
    :product("several that moved", days + List.filled(30, x)),
    :product("times a long number", [
      balance,
      :product("fees", List.filled(7000, Formula.constant("fee", number("10003/10007")))),
    ]),
    :weighted_average("a new segment's rate", [
      Segment { name: "old", weight: x, rate: x },
      Segment { name: "fund", weight: :input("weight"), rate: balance },
    ]),
  ]

  if kind is not :zero { formulas.push(:ratio("a denominator", x, balance)) }
  if kind is not :canceling {
    var running = copy x
    for day in days { running = :product("two at a time", [running, day]) }
    formulas.push(running)
  }

  for formula in formulas {
    _ = explain_within(20s, formula, before, after, "{kind.name} factors in \"{name_of(formula)}\"")
  }
}

fn steady_factor(kind: Steady, input: Formula, growth: Fraction) -> Formula {
  x: Formula = :input("x")
  match kind {
    :constant => :constant("day", growth)
    :input => input
    :ratio => :ratio("day", input, :constant("fee", number("1.0001")))
    :average => :weighted_average("day", [Segment { name: "all", weight: input, rate: input }])
    :canceling => :difference("day", :sum("in", [input, x]), x)
    :zero => :difference("day", x, x)
  }
}

fn name_of(formula: Formula) -> Text {
  match formula {
    :input(name) | :constant(name, _) | :sum(name, _) | :product(name, _) => name
    :difference(name, _, _) | :ratio(name, _, _) | :weighted_average(name, _) => name
  }
}

fn figures_under(parent: Rounded) -> Text {
  parent.children.map(child => child.amount_text()).join(" ")
}
