// Checks the largest formulas that README.md names. The scripts in test/ each run one group.

import random
import tasks
import why_moved {
  Contribution, Formula, Fraction, Rounded, Segment, Values, explain, parse_values,
}

fn main() {
  [group] = Env.args() else panic("name one group of checks")
  match "{group}" {
    "sizes" => check_sizes()
    "steady" => {
      check_fixed_interest()
      for kind in Steady.all { check_steady_factors(kind) }
    }
    "tiny" => {
      check_float_shares()
      check_tiny_amounts()
    }
    else => panic("no such group of checks")
  }
}

fn check_sizes() {
  check_wide_sum()
  check_wide_product()
  check_deep_formula()
  check_deep_averages()
  for largest_step in [1, 10, 100_000] { check_long_fractions(largest_step) }
  check_many_segments(has_ratios: false, limit: 3s)
  check_many_segments(has_ratios: true, limit: 30s)
}

// Each product goes from 1/9 to 4/9.
fn check_wide_sum() {
  square: Formula = :product("square", [:input("x"), :input("x")])
  exact = explain_doubling(:sum("total", List.filled(100_000, square)))
  shown = exact.round(0)
  check(shown.amount_text() == "33333", "the total of a wide sum")
  check(shown.children.count(child => child.amount_text() == "1") == 33_333, "a wide sum's terms")
  short = exact.short_table(0, 3).children.map(child => child.amount_text())
  check(short == ["1", "0", "0", "33332"], "a wide sum's short table")
}

// Factor n goes from n to n + 1, so the product grows 1,001 times, and a smaller factor grows by
// more of itself and gets a larger share.
fn check_wide_product() {
  var factors = List<Formula>(), before = Values(), after = Values()
  for n in 1..=1000 {
    factors.push(:input("{n}"))
    before["{n}"] = Fraction.from_int(n)
    after["{n}"] = Fraction.from_int(n + 1)
  }

  exact = explain(:product("all", factors), before, after)
  check(exact.amount == exact.before.mul(Fraction.from_int(1000)), "a wide product's change")
  shares = exact.round(2).children.map(child => child.units)
  for at in 1..1000 {
    check(shares[at - 1].compare(shares[at]) > 0, "a wide product's shares")
  }
}

fn check_fixed_interest() {
  before = parse_values([("principal", "1000"), ("p", "1"), ("q", "1")])
  after = parse_values([("principal", "1200"), ("p", "2"), ("q", "0")])
  var factors =
    [Formula.input("principal")] + List.filled(3650, Formula.constant("day", number("1.0001")))
  (_, shown) = explain_within(5s, :product("balance", factors), before, after, "fixed interest")
  check(figures_under(shown) == "288.10" + " 0.00".repeat(3650), "fixed interest")

  factors.push(:sum("both", [:input("p"), :input("q")]))
  (_, doubled) = explain_within(5s, :product("balance", factors), before, after, "doubled interest")
  check(figures_under(doubled) == "576.20" + " 0.00".repeat(3651), "doubled interest")
  check(figures_under(doubled.children[3651]) == "1584.54 -1584.54", "changes that cancel")
}

// The kinds of factor that don't move. In the last two, changes cancel.
type Steady = constant | input | ratio | average | canceling | zero

// Ten years of unlike daily factors, wherever their product stands. The limit on CPU time is
// about five times what the slowest takes.
fn check_steady_factors(kind: Steady) {
  var before = parse_values([("x", "1000"), ("weight", "0")])
  var after = parse_values([("x", "1200"), ("weight", "1")])
  var days = List<Formula>(), rng = random.new(1)
  for day in 0..3650 {
    growth = number("{1.0 + rng.float() / 100.0}")
    before["{day}"] = growth
    after["{day}"] = growth
    days.push(steady_factor(kind, :input("{day}"), growth))
  }

  x: Formula = :input("x")
  balance: Formula = :product("balance", [x] + days)
  var formulas: List<Formula> = [
    balance,
    :product("several that moved", days + List.filled(30, x)),
    :product("times a long number", [
      balance,
      :product("fees", List.filled(7000, Formula.constant("fee", number("10003/10007")))),
    ]),
    :weighted_average("a new segment's rate", [
      Segment { name: "old", weight: x, rate: x },
      Segment { name: "fund", weight: :input("weight"), rate: balance },
    ]),
  ]

  if kind is not :zero { formulas.push(:ratio("a denominator", x, balance)) }
  if kind is not :canceling {
    var running = copy x
    for day in days { running = :product("two at a time", [running, day]) }
    formulas.push(running)
  }

  for at, formula in formulas {
    _ = explain_within(20s, formula, before, after, "{kind.name} factors in formula {at}")
  }
}

fn steady_factor(kind: Steady, input: Formula, growth: Fraction) -> Formula {
  x: Formula = :input("x")
  match kind {
    :constant => :constant("day", growth)
    :input => input
    :ratio => :ratio("day", input, :constant("fee", number("1.0001")))
    :average => :weighted_average("day", [Segment { name: "all", weight: input, rate: input }])
    :canceling => :difference("day", :sum("in", [input, x]), x)
    :zero => :difference("day", x, x)
  }
}

fn check_deep_formula() {
  var formula: Formula = :input("x")
  for _ in 0..60_000 {
    formula = :difference("flipped", :constant("one", Fraction.from_int(1)), formula)
  }

  exact = explain_doubling(formula)
  check(exact.total_for("x") == Fraction.parse("1/3"), "the input of a deep formula")
  check(exact.round(2).amount_text() == "0.33", "the total of a deep formula")
  check(exact.short_table(2, 1).amount_text() == "0.33", "the short table of a deep formula")
}

fn check_deep_averages() {
  var formula: Formula = :input("x")
  for _ in 0..20_000 {
    formula = :weighted_average("all", [
      Segment { name: "only", weight: :constant("one", number("1")), rate: formula },
    ])
  }

  exact = explain_doubling(formula)
  check(exact.total_for("rate") == number("1/3"), "the rate of deep averages")
  check(exact.round(2).amount_text() == "0.33", "the total of deep averages")
}

// Rates with unlike denominators give many shares thousands of digits, whether they're above the
// line or below it. The smaller `largest_step` is, the more of those shares are tied.
fn check_long_fractions(largest_step: Size) {
  var terms = List<Formula>(), weights = List<Formula>()
  var before = Values(), after = Values(), rng = random.new(1)
  for row in 0..5000 {
    (weight, sales, visits) = ("weight {row}", "sales {row}", "visits {row}")
    for name in [weight, sales, visits] {
      start = 1 + rng.below(100_000)
      before[name] = Fraction.from_int(start)
      after[name] = Fraction.from_int(start + 1 + rng.below(largest_step))
    }

    terms.push(:product("term", [:input(weight), :ratio("rate", :input(sales), :input(visits))]))
    weights.push(:input(weight))
  }

  (rates, total) = (Formula.sum("terms", terms), Formula.sum("weights", weights))
  check_rounding_time(:ratio("average", rates, total), before, after, "rounding an average")
  check_rounding_time(:ratio("inverse", total, rates), before, after, "rounding its inverse")
  check_rounding_time(:product("scaled", [rates, total]), before, after, "rounding a product")
}

// Rounding should take about as long as explaining, on a machine of any speed. Only its CPU time
// is limited, so a busy machine doesn't fail this.
fn check_rounding_time(formula: Formula, before: Values, after: Values, about: Str) {
  start = Clock.monotonic()
  exact = explain(formula, before, after)
  limits = tasks.Limits { cpu: :total((Clock.monotonic() - start) * 8) }
  _ = tasks.isolated(limits: limits, () => exact.round(2).amount_text()) catch tasks.StopReport(_) {
    fail WrongAnswer { about }
  }

  check_short_table_time(exact, [5, 2500], "{about} as a short table")
}

// A short table should take about as long as the full one, whether it keeps few rows or many.
fn check_short_table_time(exact: Contribution, keeps: [Size], about: Str) {
  start = Clock.monotonic()
  full = exact.round(2)
  limits = tasks.Limits { cpu: :total((Clock.monotonic() - start) * 4 + 200ms) }
  for keep in keeps {
    short = tasks.isolated(
      limits: limits,
      () => exact.short_table(2, keep),
    ) catch tasks.StopReport(_) {
      fail WrongAnswer { about }
    }

    check(short.units == full.units, about)
  }
}

// Each price is a number of cents, over either a hundred or a number of its own, and rises by 1.
// The limit on CPU time is about ten times what this takes.
fn check_many_segments(has_ratios: Bool, limit: Duration) {
  var segments = List<Segment>(), before = Values(), after = Values(), rng = random.new(1)
  for row in 0..10_000 {
    (units, price) = ("units {row}", "price {row}")
    before[units] = Fraction.from_int(if row % 20 == 0 { 0 } else { 1 + rng.below(100_000) })
    after[units] = Fraction.from_int(if row % 20 == 1 { 0 } else { 1 + rng.below(100_000) })

    (cents, divisor) = (rng.below(100_000), if has_ratios { 1 + rng.below(100_000) } else { 100 })
    start = Fraction.parse("{cents}/{divisor}") else panic("the divisor is positive")
    before[price] = start
    after[price] = start.add(Fraction.from_int(1))
    segments.push(Segment { name: "{row}", weight: :input(units), rate: :input(price) })
  }

  formula: Formula = :weighted_average("price", segments)
  (exact, shown) = explain_within(limit, formula, before, after, "many segments")
  rows = shown.children.map(effect => effect.children.size)
  check(rows == [9000, 9000, 500, 500], "the rows of many segments")
  check(shown.children[1].amount_text() == "1.00", "the rate of many segments")
  check_short_table_time(exact, [5, 4500], "the short table of many segments")
}

// If all the visits grow alike, their shares differ only in the floats' last digits.
fn check_float_shares() {
  moved = explain_shares(at => spread(at, 104_729))
  check_as_quick(explain_shares(at => spread(at, 7919) * 1.1), moved, 5, "an unchanged mix")
}

fn explain_shares(visits_after: fn(Int) -> F64) -> Contribution {
  (was, now) =
    (List.filled_by(10_000, at => spread(at, 7919)), List.filled_by(10_000, at => visits_after(at)))
  var total_before = 0.0, total_after = 0.0
  for visits in was { total_before += visits }
  for visits in now { total_after += visits }

  var segments = List<Segment>(), before = Values(), after = Values()
  for at in 0..10_000 {
    (share, rate) = ("share {at}", "rate {at}")
    before[share] = number("{was[at] / total_before}")
    after[share] = number("{now[at] / total_after}")
    before[rate] = number("{spread(at, 31_337)}/{spread(at, 12_347)}")
    after[rate] = number("{spread(at, 27_191)}/{spread(at, 54_323)}")
    segments.push(Segment { name: "{at}", weight: :input(share), rate: :input(rate) })
  }

  explain(:weighted_average("average", segments), before, after)
}

fn spread(at: Int, step: Int) -> F64 { F64(10_000 + at * step % 89_989) }

// Amounts may be any distance below the last digit, whether they're all alike or not.
fn check_tiny_amounts() {
  ordinary = explain_scattered(0, 0)
  for (least, most) in [(25, 25), (300, 300), (25, 300), (0, 300)] {
    check_as_quick(
      explain_scattered(least, most),
      ordinary,
      300,
      "amounts {least} to {most} places down",
    )
  }
}

// A group has 4,000 changes of either sign, each with `least` to `most` more zeros after the point,
// and a factor just above 1 makes them all long. The group's own figure differs in a short table
// that keeps 300, so the sign of what it leaves out matters.
fn explain_scattered(least: Size, most: Size) -> Contribution {
  var before = Values(), after = Values(), rng = random.new(1)
  var changes: List<Text> = ["0.00505"]
  for _ in 0..4000 {
    changes.push("{rng.below(200_001) - 100_000}e-{8 + least + rng.below(most - least + 1)}")
  }

  siblings = List<Text>.filled(299, "0.0051") + List<Text>.filled(300, "0.005")
  for change in changes + siblings {
    before[change] = Fraction.from_int(0)
    after[change] = number(change)
  }

  group: Formula = :sum("group", changes.map(change => Formula.input(change)))
  all: Formula = :sum("all", [group] + siblings.map(change => Formula.input(change)))
  growth = List.filled(3000, Formula.constant("day", number("1000000009/1000000007")))
  explain(:product("grown", [all] + growth), before, after)
}

// Each table of `tiny` may take three times as long as that of `ordinary`.
fn check_as_quick(tiny: Contribution, ordinary: Contribution, keep: Size, about: Str) {
  for rows in [none, some(keep)] {
    start = Clock.monotonic()
    _ = table_of(ordinary, rows)
    limits = tasks.Limits { cpu: :total((Clock.monotonic() - start) * 3) }
    _ = tasks.isolated(limits: limits, () => table_of(tiny, rows)) catch tasks.StopReport(_) {
      fail WrongAnswer { about: "the time to round {about}" }
    }
  }
}

fn table_of(exact: Contribution, keep: Size?) -> Rounded {
  if keep is some(rows) { exact.short_table(2, rows) } else { exact.round(2) }
}

// Explains a formula and rounds it to two places, with a limit on CPU time.
fn explain_within(
  limit: Duration,
  formula: Formula,
  before: Values,
  after: Values,
  about: Str,
) -> (Contribution, Rounded) {
  tasks.isolated(limits: tasks.Limits { cpu: :total(limit) }, () => {
    exact = explain(formula, before, after)
    shown = exact.round(2)
    (exact, shown)
  }) catch tasks.StopReport(_) {
    fail WrongAnswer { about: "the time for {about}" }
  }
}

fn figures_under(parent: Rounded) -> Text {
  parent.children.map(child => child.amount_text()).join(" ")
}

fn number(text: Str) -> Fraction { Fraction.parse(text) else panic("not a number") }

fn explain_doubling(formula: Formula) -> Contribution {
  explain(formula, parse_values([("x", "1/3")]), parse_values([("x", "2/3")]))
}

data WrongAnswer { about: Text }

fn check(is_right: Bool, about: Str) {
  if not is_right { fail WrongAnswer { about } }
}
