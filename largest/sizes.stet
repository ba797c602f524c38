// The widest and deepest formulas, and those with long fractions.

import random
import why_moved { Contribution, Formula, Fraction, Segment, Values, explain, parse_values }
import ./checks { check, explain_within, number, run_within, timed }

pub fn check_all() {
  check_wide_sum()
  check_wide_product()
  check_deep_formula()
  check_deep_averages()
  for largest_step in [1, 10, 100_000] { check_long_fractions(largest_step) }
  check_many_segments(has_ratios: false, limit: 3s)
  check_many_segments(has_ratios: true, limit: 30s)
}

// Each product goes from 1/9 to 4/9.
fn check_wide_sum() {
  square: Formula = :product("square", [:input("x"), :input("x")])
  exact = explain_doubling(:sum("total", List.filled(100_000, square)))
  shown = exact.round(0)
  check(shown.amount_text() == "33333", "the total of a wide sum")
  check(shown.children.count(child => child.amount_text() == "1") == 33_333, "a wide sum's terms")
  short = exact.short_table(0, 3).children.map(child => child.amount_text())
  check(short == ["1", "0", "0", "33332"], "a wide sum's short table")
}

// Factor n goes from n to n + 1, so the product grows 1,001 times, and a smaller factor grows by
// more of itself and gets a larger share.
fn check_wide_product() {
  var factors = List<Formula>(), before = Values(), after = Values()
  for n in 1..=1000 {
    factors.push(:input("{n}"))
    before["{n}"] = Fraction.from_int(n)
    after["{n}"] = Fraction.from_int(n + 1)
  }

  exact = explain(:product("all", factors), before, after)
  check(exact.amount == exact.before.mul(Fraction.from_int(1000)), "a wide product's change")
  shares = exact.round(2).children.map(child => child.units)
  for at in 1..1000 {
    check(shares[at - 1].compare(shares[at]) > 0, "a wide product's shares")
  }
}

fn check_deep_formula() {
  var formula: Formula = :input("x")
  for _ in 0..60_000 {
    formula = :difference("flipped", :constant("one", Fraction.from_int(1)), formula)
  }

  exact = explain_doubling(formula)
  check(exact.total_for("x") == Fraction.parse("1/3"), "the input of a deep formula")
  check(exact.round(2).amount_text() == "0.33", "the total of a deep formula")
  check(exact.short_table(2, 1).amount_text() == "0.33", "the short table of a deep formula")
}

fn check_deep_averages() {
  var formula: Formula = :input("x")
  for _ in 0..20_000 {
    formula = :weighted_average("all", [
      Segment { name: "only", weight: :constant("one", number("1")), rate: formula },
    ])
  }

  exact = explain_doubling(formula)
  check(exact.total_for("rate") == number("1/3"), "the rate of deep averages")
  check(exact.round(2).amount_text() == "0.33", "the total of deep averages")
}

// Rates with unlike denominators give many shares thousands of digits, whether they're above the
// line or below it. The smaller `largest_step` is, the more of those shares are tied.
fn check_long_fractions(largest_step: Size) {
  var terms = List<Formula>(), weights = List<Formula>()
  var before = Values(), after = Values(), rng = random.new(1)
  for row in 0..5000 {
    (weight, sales, visits) = ("weight {row}", "sales {row}", "visits {row}")
    for name in [weight, sales, visits] {
      start = 1 + rng.below(100_000)
      before[name] = Fraction.from_int(start)
      after[name] = Fraction.from_int(start + 1 + rng.below(largest_step))
    }

    terms.push(:product("term", [:input(weight), :ratio("rate", :input(sales), :input(visits))]))
    weights.push(:input(weight))
  }

  (rates, total) = (Formula.sum("terms", terms), Formula.sum("weights", weights))
  check_rounding_time(:ratio("average", rates, total), before, after, "rounding an average")
  check_rounding_time(:ratio("inverse", total, rates), before, after, "rounding its inverse")
  check_rounding_time(:product("scaled", [rates, total]), before, after, "rounding a product")
}

// Rounding should take about as long as explaining.
fn check_rounding_time(formula: Formula, before: Values, after: Values, about: Str) {
  (exact, explaining) = timed(() => explain(formula, before, after))
  _ = run_within(explaining * 8, about, () => exact.round(2).amount_text())
  check_short_table_time(exact, [5, 2500], "{about} as a short table")
}

// A short table should take about as long as the full one, whether it keeps few rows or many.
fn check_short_table_time(exact: Contribution, keeps: [Size], about: Str) {
  (full, rounding) = timed(() => exact.round(2))
  for keep in keeps {
    short = run_within(rounding * 4 + 200ms, about, () => exact.short_table(2, keep))
    check(short.units == full.units, about)
  }
}

// Each price is a number of cents, over either a hundred or a number of its own, and rises by 1.
// The limit on CPU time is about ten times what this takes.
fn check_many_segments(has_ratios: Bool, limit: Duration) {
  var segments = List<Segment>(), before = Values(), after = Values(), rng = random.new(1)
  for row in 0..10_000 {
    (units, price) = ("units {row}", "price {row}")
    before[units] = Fraction.from_int(if row % 20 == 0 { 0 } else { 1 + rng.below(100_000) })
    after[units] = Fraction.from_int(if row % 20 == 1 { 0 } else { 1 + rng.below(100_000) })

    (cents, divisor) = (rng.below(100_000), if has_ratios { 1 + rng.below(100_000) } else { 100 })
    start = Fraction.parse("{cents}/{divisor}") else panic("the divisor is positive")
    before[price] = start
    after[price] = start.add(Fraction.from_int(1))
    segments.push(Segment { name: "{row}", weight: :input(units), rate: :input(price) })
  }

  formula: Formula = :weighted_average("price", segments)
  (exact, shown) = explain_within(limit, formula, before, after, "many segments")
  rows = shown.children.map(effect => effect.children.size)
  check(rows == [9000, 9000, 500, 500], "the rows of many segments")
  check(shown.children[1].amount_text() == "1.00", "the rate of many segments")
  check_short_table_time(exact, [5, 4500], "the short table of many segments")
}

fn explain_doubling(formula: Formula) -> Contribution {
  explain(formula, parse_values([("x", "1/3")]), parse_values([("x", "2/3")]))
}
