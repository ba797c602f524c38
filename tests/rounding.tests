// The rules about rounded figures, tried on whole formulas as a user would call them.

import why_moved { Contribution, Formula, Fraction, Rounded, explain, parse_values }
import /src/model
import /src/samples { number }
import ./cases { random_case }

type FewPlaces = Int where 0 <= it <= 3

// This reads back the text, since that's what a person will add up.
fn expect_close_and_adding_up(shown: Rounded, exact: Contribution, places: Int) {
  figure = number(shown.amount_text())
  (error, step) = (figure.sub(exact.amount), number("1e-{places}"))
  expect error.compare(step) < 0 and error.neg().compare(step) < 0
  if exact.before == exact.after { expect figure.is_zero() }

  expect shown.name == exact.name and shown.places == places
  expect shown.children.size == exact.children.size
  if shown.children.is_empty() { return }
  expect model.total(shown.children.map(child => number(child.amount_text()))) == figure
  for at, child in shown.children {
    expect_close_and_adding_up(child, exact.children[at], places)
  }
}

test "the figures shown add up, and stay close to the exact ones" (seed: u64, places: FewPlaces) {
  case = random_case(seed, has_averages: each(false, true))
  exact = explain(case.formula, case.before, case.after) catch _ { return }
  expect_close_and_adding_up(exact.round(places), exact, places)
}

// No child is rounded up ahead of one with a larger remainder, or an earlier one with the same.
fn expect_largest_remainders_up(shown: Rounded, exact: Contribution, scale: Fraction) {
  parts = exact.children.map(child => child.amount.mul(scale))
  remainders = parts.map(part => part.sub(Fraction.from_integer(part.round(:floor))))
  went_up = List.filled_by(parts.size, at => shown.children[at].units != parts[at].round(:floor))
  for at, child in shown.children {
    for other, remainder in remainders {
      if went_up[at] and not went_up[other] {
        expect remainders[at].compare(remainder) > 0 or (remainders[at] == remainder and at < other)
      }
    }

    expect_largest_remainders_up(child, exact.children[at], scale)
  }
}

test "the total is the nearest figure, and the largest remainders go up" (
  seed: u64,
  places: FewPlaces,
) {
  case = random_case(seed, has_averages: each(false, true))
  exact = explain(case.formula, case.before, case.after) catch _ { return }
  (figures, scale) = (exact.round(places), number("1e{places}"))
  error = Fraction.from_integer(figures.units).sub(exact.amount.mul(scale))
  expect error.compare(number("1/2")) <= 0 and error.compare(number("-1/2")) >= 0
  expect_largest_remainders_up(figures, exact, scale)
}

test "the total is the change rounded once, and not the change in the rounded results" {
  exact = explain(:input("x"), parse_values([("x", "0.4")]), parse_values([("x", "0.6")]))
  expect exact.round(0).amount_text() == "0"
}

fn shown(change: Str, places: Size) -> Text {
  explain(:input("x"), parse_values([("x", "0")]), parse_values([("x", change)]))
    .round(places)
    .amount_text()
}

test "the top figure is the nearest, and a half goes away from zero" {
  expect shown("2.5", 0) == "3" and shown("-2.5", 0) == "-3" and shown("2.49", 0) == "2"
}

test "a figure has all of its places, and zero has no sign" {
  expect shown("12.5", 2) == "12.50"
    and shown("-0.05", 2) == "-0.05"
    and shown("-0.004", 2) == "0.00"
  expect shown("2/3", 30) == "0.666666666666666666666666666667"
}

test "a wide or broken name doesn't spoil the table" {
  formula: Formula = :sum("合計", [:input("a\nb")])
  exact = explain(formula, parse_values([("a\nb", "0")]), parse_values([("a\nb", "1")]))
  expect "{exact.round(0)}" == "合計   1\n  a\u{fffd}b  1"
}
