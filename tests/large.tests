// Formulas that are far wider or deeper than the random ones.

import why_moved { Contribution, Formula, explain, parse_values }
import /src/samples { number }

fn explain_doubling(formula: Formula) -> Contribution {
  explain(formula, parse_values([("x", "1/3")]), parse_values([("x", "2/3")]))
}

test "thirty thousand thirds are rounded to ten thousand ones" {
  shown = explain_doubling(:sum("total", List.filled(30_000, Formula.input("x")))).round(0)
  expect shown.amount_text() == "10000"
  expect shown.children.count(child => child.amount_text() == "1") == 10_000
  expect shown.children.count(child => child.amount_text() == "0") == 20_000
}

test "a formula can be a thousand levels deep" {
  var formula: Formula = :input("x")
  for _ in 0..1000 {
    formula = :difference("flipped", :constant("one", number("1")), formula)
  }

  exact = explain_doubling(formula)
  expect exact.total_for("x") == number("1/3") and exact.round(2).amount_text() == "0.33"
}
