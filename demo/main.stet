// A shop's profit fell. How much came from traffic, from conversion, from price and from costs?

import why_moved { Formula, Fraction, explain, parse_values }

fn main() {
  revenue: Formula = :product("revenue", [:input("traffic"), :input("conversion"), :input("price")])
  costs: Formula = :sum("costs", [:input("rent"), :input("ads")])
  profit: Formula = :difference("profit", revenue, costs)

  march = parse_values([
    ("traffic", "1000"),
    ("conversion", "0.05"),
    ("price", "20"),
    ("rent", "300"),
    ("ads", "75.50"),
  ])
  april = parse_values([
    ("traffic", "900"),
    ("conversion", "0.04"),
    ("price", "22"),
    ("rent", "300"),
    ("ads", "0"),
  ])

  exact = explain(profit, march, april)
  Console.print("{exact.round(2)}\n")
  if exact.total_for("price") is some(amount) { Console.print("Price added exactly {amount}.") }

  // The shop bought no ads in April, so this formula has no result then.
  report: Formula = :product("percent", [
    :ratio("return on ads", profit, :input("ads")),
    :constant("hundred", Fraction.from_int(100)),
  ])
  _ = explain(report, march, april) catch problem { Console.print("No answer: {problem}.") }
}
