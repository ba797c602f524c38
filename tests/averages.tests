// Weighted averages whose answers were worked out by hand.

import why_moved { Contribution, Formula, Problem, Segment }
import /src/samples { number }
import ./by_hand { average, explained }

fn goes(found: Contribution, before: Str, after: Str) -> Bool {
  found.before == number(before) and found.after == number(after)
}

fn expect_effect(found: Contribution, name: Str, amount: Str, rows: [(Str, Str)]) {
  expect found.children.map(child => child.name) == ["mix", "rate", "new", "gone"]
  effect = found.children.first_where(child => child.name == name) else panic("no such effect")
  expect effect.amount == number(amount)
  expect effect.children.map(row => row.name[..]) == rows.map(row => row.0)
  expect effect.children.map(row => row.amount) == rows.map(row => number(row.1))
}

fn expect_empty(found: Contribution, names: [Str]) {
  for name in names { expect_effect(found, name, "0", []) }
}

// Desktop's and mobile's values after the change.
fn devices(weights: (Str, Str), rates: (Str, Str)) -> Contribution {
  found = explained(average("conversion", ["desktop", "mobile"]), [
    ("desktop weight", "8000", weights.0),
    ("desktop rate", "5", rates.0),
    ("mobile weight", "2000", weights.1),
    ("mobile rate", "1", rates.1),
  ])

  expect_empty(found, ["new", "gone"])
  found
}

test "conversion falls though it rises on every device" {
  found = devices(("5000", "15000"), ("6", "2"))
  expect goes(found, "4.2", "3")
  expect goes(found.children[0], "4.7", "2.5") and goes(found.children[1], "3.1", "4.1")
  expect_effect(found, "mix", "-2.2", [("desktop", "-0.51"), ("mobile", "-1.69")])
  expect_effect(found, "rate", "1", [("desktop", "0.525"), ("mobile", "0.475")])
  expect found.round(2).children[1].children.map(row => row.amount_text()) == ["0.53", "0.47"]
  expect found.total_for("desktop") == number("0.015") and found.total_for("mix") == number("-2.2")
}

test "doubling every weight is no change of mix" {
  found = devices(("16000", "4000"), ("6", "2"))
  expect found.amount == number("1")
  expect_effect(found, "mix", "0", [("desktop", "0.48"), ("mobile", "-0.48")])
  expect_effect(found, "rate", "1", [("desktop", "0.8"), ("mobile", "0.2")])
}

test "one weight that moves alone gets the whole change" {
  found = devices(("8000", "8000"), ("5", "1"))
  expect_effect(found, "mix", "-1.2", [("desktop", "0"), ("mobile", "-1.2")])
  expect_effect(found, "rate", "0", [("desktop", "0"), ("mobile", "0")])
}

const plans = ["basic", "legacy", "pro", "idle"]

const plan_sales = [
  ("basic weight", "60", "60"),
  ("basic rate", "10", "12"),
  ("legacy weight", "40", "0"),
  ("legacy rate", "7.5", ""),
  ("pro weight", "0", "20"),
  ("pro rate", "", "24"),
  ("idle weight", "0", "0"),
]

test "new, gone and idle products need no made-up prices" {
  found = explained(average("average price", plans), plan_sales)
  expect goes(found, "9", "15")
  expect_effect(found, "mix", "0", [("basic", "0")])
  expect_effect(found, "rate", "2", [("basic", "2")])
  expect_effect(found, "new", "3", [("pro", "3")])
  expect_effect(found, "gone", "1", [("legacy", "1")])
  for name in ["idle", "idle weight", "idle rate", "pro rate", "legacy rate"] {
    expect found.total_for(name) is none
  }
}

test "revenue is split into volume, mix, price, new and gone" {
  units: Formula = :sum("units", plans.map(plan => Formula.input("{plan} weight")))
  found = explained(:product("revenue", [units, average("average price", plans)]), plan_sales)
  expect goes(found, "900", "1200")
  expect found.children.map(child => child.amount) == [number("-240"), number("540")]

  price = found.children[1]
  expect_effect(price, "mix", "0", [("basic", "0")])
  expect_effect(price, "rate", "180", [("basic", "180")])
  expect_effect(price, "new", "270", [("pro", "270")])
  expect_effect(price, "gone", "90", [("legacy", "90")])
  expect found.total_for("pro weight") == number("510")
  expect found.total_for("legacy weight") == number("-390")
}

test "if no segment stays, new and gone meet at the midpoint" {
  found = explained(average("price", ["first", "second"]), [
    ("first weight", "10", "0"),
    ("first rate", "4", ""),
    ("second weight", "0", "5"),
    ("second rate", "", "10"),
  ])

  expect_empty(found, ["mix", "rate"])
  expect goes(found.children[0], "7", "7") and goes(found.children[1], "7", "7")
  expect goes(found.children[2], "7", "10") and goes(found.children[3], "4", "7")
  expect_effect(found, "new", "3", [("second", "3")])
  expect_effect(found, "gone", "3", [("first", "3")])
}

test "segments that share a name keep their own rows" {
  shops = ["a", "b"].map(own => Segment {
    name: "shop",
    weight: :input("{own} weight"),
    rate: :input("{own} rate"),
  })

  found = explained(:weighted_average("price", shops), [
    ("a weight", "1", "3"),
    ("a rate", "10", "12"),
    ("b weight", "3", "1"),
    ("b rate", "20", "20"),
  ])

  expect_effect(found, "mix", "-9/2", [("shop", "-9/4"), ("shop", "-9/4")])
  expect_effect(found, "rate", "1", [("shop", "1"), ("shop", "0")])
  expect found.amount == number("-7/2") and found.total_for("shop") == found.amount
}

test "a tiny staying segment can give huge effects that offset each other" {
  shown = explained(average("price", ["old", "fresh", "rare"]), [
    ("old weight", "1000", "0"),
    ("old rate", "10", ""),
    ("fresh weight", "0", "1000"),
    ("fresh rate", "", "11"),
    ("rare weight", "1", "1"),
    ("rare rate", "500", "600"),
  ]).round(2)

  expect shown.amount_text() == "1.10"
  expect shown.children.map(row => row.amount_text()) == ["0.00", "100.00", "-588.41", "489.51"]
}

fn channels(web_before: Str, app_before: Str, app_after: Str) -> Contribution {
  segments = ["web", "app"].map(name => Segment {
    name,
    weight: :input("{name} visits"),
    rate: :ratio("{name} rate", :input("{name} orders"), :input("{name} visits")),
  })

  explained(:weighted_average("conversion", segments), [
    ("web orders", "10", "30"),
    ("web visits", web_before, "200"),
    ("app orders", "0", "20"),
    ("app visits", app_before, app_after),
  ])
}

test "a new channel's rate may have been zero over zero" {
  found = channels("100", "0", "50")
  expect found.amount == number("0.1")
  expect_effect(found, "mix", "0", [("web", "0")])
  expect_effect(found, "rate", "0.05", [("web", "0.05")])
  expect_effect(found, "new", "0.05", [("app", "0.05")])
  expect_empty(found, ["gone"])
  expect found.children[1].total_for("web orders") == number("0.15")
  expect found.children[1].total_for("web visits") == number("-0.1")
  expect found.children[2].total_for("app visits") == number("0.05")
}

fn refusal(web_before: Str, app_before: Str, app_after: Str) -> Text {
  _ = channels(web_before, app_before, app_after) catch problem {
    return "{problem} {problem.path}"
  }

  "no problem"
}

test "a problem is placed at its segment, its average or its input" {
  expect refusal("100", "0", "-50") == "negative weight at conversion > app, after the change [1]"
  expect refusal("0", "0", "50") == "division by zero at conversion, before the change []"
  expect refusal("100", "", "50")
    == "missing value at conversion > app > app visits, before the change [1, 0]"
}

test "an average of no segments is a division by zero" {
  expect explained(average("nothing", []), []) fails Problem {
    reason: :division_by_zero,
    side: :before,
    names: ["nothing"],
    path: [],
  }
}
