import ./samples { number, over }

fn sales(revenue: Int, cost: Int) -> Values {
  Map.of_pairs([("revenue", over(revenue, 1)), ("cost", over(cost, 1))])
}

fn margin_percent() -> Formula {
  profit: Formula = :difference("profit", :input("revenue"), :input("cost"))
  :product("percent", [
    :constant("hundred", number("100")),
    :ratio("margin", profit, :input("revenue")),
  ])
}

test "a formula is worked out for both sets of values" {
  root = evaluate(margin_percent(), sales(200, 150), sales(300, 200))
  expect root.movement == Movement { before: number("25"), after: number("100/3") }
  expect root.children.map(child => child.name) == ["hundred", "margin"]
}

test "an empty sum is 0, and an empty product is 1" {
  expect evaluate(:sum("nothing", []), Map(), Map()).movement.after == number("0")
  expect evaluate(:product("nothing", []), Map(), Map()).movement.after == number("1")
}

test "a division by zero is reported with its node and its side" {
  (old_revenue, new_revenue, side) =
    each((0, 5, Side.before), (5, 0, Side.after), (0, 0, Side.before))
  _ = evaluate(margin_percent(), sales(old_revenue, 0), sales(new_revenue, 1)) catch problem {
    expect problem
      == Problem { reason: :division_by_zero, side, names: ["percent", "margin"], path: [1] }
    expect "{problem}" == "division by zero at percent > margin, {side.name} the change"
    return
  }

  expect false
}

test "a denominator can be zero though no input is, and a path tells twins apart" {
  good: Formula = :ratio("share", :input("cost"), :input("revenue"))
  bad: Formula =
    :ratio("share", :input("cost"), :difference("profit", :input("revenue"), :input("cost")))
  expect evaluate(:sum("total", [good, bad, bad]), sales(2, 1), sales(3, 3)) fails Problem {
    reason: :division_by_zero,
    side: :after,
    names: ["total", "share"],
    path: [1],
  }
}

test "a denominator may change its sign" {
  root = evaluate(margin_percent(), sales(-1, 1), sales(1, 1))
  expect root.movement == Movement { before: number("200"), after: number("0") }
}

test "a missing value is reported with its input and its side" {
  var partial = sales(1, 1)
  _ = partial.swap_remove("cost")
  expect evaluate(margin_percent(), partial, sales(1, 1)) fails Problem { side: :before, .. }
  expect evaluate(margin_percent(), sales(1, 1), partial) fails Problem {
    reason: :missing_value,
    side: :after,
    names: ["percent", "margin", "profit", "cost"],
    path: [1, 0, 1],
  }
}
