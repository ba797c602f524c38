// Short tables whose answers were worked out by hand.

import why_moved { Contribution, Formula, Rounded }
import ./by_hand { average, explained, outline, sum }

// Each input starts at zero.
fn explain_changes(formula: Formula, changes: [(Str, Str)]) -> Contribution {
  explained(formula, changes.map(change => (change.0, "0", change.1)))
}

fn summed(changes: [(Str, Str)]) -> Contribution {
  explain_changes(sum("total", changes.map(change => change.0)), changes)
}

fn regions() -> Contribution {
  summed([("north", "40"), ("south", "-3"), ("east", "-75"), ("west", "2"), ("online", "10")])
}

test "the biggest movers stay in their order, and one row stands for the rest" {
  expect outline(regions().short_table(0, 2)) == "total -26 [north 40, east -75, other (3) 9]"
}

test "other never stands for one row, but may stand for all" {
  expect regions().short_table(0, each(4, 5, 1 << 56)) == regions().round(0)
  expect outline(regions().short_table(0, 0)) == "total -26 [other (5) -26]"
}

test "a row with one child or none is left as it is" {
  expect outline(summed([("a", "5")]).short_table(0, 0)) == "total 5 [a 5]"
  expect outline(summed([]).short_table(0, 0)) == "total 0"
}

test "a tie goes to the earlier row, and other is shown even if it's zero" {
  exact = summed([("a", "5"), ("b", "-5"), ("c", "5"), ("d", "0")])
  expect outline(exact.short_table(0, 1)) == "total 5 [a 5, other (3) 0]"
}

test "rows are chosen by their exact amounts" {
  exact = summed([("a", "1.1"), ("b", "1.2"), ("c", "0.1")])
  expect outline(exact.round(0)) == "total 2 [a 1, b 1, c 0]"
  expect outline(exact.short_table(0, 1)) == "total 2 [b 1, other (2) 1]"
}

test "a kept row has its figure from the full table" {
  exact = summed([("a", "10.4"), ("b", "0.3"), ("c", "0.3")])
  expect outline(exact.round(0)) == "total 11 [a 11, b 0, c 0]"
  expect outline(exact.short_table(0, 1)) == "total 11 [a 11, other (2) 0]"
}

test "a kept row goes down if other would be a whole digit too low" {
  exact = summed([("a", "0.5"), ("b", "0.5"), ("c", "0.5"), ("d", "0.5")])
  expect outline(exact.round(0)) == "total 2 [a 1, b 1, c 0, d 0]"
  expect outline(exact.short_table(0, 2)) == "total 2 [a 1, b 0, other (2) 1]"
}

test "a kept row goes up if other would be a whole digit too high" {
  exact = summed([("a", "5.3"), ("b", "5.35"), ("c", "5.3"), ("d", "0.4"), ("e", "0.4")])
  expect outline(exact.round(0)) == "total 17 [a 5, b 5, c 5, d 1, e 1]"
  expect outline(exact.short_table(0, 3)) == "total 17 [a 5, b 6, c 5, other (2) 1]"
}

// Returns b's row in the short table of a + b + c + d, where b is itself a sum. Each of the four
// changes by a half, so b goes from 1 in the full table to 0.
fn lowered_group(x: Str, y: Str, z: Str) -> Rounded {
  formula: Formula =
    :sum("total", [:input("a"), sum("b", ["x", "y", "z", "w"]), :input("c"), :input("d")])
  changes = [("a", "0.5"), ("c", "0.5"), ("d", "0.5"), ("x", x), ("y", y), ("z", z), ("w", "0")]
  exact = explain_changes(formula, changes)
  expect outline(exact.round(0).children[1]) == "b 1 [x 3, y -2, z 0, w 0]"
  exact.short_table(0, 2).children[1]
}

test "under a row that went the other way, other takes the difference if it can" {
  expect outline(lowered_group("2.7", "-2", "-0.2")) == "b 0 [x 3, y -2, other (2) -1]"
}

test "other stays at zero if none of its rows changed" {
  expect outline(lowered_group("2.5", "-2", "0")) == "b 0 [x 2, y -2, other (2) 0]"
}

test "a row that's called other is treated like any row" {
  exact = summed([("other (2)", "7"), ("other", "1"), ("c", "2")])
  expect outline(exact.short_table(0, 1)) == "total 10 [other (2) 7, other (2) 3]"
}

// The revenue of demo/prices, whose test has all of its short table.
fn revenue() -> Contribution {
  plans = ["basic", "plus", "legacy", "pro"]
  volume: Formula = :sum("volume", plans.map(plan => Formula.input("{plan} weight")))
  explained(:product("revenue", [volume, average("average price", plans)]), [
    ("basic weight", "60", "90"),
    ("basic rate", "10", "11"),
    ("plus weight", "20", "10"),
    ("plus rate", "20", "21"),
    ("legacy weight", "20", "0"),
    ("legacy rate", "7.50", ""),
    ("pro weight", "0", "20"),
    ("pro rate", "", "24"),
  ])
}

test "a weighted average's four children are cut like any others" {
  (short, full) = (revenue().short_table(2, 2).children[1], revenue().round(2).children[1])
  expect short.children[..2] == [full.children[0], full.children[2]]
  expect short.children[2..].map(outline) == ["other (2) 220.00"]
  expect revenue().short_table(2, 3) == revenue().round(2)
}
