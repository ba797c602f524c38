# why_moved

Revenue fell. How much came from traffic, how much from conversion, and how much from price? This Stet package divides the change in a formula's result among its inputs, level by level. The contributions add up exactly, both as fractions and once they're rounded.

Add it to your project with `stet add PATH/TO/THIS/FOLDER local/why_moved`.

```stet
import local/why_moved { Formula, explain, parse_values }

fn main() {
  revenue: Formula = :product("revenue", [:input("traffic"), :input("conversion"), :input("price")])
  before = parse_values([("traffic", "1000"), ("conversion", "0.05"), ("price", "20")])
  after = parse_values([("traffic", "900"), ("conversion", "0.04"), ("price", "22")])

  exact = explain(revenue, before, after)
  Console.print("{exact.round(2)}")
  for child in exact.children { Console.print("{child.name} is exactly {child.amount}") }
}
```
```text
revenue       -208.00
  traffic      -94.33
  conversion  -199.33
  price         85.66
traffic is exactly -283/3
conversion is exactly -598/3
price is exactly 257/3
```
Price shows as 85.66, and not 85.67, so that the column adds up. [demo/main.stet](demo/main.stet) has a deeper formula, and handles a division by zero.

## Using it
A `Formula` is a tree of these. Each node's name labels its contribution.

| Node | Its value |
|-|-|
| `:input(name)` | Looked up by name in each set of values |
| `:constant(name, fraction)` | The same before and after |
| `:sum(name, terms)`, `:product(name, factors)` | Of any number of children |
| `:difference(name, a, b)`, `:ratio(name, a, b)` | a − b, and a / b |

| Call | What it returns |
|-|-|
| `parse_values(pairs)` | `Values`, which is a `Map<Text, Fraction>`. It reads `12`, `-0.025`, `1.5e6` or `2/3`, and fails with `BadValue` for other text or a repeated name. |
| `explain(formula, before, after)` | A tree of `Contribution`. Each has a `name`, `is_input`, its own values `before` and `after`, an `amount` in the units of the whole result, and `children`. |
| `contribution.total_for(name)` | An input's total over all the places that use it. If no input has that name, it's the total for the other nodes that do, or none if there aren't any. |
| `contribution.round(places)` | A tree of `Rounded`, which prints as a table. Each has a `name`, `units` (1250 for 12.50), `places`, `amount_text()` and `children`. |

`explain` fails with a `Problem` if a denominator is zero or a value is missing. It has the `reason`, the `side`, and the `names` and `path` that lead to the node. It prints as `division by zero at percent > return on ads, after the change`.

A `Fraction` can be of any size. Make one with `Fraction.from_int`, `from_integer`, `from_ratio` or `parse`, which reads up to 5,000 digits unless you allow more. It has `add`, `sub`, `mul`, `div`, `compare`, `round` and `to_float`.

## How the change is divided
At each node, a child's share is what its change does to that node, averaged over all the orders in which the children could have changed (its Shapley value). That share is then divided among the child's own children in the same way. So the order of factors doesn't matter, but their grouping can: `(a × b) × c` may not divide as `a × b × c` does. Changes that cancel inside a node are still shown, with opposite signs.

Rounding goes from the top down. The total goes to the nearest figure, with a half going away from zero. Children are rounded down, and then those with the largest remainders go up until they reach their parent. A tie goes to the earlier child, so reordering can move a last digit, though never an exact share.

## How large a formula can be
Time depends on how long the exact fractions get, and they grow with each factor and each unlike denominator. Nothing limits them, so if formulas come from outside, limit their size or call this in `tasks.isolated`.

| To explain and round | Takes about |
|-|-|
| A sum of 100,000 products | 1 s |
| A sum of 100,000 ratios of five-digit numbers | 5 s |
| A weighted average of 10,000 such ratios | 1 s |
| A product of 1,000 factors with five digits | 1 s, and eight times that for twice as many |
| The same with 17 digits, as floats have | 12 s |
| 3,000 five-digit factors, nested two at a time | 5 s |

`total_for` is slow if thousands of uses all have long amounts. An input that's in each of 10,000 ratios, whose sum is a denominator, can take half a minute.

The stack limits depth: 60,000 levels work in an optimized build, and 80,000 panic. A `--dev` build gets about half as deep. A printed table indents every level, so 5,000 levels can fill 100 MB.

## How far it's checked
**Proved,** for every formula and all values, of any call that returns or fails. The claims are on `explain`, `total_for` and `round`, on the two trees' types, and in [proved.stet](proved.stet).
- The contributions have the formula's shape and names, `is_input` marks just the inputs, and each one's `before` and `after` are what its part of the formula comes to with your values.
- The top contribution is the formula's new result minus its old one.
- Children add up exactly to their parent, both before and after rounding.
- An input that you gave equal values gets zero wherever it's used, and so does any other node that didn't move, both before and after rounding.
- `total_for` of an input that the formula uses is the sum of its amounts at each use, whatever the other nodes are called. So it's zero if the input didn't change.
- Each child's share is its effect on its parent, averaged over all orders, times what one unit of the parent's change is worth in the result.
- Reordering sums and products, at any depth, alters no exact share, nor whether there's a problem.
- The rounded tree has the exact tree's shape and names, and each figure's `units` is less than one unit from the exact amount.
- `explain` fails exactly when a value is missing or a denominator is zero. The problem's `path` and `names` lead to a node that has that fault on that side, and it's the first problem in the order that NOTES.md gives.

**Where the proofs stop:**
- They're about the numbers that Fractions stand for, so they begin after text is read and end before it's printed. That equal numbers are also `==` depends on lowest terms, which is only tested.
- If a node didn't move, averaging can't say what a unit of its change is worth. The code is proved to follow `weight` in [src/shares.stet](src/shares.stet), which uses the same expression as for a node that did. That's a choice, and the first question in NOTES.md.
- They don't say that a call ends, or that it has enough stack and memory.

**Only tested:**
- On random formulas: which way each figure is rounded, that the inputs' totals add up to the whole change, and `total_for` of a name that isn't an input's.
- That fractions are in lowest terms, and their `div` and `to_float`, which way `round` goes other than to the floor or the ceiling, and `from_ratio` with a negative denominator.
- All reading and printing of text, including the limit on digits.
- That a sum of 100,000 products, a product of 1,000 factors and 60,000 levels can be explained and rounded.
- That wide formulas with long fractions are rounded in at most eight times as long as they're explained. The times above were measured by hand.

The tests also compare the exact shares with a separate model that tries every order, on whole formulas and on products of up to seven factors, and with an integral on up to 33.

**Checked on every call:** the common divisor that's canceled from a fraction leaves no remainder. It comes from Stet's `big` library, which only tests it. The proofs rely on that library's proved claims for the rest of their arithmetic.
