# why_moved

Revenue fell. How much came from traffic, how much from conversion, and how much from price? This Stet package answers such questions. You give it a formula and two sets of input values, and it divides the change in the result among the inputs, level by level. The contributions add up exactly, both as fractions and once they're rounded.

## Getting started
Add the package to your project with `stet add PATH/TO/THIS/FOLDER local/why_moved`. Then put this in src/main.stet, and run it with `stet run src/main.stet`.

```stet
import local/why_moved { Formula, explain, parse_values }

fn main() {
  revenue: Formula = :product("revenue", [:input("traffic"), :input("conversion"), :input("price")])
  before = parse_values([("traffic", "1000"), ("conversion", "0.05"), ("price", "20")])
  after = parse_values([("traffic", "900"), ("conversion", "0.04"), ("price", "22")])

  exact = explain(revenue, before, after)
  Console.print("{exact.round(2)}")
  for child in exact.children { Console.print("{child.name} is exactly {child.amount}") }
}
```
```text
revenue       -208.00
  traffic      -94.33
  conversion  -199.33
  price         85.66
traffic is exactly -283/3
conversion is exactly -598/3
price is exactly 257/3
```
Price shows as 85.66, and not 85.67, so that the column adds up.

There are two longer examples in this folder. `stet run demo/main.stet` explains a deeper formula, and handles a division by zero. `stet run demo/prices/main.stet` uses a weighted average to split revenue into volume, mix and price.

## Formulas and calls
A `Formula` is a tree of these nodes. Each one's name labels its contribution.

| Node | Its value |
|-|-|
| `:input(name)` | Looked up by name in each set of values |
| `:constant(name, fraction)` | The same before and after |
| `:sum(name, terms)`, `:product(name, factors)` | Of any number of children |
| `:difference(name, a, b)`, `:ratio(name, a, b)` | a − b, and a / b |
| `:weighted_average(name, segments)` | The sum of weight × rate, over the total weight. Each `Segment` has a `name`, and any formulas as its `weight` and `rate` |

- `parse_values(pairs)` reads numbers such as `12`, `-0.025`, `1.5e6` or `2/3` into a map of exact `Fraction`s. It fails with `BadValue` for other text, more than 5,000 digits or a repeated name. `Fraction.parse` can allow more digits.
- `explain(formula, before, after)` returns a tree of `Contribution`. Each has a `name`, `is_input`, its own values `before` and `after`, an `amount` in the units of the whole result, and `children`.
- `contribution.round(places)` returns a tree of `Rounded`, which prints as a table. Each has a `name`, `units` (1250 for 12.50), `places`, `amount_text()` and `children`.
- `contribution.short_table(places, keep)` does the same with just the biggest movers in each list.
- `contribution.total_for(name)` adds up the rows for a name, such as an input that's used twice.

You can also make a `Fraction` with `from_int`, `from_integer` or `from_ratio`, and it has `add`, `sub`, `mul`, `div`, `compare`, `round` and `to_float`.

`explain` fails with a `Problem` if a denominator is zero, a value is missing or a weight is negative. The problem has the `reason`, the `side`, and the `names` and `path` that lead to the node. It prints as `division by zero at percent > return on ads, after the change`.

## What is proved, and what is only tested
These are proved for every formula and all values, by the claims on the calls above and in [proved.stet](proved.stet):
- The contributions have the formula's shape, names and values, and the top one is the new result minus the old.
- Children add up exactly to their parent, both as fractions and in the full and short tables. No figure is a whole last digit or more from its exact amount.
- An input or any other node that didn't move gets zero, both before and after rounding.
- The exact shares, and the totals by name, follow [the rules below](#the-rules-in-detail). The inputs' totals add up to the whole change.
- In a weighted average, `mix` is zero if the staying weights all change by one factor. If any segments stay and their rates all change by one amount, that is `rate`'s own change. The four effects' totals add up to the average's amount, if you use none of their names.
- Reordering sums, products or segments alters no exact share.
- A short table keeps the biggest movers, and equals the full table if nothing is left out.
- `explain` fails exactly when the formula has a problem, and reports the first one with its node.

The proofs rely on those of Stet's `big` library for their arithmetic. Reading and printing text are only tested. So are which way each figure is rounded, that a short table changes as few figures as it can, that fractions are in lowest terms, a fraction's `div` and `to_float`, and `from_ratio` with a negative denominator. The tests also compare random formulas with separate, slow models.

Nothing is proved about time, memory or depth, but the scripts in test/ try very large formulas. Two steps are checked on every call, and would panic if they were wrong: that a sorted list is in order, and that a divisor canceled from a fraction leaves no remainder.

To run all the checks, use `stet prove --thorough` and `stet test --thorough --scripts`.

## Limits
No formula is refused for its size, but exact fractions grow with each factor and each unlike denominator, and long ones are slow. If formulas come from outside, limit their size or call this package inside `tasks.isolated`.

| To explain and round | Takes about |
|-|-|
| A sum of 100,000 products | 1 s |
| A product of 1,000 five-digit factors that all moved | 1.5 s, and eight times that for twice as many |
| A product of one factor that moved and 3,650 constants | 0.04 s |
| A weighted average of 10,000 segments with two-decimal rates | 0.2 s |
| A weighted average of 10,000 segments whose rates are ratios | 3 s and 500 MB |
| A weighted average of 10,000 segments whose weights are ratios | 1 minute and 1.5 GB |

- Some plain jobs take a minute or two. They include a product of two averages of 10,000 ratios, a 360-month present value with a product in each denominator, and asking for each of 40,000 inputs' totals.
- An average of 10,000 margins, weighted by revenue in cents, takes nearly 2 GB.
- A short table usually takes a little longer than the full one. It can take several times as long if it keeps thousands of rows and the rest cancel exactly.
- A formula that's too deep for the stack panics. An optimized build has room for 60,000 levels, or for 20,000 weighted averages inside one another, and a `--dev` build gets about half as deep. A printed table indents every level, so 5,000 levels can fill 100 MB.
- A tiny staying segment can give huge effects that offset each other. Say that 1,000 units at 10 are replaced by 1,000 at 11, while one unit stays and goes from 500 to 600. The average rises by 1.10, but `rate` shows 100.00, `new` −588.41 and `gone` 489.51.
- A problem's text keeps any control characters in its names, so take care when you print names from outside.

## The rules in detail
[NOTES.md](NOTES.md) has the rules for rarer cases.

### Shares and rounding
A child's share is what its change does to its parent, averaged over all the orders in which the children could have changed (its Shapley value). That share is then divided among the child's own children in the same way. So the order of factors doesn't matter, but their grouping can: `(a × b) × c` may not divide as `a × b × c` does. Changes that cancel inside a node are still shown, with opposite signs, on a scale that NOTES.md defines.

Rounding goes from the top down. The total goes to the nearest figure, with a half going away from zero. Children are rounded down, and then those with the largest remainders go up until they reach their parent. A tie goes to the earlier child, so reordering can move a last digit.

### Weighted averages
An average can fall while every segment's rate rises, because weight moved to a weaker segment. To tell those apart, a weighted average always has four children, called its *effects*: `mix`, `rate`, `new` and `gone`.

A segment is *new* if its weight is zero only before, *gone* if only after, and *staying* if it's never zero. Each effect lists its segments in the order given, and staying ones are under both `mix` and `rate`. A row has the values of the segment's rate (under `rate`) or its weight (elsewhere), and that formula's contribution as its only child. A segment with no weight on either side gets no row, and nor does a new or gone one's rate.

Below, 0 means before and 1 after. R is the average and T its total weight. Over staying segments alone, W is the total weight, C the weighted average, and M the same with each rate at m, the midpoint of its two values. If none stays, every C and M is the midpoint of R0 and R1. Each effect's share is its own change, passed down in the whole result's units.

| Effect | Its values before and after | What each unit of change in a row adds to it |
|-|-|-|
| `mix` | M0, M1 | ((m − M0) / W1 + (m − M1) / W0) / 2 |
| `rate` | C0 + (M1 − M0) / 2, C1 − (M1 − M0) / 2 | (weight0 / W0 + weight1 / W1) / 2 |
| `new` | C1, R1 | (rate1 − C1) / T1 |
| `gone` | R0, C0 | (rate0 − C0) / T0 |

Where a segment's weight is zero its rate isn't needed, so nothing in that rate is a problem on that side. A negative weight is a problem at its segment, and a total weight of zero is a division by zero at the average. A problem's `names` include the segment's, and its `path` has the segment's position, then 0 for the weight or 1 for the rate.

### Totals by name
- If the formula has an input of that name, the name means the input. Otherwise it means any of your other nodes and segments that have it. Only if there's none of those does it mean one of the four effects.
- That includes the names in parts of the formula that get no row, so what a name means never depends on the values.
- The total is that of the rows for what the name means, or none if it has no row. A row inside another that's counted isn't counted again, and an effect inside any other effect isn't counted.
- If you ask an inner row, only that row and what's under it are considered. A part with no row counts as directly under its weighted average.

### Short tables
Wherever a row has more than `keep` + 1 children, the `keep` with the largest exact amounts stay, ignoring sign, and a tie goes to the earlier one. They stay in their order, and a row such as `other (195)` follows them, even if it's zero. `keep` may be zero.

The top row and the kept rows show their figures from the full table, and `other` shows the total of the figures that it replaces, unless that would put `other` a whole last digit or more from its exact amount. Then as few kept rows as possible are rounded the other way, chosen by their remainders, and the rows under them may differ too. For example, four changes of 0.5 show as 1, 1, 0 and 0 in full, but as 1, 0 and `other (2)` 1 if two are kept.
