# why_moved

Revenue fell. How much came from traffic, how much from conversion, and how much from price? This Stet package divides the change in a formula's result among its inputs, level by level. The contributions add up exactly, both as fractions and once they're rounded.

Add it to your project with `stet add PATH/TO/THIS/FOLDER local/why_moved`.

```stet
import local/why_moved { Formula, explain, parse_values }

fn main() {
  revenue: Formula = :product("revenue", [:input("traffic"), :input("conversion"), :input("price")])
  before = parse_values([("traffic", "1000"), ("conversion", "0.05"), ("price", "20")])
  after = parse_values([("traffic", "900"), ("conversion", "0.04"), ("price", "22")])

  exact = explain(revenue, before, after)
  Console.print("{exact.round(2)}")
  for child in exact.children { Console.print("{child.name} is exactly {child.amount}") }
}
```
```text
revenue       -208.00
  traffic      -94.33
  conversion  -199.33
  price         85.66
traffic is exactly -283/3
conversion is exactly -598/3
price is exactly 257/3
```
Price shows as 85.66, and not 85.67, so that the column adds up. [demo/main.stet](demo/main.stet) has a deeper formula, and handles a division by zero.

## Using it
A `Formula` is a tree of these. Each node's name labels its contribution.

| Node | Its value |
|-|-|
| `:input(name)` | Looked up by name in each set of values |
| `:constant(name, fraction)` | The same before and after |
| `:sum(name, terms)`, `:product(name, factors)` | Of any number of children |
| `:difference(name, a, b)`, `:ratio(name, a, b)` | a − b, and a / b |
| `:weighted_average(name, segments)` | The sum of weight × rate, over the total weight. Each `Segment` has a `name`, and any formulas as its `weight` and `rate` |

| Call | What it returns |
|-|-|
| `parse_values(pairs)` | `Values`, which is a `Map<Text, Fraction>`. It reads `12`, `-0.025`, `1.5e6` or `2/3`, and fails with `BadValue` for other text or a repeated name. |
| `explain(formula, before, after)` | A tree of `Contribution`. Each has a `name`, `is_input`, its own values `before` and `after`, an `amount` in the units of the whole result, and `children`. |
| `contribution.total_for(name)` | The total of the rows for an input, another node, a segment or an effect, as in [Totals by name](#totals-by-name). |
| `contribution.round(places)` | A tree of `Rounded`, which prints as a table. Each has a `name`, `units` (1250 for 12.50), `places`, `amount_text()` and `children`. |
| `contribution.short_table(places, keep)` | A tree of `Rounded` with just the `keep` biggest movers in each list, and a row for the rest. |

`explain` fails with a `Problem` if a denominator is zero, a value is missing or a weight is negative. It has the `reason`, the `side`, and the `names` and `path` that lead to the node. It prints as `division by zero at percent > return on ads, after the change`.

A `Fraction` can be of any size. Make one with `Fraction.from_int`, `from_integer`, `from_ratio` or `parse`, which reads up to 5,000 digits unless you allow more. It has `add`, `sub`, `mul`, `div`, `compare`, `is_negative`, `round` and `to_float`.

## How the change is divided
At each node but a weighted average, a child's share is what its change does to that node, averaged over all the orders in which the children could have changed (its Shapley value). That share is then divided among the child's own children in the same way. So the order of factors doesn't matter, but their grouping can: `(a × b) × c` may not divide as `a × b × c` does. Changes that cancel inside a node are still shown, with opposite signs.

Rounding goes from the top down. The total goes to the nearest figure, with a half going away from zero. Children are rounded down, and then those with the largest remainders go up until they reach their parent. A tie goes to the earlier child, so reordering can move a last digit, though never an exact share.

## Telling mix from rate
An average can fall while every segment's rate rises, because weight moved to a weaker segment. A weighted average tells those apart. Here revenue is split into volume, mix, price (`rate`), new and gone:

```stet
plans = ["basic", "plus", "legacy", "pro"].map(name => Segment {
  name,
  weight: :input("{name} units"),
  rate: :input("{name} price"),
})

volume: Formula = :sum("volume", plans.map(plan => plan.weight))
revenue: Formula = :product("revenue", [volume, :weighted_average("average price", plans)])
```

| Plan | Before | After |
|-|-|-|
| basic | 60 at 10 | 90 at 11 |
| plus | 20 at 20 | 10 at 21 |
| legacy | 20 at 7.50 | 0, with no price |
| pro | 0, with no price | 20 at 24 |

With those values, [demo/prices/main.stet](demo/prices/main.stet) first prints:
```text
revenue                530.00
  volume               255.00
    basic units        382.50
    plus units        -127.50
    legacy units      -255.00
    pro units          255.00
  average price        275.00
    mix               -165.00
      basic            -61.87
        basic units    -61.87
      plus            -103.13
        plus units    -103.13
    rate               110.00
      basic             90.75
        basic price     90.75
      plus              19.25
        plus price      19.25
    new                220.00
      pro              220.00
        pro units      220.00
    gone               110.00
      legacy           110.00
        legacy units   110.00
```
A segment is *new* if its weight is zero only before, *gone* if only after, and *staying* if it's never zero. Where its weight is zero its rate isn't needed, so nothing in that rate is a problem on that side.

The four children are always there, and list their segments in the order given. A row has the values of the segment's rate (under `rate`) or its weight (elsewhere), and that formula's contribution as its only child. A segment with no weight on either side doesn't appear, and nor does a new or gone one's rate, so `total_for("pro price")` is none.

Below, 0 means before and 1 after. R is the average and T its total weight. Over staying segments alone, W is the total weight, C the weighted average, and M the same with each rate at m, the midpoint of its two values. If none stays, every C and M is the midpoint of R0 and R1. Each child's share is its own change, passed down in the whole result's units.

| Child | Its values before and after | A unit of change in a segment's row is worth |
|-|-|-|
| `mix` | M0, M1 | ((m − M0) / W1 + (m − M1) / W0) / 2 |
| `rate` | C0 + (M1 − M0) / 2, C1 − (M1 − M0) / 2 | (weight0 / W0 + weight1 / W1) / 2 |
| `new` | C1, R1 | (rate1 − C1) / T1 |
| `gone` | R0, C0 | (rate0 − C0) / T0 |

A negative weight is a problem at its segment, and a total weight of zero is a division by zero at the average. A problem's `names` include the segment's, and its `path` has the segment's position, then 0 for the weight or 1 for the rate.

## Totals by name
`total_for(name)` follows these rules, so what a name means in a formula never depends on the values.
- If the formula has an input of that name, the name means the input. Otherwise it means any of your other nodes and segments that have it. Only if there's none of those does it mean one of the four effects: `mix`, `rate`, `new` or `gone`.
- That includes parts of the formula that get no row: a new or gone segment's rate, and a segment with no weight on either side, with all that's in them.
- The total is that of the rows for what the name means, such as a staying segment's two. If it has no row, the total is none. A row inside another that's counted isn't counted again.
- An effect that's inside any other effect isn't counted. So a weighted average's four totals add up to its amount, if you use none of those names.
- Asked of an inner row, only that row and what's under it are considered. A part with no row counts as directly under its weighted average.

## Showing just the biggest movers
For that revenue, `exact.short_table(2, keep: 2)` prints:
```text
revenue               530.00
  volume              255.00
    basic units       382.50
    legacy units     -255.00
    other (2)         127.50
  average price       275.00
    mix              -165.00
      basic           -61.87
        basic units   -61.87
      plus           -103.13
        plus units   -103.13
    new               220.00
      pro             220.00
        pro units     220.00
    other (2)         220.00
```
Wherever a row has more than `keep` + 1 children, the `keep` with the largest exact amounts stay, ignoring sign, and a tie goes to the earlier one. They stay in their order, and `other` follows them, even if it's zero. `keep` may be zero.

A kept row shows its figure from the full table, and `other` shows the total of the figures that it replaces, **unless that would put `other` a whole last digit or more from its exact amount.** Four changes of 0.5 show as 1, 1, 0 and 0. Keeping two would leave `other (2)` at 0 when it's exactly 1, so the short table shows 1, 0 and `other (2)` 1. As few of that list's kept rows as possible are rounded the other way, chosen by their remainders as usual. Each then differs from the full table by one in its last digit, and so may the rows under it. With five rows kept, that happens in about one long list in six.

## How large a formula can be
Time depends on how long the exact fractions get, and they grow with each factor and each unlike denominator. Nothing limits them, so if formulas come from outside, limit their size or call this in `tasks.isolated`.

| To explain and round | Takes about |
|-|-|
| A sum of 100,000 products | 1 s |
| A sum of 100,000 ratios of five-digit numbers | 5 s |
| An average of 10,000 such ratios, written as a ratio of sums | 1 s |
| A product of 1,000 factors with five digits, which all moved | 1.5 s, and eight times that for twice as many |
| The same with 17 digits, as floats have | 12 s |
| 3,000 five-digit factors that moved, nested two at a time | 5 s |
| One factor that moved, times 3,650 five-digit ones that didn't | 0.04 s, or 0.15 s with 17 digits, and 3 s for 36,500 |
| The same, if changes cancel inside each of the 3,650 | 1 s, or 3 s with 17 digits |
| Those two, nested two at a time | 0.3 s and 8 s |
| 1,000 five-digit factors that moved, times 3,650 that didn't | 2.5 s |
| A weighted average of 10,000 segments, with whole weights and two-decimal rates | 0.2 s, and 2 s for 100,000 |
| 10,000 segments whose rates are ratios of five-digit numbers | 3 s and 500 MB, but 0.1 s for 1,000 |
| That average with shares in floats as its weights, whether or not the mix moved | 3.5 s, of which 1 s is rounding |
| That average times its total weight, as in revenue | 4 s and 700 MB |
| That average as a denominator | 30 s and 1.5 GB, but 0.4 s for 1,000 |
| 10,000 segments whose weights are such ratios | 1 minute and 1.5 GB, but 0.4 s for 1,000 |

A short table takes up to about one and a half times as long to round as the full one, however many rows it keeps: 1.3 s against 1 s for 10,000 segments whose rates are ratios. On very simple amounts it's up to three times, as in 0.12 s against 0.04 s for a sum of 100,000 inputs. Amounts that are far below the last digit take no longer: those segments times 1e-40 round in 1 s too.

`total_for` is slow if thousands of uses all have long amounts. An input that's in each of 10,000 ratios, whose sum is a denominator, can take half a minute.

The stack limits depth: 60,000 levels work in an optimized build, and 80,000 panic. For weighted averages inside one another, 20,000 work and 30,000 panic. A `--dev` build gets about half as deep. A printed table indents every level, so 5,000 levels can fill 100 MB.

## How far it's checked
**Proved,** for every formula and all values:
- The contributions have the formula's shape and names, and `is_input` marks just the inputs. Each one's `before` and `after` are what its part of the formula comes to with your values.
- The top contribution is the formula's new result minus its old one.
- Children add up exactly to their parent, both before and after rounding.
- An input that you gave equal values gets zero wherever it appears, and so does any other node that didn't move, both before and after rounding.
- `total_for` follows the rules in [Totals by name](#totals-by-name), and what a name means in a formula doesn't depend on the values.
- The totals of all of a formula's inputs add up to the whole change. An input that you gave equal values has a total of zero, or none if it has no row.
- A weighted average's totals for the four effects add up to its amount, if nothing in it has one of those names.
- In a sum, a product, a difference or a ratio, each child's share is its effect on its parent, averaged over all orders, times what one unit of the parent's change is worth in the result.
- A weighted average has the children, rows, values and shares that are given in [Telling mix from rate](#telling-mix-from-rate).
- If the staying weights all change by one factor, `mix` is exactly zero. If any segments stay, and their rates all change by one amount, `rate`'s `after` minus its `before` is exactly that amount.
- Reordering sums, products and segments, at any depth, alters no exact share, nor whether there's a problem.
- The full table has a row for each contribution, and no figure is a whole last digit or more from its exact amount.
- A short table keeps the biggest movers, with their names and in their order, and `other` stands for the rest. No row has more than `keep` + 1 children, and none that's left out is larger than a kept sibling, ignoring sign. That relies on a sort whose result is checked on every call.
- A short table adds up too, and a kept row that didn't move shows zero. No figure, even `other`'s, is a whole last digit or more from its exact amount.
- A short table has the full table's top figure, and equals the full table if nothing is left out.
- Kept rows show their figures from the full table, and `other` shows the total of those that it replaces. A list can differ only if that would put `other` a whole last digit or more off, or if its parent's figure already differs.
- `explain` fails exactly when a value is missing, a denominator or a total weight is zero, or a weight is negative, other than in a rate that isn't needed on that side. The problem's `path` and `names` lead to a node that has that fault on that side, and it's the first problem in the order that NOTES.md gives.

The claims are on `explain`, `total_for`, `round` and `short_table`, on the two trees' types, and in [proved.stet](proved.stet).

**Where the proofs stop:**
- They're about numbers, so they begin after text is read and end before it's printed. That two Fractions of equal value are also `==` is only tested.
- If a node didn't move but its children did, averaging can't say what their changes are worth in the result. They're proved to be scaled by the same expression as under a node that moved. That's a choice, which NOTES.md records.
- They don't say that a call ends, or that it has enough stack and memory.

**Only tested:**
- On random formulas: that the top figure is the nearest one, which way each other figure is rounded in the full table, and that a short table changes no more of a list's figures than it has to.
- On examples: which kept rows a short table rounds the other way.
- That fractions are in lowest terms, and their `div` and `to_float`, which way `round` goes other than to the floor or the ceiling, and `from_ratio` with a negative denominator.
- All reading and printing of text, including the limit on digits.
- That a sum of 100,000 products, a product of 1,000 factors, 60,000 levels and 20,000 nested averages can be explained and rounded.
- That 10,000 segments are explained and rounded in 3 s of CPU time, or 30 s if their rates have unlike denominators.
- That a principal times 3,650 constants takes at most 5 s of CPU time, and that 3,650 factors that didn't move, of six kinds and with up to 17 digits, take at most 20 s.
- That either table takes at most three times as long if thousands of long amounts are far below the last digit.
- That nine wide formulas with long fractions are rounded in at most eight times as long as they're explained, and that their short tables, and those of 10,000 segments, take at most four times as long as the full ones, plus 0.2 s. The times above were measured by hand, and [REVIEWS.md](REVIEWS.md) has a slower short table, which keeps thousands of rows while the rest cancel exactly.

The tests also compare the exact shares with a separate model that tries every order, on whole formulas and on products of up to seven factors, and with an integral on up to 33. Weighted averages and totals by name have separate models too.

**Checked on every call,** with a panic if it's wrong:
- Each sorted list of amounts or remainders is in order, and a tie goes to the earlier one.
- The common divisor that's canceled from a fraction leaves no remainder. It comes from Stet's `big` library, which only tests it. The proofs rely on that library's proved claims for the rest of their arithmetic.
