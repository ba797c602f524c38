# Notes

## Open questions
None.

## Rules that always hold
1. The contributions explain the whole change. The top one is the new result minus the old, children add up exactly to their parent, and the totals of all the inputs add up to the top one.
2. Rounded children add up to their parent too, and no figure is a whole last digit or more from its exact amount. That includes a short table, where the exact amount of `other` is the exact total of the rows that it replaces, even if a kept row then differs from the full table.
3. An input that didn't change gets zero wherever it appears, both before and after rounding, and in its total if it has one.
4. In a sum, a product, a difference or a ratio, each child's share is its average effect over all the orders in which it and its siblings could have changed. A weighted average follows the table in README.md.
5. Reordering a sum, a product or a weighted average's segments never alters anyone's exact share.
6. A division by zero or a negative weight is reported with its node, unless it's in a rate that isn't needed on that side. It never crashes or gives a made-up number.
7. If a weighted average's staying weights all change by one factor, `mix` is exactly zero. If its staying rates all change by one amount, `rate`'s own change is exactly that.
8. In a short table that keeps N rows, no row has more than N + 1 children, and no row that's left out has a larger exact amount, ignoring sign, than a sibling that's kept. If nothing is left out, it equals the full table.
9. What a name means in a formula never depends on the values.
10. A weighted average's totals for the four effects add up to its amount, if the caller uses none of those names.

## Other rules
- A share passes down a level by multiplying the children's shares by what one unit of their parent's change is worth in the result. That holds even if the parent didn't move. A unit of a denominator that didn't move is worth its slope, which is minus the average numerator over the denominator squared.
- A denominator may change its sign, or pass through zero. Only its values before and after are ever divided by.
- An empty sum is 0, and an empty product is 1.
- Values that the formula doesn't use are ignored. Names are compared byte for byte.
- If a formula has several problems, the first is reported: children from left to right, then their parent. A weighted average goes segment by segment, through its weight's problems, a negative weight and then its rate's problems, and the total weight comes last. At any one node, `before` comes ahead of `after`.
- Segments may share a name, and each keeps its own rows.
- The rounded total is the exact change rounded once. It may differ from the rounded new result minus the rounded old one.
- The count in `other (195)` is of the siblings that it replaces, and not of the rows under them. A row of the caller's that's called `other` is treated like any row.
- Two contributions are `==` only if their parts with no row have the same names too, since those decide what a name means.
- The limit on digits applies to a numerator and a denominator separately, and counts leading and trailing zeros. It also limits the power of ten that a decimal's last digit stands for, so `1e5000` is read and `1e5001` isn't.
