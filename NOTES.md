# Notes

## Open questions
- **How does a share pass down a level?** SPEC.md divides a node's own change, but its children have to add up to its contribution, which is in the result's units. We multiply their shares by what one unit of the node's change is worth in the result. That equals scaling them in proportion, and still has an answer when the node didn't move: if one region gains what another loses, they get equal and opposite contributions, and not zeros. A unit of a denominator that didn't move is worth its slope, which is minus the average numerator over the denominator squared.
- **Should regrouping matter?** "Level by level" means that it does. `a × b × c` and `(a × b) × c` can give different shares, since the second never changes `c` between `a` and `b`.
- **Is subtraction allowed?** SPEC.md names sums, products and ratios. We added differences and constants, without which a profit or a percentage needs made-up inputs.
- **What if a group has an input's name?** `total_for` gives the input's total, so that an unchanged input gets zero and the inputs' totals add up. The alternative is to refuse such a formula.
- **Is passing through zero "a division by zero along the way"?** We say no. `a / (b − c)` is explained if `b − c` goes from −1 to 1, or if changing `b` alone would make it zero. The alternative is to report those too.
- **Should a huge formula be refused?** SPEC.md gives no limit, so there's none. One that's too deep for the stack panics, and one with very long fractions can take minutes. The alternative is a limit on depth or digits, with a `Problem` for each.

## Rules that always hold
1. The contributions explain the whole change: the top one is the new result minus the old, and children add up exactly to their parent.
2. The rounded figures add up in the same way, and none is a whole last digit or more from its exact figure.
3. An input that didn't change gets zero, both before and after rounding, and in its total.
4. Each child's share is its average effect over all the orders in which it and its siblings could have changed.
5. Reordering a sum or a product never alters anyone's exact share.
6. A division by zero is reported with its node. It never crashes or gives a made-up number.

## Other rules
- An empty sum is 0, and an empty product is 1.
- Values that the formula doesn't use are ignored. Names are compared byte for byte.
- If a formula has several problems, the first is reported: children from left to right, then their parent, and `before` ahead of `after`.
- A denominator may change its sign. Only its values before and after are ever divided by.
- The rounded total is the exact change rounded once. It may differ from the rounded new result minus the rounded old one.
- `total_for` doesn't count a group that's inside another of the same name.
- The limit on digits applies to a numerator and a denominator separately, and counts leading and trailing zeros. It also limits the power of ten that a decimal's last digit stands for, so `1e5000` is read and `1e5001` isn't.
