# Reviews

## 2027-01-08, of a31cdee
I found two bugs, both in how long rounding takes, and no wrong figure.

### What I tried
All of it ran through an optimized caller that isn't committed.
- 12,000 random formulas against a separate model in Python, with every kind of node, shared names, ties and near ties. The 9,069 that have a result matched in their exact trees, full tables, short tables of six sizes and totals by name. The rest were refused.
- 30,000 numbers read, rounded and turned into floats, which matched Python. Malformed numbers and huge exponents were refused.
- Odd names in a printed table, 60,000 levels of each operation, 20,000 nested averages, and a missing value 60,000 levels down. All worked.
- Times for about 10,000 segments, changing the weights, the enclosing formula or the rows kept.

### Bugs
In both, q(k) is 10000 + (i × k mod 89989), for segment i, counting from 0. Each segment's weight and rate are inputs of its own, and the rate goes from q(31337)/q(12347) to q(27191)/q(54323).

**1. Rounding takes over a minute if the weights are shares worked out in floats, and the mix didn't change.**
- Input: a weighted average of 20,000 segments. Visits go from q(7919) to that times 1.1. Each weight is the segment's visits over the total visits, all in 64-bit floats, and is read from the float's shortest text. So a weight differs between the sides only in its last digits, as in a spreadsheet's export.
- Right answer: `round(2)` in a few seconds. It takes 3 s if the visits go to q(104729) instead, which gives numbers of about the same length. `explain` takes 8 s either way.
- What it did: `round(2)` took 72 s, and `short_table(2, 5)` took 70 s. With 10,000 segments `round(2)` took 15 s, against 1 s.
- README.md warns of amounts far below the last digit, but its example multiplies by 1e-40. Here every value is ordinary, and a user wouldn't see that the warning applies.

**2. A short table can take eight times as long as the full one if the rows left out cancel exactly.**
- Input: README.md's revenue (the sum of the weights, times their weighted average), with 10,000 segments. Weights start at q(7919). The first 4,000 rise by 1000 + i. The rest trade units in threes: three number t, from 0, changes by x, y and −x − y, where x is 1 + (t mod 97) and y is 1 + (t mod 89). Call `short_table(2, 4000)`.
- Right answer: about 2.6 s, since `round(2)` takes 1.7 s. README.md says "up to about one and a half times as long … however many rows it keeps", and the ticket asks for "about as long".
- What it did: it took 13 s. Keeping 3,999 rows takes 2.7 s, and keeping 4,000 takes 2.8 s if the last weight ends one higher.
- I only saw this with thousands of rows kept. Keeping five, in each of 833 lists whose other rows cancel, was quick.

### For the owner to decide
I saw each of these. README.md or NOTES.md allows the first five, and neither mentions the last two.
- **The slide and the appendix can disagree.** With four changes of 0.5, the second shows as 1 in the full table and as 0 when two are kept. The ticket says that they should match, and nothing in the table marks the row. This is NOTES.md's open question.
- **An unchanged input can seem to have a total.** Segment `basic` keeps weight 60 and rate 10. Segment `pro` goes from weight 0 to 20, and its rate is an input that's also called `pro`, and is 24 on both sides. `total_for("pro")` is 7/2, which belongs to the units, so totaling every input counts it twice. NOTES.md's other rules allow that, but its rule 3 still says that an unchanged input's total is zero.
- **A denominator that passes through zero isn't reported.** In 100 / (p − q), let p go from 3 to 2, and q from 2 to 3. Whichever changes first makes the denominator zero, yet each gets −100. SPEC.md's "along the way" could be read as asking for a problem.
- **Some plain formulas take minutes.** The product of two averages like those above, such as conversion × order value over 10,000 segments with whole weights, took 148 s to explain on a busy machine. One such average takes 3 s. README.md's table doesn't have this shape, and its slowest row is a minute.
- **80,000 levels panic,** which a caller could reach by adding up rows two at a time.
- **Asking for every input's total is slow, even with short numbers.** A sum of 20,000 products of two inputs is explained in 0.13 s, but `total_for` of all 40,000 inputs took 96 s.
- **A problem prints names as they are,** with any newline or terminal escape, though a table replaces those. It matters if names come from outside.

## 2027-01-08, of f15cfcc
A second review of the same code, looking where the first didn't. I found two bugs, both in how long a wide product takes, and no wrong figure.

### What I tried
All of it ran through an optimized caller that added the package with `stet add`, and isn't committed.
- 20,000 random formulas with missing values, zeros and negative weights, against a new model in Python. All 7,532 problems matched in their reason, side, names and path.
- Rounding that starts at an inner node. For all 125,677 nodes of the other formulas, the full and short tables matched at 0 and 25 places.
- 30,000 pairs of fractions with up to thousands of digits, including exact halves, Fibonacci ratios and numbers at word boundaries. Their arithmetic, lowest terms, `==`, `compare` and seven ways of rounding matched Python.
- README.md's advice to use `tasks.isolated`. Its limits stopped four oversized formulas, and 40,000 levels worked inside it.
- Time and memory for about 30 formulas, such as present values, compounding, moving averages, variances, harmonic means and averages of averages.

### Bugs
A float below is a 64-bit one, read from its shortest text. README.md's times do predict that wide products are slow. I count these two because the answer needs almost none of that work.

**1. A new segment takes minutes if its rate is a wide product, though that rate never appears in the result.**
- Input: a weighted average of two funds. `old` keeps weight 100, and its rate goes from 1 to 1.1. `fund` goes from weight 0 to 50. Its rate is one product of 2,520 inputs, which are ten years of daily growth. Input i, counting from 0, has no value before, and the float 1 + ((i mod 21) − 10) / 7000 after.
- Right answer: the 11 rows, in well under a second. No factor gets a share, so only the product's value counts. With the factors grouped in halves, again and again, the same exact tree takes 0.1 s.
- What it did: `explain` took 161 s, and 153 s on a second run.

**2. A product takes a minute and a half when just one factor changed.**
- Input: one product of `principal`, which goes from 1000 to 1200, and 3,650 constants of 1.0001. That's ten years of fixed daily interest, as there's no node for a power.
- Right answer: 288.10 for `principal` and zero for the rest, in about a second, since unchanged factors leave nothing to divide. With the constants grouped in halves, it takes 0.2 s.
- What it did: `explain` took 88 s. With 1,825 constants of the float 1 + 0.05 / 365, it took 71 s.

### For the owner to decide
I saw each of these, and README.md or NOTES.md allows them.
- **With one average inside another, the totals for `mix` and `rate` count a change twice.** Region `west` keeps 100 units at 15. Region `east` has 100 units, and its rate is the average of a, at 10, and b, at 20, whose units go from 80 and 20 to 20 and 80. The whole change is 3, and no price moved. Yet `total_for("mix")` and `total_for("rate")` are both 3.
- **A segment called `new` is added to the effect called `new`.** Customers `new` and `returning` each keep weight 50. The first's rate goes from 10 to 8, and the second's stays at 20. `trade` arrives with weight 100 at 30. `total_for("new")` is 7, which is neither the effect's 8 nor the segment's −1.
- **A tiny staying segment can swamp the table.** 1,000 units at 10 are replaced by a new segment of 1,000 at 11, and one unit stays, going from 500 to 600. The average rises by 1.10, of which that price accounts for 0.10. The table shows `rate` 100.00, `new` −588.41 and `gone` 489.51. Without the one unit, `new` and `gone` are 0.50 each.
- **Ordinary money can take gigabytes.** Take a margin of profit / revenue, weighted by revenue, with the first review's q. Profit goes from q(31337) to q(27191) cents. Revenue goes from q(12347) dollars and (i mod 89) cents to q(54323) dollars and (i mod 79) cents. To explain and round 10,000 segments took 1.9 GB, and 20,000 took 7 GB and 30 s. README.md's nearest row says 500 MB, and its largest says 1.5 GB.
- **A 30-year present value takes a minute.** Sum 360 monthly payments, where payment t goes from q(31337) to q(27191) cents, and is divided by a product of t uses of one input. That input goes from the float 1 + 0.05 / 12 to 1 + 0.055 / 12. `explain` took 58 s. Dividing a running total once a month gives the same total in 0.6 s, and README.md doesn't suggest it.
