# Reviews

## 2027-01-08, of a31cdee
I found two bugs, both in how long rounding takes, and no wrong figure.

### What I tried
All of it ran through an optimized caller that isn't committed.
- 12,000 random formulas against a separate model in Python, with every kind of node, shared names, ties and near ties. The 9,069 that have a result matched in their exact trees, full tables, short tables of six sizes and totals by name. The rest were refused.
- 30,000 numbers read, rounded and turned into floats, which matched Python. Malformed numbers and huge exponents were refused.
- Odd names in a printed table, 60,000 levels of each operation, 20,000 nested averages, and a missing value 60,000 levels down. All worked.
- Times for about 10,000 segments, changing the weights, the enclosing formula or the rows kept.

### Bugs
In both, q(k) is 10000 + (i × k mod 89989), for segment i, counting from 0. Each segment's weight and rate are inputs of its own, and the rate goes from q(31337)/q(12347) to q(27191)/q(54323).

**1. Rounding takes over a minute if the weights are shares worked out in floats, and the mix didn't change.**
- Input: a weighted average of 20,000 segments. Visits go from q(7919) to that times 1.1. Each weight is the segment's visits over the total visits, all in 64-bit floats, and is read from the float's shortest text. So a weight differs between the sides only in its last digits, as in a spreadsheet's export.
- Right answer: `round(2)` in a few seconds. It takes 3 s if the visits go to q(104729) instead, which gives numbers of about the same length. `explain` takes 8 s either way.
- What it did: `round(2)` took 72 s, and `short_table(2, 5)` took 70 s. With 10,000 segments `round(2)` took 15 s, against 1 s.
- README.md warns of amounts far below the last digit, but its example multiplies by 1e-40. Here every value is ordinary, and a user wouldn't see that the warning applies.

**2. A short table can take eight times as long as the full one if the rows left out cancel exactly.**
- Input: README.md's revenue (the sum of the weights, times their weighted average), with 10,000 segments. Weights start at q(7919). The first 4,000 rise by 1000 + i. The rest trade units in threes: three number t, from 0, changes by x, y and −x − y, where x is 1 + (t mod 97) and y is 1 + (t mod 89). Call `short_table(2, 4000)`.
- Right answer: about 2.6 s, since `round(2)` takes 1.7 s. README.md says "up to about one and a half times as long … however many rows it keeps", and the ticket asks for "about as long".
- What it did: it took 13 s. Keeping 3,999 rows takes 2.7 s, and keeping 4,000 takes 2.8 s if the last weight ends one higher.
- I only saw this with thousands of rows kept. Keeping five, in each of 833 lists whose other rows cancel, was quick.

### For the owner to decide
I saw each of these. README.md or NOTES.md allows the first five, and neither mentions the last two.
- **The slide and the appendix can disagree.** With four changes of 0.5, the second shows as 1 in the full table and as 0 when two are kept. The ticket says that they should match, and nothing in the table marks the row. This is NOTES.md's open question.
- **An unchanged input can seem to have a total.** Segment `basic` keeps weight 60 and rate 10. Segment `pro` goes from weight 0 to 20, and its rate is an input that's also called `pro`, and is 24 on both sides. `total_for("pro")` is 7/2, which belongs to the units, so totaling every input counts it twice. NOTES.md's other rules allow that, but its rule 3 still says that an unchanged input's total is zero.
- **A denominator that passes through zero isn't reported.** In 100 / (p − q), let p go from 3 to 2, and q from 2 to 3. Whichever changes first makes the denominator zero, yet each gets −100. SPEC.md's "along the way" could be read as asking for a problem.
- **Some plain formulas take minutes.** The product of two averages like those above, such as conversion × order value over 10,000 segments with whole weights, took 148 s to explain on a busy machine. One such average takes 3 s. README.md's table doesn't have this shape, and its slowest row is a minute.
- **80,000 levels panic,** which a caller could reach by adding up rows two at a time.
- **Asking for every input's total is slow, even with short numbers.** A sum of 20,000 products of two inputs is explained in 0.13 s, but `total_for` of all 40,000 inputs took 96 s.
- **A problem prints names as they are,** with any newline or terminal escape, though a table replaces those. It matters if names come from outside.
