// Divides the change in a formula's result among its inputs, so that the contributions add up
// exactly. Build a `Formula`, and call `explain` with the values from before and after.

pub module

import big
import ./src/contribution
import ./src/formula as formulas
import ./src/fraction
import ./src/rational
import ./src/rounded

pub type Contribution = contribution.Contribution
pub type Formula = formulas.Formula
pub type Fraction = fraction.Fraction
pub type Problem = formulas.Problem
pub type Reason = formulas.Reason
pub type Rounded = rounded.Rounded
pub type Segment = formulas.Segment
pub type Side = formulas.Side
pub type Values = formulas.Values

// What a Fraction is worth. Only claims use this.
pub type Rational = rational.Rational

// Divides the change in the formula's result among its nodes. At each one, a child's share is its
// average effect over all the orders in which the children could have changed. A weighted average
// is divided into mix, rate, new and gone instead, as README.md says.
pub fn explain(formula: Formula, before: Values, after: Values) -> Contribution fails Problem {
  // It fails only for a missing value, a zero denominator or a negative weight, and always does for
  // those, unless they're in a rate that isn't needed.
  claim succeeds == (formulas.has_result(formula, before) and formulas.has_result(formula, after))

  // A problem points to a node that really has it.
  claim if fails Problem { reason, side, path, .. } {
    formulas.is_at_fault(formula, path, reason, side.pick(before, after))
  }

  // It's the first of the formula's problems, and it has the names that lead to its node.
  claim if fails Problem { side, names, path, .. } {
    formulas.comes_first(formula, path, side, before, after)
      and names == formulas.names_along(formula, path)
  }

  // The whole change is explained. Contribution's own claims carry that down the tree.
  claim if succeeds {
    result.amount.value()
      == formulas.result_of(formula, after).minus(formulas.result_of(formula, before))
  }

  // Each node of the formula has its contribution, with its name and its own two results. A
  // weighted average has its four effects, and each of those lists its segments.
  claim if succeeds {
    contribution.describes(result, :formula(formula), before, after)
  }

  // Each amount is its node's change times the multipliers above it, even under a node that didn't
  // move.
  claim if succeeds {
    contribution.has_worth(result, :formula(formula), before, after, rational.whole(1))
  }

  root = formulas.evaluate(formula, before, after)
  found = contribution.of_root(root)
  proof contribution.follows_formula(
    found,
    root,
    :formula(formula),
    before,
    after,
    rational.whole(1),
    rational.whole(1),
  )
  found
}

// Each case holds the name of the input.
pub type BadValue = unreadable(Text) | repeated(Text)

pub BadValue is Shown {
  fn text(self) -> Text {
    match self {
      :unreadable(name) =>
        "the value of {name} isn't a number of at most {big.max_decimal_digits} digits"
      :repeated(name) => "{name} has more than one value"
    }
  }
}

// Reads pairs of a name and a number, such as ("conversion", "0.025"), by `Fraction.parse`.
pub fn parse_values(pairs: [(Str, Str)]) -> Values fails BadValue {
  var values = Values()
  for (name, text) in pairs {
    if values.has(name) { fail :repeated(name) }
    values[name] = Fraction.parse(text) else fail :unreadable(name)
  }

  values
}
