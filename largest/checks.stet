// What the groups of checks share.

import tasks
import why_moved { Contribution, Formula, Fraction, Rounded, Values, explain }

// Explains a formula and rounds it to two places, with a limit on CPU time.
pub fn explain_within(
  limit: Duration,
  formula: Formula,
  before: Values,
  after: Values,
  about: Str,
) -> (Contribution, Rounded) {
  tasks.isolated(limits: tasks.Limits { cpu: :total(limit) }, () => {
    exact = explain(formula, before, after)
    shown = exact.round(2)
    (exact, shown)
  }) catch tasks.StopReport(_) {
    fail WrongAnswer { about: "the time for {about}" }
  }
}

pub fn number(text: Str) -> Fraction { Fraction.parse(text) else panic("not a number") }

pub data WrongAnswer { about: Text }

pub fn check(is_right: Bool, about: Str) {
  if not is_right { fail WrongAnswer { about } }
}
