// What the groups of checks share.

import tasks
import why_moved { Contribution, Formula, Fraction, Rounded, Values, explain }

// Explains a formula and rounds it to two places, with a limit on CPU time.
pub fn explain_within(
  limit: Duration,
  formula: Formula,
  before: Values,
  after: Values,
  about: Str,
) -> (Contribution, Rounded) {
  run_within(limit, about, () => {
    exact = explain(formula, before, after)
    shown = exact.round(2)
    (exact, shown)
  })
}

// Fails if the work takes more than `limit`. Only its CPU time counts, so a busy machine passes.
pub fn run_within<R: Copy + Owned, E: Copy>(
  limit: Duration,
  about: Str,
  work: concurrent fn() -> R fails E,
) -> R {
  tasks.isolated(limits: tasks.Limits { cpu: :total(limit) }, work) catch tasks.StopReport(_) {
    fail WrongAnswer { about: "the time for {about}" }
  }
}

// Also returns how long the work took. A limit that's a multiple of that suits a machine of any
// speed.
pub fn timed<R: Owned, E>(work: fn() -> R fails E) -> (R, Duration) {
  start = Clock.monotonic()
  found = work()
  (found, Clock.monotonic() - start)
}

pub fn number(text: Str) -> Fraction { Fraction.parse(text) else panic("not a number") }

pub data WrongAnswer { about: Text }

pub fn check(is_right: Bool, about: Str) {
  if not is_right { fail WrongAnswer { about } }
}
