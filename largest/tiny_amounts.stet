// The time to round amounts that are far below the last digit.

import random
import why_moved { Contribution, Formula, Fraction, Rounded, Segment, Values, explain }
import ./checks { number, run_within, timed }

pub fn check_all() {
  check_float_shares()
  check_tiny_amounts()
}

// If all the visits grow alike, their shares differ only in the floats' last digits.
fn check_float_shares() {
  moved = explain_shares(at => spread(at, 104_729))
  check_as_quick(explain_shares(at => spread(at, 7919) * 1.1), moved, 5, "an unchanged mix")
}

fn explain_shares(visits_after: fn(Int) -> F64) -> Contribution {
  (was, now) =
    (List.filled_by(10_000, at => spread(at, 7919)), List.filled_by(10_000, at => visits_after(at)))
  var total_before = 0.0, total_after = 0.0
  for visits in was { total_before += visits }
  for visits in now { total_after += visits }

  var segments = List<Segment>(), before = Values(), after = Values()
  for at in 0..10_000 {
    (share, rate) = ("share {at}", "rate {at}")
    before[share] = number("{was[at] / total_before}")
    after[share] = number("{now[at] / total_after}")
    before[rate] = number("{spread(at, 31_337)}/{spread(at, 12_347)}")
    after[rate] = number("{spread(at, 27_191)}/{spread(at, 54_323)}")
    segments.push(Segment { name: "{at}", weight: :input(share), rate: :input(rate) })
  }

  explain(:weighted_average("average", segments), before, after)
}

fn spread(at: Int, step: Int) -> F64 { F64(10_000 + at * step % 89_989) }

// Amounts may be any distance below the last digit, whether they're all alike or not.
fn check_tiny_amounts() {
  ordinary = explain_scattered(0, 0)
  for (least, most) in [(25, 25), (300, 300), (25, 300), (0, 300)] {
    check_as_quick(
      explain_scattered(least, most),
      ordinary,
      300,
      "amounts {least} to {most} places down",
    )
  }
}

// A group has 4,000 changes of either sign, each with `least` to `most` more zeros after the point,
// and a factor just above 1 makes them all long. The group's own figure differs in a short table
// that keeps 300, so the sign of what it leaves out matters.
fn explain_scattered(least: Size, most: Size) -> Contribution {
  var before = Values(), after = Values(), rng = random.new(1)
  var changes: List<Text> = ["0.00505"]
  for _ in 0..4000 {
    changes.push("{rng.below(200_001) - 100_000}e-{8 + least + rng.below(most - least + 1)}")
  }

  siblings = List<Text>.filled(299, "0.0051") + List<Text>.filled(300, "0.005")
  for change in changes + siblings {
    before[change] = Fraction.from_int(0)
    after[change] = number(change)
  }

  group: Formula = :sum("group", changes.map(change => Formula.input(change)))
  all: Formula = :sum("all", [group] + siblings.map(change => Formula.input(change)))
  growth = List.filled(3000, Formula.constant("day", number("1000000009/1000000007")))
  explain(:product("grown", [all] + growth), before, after)
}

// Each table of `tiny` may take three times as long as that of `ordinary`.
fn check_as_quick(tiny: Contribution, ordinary: Contribution, keep: Size, about: Str) {
  for rows in [none, some(keep)] {
    (_, usual) = timed(() => table_of(ordinary, rows))
    _ = run_within(usual * 3, "rounding {about}", () => table_of(tiny, rows))
  }
}

fn table_of(exact: Contribution, keep: Size?) -> Rounded {
  if keep is some(rows) { exact.short_table(2, rows) } else { exact.round(2) }
}
