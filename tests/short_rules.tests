// The rules about short tables, tried on random formulas.

import random
import why_moved { Contribution, Formula, Fraction, Rounded, Values, explain }
import /src/model
import /src/samples { number, over }
import ./cases { random_case }

type FewPlaces = Int where 0 <= it <= 2
type FewRows = Int where 0 <= it <= 8

fn size_of(amount: Fraction) -> Fraction {
  if amount.is_negative() { amount.neg() } else { amount }
}

fn figure_of(row: Rounded) -> Fraction { number(row.amount_text()) }

fn is_close(figure: Fraction, exact: Fraction, places: Int) -> Bool {
  size_of(figure.sub(exact)).compare(number("1e-{places}")) < 0
}

// The positions of the rows that are kept and of the rest, by counting the rows that beat each one.
fn split(rows: [Contribution], keep: Int) -> (List<Int>, List<Int>) {
  positions = List.filled_by(rows.size, at => at)
  kept = positions.filter(
    at => rows.size <= keep + 1
      or keep > positions.count(rival => {
        order = size_of(rows[rival].amount).compare(size_of(rows[at].amount))
        order > 0 or (order == 0 and rival < at)
      })
  )

  (kept, positions.filter(at => not kept.has(at)))
}

fn expect_short(short: Rounded, full: Rounded, exact: Contribution, keep: Int) {
  expect short.name == full.name and short.places == full.places
  expect is_close(figure_of(short), exact.amount, full.places)

  (kept, rest) = split(exact.children, keep)
  expect short.children.size == min(exact.children.size, keep + 1)
  if short.children.is_empty() { return }
  expect model.total(short.children.map(figure_of)) == figure_of(short)
  for turn, at in kept {
    expect_short(short.children[turn], full.children[at], exact.children[at], keep)
  }

  // Kept rows that differ from the full table all go one way, so none undoes another.
  moves = List.filled_by(kept.size, turn => {
    short.children[turn].units.compare(full.children[kept[turn]].units)
  })

  expect not (moves.has(1) and moves.has(-1))
  if rest.is_empty() { return }

  (other, total) = (short.children[keep], model.total(rest.map(at => exact.children[at].amount)))
  expect other.name == "other ({rest.size})" and other.places == full.places
  expect other.children.is_empty() and is_close(figure_of(other), total, full.places)

  // If one fewer had moved, other would be too far off.
  if moves.sum() != 0 {
    step = number("{moves.sum().sign()}e-{full.places}")
    expect not is_close(figure_of(other).add(step), total, full.places)
  }
}

fn longest_list(exact: Contribution) -> Int {
  max(exact.children.size, exact.children.map(longest_list).max() else 0)
}

fn expect_rules(exact: Contribution, places: Size, keep: Size) {
  (short, full) = (exact.short_table(places, keep), exact.round(places))
  expect short.units == full.units
  expect (short == full) == (longest_list(exact) <= keep + 1)
  expect_short(short, full, exact, keep)
}

test "a short table of any formula follows the rules" (seed: u64, places: FewPlaces) {
  case = random_case(seed, has_averages: each(false, true))
  exact = explain(case.formula, case.before, case.after) catch _ { return }
  for keep in 0..=3 { expect_rules(exact, places, keep) }
}

fn random_sum(edit rng: random.Rng, levels: Int) -> Formula {
  var terms = List<Formula>()
  for _ in 0..rng.below(16) {
    is_group = levels > 1 and rng.below(4) == 0
    terms.push(if is_group { random_sum(edit rng, levels - 1) } else { :input("{rng.below(8)}") })
  }

  :sum("group {rng.below(1000)}", terms)
}

// These repeat a few amounts in long lists, so the kept rows' errors often add up to a whole digit.
test "so does a short table of long lists" (seed: u64, places: FewPlaces, keep: FewRows) {
  var rng = random.new(seed), before = Values(), after = Values()
  for name in 0..8 {
    before["{name}"] = number("0")
    after["{name}"] = over(rng.below(21) - 10, rng.below(7) + 1)
  }

  expect_rules(explain(random_sum(edit rng, 3), before, after), places, keep)
}
