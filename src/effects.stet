// What a weighted average and its effects should be, in terms of the numbers alone. Only claims use
// this.

part proofs/effects, proofs/even_changes

import ./rational { Rational, sum_of, whole }
import ./shares { Change }

pub type Effect = mix | rate | new | gone

// A segment's weight and rate on one side.
pub spec data Pair { weight: Rational, rate: Rational }

// Both sides of a segment.
pub spec data Shift { before: Pair, after: Pair }

pub spec fn total_weight(pairs: [Pair]) -> Rational { sum_of(pairs.map(pair => pair.weight)) }

pub spec fn weighted_sum(pairs: [Pair]) -> Rational {
  sum_of(pairs.map(pair => pair.weight.times(pair.rate)))
}

pub spec fn average_of(pairs: [Pair]) -> Rational {
  weighted_sum(pairs).times(total_weight(pairs).inverse())
}

pub spec fn have_averages(shifts: [Shift]) -> Bool {
  total_weight(starts(shifts)) != whole(0)
    and total_weight(ends(shifts)) != whole(0)
    and have_no_negative_weight(shifts)
}

pub spec fn have_no_negative_weight(shifts: [Shift]) -> Bool {
  every shift in shifts {
    not shift.before.weight.is_negative() and not shift.after.weight.is_negative()
  }
}

// Whether the segment has a row under this effect.
pub spec fn Effect.lists(self, shift: Shift) -> Bool {
  (had_weight, has_weight) = (shift.before.weight != whole(0), shift.after.weight != whole(0))
  match self {
    :mix | :rate => had_weight and has_weight
    :new => has_weight and not had_weight
    :gone => had_weight and not has_weight
  }
}

pub spec fn Effect.rows(self, shifts: [Shift]) -> [Shift] { shifts.filter(shift => @lists(shift)) }

// The letters of README.md's table.
pub spec data Figures {
  average: Change,          // R
  total: Change,            // T
  staying_total: Change,    // W
  staying_average: Change,  // C
  held_average: Change,     // M
}

pub spec fn figures_of(shifts: [Shift]) -> Figures {
  staying = Effect.mix.rows(shifts)
  middle = midpoint(averages(shifts))
  still = Change { before: middle, after: middle }
  Figures {
    average: averages(shifts),
    total: totals(shifts),
    staying_total: totals(staying),
    staying_average: if staying.is_empty() { still } else { averages(staying) },
    held_average: if staying.is_empty() { still } else { averages(at_midpoints(staying)) },
  }
}

// An effect's values before and after.
pub spec fn Effect.change(self, figures: Figures) -> Change {
  (overall, staying) = (figures.average, figures.staying_average)
  match self {
    :mix => figures.held_average
    :rate => without_mix(staying, figures.held_average)
    :new => Change { before: staying.after, after: overall.after }
    :gone => Change { before: overall.before, after: staying.before }
  }
}

pub spec fn without_mix(staying: Change, held: Change) -> Change {
  half_mix = held.amount().half()
  Change { before: staying.before.plus(half_mix), after: staying.after.minus(half_mix) }
}

// What each unit of change in a segment's row adds to the effect.
pub spec fn Effect.multiplier(self, figures: Figures, shift: Shift) -> Rational {
  (staying, portion) = (figures.staying_average, figures.staying_total.inverse())
  match self {
    :mix => mix_multiplier(midpoint(shift.rate()), figures.held_average, portion)
    :rate => rate_multiplier(shift, portion)
    :new => shift.after.rate.minus(staying.after).times(figures.total.after.inverse())
    :gone => shift.before.rate.minus(staying.before).times(figures.total.before.inverse())
  }
}

pub spec fn mix_multiplier(rate: Rational, held: Change, portion: Change) -> Rational {
  rate.minus(held.before)
    .times(portion.after)
    .plus(rate.minus(held.after).times(portion.before))
    .half()
}

pub spec fn rate_multiplier(shift: Shift, portion: Change) -> Rational {
  shift.before.weight.times(portion.before).plus(shift.after.weight.times(portion.after)).half()
}

// The values of a segment's row.
pub spec fn Effect.row_change(self, shift: Shift) -> Change {
  if self is :rate {
    shift.rate()
  } else {
    Change { before: shift.before.weight, after: shift.after.weight }
  }
}

pub spec fn at_midpoints(shifts: [Shift]) -> [Shift] {
  shifts.map(shift => Shift {
    before: Pair { weight: shift.before.weight, rate: midpoint(shift.rate()) },
    after: Pair { weight: shift.after.weight, rate: midpoint(shift.rate()) },
  })
}

pub spec fn averages(shifts: [Shift]) -> Change {
  Change { before: average_of(starts(shifts)), after: average_of(ends(shifts)) }
}

pub spec fn totals(shifts: [Shift]) -> Change {
  Change { before: total_weight(starts(shifts)), after: total_weight(ends(shifts)) }
}

pub spec fn starts(shifts: [Shift]) -> [Pair] { shifts.map(shift => shift.before) }

pub spec fn ends(shifts: [Shift]) -> [Pair] { shifts.map(shift => shift.after) }

pub spec fn Shift.rate(self) -> Change { Change { before: @before.rate, after: @after.rate } }

pub spec fn midpoint(change: Change) -> Rational { change.before.plus(change.after).half() }
