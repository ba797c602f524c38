// How the change in a weighted average is divided into mix, rate, new and gone.

import ./effects { Effect, Figures, Pair, Shift }
import ./formula { Side }
import ./fraction { Fraction }
import ./rational { whole }
import ./splits { Movement, Split }

// The values of one segment. Where its weight is zero, any rate will do.
pub data SegmentMovement { weight: Movement, rate: Movement }

// A segment is idle if its weight is zero on both sides.
pub type Status = staying | new | gone | idle

pub fn status_of(weight: Movement) -> Status {
  match (weight.before.is_zero(), weight.after.is_zero()) {
    (false, false) => :staying
    (true, false) => :new
    (false, true) => :gone
    (true, true) => :idle
  }
}

// How an average moved, and its four effects. Each of those has its own two values, and the
// multiplier of each of its rows.
pub data Breakdown { movement: Movement, mix: Split, rate: Split, new: Split, gone: Split }

// The total weight is zero on this side.
pub data NoWeight { side: Side }

pub fn break_down(segments: [SegmentMovement]) -> Breakdown fails NoWeight {
  spec shifts = shifts_of(segments)
  spec totals = effects.totals(shifts)
  proved require effects.have_no_negative_weight(shifts)
  claim succeeds == (totals.before != whole(0) and totals.after != whole(0))
  claim if fails NoWeight { side } { (side is :before) == (totals.before == whole(0)) }
  claim if succeeds { result.follows_table(shifts) }

  measures = measure(segments)
  Breakdown {
    movement: measures.all.average,
    mix: measures.split(:mix, segments),
    rate: measures.split(:rate, segments),
    new: measures.split(:new, segments),
    gone: measures.split(:gone, segments),
  }
}

// The total weight of some segments, and their weighted average.
data Pool { total: Movement, average: Movement }

// `held` is the staying segments' average, with each rate held at its midpoint.
data Measures { all: Pool, staying: Pool, held: Movement }

fn measure(segments: [SegmentMovement]) -> Measures fails NoWeight {
  spec shifts = shifts_of(segments)
  spec totals = effects.totals(shifts)
  proved require effects.have_no_negative_weight(shifts)
  claim succeeds == (totals.before != whole(0) and totals.after != whole(0))
  claim if fails NoWeight { side } { (side is :before) == (totals.before == whole(0)) }
  claim if succeeds { result.exact() == effects.figures_of(shifts) }

  (all, staying) = (pool(segments), listed_under(:mix, segments))
  if staying.is_empty() {
    still = held_still(all.average)
    return Measures {
      all,
      staying: Pool { total: total_weight(staying), average: still },
      held: still,
    }
  }

  proof effects.staying_have_averages(shifts)
  proof effects.holding_keeps_totals(shifts_of(staying))
  Measures { all, staying: pool(staying), held: pool(at_midpoints(staying)).average }
}

fn Measures.split(self, effect: Effect, segments: [SegmentMovement]) -> Split {
  claim is_split_of(result, effect, @exact(), effect.rows(shifts_of(segments)))

  Split {
    movement: @movement(effect),
    multipliers: @multipliers(effect, listed_under(effect, segments)),
  }
}

fn Measures.movement(self, effect: Effect) -> Movement {
  claim result.exact() == effect.change(@exact())

  (overall, staying) = (@all.average, @staying.average)
  match effect {
    :mix => @held
    :rate => {
      half_mix = half(@held.change())
      Movement { before: staying.before.add(half_mix), after: staying.after.sub(half_mix) }
    }
    :new => Movement { before: staying.after, after: overall.after }
    :gone => Movement { before: overall.before, after: staying.before }
  }
}

fn Measures.multipliers(self, effect: Effect, rows: [SegmentMovement]) -> List<Fraction> {
  claim result.size == rows.size
  claim every at, row in rows {
    result[at].value() == effect.multiplier(@exact(), row.exact())
  }

  (total, staying) = (@all.total, @staying.average)
  match effect {
    :mix => mix_multipliers(rows, @held, @staying.total)
    :rate => rows.map(row => midpoint(divide(row.weight, @staying.total)))
    :new => rows.map(row => row.rate.after.sub(staying.after).mul(inverse(total.after)))
    :gone => rows.map(row => row.rate.before.sub(staying.before).mul(inverse(total.before)))
  }
}

// This is ((m - M0) / W1 + (m - M1) / W0) / 2, multiplied out. If the rates are ratios, M0 and M1
// are very long, and adding two long fractions is slow. This way does it once, and not in each row.
fn mix_multipliers(rows: [SegmentMovement], held: Movement, total: Movement) -> List<Fraction> {
  spec portions = total.exact().inverse()
  claim result.size == rows.size
  claim every at, row in rows {
    result[at].value()
      == effects.mix_multiplier(effects.midpoint(row.rate.exact()), held.exact(), portions)
  } by {
    effects.mix_is_line(effects.midpoint(row.rate.exact()), held.exact(), portions)
  }

  if rows.is_empty() { return [] }
  portion = Movement { before: inverse(total.before), after: inverse(total.after) }
  slope = midpoint(portion)
  offset = half(held.before.mul(portion.after).add(held.after.mul(portion.before)))
  rows.map(row => midpoint(row.rate).mul(slope).sub(offset))
}

fn listed_under(effect: Effect, segments: [SegmentMovement]) -> List<SegmentMovement> {
  claim shifts_of(result) == effect.rows(shifts_of(segments))

  segments.filter(each => status_of(each.weight) == status_under(effect))
}

table status_under(effect: Effect) -> Status {
  :mix or :rate => :staying
  :new          => :new
  :gone         => :gone
}

fn at_midpoints(segments: [SegmentMovement]) -> List<SegmentMovement> {
  claim shifts_of(result) == effects.at_midpoints(shifts_of(segments))

  segments.map(each => SegmentMovement { weight: each.weight, rate: held_still(each.rate) })
}

fn pool(segments: [SegmentMovement]) -> Pool fails NoWeight {
  spec shifts = shifts_of(segments)
  spec totals = effects.totals(shifts)
  claim succeeds == (totals.before != whole(0) and totals.after != whole(0))
  claim if fails NoWeight { side } { (side is :before) == (totals.before == whole(0)) }
  claim if succeeds {
    result.total.exact() == totals and result.average.exact() == effects.averages(shifts)
  }

  total = total_weight(segments)
  if total.before.is_zero() { fail NoWeight { side: :before } }
  if total.after.is_zero() { fail NoWeight { side: :after } }
  Pool { total, average: divide(weighted_sum(segments), total) }
}

fn total_weight(segments: [SegmentMovement]) -> Movement {
  spec shifts = shifts_of(segments)
  claim result.exact() == effects.totals(shifts)

  terms = segments.map(each => each.weight)
  prove splits.befores(terms) == effects.starts(shifts).map(pair => pair.weight)
  prove splits.afters(terms) == effects.ends(shifts).map(pair => pair.weight)
  splits.of_sum(terms).movement
}

fn weighted_sum(segments: [SegmentMovement]) -> Movement {
  spec starts = effects.starts(shifts_of(segments))
  spec ends = effects.ends(shifts_of(segments))
  claim result.goes(effects.weighted_sum(starts), effects.weighted_sum(ends))

  terms = segments.map(each => multiply(each.weight, each.rate))
  prove splits.befores(terms) == starts.map(pair => pair.weight.times(pair.rate))
  prove splits.afters(terms) == ends.map(pair => pair.weight.times(pair.rate))
  splits.of_sum(terms).movement
}

fn multiply(a: Movement, b: Movement) -> Movement {
  claim result.goes(
    a.before.value().times(b.before.value()),
    a.after.value().times(b.after.value()),
  )

  Movement { before: a.before.mul(b.before), after: a.after.mul(b.after) }
}

fn divide(a: Movement, b: Movement) -> Movement {
  claim result.before.value() == a.before.value().times(b.before.value().inverse())
  claim result.after.value() == a.after.value().times(b.after.value().inverse())

  multiply(a, Movement { before: inverse(b.before), after: inverse(b.after) })
}

fn held_still(movement: Movement) -> Movement {
  claim result.goes(effects.midpoint(movement.exact()), effects.midpoint(movement.exact()))

  middle = midpoint(movement)
  Movement { before: middle, after: middle }
}

fn midpoint(movement: Movement) -> Fraction {
  claim result.value() == effects.midpoint(movement.exact())

  half(movement.before.add(movement.after))
}

fn half(number: Fraction) -> Fraction {
  claim result.value() == number.value().half()

  number.mul(inverse(Fraction.from_int(2)))
}

fn inverse(divisor: Fraction) -> Fraction {
  claim result.value() == divisor.value().inverse() by {
    rational.only_inverse(result.value(), divisor.value())
  }

  divisor.reciprocal() else panic("pool has checked each total weight")
}

pub spec fn exact_status(shift: Shift) -> Status {
  if Effect.mix.lists(shift) { return :staying }
  if Effect.new.lists(shift) { :new } else if Effect.gone.lists(shift) { :gone } else { :idle }
}

pub spec fn Breakdown.follows_table(self, shifts: [Shift]) -> Bool {
  figures = effects.figures_of(shifts)
  @movement.exact() == figures.average
    and is_split_of(@mix, :mix, figures, Effect.mix.rows(shifts))
    and is_split_of(@rate, :rate, figures, Effect.rate.rows(shifts))
    and is_split_of(@new, :new, figures, Effect.new.rows(shifts))
    and is_split_of(@gone, :gone, figures, Effect.gone.rows(shifts))
}

pub spec fn is_split_of(split: Split, effect: Effect, figures: Figures, rows: [Shift]) -> Bool {
  split.movement.exact() == effect.change(figures)
    and split.multipliers.size == rows.size
    and every at, shift in rows {
      split.multipliers[at].value() == effect.multiplier(figures, shift)
    }
}

spec fn Measures.exact(self) -> Figures {
  Figures {
    average: @all.average.exact(),
    total: @all.total.exact(),
    staying_total: @staying.total.exact(),
    staying_average: @staying.average.exact(),
    held_average: @held.exact(),
  }
}

pub spec fn shifts_of(segments: [SegmentMovement]) -> [Shift] { segments.map(each => each.exact()) }

pub spec fn SegmentMovement.exact(self) -> Shift {
  Shift {
    before: Pair { weight: @weight.before.value(), rate: @rate.before.value() },
    after: Pair { weight: @weight.after.value(), rate: @rate.after.value() },
  }
}
