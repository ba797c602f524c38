// How the change in a weighted average is divided into mix, rate, new and gone.

import ./formula { Side }
import ./fraction { Fraction }
import ./weights { Movement, Split }

// The values of one segment. Where its weight is zero, any rate will do.
pub data SegmentMovement { weight: Movement, rate: Movement }

// A segment is idle if its weight is zero on both sides.
pub type Status = staying | new | gone | idle

pub fn status_of(weight: Movement) -> Status {
  match (weight.before.is_zero(), weight.after.is_zero()) {
    (false, false) => :staying
    (true, false) => :new
    (false, true) => :gone
    (true, true) => :idle
  }
}

// How an average moved, and its four effects. Each of those has its own two values, and what a unit
// of change is worth in each of its rows.
pub data Breakdown { movement: Movement, mix: Split, rate: Split, new: Split, gone: Split }

// The total weight is zero on this side.
pub data NoWeight { side: Side }

pub fn break_down(segments: [SegmentMovement]) -> Breakdown fails NoWeight {
  start = pool(segments.map(each => each.before())) else fail NoWeight { side: :before }
  end = pool(segments.map(each => each.after())) else fail NoWeight { side: :after }
  movement = Movement { before: start.average, after: end.average }
  staying = split_staying(with_status(segments, :staying)) else stand_still(midpoint(movement))
  (first, last) = (staying.movement.before, staying.movement.after)

  Breakdown {
    movement,
    mix: staying.mix,
    rate: staying.rate,
    new: Split {
      movement: Movement { before: last, after: end.average },
      weights: with_status(segments, :new).map(each => each.rate.after.sub(last).mul(end.portion)),
    },
    gone: Split {
      movement: Movement { before: start.average, after: first },
      weights: with_status(segments, :gone)
        .map(each => each.rate.before.sub(first).mul(start.portion)),
    },
  }
}

fn with_status(segments: [SegmentMovement], status: Status) -> List<SegmentMovement> {
  segments.filter(each => status_of(each.weight) == status)
}

// How the average of the staying segments alone moved, and its two effects.
data Staying { movement: Movement, mix: Split, rate: Split }

// Returns none if no segment stays.
fn split_staying(segments: [SegmentMovement]) -> Staying? {
  start = try pool(segments.map(each => each.before()))
  end = try pool(segments.map(each => each.after()))
  portion = Movement { before: start.portion, after: end.portion }

  held = segments.map(each => each.held())
  mix = Movement {
    before: (try pool(held.map(each => each.before()))).average,
    after: (try pool(held.map(each => each.after()))).average,
  }

  half_mix = half(mix.change())
  Staying {
    movement: Movement { before: start.average, after: end.average },
    mix: Split { movement: mix, weights: mix_weights(segments, mix, portion) },
    rate: Split {
      movement: Movement { before: start.average.add(half_mix), after: end.average.sub(half_mix) },
      weights: segments.map(each => rate_weight(each.weight, portion)),
    },
  }
}

fn stand_still(value: Fraction) -> Staying {
  movement = Movement { before: value, after: value }
  Staying { movement, mix: Split { movement, weights: [] }, rate: Split { movement, weights: [] } }
}

// This is ((m - M0) / W1 + (m - M1) / W0) / 2, multiplied out. If the rates are ratios, M0 and M1
// are very long, and adding two long fractions is slow. This way does it once, and not in each row.
fn mix_weights(segments: [SegmentMovement], mix: Movement, portion: Movement) -> List<Fraction> {
  slope = midpoint(portion)
  offset = half(mix.before.mul(portion.after).add(mix.after.mul(portion.before)))
  segments.map(each => midpoint(each.rate).mul(slope).sub(offset))
}

fn rate_weight(weight: Movement, portion: Movement) -> Fraction {
  half(weight.before.mul(portion.before).add(weight.after.mul(portion.after)))
}

// The same segment, with its rate held at the midpoint of its two values.
fn SegmentMovement.held(self) -> SegmentMovement {
  middle = midpoint(@rate)
  SegmentMovement { weight: @weight, rate: Movement { before: middle, after: middle } }
}

// One side of a segment.
data Reading { weight: Fraction, rate: Fraction }

fn SegmentMovement.before(self) -> Reading {
  Reading { weight: @weight.before, rate: @rate.before }
}

fn SegmentMovement.after(self) -> Reading { Reading { weight: @weight.after, rate: @rate.after } }

// A weighted average, and the portion of the total weight that each unit of weight is.
data Pool { average: Fraction, portion: Fraction }

// Returns none if the total weight is zero.
fn pool(readings: [Reading]) -> Pool? {
  var weight = Fraction.from_int(0), total = Fraction.from_int(0)
  for reading in readings {
    weight = weight.add(reading.weight)
    total = total.add(reading.weight.mul(reading.rate))
  }

  portion = try weight.reciprocal()
  Pool { average: total.mul(portion), portion }
}

fn midpoint(movement: Movement) -> Fraction { half(movement.before.add(movement.after)) }

fn half(number: Fraction) -> Fraction {
  number.mul(Fraction.from_int(2).reciprocal() else panic("two isn't zero"))
}
