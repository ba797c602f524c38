// A slow model of a weighted average, written from README.md's table, with its letters.

import ./fraction { Fraction }
import ./model { total }
import ./samples { over }

pub data Numbers { weight0: Fraction, weight1: Fraction, rate0: Fraction, rate1: Fraction }

// A line of the table. Each row has its segment's position, and its multiplier.
pub data Line { name: Text, before: Fraction, after: Fraction, rows: List<(Int, Fraction)> = [] }

pub fn lines_of(all: [Numbers]) -> List<Line> {
  (t0, t1) = (total(all.map(s => s.weight0)), total(all.map(s => s.weight1)))
  r0 = divide(total(all.map(s => s.weight0.mul(s.rate0))), t0)
  r1 = divide(total(all.map(s => s.weight1.mul(s.rate1))), t1)

  staying = all.filter(s => not s.weight0.is_zero() and not s.weight1.is_zero())
  (w0, w1) = (total(staying.map(s => s.weight0)), total(staying.map(s => s.weight1)))
  var c0 = mean(r0, r1), c1 = mean(r0, r1), m0 = mean(r0, r1), m1 = mean(r0, r1)
  if not staying.is_empty() {
    c0 = divide(total(staying.map(s => s.weight0.mul(s.rate0))), w0)
    c1 = divide(total(staying.map(s => s.weight1.mul(s.rate1))), w1)
    m0 = divide(total(staying.map(s => s.weight0.mul(mean(s.rate0, s.rate1)))), w0)
    m1 = divide(total(staying.map(s => s.weight1.mul(mean(s.rate0, s.rate1)))), w1)
  }

  half_mix = m1.sub(m0).mul(over(1, 2))
  var mix = Line { name: "mix", before: m0, after: m1 }
  var rate = Line { name: "rate", before: c0.add(half_mix), after: c1.sub(half_mix) }
  var new = Line { name: "new", before: c1, after: r1 }
  var gone = Line { name: "gone", before: r0, after: c0 }
  for at, s in all {
    if not s.weight0.is_zero() and not s.weight1.is_zero() {
      m = mean(s.rate0, s.rate1)
      mix.rows.push((at, mean(divide(m.sub(m0), w1), divide(m.sub(m1), w0))))
      rate.rows.push((at, mean(divide(s.weight0, w0), divide(s.weight1, w1))))
    } else if not s.weight1.is_zero() {
      new.rows.push((at, divide(s.rate1.sub(c1), t1)))
    } else if not s.weight0.is_zero() {
      gone.rows.push((at, divide(s.rate0.sub(c0), t0)))
    }
  }

  [mix, rate, new, gone]
}

fn mean(a: Fraction, b: Fraction) -> Fraction { a.add(b).mul(over(1, 2)) }

fn divide(top: Fraction, bottom: Fraction) -> Fraction {
  top.div(bottom) else fail model.ZeroDivisor {}
}
