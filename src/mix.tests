import ./mix_model { Numbers }
import ./samples { Small, over }

type Halves = Int where 0 <= it <= 3

// There are few weights, so that segments of every status are common.
data Drawn { weight0: Halves, weight1: Halves, rate0: Small, rate1: Small }

test "an average is broken down as in the model, unless a side has no weight" (drawn: List<Drawn>) {
  all = drawn.map(one => Numbers {
    weight0: over(one.weight0, 2),
    weight1: over(one.weight1, 2),
    rate0: one.rate0.fraction(),
    rate1: one.rate1.fraction(),
  })

  segments = all.map(one => SegmentMovement {
    weight: Movement { before: one.weight0, after: one.weight1 },
    rate: Movement { before: one.rate0, after: one.rate1 },
  })

  if drawn.all(one => one.weight0 == 0) {
    expect break_down(segments) fails NoWeight { side: :before }
  } else if drawn.all(one => one.weight1 == 0) {
    expect break_down(segments) fails NoWeight { side: :after }
  } else {
    found = break_down(segments)
    expected = mix_model.lines_of(all).map(line => Split {
      movement: Movement { before: line.before, after: line.after },
      multipliers: line.rows.map(row => row.1),
    })

    expect expected == [found.mix, found.rate, found.new, found.gone]
    expect found.movement.before == found.gone.movement.before
    expect found.movement.after == found.new.movement.after
  }
}

type Count = Int where 1 <= it <= 9

// Breaks down these staying segments, along with one that's new and one that's gone.
fn among_others(staying: [SegmentMovement]) -> Breakdown {
  rate = Movement { before: over(-7, 3), after: over(50, 1) }
  break_down(
    staying + [
      SegmentMovement { weight: Movement { before: over(0, 1), after: over(4, 1) }, rate },
      SegmentMovement { weight: Movement { before: over(5, 2), after: over(0, 1) }, rate },
    ]
  )
}

test "mix is zero if the staying weights change by one factor" (
  drawn: List<(Count, Small, Small)>,
  quarters: Count,
) {
  staying = drawn.map(((weight, was, now)) => SegmentMovement {
    weight: Movement { before: over(weight, 1), after: over(weight * quarters, 4) },
    rate: Movement { before: was.fraction(), after: now.fraction() },
  })

  expect among_others(staying).mix.movement.change().is_zero()
}

test "rate moves by the amount that all the staying rates do" (
  drawn: List<(Count, Count, Small)>,
  step: Small,
) {
  staying = drawn.map(((was, now, rate)) => SegmentMovement {
    weight: Movement { before: over(was, 1), after: over(now, 1) },
    rate: Movement { before: rate.fraction(), after: rate.fraction().add(step.fraction()) },
  })

  expect among_others(staying).rate.movement.change()
    == if staying.is_empty() { over(0, 1) } else { step.fraction() }
}
