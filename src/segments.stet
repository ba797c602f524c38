// Works out a weighted average's segments, and lists them under its four effects.

part of formula

// The two rows that a segment may have. Its status says which of them appear.
data Rows { weight: Node, rate: Node }

fn evaluate_average(name: Str, segments: [Segment], before: Values, after: Values) -> Node
    fails Problem {
  var rows = List<Rows>()
  for at, segment in segments {
    rows.push(evaluate_segment(segment, before, after) catch problem {
      fail problem.under(name, at)
    })
  }

  breakdown = mix.break_down(rows.map(each => each.movement())) catch mix.NoWeight { side } {
    fail Problem { reason: :division_by_zero, side, names: [name] }
  }

  list_rows(name, breakdown, rows)
}

fn evaluate_segment(segment: Segment, before: Values, after: Values) -> Rows fails Problem {
  weight = row(segment.name, evaluate_child(segment.name, 0, segment.weight, before, after))
  if weight.movement.before.is_negative() or weight.movement.after.is_negative() {
    side: Side = if weight.movement.before.is_negative() { :before } else { :after }
    fail Problem { reason: :negative_weight, side, names: [segment.name] }
  }

  if mix.status_of(weight.movement) is :staying {
    rate = evaluate_child(segment.name, 1, segment.rate, before, after)
    return Rows { weight, rate: row(segment.name, rate) }
  }

  first = rate_if_needed(segment, weight.movement.before, before, :before)
  last = rate_if_needed(segment, weight.movement.after, after, :after)
  Rows { weight, rate: leaf(segment.name, first, last, is_input: false) }
}

// Works out a rate on one side alone. With no weight it counts for nothing, so zero stands in.
fn rate_if_needed(segment: Segment, weight: Fraction, values: Values, side: Side) -> Fraction
    fails Problem {
  if weight.is_zero() { return Fraction.from_int(0) }
  rate = evaluate_child(segment.name, 1, segment.rate, values, values) catch problem {
    fail Problem { ..problem, side }
  }

  rate.movement.before
}

fn list_rows(name: Str, take breakdown: Breakdown, take rows: List<Rows>) -> Node {
  var mixes = List<Node>(), rates = List<Node>(), new = List<Node>(), gone = List<Node>()
  for each in take rows {
    match mix.status_of(each.weight.movement) {
      :staying => {
        mixes.push(each.weight)
        rates.push(each.rate)
      }
      :new => new.push(each.weight)
      :gone => gone.push(each.weight)
      :idle => {}
    }
  }

  branch(name, in_full(breakdown.movement, 4), [
    branch("mix", breakdown.mix, mixes),
    branch("rate", breakdown.rate, rates),
    branch("new", breakdown.new, new),
    branch("gone", breakdown.gone, gone),
  ])
}

fn row(name: Str, take child: Node) -> Node { branch(name, in_full(child.movement, 1), [child]) }

// Gives each child its own change as its share.
fn in_full(take movement: Movement, children: Size) -> Split {
  Split { movement, weights: List.filled(children, Fraction.from_int(1)) }
}

fn Rows.movement(self) -> SegmentMovement {
  SegmentMovement { weight: @weight.movement, rate: @rate.movement }
}
