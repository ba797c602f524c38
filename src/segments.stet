// Works out a weighted average's segments, and lists them under its four effects.

part of formula

// A segment that has been worked out. Its status says which effects list its weight's row.
type Rows { weight: Node, rate: Rate }
  claim (@rate is :with_row(_)) == (mix.status_of(@weight.movement) is :staying)

// Only a staying segment's rate has a row. Of any other, the average needs just the two values.
type Rate = with_row(Node) | without_row(Movement)

fn Rate.movement(self) -> read Movement {
  match self {
    :with_row(node) => node.movement
    :without_row(movement) => movement
  }
}

fn evaluate_average(name: Text, segments: List<Segment>, before: Values, after: Values) -> Node
    fails Problem {
  spec formula = Formula.weighted_average(name, segments)
  claim succeeds == (has_result(formula, before) and has_result(formula, after))
  claim if succeeds { result.is_for(:formula(formula), before, after) }
  claim if fails Problem { reason, side, path, .. } {
    is_at_fault(formula, path, reason, side.pick(before, after))
  }

  claim if fails Problem { side, names, path, .. } {
    comes_first(formula, path, side, before, after) and names == names_along(formula, path)
  }

  rows = evaluate_segments(name, segments, before, after)
  spec given = rows
  proof rows_give_results(given, segments, before, after)
  breakdown = mix.break_down(movements_in(rows)) catch mix.NoWeight { side } {
    fail Problem { reason: :division_by_zero, side, names: [name] }
  }

  rowless = rowless_labels(segments, rows)
  average = Node { ..list_rows(name, breakdown, rows), rowless }
  proof average_is_for(average, name, given, segments, before, after)
  average
}

fn evaluate_segments(parent: Str, segments: [Segment], before: Values, after: Values) -> List<Rows>
    fails Problem {
  claim succeeds == have_pairs(segments, before, after)
  claim if succeeds { are_rows_for(result, segments, before, after) }
  claim if fails Problem { reason, side, names, path } {
    path.first() is some(step)
      and step < segments.size
      and have_pairs(segments[..step], before, after)
      and segments[step].is_at_fault(path[1..], reason, side.pick(before, after))
      and segments[step].comes_first(path[1..], side, before, after)
      and names.first() == parent
      and names[1..] == segments[step].names_along(path[1..])
  }

  var all = List<Rows>()
  for at, segment in segments {
    rows = evaluate_segment(segment, before, after) catch problem { fail problem.under(parent, at) }
    all.push(rows)
  }

  all
}

fn evaluate_segment(segment: Segment, before: Values, after: Values) -> Rows fails Problem {
  claim succeeds == (has_pair(segment, before) and has_pair(segment, after))
  claim if succeeds { result.are_for(segment, before, after) }
  claim if fails Problem { reason, side, names, path } {
    segment.is_at_fault(path, reason, side.pick(before, after))
      and segment.comes_first(path, side, before, after)
      and names == segment.names_along(path)
  }

  weight = row(segment.name, evaluate_child(segment.name, 0, segment.weight, before, after))
  if weight.movement.before.is_negative() or weight.movement.after.is_negative() {
    side: Side = if weight.movement.before.is_negative() { :before } else { :after }
    fail Problem { reason: :negative_weight, side, names: [segment.name] }
  }

  if mix.status_of(weight.movement) is :staying {
    rate = evaluate_child(segment.name, 1, segment.rate, before, after)
    return Rows { weight, rate: :with_row(row(segment.name, rate)) }
  }

  first = rate_if_needed(segment, weight.movement.before, before, :before)
  last = rate_if_needed(segment, weight.movement.after, after, :after)
  Rows { weight, rate: :without_row(Movement { before: first, after: last }) }
}

// Works out a rate on one side alone. With no weight it counts for nothing, so zero stands in.
fn rate_if_needed(segment: Segment, weight: Fraction, values: Values, side: Side) -> Fraction
    fails Problem {
  claim succeeds == (weight.value() == whole(0) or has_result(segment.rate, values))
  claim if succeeds {
    result.value()
      == if weight.value() == whole(0) { whole(0) } else { result_of(segment.rate, values) }
  }

  claim if fails Problem { reason, side: reported, names, path } {
    reported == side
      and path.first() == 1
      and is_at_fault(segment.rate, path[1..], reason, values)
      and comes_first(segment.rate, path[1..], :before, values, values)
      and names == segment.names_along(path)
  }

  if weight.is_zero() { return Fraction.from_int(0) }
  rate = evaluate_child(segment.name, 1, segment.rate, values, values) catch problem {
    proof same_values_fail_before(segment.rate, problem.path[1..], problem.side, values)
    fail Problem { ..problem, side }
  }

  rate.movement.before
}

fn rowless_labels(segments: [Segment], rows: [Rows]) -> Rowless {
  proved require rows.size == segments.size
  claim are_rowless(result, segments, rows)

  var rowless = Set<Label>()
  for at, segment in segments {
    labels.add_rowless(edit rowless, segment, mix.status_of(rows[at].weight.movement))
  }

  Rowless { labels: Box.of(rowless) }
}

fn list_rows(name: Str, take breakdown: Breakdown, take rows: List<Rows>) -> Node {
  proved require effects.have_averages(shifts_in(rows)) and breakdown.follows_table(shifts_in(rows))
  claim result.lists(name, old rows)

  spec given = rows
  var mixes = List<Node>(), rates = List<Node>(), new = List<Node>(), gone = List<Node>()
  for at, each in take rows {
    invariant identical(mixes, nodes_under(:mix, given[..at]))
    invariant identical(rates, nodes_under(:rate, given[..at]))
    invariant identical(new, nodes_under(:new, given[..at]))
    invariant identical(gone, nodes_under(:gone, given[..at]))

    Rows { weight, rate } = take each
    if take rate is :with_row(node) { rates.push(node) }
    match mix.status_of(weight.movement) {
      :staying => mixes.push(weight)
      :new => new.push(weight)
      :gone => gone.push(weight)
      :idle => {}
    }
  }

  children: List<Node> = [
    effect_node(:mix, breakdown.mix, mixes, proof_only(given)),
    effect_node(:rate, breakdown.rate, rates, proof_only(given)),
    effect_node(:new, breakdown.new, new, proof_only(given)),
    effect_node(:gone, breakdown.gone, gone, proof_only(given)),
  ]

  split = in_full(breakdown.movement, children.size)
  proof average_adds_up(split, children, effects.figures_of(shifts_in(given)))
  branch(name, split, children)
}

fn effect_node(
  effect: Effect,
  take split: Split,
  take children: List<Node>,
  rows: ProofOnly<List<Rows>>,
) -> Node {
  spec shifts = shifts_in(rows)
  proved require effects.have_averages(shifts) and identical(children, nodes_under(effect, rows))
  proved require mix.is_split_of(split, effect, effects.figures_of(shifts), effect.rows(shifts))
  claim result.is_effect(effect, rows)

  proof effect_adds_up(effect, split, rows)
  Node { ..branch(effect.name, split, children), kind: :effect }
}

fn row(name: Str, take child: Node) -> Node {
  claim result.name == name and result.kind is :other and result.rowless.labels is none
  claim result.multipliers is :listed(own) and is_in_full(own, 1)
  claim result.movement == (old child).movement and identical(result.children, [old child])

  proof rational.zero_and_one(child.movement.exact_change())
  branch(name, in_full(child.movement, 1), [child])
}

// Gives each child its own change as its share.
fn in_full(take movement: Movement, children: Size) -> Split {
  claim result.movement == old movement and is_in_full(result.multipliers, children)

  Split { movement, multipliers: List.filled(children, Fraction.from_int(1)) }
}

fn movements_in(rows: [Rows]) -> List<SegmentMovement> {
  claim mix.shifts_of(result) == shifts_in(rows)

  rows.map(each => SegmentMovement { weight: each.weight.movement, rate: each.rate.movement() })
}

spec fn have_pairs(segments: [Segment], before: Values, after: Values) -> Bool {
  segments.all(segment => has_pair(segment, before) and has_pair(segment, after))
}

// These three carry on from a formula's functions of the same names, once a path reaches a segment.
spec fn Segment.is_at_fault(self, path: [Size], reason: Reason, values: Values) -> Bool {
  decreases path.size

  weight = result_of(@weight, values)
  step = path.first()
    else return reason is :negative_weight and has_result(@weight, values) and weight.is_negative()

  if step == 0 { return is_at_fault(@weight, path[1..], reason, values) }
  step == 1 and weight != whole(0) and is_at_fault(@rate, path[1..], reason, values)
}

spec fn Segment.comes_first(self, path: [Size], side: Side, before: Values, after: Values) -> Bool {
  decreases path.size

  if path.first() == 0 { return comes_first(@weight, path[1..], side, before, after) }
  if not has_result(@weight, before) or not has_result(@weight, after) { return false }

  (was, now) = (result_of(@weight, before), result_of(@weight, after))
  if path.is_empty() { return side is :before or not was.is_negative() }
  if was.is_negative() or now.is_negative() { return false }
  if was != whole(0) and now != whole(0) {
    return comes_first(@rate, path[1..], side, before, after)
  }

  // The rate is only needed on this side, so nothing on the other can come ahead.
  values = side.pick(before, after)
  comes_first(@rate, path[1..], :before, values, values)
}

spec fn Segment.names_along(self, path: [Size]) -> [Text] {
  decreases path.size

  step = path.first() else return [@name]
  [@name] + names_along(if step == 0 { @weight } else { @rate }, path[1..])
}

spec fn are_rows_for(rows: [Rows], segments: [Segment], before: Values, after: Values) -> Bool {
  rows.size == segments.size
    and every at, each in rows { each.are_for(segments[at], before, after) }
}

spec fn are_rowless(rowless: Rowless, segments: [Segment], rows: [Rows]) -> Bool {
  rows.size == segments.size and every label: Label {
    rowless.has(label) == any at, segment in segments {
      label.is_rowless_in(segment, mix.exact_status(rows[at].exact()))
    }
  }
}

spec fn Rows.are_for(self, segment: Segment, before: Values, after: Values) -> Bool {
  @exact() == subjects.shift_of(segment, before, after)
    and @weight.is_for(:row(segment.name, segment.weight), before, after)
    and if @rate is :with_row(node) { node.is_for(:row(segment.name, segment.rate), before, after) }
}

// Whether this is the node of an average whose segments have these rows.
spec fn Node.lists(self, name: Str, rows: [Rows]) -> Bool {
  @name == name
    and @kind is :other
    and @movement.exact() == effects.averages(shifts_in(rows))
    and (@multipliers is :listed(own) and is_in_full(own, 4))
    and @children.size == 4
    and @children[0].is_effect(:mix, rows)
    and @children[1].is_effect(:rate, rows)
    and @children[2].is_effect(:new, rows)
    and @children[3].is_effect(:gone, rows)
}

spec fn Node.is_effect(self, effect: Effect, rows: [Rows]) -> Bool {
  :listed(multipliers) = @multipliers else return false
  (shifts, split) = (shifts_in(rows), Split { movement: @movement, multipliers })
  @name == effect.name
    and @kind is :effect
    and @rowless.labels is none
    and mix.is_split_of(split, effect, effects.figures_of(shifts), effect.rows(shifts))
    and identical(@children, nodes_under(effect, rows))
}

spec fn nodes_under(effect: Effect, rows: [Rows]) -> [Node] {
  last = rows.last() else return []
  earlier = nodes_under(effect, rows[..rows.size - 1])
  if effect is :rate {
    return if last.rate is :with_row(node) { earlier + [node] } else { earlier }
  }

  if effect.lists(last.exact()) { earlier + [last.weight] } else { earlier }
}

spec fn is_in_full(multipliers: [Fraction], size: Int) -> Bool {
  multipliers.size == size and every multiplier in multipliers { multiplier.value() == whole(1) }
}

spec fn shifts_in(rows: [Rows]) -> [Shift] { rows.map(each => each.exact()) }

spec fn Rows.exact(self) -> Shift {
  SegmentMovement { weight: @weight.movement, rate: @rate.movement() }.exact()
}
