// Formulas, and working one out for two sets of values.
//
// Depth. Each pass over a formula recurses, so the depths in README.md rely on small stack frames:
// at most 1,100 bytes a level, or three times that for a weighted average. A frame has room for the
// temporaries of all that the compiler inlines into it. The largest are those of `evaluate`,
// `evaluate_average` and contribution.stet's `pass_down`, which are kept down in two ways:
// - Node and Contribution stay small. What only a few of them have is boxed, as in `Rowless` and
//   `Multipliers`.
// - Long arithmetic stays in functions that don't recurse, such as `combine`, `mix.break_down` and
//   `worths.of_factors`. The compiler doesn't inline those, but nothing here can forbid it.
//
// Only an optimized build shows whether the depths still fit, so run test/sizes.sh after a change.

part segments, proofs/formula, proofs/segments

import ./effects { Effect, Figures, Pair, Shift }
import ./fraction { Fraction }
import ./labels { Kind, Label, Rowless }
import ./mix { Breakdown, SegmentMovement }
import ./rational { Rational, product_of, sum_of, whole }
import ./shares { Change, Operation }
import ./splits { Movement, Split }
import ./subjects { Subject }
import ./worths { Multipliers }

// Every node starts with a name, which labels its contribution. An input's name is also its key in
// the values.
pub type Formula =
  | input(Text)
  | constant(Text, Fraction)
  | sum(Text, List<Formula>)
  | product(Text, List<Formula>)
  | difference(Text, Formula, Formula)     // The first minus the second.
  | ratio(Text, Formula, Formula)          // The first divided by the second.
  | weighted_average(Text, List<Segment>)  // The sum of weight × rate, over the total weight.

// Where a segment's weight is zero, its rate needn't have a result.
pub data Segment { name: Text, weight: Formula, rate: Formula }

// The value of each input, by name.
pub type Values = Map<Text, Fraction>

// One of the two sets of values.
pub type Side = before | after

pub type Reason = division_by_zero | missing_value | negative_weight

// Why a formula has no result, and where.
pub data Problem {
  reason: Reason,
  side: Side,
  // The names from the root down to the node at fault: an input, a ratio, an average or a segment.
  names: List<Text>,
  // Which child to take at each step down, counting from 0. It tells apart nodes with one name.
  // An average's children are its segments, and theirs are the weight and then the rate.
  path: List<Size> = [],
}

pub Problem is Shown {
  fn text(self) -> Text {
    what = match @reason {
      :division_by_zero => "division by zero"
      :missing_value => "missing value"
      :negative_weight => "negative weight"
    }

    "{what} at {@names.join(" > ")}, {@side.name} the change"
  }
}

// A formula that has been worked out. An input or a constant has no children.
pub type Node {
  pub readonly name: Text,
  pub readonly kind: Kind,
  pub readonly movement: Movement,
  // Nothing in it moved, so worths.stet can skip it.
  pub readonly is_fixed: Bool,
  // What each unit of change in a child adds to this node. They're true even for a fixed child.
  pub readonly multipliers: Multipliers,
  pub readonly children: List<Node>,
  pub readonly rowless: Rowless = Rowless {},
}
  claim if @kind is :input {
    @children.is_empty() and @multipliers is :listed(_)
  } else {
    @multipliers.fit(@movement, @children.map(child => child.movement))
  }

  claim if @is_fixed {
    not @movement.has_moved() and @children.all(child => child.is_fixed)
  }

pub fn evaluate(formula: Formula, before: Values, after: Values) -> Node fails Problem {
  claim succeeds == (has_result(formula, before) and has_result(formula, after))
  claim if succeeds { result.is_for(:formula(formula), before, after) } by {
    if formula is not :weighted_average(_, _) { operation_is_for(result, formula, before, after) }
  }

  claim if fails Problem { reason, side, path, .. } {
    is_at_fault(formula, path, reason, side.pick(before, after))
  }

  claim if fails Problem { side, names, path, .. } {
    comes_first(formula, path, side, before, after) and names == names_along(formula, path)
  }

  match formula {
    :input(name) => input(name, look_up(name, before, :before), look_up(name, after, :after))
    :constant(name, value) => constant(name, value)
    :sum(name, operands) | :product(name, operands) => {
      children = evaluate_all(name, operands, before, after)
      combine(name, if formula is :sum(_, _) { :sum } else { :product }, children)
    }
    :difference(name, first, second) | :ratio(name, first, second) => {
      children: List<Node> = [
        evaluate_child(name, 0, first, before, after),
        evaluate_child(name, 1, second, before, after),
      ]
      prove splits.changes(children.map(child => child.movement))
        == changes_of(operands_of(formula), before, after)
      combine(name, if formula is :ratio(_, _, _) { :ratio } else { :difference }, children)
    }
    :weighted_average(name, segments) => evaluate_average(name, segments, before, after)
  }
}

fn combine(name: Str, operation: Operation, take children: List<Node>) -> Node fails Problem {
  proved require operation is :sum | :product or children.size == 2

  split = match operation {
    :sum => splits.of_sum(movements(children))
    :product => return product(name, children)
    :difference => splits.of_difference(children[0].movement, children[1].movement)
    :ratio => splits.of_ratio(children[0].movement, children[1].movement) else {
      side: Side = if children[1].movement.before.is_zero() { :before } else { :after }
      fail Problem { reason: :division_by_zero, side, names: [name] }
    }
  }

  branch(name, split, children)
}

fn evaluate_all(parent: Str, operands: [Formula], before: Values, after: Values) -> List<Node>
    fails Problem {
  claim succeeds
    == operands.all(operand => has_result(operand, before) and has_result(operand, after))
  claim if succeeds {
    result.size == operands.size
      and every at, child in result { child.is_for(:formula(operands[at]), before, after) }
  }

  claim if succeeds {
    splits.changes(result.map(child => child.movement)) == changes_of(operands, before, after)
  }

  claim if succeeds {
    splits.befores(result.map(child => child.movement))
        == operands.map(operand => result_of(operand, before))
      and splits.afters(result.map(child => child.movement))
        == operands.map(operand => result_of(operand, after))
  }

  claim if fails Problem { reason, side, path, .. } {
    path.first() is some(step)
      and step < operands.size
      and is_at_fault(operands[step], path[1..], reason, side.pick(before, after))
  }

  claim if fails Problem { side, names, path, .. } {
    path.first() is some(step)
      and step < operands.size
      and have_results(operands[..step], before, after)
      and comes_first(operands[step], path[1..], side, before, after)
      and names.first() == parent
      and names[1..] == names_along(operands[step], path[1..])
  }

  var children = List<Node>()
  for at, operand in operands {
    children.push(evaluate_child(parent, at, operand, before, after))
  }

  children
}

fn evaluate_child(parent: Str, at: Size, child: Formula, before: Values, after: Values) -> Node
    fails Problem {
  claim succeeds == (has_result(child, before) and has_result(child, after))
  claim if succeeds { result.is_for(:formula(child), before, after) }
  claim if fails Problem { reason, side, path, .. } {
    path.first() == at and is_at_fault(child, path[1..], reason, side.pick(before, after))
  }

  claim if fails Problem { side, names, path, .. } {
    path.first() == at
      and comes_first(child, path[1..], side, before, after)
      and names.first() == parent
      and names[1..] == names_along(child, path[1..])
  }

  evaluate(child, before, after) catch problem { fail problem.under(parent, at) }
}

fn Problem.under(take self, parent: Str, at: Size) -> Problem {
  @names.insert(0, parent)
  @path.insert(0, at)
  self
}

fn look_up(name: Str, values: Values, side: Side) -> Fraction fails Problem {
  values.get(name) else fail Problem { reason: :missing_value, side, names: [name] }
}

fn input(name: Str, take before: Fraction, take after: Fraction) -> Node {
  movement = Movement { before, after }
  is_fixed = not movement.has_moved()
  Node { name, kind: :input, movement, is_fixed, multipliers: :listed([]), children: [] }
}

fn constant(name: Str, value: Fraction) -> Node {
  proof rational.zero_and_one(value.value())
  branch(name, Split { movement: Movement { before: value, after: value }, multipliers: [] }, [])
}

fn product(name: Str, take factors: List<Node>) -> Node {
  (movement, multipliers) = worths.split_product(movements(factors))
  parent_of(factors, name, movement, multipliers)
}

fn branch(name: Str, take split: Split, take children: List<Node>) -> Node {
  proved require splits.adds_up(
    split.movement,
    split.multipliers,
    children.map(child => child.movement),
  )

  parent_of(children, name, split.movement, :listed(split.multipliers))
}

fn parent_of(
  take children: List<Node>,
  name: Str,
  take movement: Movement,
  take multipliers: Multipliers,
) -> Node {
  proved require multipliers.fit(movement, children.map(child => child.movement))

  is_fixed = not movement.has_moved() and children.all(child => child.is_fixed)
  Node { name, kind: :other, movement, is_fixed, multipliers, children }
}

pub fn movements(nodes: [Node]) -> List<Movement> { nodes.map(node => node.movement) }

pub spec fn Node.operands(self) -> [Movement] { @children.map(child => child.movement) }

pub spec fn Node.multiplier(self, at: Int) -> Rational {
  require 0 <= at < @children.size

  @multipliers.of_child(@operands(), at)
}

// Whether the tree has the subject's shape and names, and each node has its own two values and the
// multipliers of its children.
pub spec fn Node.is_for(self, subject: Subject, before: Values, after: Values) -> Bool {
  inner = subject.children(before, after)
  @name == subject.name()
    and @kind == subject.kind()
    and subject.has_rowless(@rowless, before, after)
    and @movement.exact() == subject.change(before, after)
    and @children.size == inner.size
    and (every at in 0..inner.size { @multiplier(at) == subject.multiplier(at, before, after) })
    and every at, child in @children { child.is_for(inner[at], before, after) }
}

// Whether every input has a value, no denominator is zero and no weight is negative, except in the
// rates of segments that have no weight.
pub spec fn has_result(formula: Formula, values: Values) -> Bool {
  match formula {
    :input(name) => values.has(name)
    :constant(_, _) => true
    :sum(_, terms) => terms.all(term => has_result(term, values))
    :product(_, factors) => factors.all(factor => has_result(factor, values))
    :difference(_, first, second) => has_result(first, values) and has_result(second, values)
    :ratio(_, top, bottom) => has_result(top, values)
      and has_result(bottom, values)
      and result_of(bottom, values) != whole(0)
    :weighted_average(_, segments) => segments.all(segment => has_pair(segment, values))
      and effects.total_weight(segments.map(segment => pair_of(segment, values))) != whole(0)
  }
}

pub spec fn has_pair(segment: Segment, values: Values) -> Bool {
  weight = result_of(segment.weight, values)
  has_result(segment.weight, values)
    and not weight.is_negative()
    and (weight == whole(0) or has_result(segment.rate, values))
}

// What a formula comes to, if it has a result.
pub spec fn result_of(formula: Formula, values: Values) -> Rational {
  match formula {
    :input(name) => if values.get(name) is some(found) { found.value() } else { whole(0) }
    :constant(_, number) => number.value()
    :sum(_, terms) => sum_of(terms.map(term => result_of(term, values)))
    :product(_, factors) => product_of(factors.map(factor => result_of(factor, values)))
    :difference(_, first, second) => result_of(first, values).minus(result_of(second, values))
    :ratio(_, top, bottom) => result_of(top, values).times(result_of(bottom, values).inverse())
    :weighted_average(_, segments) =>
      effects.average_of(segments.map(segment => pair_of(segment, values)))
  }
}

pub spec fn pair_of(segment: Segment, values: Values) -> Pair {
  weight = result_of(segment.weight, values)
  Pair { weight, rate: if weight == whole(0) { whole(0) } else { result_of(segment.rate, values) } }
}

// Whether `path` leads to an input with no value, a ratio over zero, an average with no weight or a
// segment whose weight is negative, as `reason` says.
pub spec fn is_at_fault(formula: Formula, path: [Size], reason: Reason, values: Values) -> Bool {
  decreases path.size

  if formula is :weighted_average(_, segments) {
    if path.first() is some(step) {
      return segments.get(step) is some(segment) and segment.is_at_fault(path[1..], reason, values)
    }

    return reason is :division_by_zero
      and segments.all(segment => has_pair(segment, values))
      and effects.total_weight(segments.map(segment => pair_of(segment, values))) == whole(0)
  }

  if path.first() is some(step) {
    return operands_of(formula).get(step) is some(operand)
      and is_at_fault(operand, path[1..], reason, values)
  }

  match reason {
    :missing_value => formula is :input(name) and not values.has(name)
    :division_by_zero => formula is :ratio(_, _, bottom)
      and has_result(bottom, values)
      and result_of(bottom, values) == whole(0)
    :negative_weight => false  // Only a segment can have this fault.
  }
}

// Whether no problem comes ahead of one at `path` on `side`: none to its left at any level, none
// below it, and none in the same node before the change.
pub spec fn comes_first(
  formula: Formula,
  path: [Size],
  side: Side,
  before: Values,
  after: Values,
) -> Bool {
  decreases path.size

  if formula is :weighted_average(_, segments) {
    if path.first() is some(step) {
      return step < segments.size
        and have_pairs(segments[..step], before, after)
        and segments[step].comes_first(path[1..], side, before, after)
    }

    return have_pairs(segments, before, after) and (side is :before or has_result(formula, before))
  }

  operands = operands_of(formula)
  if path.first() is some(step) {
    return step < operands.size
      and have_results(operands[..step], before, after)
      and comes_first(operands[step], path[1..], side, before, after)
  }

  have_results(operands, before, after) and (side is :before or has_result(formula, before))
}

spec fn have_results(operands: [Formula], before: Values, after: Values) -> Bool {
  operands.all(operand => has_result(operand, before) and has_result(operand, after))
}

// The names from the root down to the end of `path`.
pub spec fn names_along(formula: Formula, path: [Size]) -> [Text] {
  decreases path.size

  if path.first() is some(step) and operands_of(formula).get(step) is some(operand) {
    return [name_of(formula)] + names_along(operand, path[1..])
  }

  if path.first() is some(step)
      and formula is :weighted_average(name, segments)
      and segments.get(step) is some(segment) {
    return [name] + segment.names_along(path[1..])
  }

  [name_of(formula)]
}

pub spec fn name_of(formula: Formula) -> Text {
  match formula {
    :input(name) | :constant(name, _) | :sum(name, _) | :product(name, _) => name
    :difference(name, _, _) | :ratio(name, _, _) | :weighted_average(name, _) => name
  }
}

pub spec fn operands_of(formula: Formula) -> [Formula] {
  match formula {
    :input(_) | :constant(_, _) | :weighted_average(_, _) => []
    :sum(_, operands) | :product(_, operands) => operands
    :difference(_, left, right) | :ratio(_, left, right) => [left, right]
  }
}

// An input, a constant or a weighted average has no operands, so any operation will do for those.
pub spec fn operation_of(formula: Formula) -> Operation {
  match formula {
    :input(_) | :constant(_, _) | :weighted_average(_, _) | :sum(_, _) => :sum
    :product(_, _) => :product
    :difference(_, _, _) => :difference
    :ratio(_, _, _) => :ratio
  }
}

pub spec fn changes_of(operands: [Formula], before: Values, after: Values) -> [Change] {
  operands.map(operand => Change {
    before: result_of(operand, before),
    after: result_of(operand, after),
  })
}

pub spec fn Side.pick(self, before: Values, after: Values) -> Values {
  if self is :before { before } else { after }
}
