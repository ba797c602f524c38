// Formulas, and working one out for two sets of values.

import ./fraction { Fraction }
import ./weights { Movement, Split }

// Every node starts with a name, which labels its contribution. An input's name is also its key in
// the values.
pub type Formula =
  | input(Text)
  | constant(Text, Fraction)
  | sum(Text, List<Formula>)
  | product(Text, List<Formula>)
  | difference(Text, Formula, Formula)  // The first minus the second.
  | ratio(Text, Formula, Formula)       // The first divided by the second.

// The value of each input, by name.
pub type Values = Map<Text, Fraction>

// One of the two sets of values.
pub type Side = before | after

pub type Reason = division_by_zero | missing_value

// Why a formula has no result, and where.
pub data Problem {
  reason: Reason,
  side: Side,
  // The names from the root down to the node at fault, which is a ratio or an input.
  names: List<Text>,
  // Which child to take at each step down, counting from 0. It tells apart nodes with one name.
  path: List<Size> = [],
}

pub Problem is Shown {
  fn text(self) -> Text {
    what = match @reason {
      :division_by_zero => "division by zero"
      :missing_value => "missing value"
    }

    "{what} at {@names.join(" > ")}, {@side.name} the change"
  }
}

// A formula that has been worked out. An input or a constant has no children and no weights.
pub type Node {
  pub readonly name: Text,
  pub readonly movement: Movement,
  pub readonly weights: List<Fraction>,
  pub readonly children: List<Node>,
}

pub fn evaluate(formula: Formula, before: Values, after: Values) -> Node fails Problem {
  match formula {
    :input(name) => leaf(name, look_up(name, before, :before), look_up(name, after, :after))
    :constant(name, value) => leaf(name, value, value)
    :sum(name, terms) => {
      children = evaluate_all(name, terms, before, after)
      branch(name, weights.of_sum(movements(children)), children)
    }
    :product(name, factors) => {
      children = evaluate_all(name, factors, before, after)
      branch(name, weights.of_product(movements(children)), children)
    }
    :difference(name, first, second) => {
      left = evaluate_child(name, 0, first, before, after)
      right = evaluate_child(name, 1, second, before, after)
      branch(name, weights.of_difference(left.movement, right.movement), [left, right])
    }
    :ratio(name, numerator, denominator) => {
      top = evaluate_child(name, 0, numerator, before, after)
      bottom = evaluate_child(name, 1, denominator, before, after)
      split = weights.of_ratio(top.movement, bottom.movement) else {
        side: Side = if bottom.movement.before.is_zero() { :before } else { :after }
        fail Problem { reason: :division_by_zero, side, names: [name] }
      }

      branch(name, split, [top, bottom])
    }
  }
}

fn evaluate_all(parent: Str, operands: [Formula], before: Values, after: Values) -> List<Node>
    fails Problem {
  var children = List<Node>()
  for at, operand in operands {
    children.push(evaluate_child(parent, at, operand, before, after))
  }

  children
}

fn evaluate_child(parent: Str, at: Size, child: Formula, before: Values, after: Values) -> Node
    fails Problem {
  evaluate(child, before, after) catch problem {
    var placed = problem
    placed.names.insert(0, parent)
    placed.path.insert(0, at)
    fail placed
  }
}

fn look_up(name: Str, values: Values, side: Side) -> Fraction fails Problem {
  values.get(name) else fail Problem { reason: :missing_value, side, names: [name] }
}

fn leaf(name: Str, take before: Fraction, take after: Fraction) -> Node {
  Node { name, movement: Movement { before, after }, weights: [], children: [] }
}

fn branch(name: Str, take split: Split, take children: List<Node>) -> Node {
  Node { name, movement: split.movement, weights: split.weights, children }
}

fn movements(nodes: [Node]) -> List<Movement> { nodes.map(node => node.movement) }
