// Passes the change in a formula's result down its tree.

import ./formula { Node, Values }
import ./fraction { Fraction }
import ./rational { Rational, sum_of, whole }
import ./rounded { Rounded }
import ./subjects { Subject }
import ./weights

// What one node of a formula added to the change in the whole formula's result. The tree has the
// formula's shape and order, except that a weighted average has the children mix, rate, new and
// gone, which list its segments.
pub type Contribution {
  pub readonly name: Text,
  // A group or a constant may have an input's name, so this tells them apart.
  pub readonly is_input: Bool,
  // The node's own two values, in its own units.
  pub readonly before: Fraction,
  pub readonly after: Fraction,
  // Its share of the change, in the units of the whole formula's result.
  pub readonly amount: Fraction,
  pub readonly children: List<Contribution>,
}
  // Children add up exactly to their parent.
  claim @children.is_empty() or sum_of(amounts_of(@children)) == @amount.value()
  // What didn't change gets zero.
  claim if @before.value() == @after.value() { @amount.value() == whole(0) }

pub Contribution is Equal

pub fn of_root(root: Node) -> Contribution {
  claim follows(result, root, whole(1))
  claim result.amount.value() == root.movement.exact_change()

  proof rational.zero_and_one(root.movement.exact_change())
  pass_down(root, Fraction.from_int(1))
}

// `worth` is what each unit of this node's change adds to the whole formula's result.
fn pass_down(node: Node, worth: Fraction) -> Contribution {
  claim follows(result, node, worth.value())
  claim result.amount.value() == worth.value().times(node.movement.exact_change())

  proof rational.zero_and_one(worth.value())
  proof rational.zero_and_one(node.movement.after.value())
  spec operands = node.children.map(child => child.movement)
  var children = List<Contribution>()
  for at, child in node.children {
    spec done = weights.total_share(node.weights, operands[..at])

    invariant children.size == at and sum_of(amounts_of(children)) == worth.value().times(done)

    spec earlier = children
    children.push(pass_down(child, worth.mul(node.weights[at])))
    proof {
      (weight, change) = (node.weights[at].value(), child.movement.exact_change())
      prove amounts_of(children)[..at] == amounts_of(earlier)
      rational.times_is_associative(worth.value(), weight, change)
      rational.distributive(worth.value(), done, weight.times(change))
    }
  }

  Contribution {
    name: node.name,
    is_input: node.is_input,
    before: node.movement.before,
    after: node.movement.after,
    amount: worth.mul(node.movement.change()),
    children,
  }
}

// Adds up an input's amounts, wherever it appears here. If no input here has this name, it adds up
// the other nodes that do, and doesn't count one that's inside another. Returns none if none does.
pub fn Contribution.total_for(self, name: Str) -> Fraction? {
  claim if @has_input(name) {
    result is some(total) and total.value() == @input_total(name)
  }

  @add_up(name, only_inputs: true) else @add_up(name, only_inputs: false)
}

fn Contribution.add_up(self, name: Str, only_inputs: Bool) -> Fraction? {
  claim if only_inputs {
    (result is not none) == @has_input(name) and value_or_zero(result) == @input_total(name)
  }

  if @name == name and (@is_input or not only_inputs) { return @amount }
  spec totals = @children.map(child => child.input_total(name))
  var total: Fraction? = none
  for at, child in @children {
    invariant if only_inputs {
      (total is not none) == @children[..at].any(done => done.has_input(name))
        and value_or_zero(total) == sum_of(totals[..at])
    }

    proof rational.zero_and_one(value_or_zero(total))
    amount = child.add_up(name, only_inputs) else continue
    proof rational.zero_and_one(amount.value())
    total = if total is some(so_far) { so_far.add(amount) } else { amount }
  }

  total
}

// Rounds the tree to a number of decimal places. This node goes to the nearest figure, with a half
// going away from zero. Each one below is rounded down or up, so that children still add up.
pub fn Contribution.round(self, places: Size) -> Rounded {
  claim result.is_rounding_of(self, places)

  rounded.of_root(self, places)
}

// Rounds the tree, and shows just the `keep` biggest movers in each list, ignoring sign. One more
// row, such as `other (195)`, stands for the rest, unless there's only one of them.
//
// A kept row has the figure that `round` gives it, unless that would leave an `other` row a whole
// last digit or more from its exact amount. Then some are rounded the other way.
pub fn Contribution.short_table(self, places: Size, keep: Size) -> Rounded {
  claim result.is_short_table_of(self, places, keep)
  claim if @round(places) returns full {
    result.units == full.units and result.keeps_figures(full, self, places, keep)
  }

  claim if rounded.leaves_nothing_out(self, keep) and @round(places) returns full { result == full }

  rounded.short_table(self, places, keep)
}

pub spec fn amounts_of(nodes: [Contribution]) -> [Rational] {
  nodes.map(node => node.amount.value())
}

pub spec fn Contribution.has_input(self, name: Str) -> Bool {
  (@is_input and @name == name) or @children.any(child => child.has_input(name))
}

// The sum of an input's amounts at all of its uses.
pub spec fn Contribution.input_total(self, name: Str) -> Rational {
  if @is_input and @name == name { return @amount.value() }
  sum_of(@children.map(child => child.input_total(name)))
}

spec fn value_or_zero(number: Fraction?) -> Rational {
  if number is some(found) { found.value() } else { whole(0) }
}

// Whether the tree has the subject's shape and names, and each node's `before` and `after` are its
// own two values.
pub spec fn describes(
  found: Contribution,
  subject: Subject,
  before: Values,
  after: Values,
) -> Bool {
  inner = subject.children(before, after)
  found.name == subject.label()
    and found.is_input == (subject is :formula(:input(_)))
    and found.before.value() == subject.change(before, after).before
    and found.after.value() == subject.change(before, after).after
    and found.children.size == inner.size
    and every at, child in found.children { describes(child, inner[at], before, after) }
}

// Whether each amount is its node's change, times the weights on the way down to it. `worth` is the
// product of the weights above this node.
pub spec fn is_weighted(
  found: Contribution,
  subject: Subject,
  before: Values,
  after: Values,
  worth: Rational,
) -> Bool {
  inner = subject.children(before, after)
  found.amount.value() == worth.times(subject.change(before, after).amount())
    and found.children.size == inner.size
    and every at, child in found.children {
      is_weighted(child, inner[at], before, after, worth.times(subject.weight(at, before, after)))
    }
}

// Whether `found` is `node`'s tree, with each change multiplied by the weights above it.
pub spec fn follows(found: Contribution, node: Node, worth: Rational) -> Bool {
  found.name == node.name
    and found.is_input == node.is_input
    and node.movement.goes(found.before.value(), found.after.value())
    and found.amount.value() == worth.times(node.movement.exact_change())
    and found.children.size == node.children.size
    and every at, child in found.children {
      follows(child, node.children[at], worth.times(node.weights[at].value()))
    }
}

pub proof fn follows_formula(
  found: Contribution,
  node: Node,
  subject: Subject,
  before: Values,
  after: Values,
  worth: Rational,
) {
  require follows(found, node, worth), node.is_for(subject, before, after)
  claim describes(found, subject, before, after)
  claim is_weighted(found, subject, before, after, worth)

  inner = subject.children(before, after)
  prove every at, child in found.children {
    describes(child, inner[at], before, after)
      and is_weighted(child, inner[at], before, after, worth.times(node.weights[at].value()))
  } by {
    follows_formula(
      child,
      node.children[at],
      inner[at],
      before,
      after,
      worth.times(node.weights[at].value()),
    )
  }
}
