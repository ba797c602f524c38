// Passes the change in a formula's result down its tree.

part totals, proofs/contribution

import ./formula { Node, Values }
import ./fraction { Fraction }
import ./labels { Kind, Label, Rowless }
import ./rational { Rational, sum_of, whole }
import ./rounded { Rounded }
import ./splits
import ./subjects { Subject }
import ./worths

// What one node of a formula added to the change in the whole formula's result. The tree has the
// formula's shape and order, except that a weighted average has the children mix, rate, new and
// gone, which list its segments.
pub type Contribution {
  pub readonly name: Text,
  // A group or a constant may have an input's name, so this tells them apart.
  pub readonly is_input: Bool,
  // The node's own two values, in its own units.
  pub readonly before: Fraction,
  pub readonly after: Fraction,
  // Its share of the change, in the units of the whole formula's result.
  pub readonly amount: Fraction,
  pub readonly children: List<Contribution>,
  // These two decide what a name means to `total_for`. `kind` also tells the four effects from the
  // caller's own nodes, but it's private, and `is_input` is the part of it that callers can read.
  kind: Kind,
  rowless: Rowless,
}
  claim @is_input == (@kind is :input)
  // Children add up exactly to their parent, and only an input has an amount without them.
  claim if @kind is :input {
    @children.is_empty()
  } else {
    sum_of(amounts_of(@children)) == @amount.value()
  }
  // What didn't change gets zero.
  claim if @before.value() == @after.value() { @amount.value() == whole(0) }

pub Contribution is Equal

pub fn of_root(root: Node) -> Contribution {
  claim follows(result, root, whole(1))
  claim result.amount.value() == root.movement.exact_change()

  proof rational.zero_and_one(root.movement.exact_change())
  pass_down(root, Fraction.from_int(1))
}

// `worth` is what each unit of this node's change adds to the whole formula's result.
fn pass_down(node: Node, worth: Fraction) -> Contribution {
  claim follows(result, node, worth.value())
  claim result.amount.value() == worth.value().times(node.movement.exact_change())

  proof rational.zero_and_one(worth.value())

  child_worths = worths.of_children(node, worth)
  spec given = child_worths
  var children = List<Contribution>()

  // Worths can be long, so each is freed as soon as it has been used.
  for at, own in take child_worths {
    invariant children.size == at
    invariant sum_of(amounts_of(children)) == splits.total_share(given, node.operands()[..at])

    spec earlier = children
    children.push(pass_down(node.children[at], own))
    prove amounts_of(children)[..at] == amounts_of(earlier)
  }

  of_node(node, worth, children)
}

fn of_node(node: Node, worth: Fraction, take children: List<Contribution>) -> Contribution {
  spec share = worth.value().times(node.movement.exact_change())
  proved require children.size == node.children.size
  proved require node.kind is :input or sum_of(amounts_of(children)) == share
  claim result.amount.value() == share

  proof rational.zero_and_one(worth.value())
  proof rational.zero_and_one(node.movement.after.value())

  // If just one child has an amount, taking that saves multiplying two long fractions.
  first = children.find_where(child => not child.amount.is_zero())
  last = children.find_last_where(child => not child.amount.is_zero())
  amount = if first is some(at) and last == first {
    proof rational.sum_one_term(amounts_of(children), at)
    children[at].amount
  } else {
    worth.mul(node.movement.change())
  }

  Contribution {
    name: node.name,
    is_input: node.kind is :input,
    before: node.movement.before,
    after: node.movement.after,
    amount,
    children,
    kind: node.kind,
    rowless: node.rowless,
  }
}

// Rounds the tree to a number of decimal places. This node goes to the nearest figure, with a half
// going away from zero. Each one below is rounded down or up, so that children still add up.
pub fn Contribution.round(self, places: Size) -> Rounded {
  claim result.is_rounding_of(self, places)

  rounded.of_root(self, places)
}

// Rounds the tree, and shows just the `keep` biggest movers in each list, ignoring sign. One more
// row, such as `other (195)`, stands for the rest, unless there's only one of them.
//
// A kept row has the figure that `round` gives it, unless that would leave an `other` row a whole
// last digit or more from its exact amount. Then some are rounded the other way.
pub fn Contribution.short_table(self, places: Size, keep: Size) -> Rounded {
  claim result.is_short_table_of(self, places, keep)
  claim if @round(places) returns full {
    result.units == full.units and result.keeps_figures(full, self, places, keep)
  }

  claim if rounded.leaves_nothing_out(self, keep) and @round(places) returns full { result == full }

  rounded.short_table(self, places, keep)
}

pub spec fn amounts_of(nodes: [Contribution]) -> [Rational] {
  nodes.map(node => node.amount.value())
}

// Whether the tree has the subject's shape and names, and each node's `before` and `after` are its
// own two values.
pub spec fn describes(
  found: Contribution,
  subject: Subject,
  before: Values,
  after: Values,
) -> Bool {
  inner = subject.children(before, after)
  found.name == subject.name()
    and found.is_input == (subject is :formula(:input(_)))
    and found.kind == subject.kind()
    and subject.has_rowless(found.rowless, before, after)
    and found.before.value() == subject.change(before, after).before
    and found.after.value() == subject.change(before, after).after
    and found.children.size == inner.size
    and every at, child in found.children { describes(child, inner[at], before, after) }
}

// Whether each amount is its node's change, times the multipliers on the way down to it. `worth` is
// the product of the multipliers above this node.
pub spec fn has_worth(
  found: Contribution,
  subject: Subject,
  before: Values,
  after: Values,
  worth: Rational,
) -> Bool {
  inner = subject.children(before, after)
  found.amount.value() == worth.times(subject.change(before, after).amount())
    and found.children.size == inner.size
    and every at, child in found.children {
      has_worth(child, inner[at], before, after, worth.times(subject.multiplier(at, before, after)))
    }
}

// Whether `found` is `node`'s tree, with each change times the worth that's passed down to it.
pub spec fn follows(found: Contribution, node: Node, worth: Rational) -> Bool {
  found.name == node.name
    and found.is_input == (node.kind is :input)
    and found.kind == node.kind
    and identical(found.rowless, node.rowless)
    and node.movement.goes(found.before.value(), found.after.value())
    and found.amount.value() == worth.times(node.movement.exact_change())
    and found.children.size == node.children.size
    and every at, child in found.children {
      follows(child, node.children[at], worths.of_child(node, at, worth))
    }
}
