// Passes the change in a formula's result down its tree.

import ./formula { Node, Values }
import ./fraction { Fraction }
import ./labels { Kind, Label, Rowless }
import ./rational { Rational, sum_of, whole }
import ./rounded { Rounded }
import ./subjects { Subject }
import ./weights

// What one node of a formula added to the change in the whole formula's result. The tree has the
// formula's shape and order, except that a weighted average has the children mix, rate, new and
// gone, which list its segments.
pub type Contribution {
  pub readonly name: Text,
  // A group or a constant may have an input's name, so this tells them apart.
  pub readonly is_input: Bool,
  // The node's own two values, in its own units.
  pub readonly before: Fraction,
  pub readonly after: Fraction,
  // Its share of the change, in the units of the whole formula's result.
  pub readonly amount: Fraction,
  pub readonly children: List<Contribution>,
  kind: Kind,
  rowless: Rowless,
}
  // Children add up exactly to their parent, and only an input has an amount without them.
  claim if @kind is :input {
    @children.is_empty()
  } else {
    sum_of(amounts_of(@children)) == @amount.value()
  }
  // What didn't change gets zero.
  claim if @before.value() == @after.value() { @amount.value() == whole(0) }

pub Contribution is Equal

pub fn of_root(root: Node) -> Contribution {
  claim follows(result, root, whole(1))
  claim result.amount.value() == root.movement.exact_change()

  proof rational.zero_and_one(root.movement.exact_change())
  pass_down(root, Fraction.from_int(1))
}

// `worth` is what each unit of this node's change adds to the whole formula's result.
fn pass_down(node: Node, worth: Fraction) -> Contribution {
  claim follows(result, node, worth.value())
  claim result.amount.value() == worth.value().times(node.movement.exact_change())

  proof rational.zero_and_one(worth.value())

  // With two callers, `of_node` stays out of this stack frame, so more levels fit.
  if node.children.is_empty() { return of_node(node, worth, []) }

  spec operands = node.children.map(child => child.movement)
  var children = List<Contribution>(), last: Box<Scaled>? = none
  for at, child in node.children {
    spec done = weights.total_share(node.weights, operands[..at])

    invariant children.size == at and sum_of(amounts_of(children)) == worth.value().times(done)

    spec earlier = children
    children.push(pass_down(child, worth_of(child, node.weights[at], worth, edit last)))
    proof {
      (weight, change) = (node.weights[at].value(), child.movement.exact_change())
      prove amounts_of(children)[..at] == amounts_of(earlier)
      rational.times_is_associative(worth.value(), weight, change)
      rational.distributive(worth.value(), done, weight.times(change))
    }
  }

  of_node(node, worth, children)
}

fn of_node(node: Node, worth: Fraction, take children: List<Contribution>) -> Contribution {
  spec share = worth.value().times(node.movement.exact_change())
  proved require children.size == node.children.size
  proved require node.kind is :input or sum_of(amounts_of(children)) == share
  claim result.amount.value() == share

  proof rational.zero_and_one(worth.value())
  proof rational.zero_and_one(node.movement.after.value())

  // If just one child has an amount, taking that saves multiplying two long fractions.
  first = children.find_where(child => not child.amount.is_zero())
  last = children.find_last_where(child => not child.amount.is_zero())
  amount = if first is some(at) and last == first {
    proof rational.sum_one_term(amounts_of(children), at)
    children[at].amount
  } else {
    worth.mul(node.movement.change())
  }

  Contribution {
    name: node.name,
    is_input: node.kind is :input,
    before: node.movement.before,
    after: node.movement.after,
    amount,
    children,
    kind: node.kind,
    rowless: node.rowless,
  }
}

// A number, and that times a node's worth. It's boxed to save stack in a deep formula.
data Scaled { plain: Fraction, scaled: Fraction }

// Multiplies a child's weight by its parent's worth, which is slow if both are long. In a product,
// the factors that didn't move all have the same weight times value, so `last` lets them share
// that.
fn worth_of(child: Node, weight: Fraction, worth: Fraction, edit last: Box<Scaled>?) -> Fraction {
  proved require is_scaled_by(last, worth)
  claim is_scaled_by(last, worth) and result.value() == worth.value().times(weight.value())

  if child.is_fixed or child.movement.has_moved() { return worth.mul(weight) }
  own = child.movement.before
  inverse = own.reciprocal() else return worth.mul(weight)
  plain = own.mul(weight)
  scaled = if last is some(known) and known.plain == plain {
    known.scaled
  } else {
    worth.mul(plain)
  }

  proof {
    rational.swap_factors(inverse.value(), worth.value(), plain.value())
    rational.times_is_associative(inverse.value(), own.value(), weight.value())
    rational.zero_and_one(weight.value())
  }

  last = Box.of(Scaled { plain, scaled })
  inverse.mul(scaled)
}

spec fn is_scaled_by(last: Box<Scaled>?, worth: Fraction) -> Bool {
  known = last else return true
  known.scaled.value() == worth.value().times(known.plain.value())
}

// Adds up the rows for what a name means, in this row and under it. It means an input if there's
// one of that name, even in a part of the formula that gets no row, and otherwise any other nodes
// and segments that have it. Only if there's none of those does it mean mix, rate, new or gone.
//
// A row inside another that's counted isn't counted again, and nor is an effect inside any other
// effect. Returns none if there's no row to count.
pub fn Contribution.total_for(self, name: Str) -> Fraction? {
  spec meant = meaning_of(self, name)
  claim (result is not none) == has_row(self, meant)
  claim value_or_zero(result) == total_of(self, meant)

  inputs = @search(Label { name, kind: :input })
  if inputs.is_found { return inputs.total }
  others = @search(Label { name, kind: :other })
  if others.is_found { return others.total }
  @search(Label { name, kind: :effect }).total
}

// A label that's only in parts with no row is found, and has no total.
data Search { is_found: Bool, total: Fraction? }

fn Contribution.search(self, label: Label) -> Search {
  claim if label.kind is not :effect { result.is_found == has_label(self, label) }
  claim (result.total is not none) == has_row(self, label)
  claim value_or_zero(result.total) == total_of(self, label)

  if @kind == label.kind and @name == label.name {
    return Search { is_found: true, total: @amount }
  }

  if @kind is :effect and label.kind is :effect { return Search { is_found: false, total: none } }

  spec totals = @children.map(child => total_of(child, label))
  var is_found = @rowless.has(label), total: Fraction? = none
  for at, child in @children {
    invariant if label.kind is not :effect {
      is_found == (@rowless.has(label) or @children[..at].any(done => has_label(done, label)))
    }

    invariant (total is not none) == @children[..at].any(done => has_row(done, label))
    invariant value_or_zero(total) == sum_of(totals[..at])

    inner = child.search(label)
    if inner.is_found { is_found = true }
    proof rational.zero_and_one(value_or_zero(total))
    amount = inner.total else continue
    proof rational.zero_and_one(amount.value())
    total = if total is some(so_far) { so_far.add(amount) } else { amount }
  }

  Search { is_found, total }
}

// Rounds the tree to a number of decimal places. This node goes to the nearest figure, with a half
// going away from zero. Each one below is rounded down or up, so that children still add up.
pub fn Contribution.round(self, places: Size) -> Rounded {
  claim result.is_rounding_of(self, places)

  rounded.of_root(self, places)
}

// Rounds the tree, and shows just the `keep` biggest movers in each list, ignoring sign. One more
// row, such as `other (195)`, stands for the rest, unless there's only one of them.
//
// A kept row has the figure that `round` gives it, unless that would leave an `other` row a whole
// last digit or more from its exact amount. Then some are rounded the other way.
pub fn Contribution.short_table(self, places: Size, keep: Size) -> Rounded {
  claim result.is_short_table_of(self, places, keep)
  claim if @round(places) returns full {
    result.units == full.units and result.keeps_figures(full, self, places, keep)
  }

  claim if rounded.leaves_nothing_out(self, keep) and @round(places) returns full { result == full }

  rounded.short_table(self, places, keep)
}

pub spec fn amounts_of(nodes: [Contribution]) -> [Rational] {
  nodes.map(node => node.amount.value())
}

pub spec fn meaning_of(row: Contribution, name: Text) -> Label {
  (input, other) = (Label { name, kind: :input }, Label { name, kind: :other })
  if has_label(row, input) { return input }
  if has_label(row, other) { other } else { Label { name, kind: :effect } }
}

pub spec fn label_of(row: Contribution) -> Label { Label { name: row.name, kind: row.kind } }

// Whether this row or anything under it has the label, even a part that gets no row.
pub spec fn has_label(row: Contribution, label: Label) -> Bool {
  label.matches(row.name, row.kind)
    or row.rowless.has(label)
    or row.children.any(child => has_label(child, label))
}

pub spec fn has_row(row: Contribution, label: Label) -> Bool {
  label.matches(row.name, row.kind)
    or (counts_inside(row, label) and row.children.any(child => has_row(child, label)))
}

// The sum of the amounts of the outermost rows with this label.
pub spec fn total_of(row: Contribution, label: Label) -> Rational {
  if label.matches(row.name, row.kind) { return row.amount.value() }
  if not counts_inside(row, label) { return whole(0) }
  sum_of(row.children.map(child => total_of(child, label)))
}

spec fn counts_inside(row: Contribution, label: Label) -> Bool {
  row.kind is not :effect or label.kind is not :effect
}

spec fn value_or_zero(number: Fraction?) -> Rational {
  if number is some(found) { found.value() } else { whole(0) }
}

// Whether the tree has the subject's shape and names, and each node's `before` and `after` are its
// own two values.
pub spec fn describes(
  found: Contribution,
  subject: Subject,
  before: Values,
  after: Values,
) -> Bool {
  inner = subject.children(before, after)
  found.name == subject.name()
    and found.is_input == (subject is :formula(:input(_)))
    and found.kind == subject.kind()
    and subject.has_rowless(found.rowless, before, after)
    and found.before.value() == subject.change(before, after).before
    and found.after.value() == subject.change(before, after).after
    and found.children.size == inner.size
    and every at, child in found.children { describes(child, inner[at], before, after) }
}

// Whether each amount is its node's change, times the weights on the way down to it. `worth` is the
// product of the weights above this node.
pub spec fn is_weighted(
  found: Contribution,
  subject: Subject,
  before: Values,
  after: Values,
  worth: Rational,
) -> Bool {
  inner = subject.children(before, after)
  found.amount.value() == worth.times(subject.change(before, after).amount())
    and found.children.size == inner.size
    and every at, child in found.children {
      is_weighted(child, inner[at], before, after, worth.times(subject.weight(at, before, after)))
    }
}

// Whether `found` is `node`'s tree, with each change multiplied by the weights above it.
pub spec fn follows(found: Contribution, node: Node, worth: Rational) -> Bool {
  found.name == node.name
    and found.is_input == (node.kind is :input)
    and found.kind == node.kind
    and identical(found.rowless, node.rowless)
    and node.movement.goes(found.before.value(), found.after.value())
    and found.amount.value() == worth.times(node.movement.exact_change())
    and found.children.size == node.children.size
    and every at, child in found.children {
      follows(child, node.children[at], worth.times(node.weights[at].value()))
    }
}

// `used` is the worth that was passed down, which may differ from the true one if nothing moved.
pub proof fn follows_formula(
  found: Contribution,
  node: Node,
  subject: Subject,
  before: Values,
  after: Values,
  worth: Rational,
  used: Rational,
) {
  require follows(found, node, used), node.is_for(subject, before, after)
  require node.is_fixed or used == worth
  claim describes(found, subject, before, after)
  claim is_weighted(found, subject, before, after, worth)

  inner = subject.children(before, after)
  rational.zero_and_one(node.movement.before.value())
  rational.zero_and_one(worth)
  prove every at, child in found.children {
    describes(child, inner[at], before, after)
      and is_weighted(
        child,
        inner[at],
        before,
        after,
        worth.times(subject.weight(at, before, after)),
      )
  } by {
    follows_formula(
      child,
      node.children[at],
      inner[at],
      before,
      after,
      worth.times(subject.weight(at, before, after)),
      used.times(node.weights[at].value()),
    )
  }
}

// Apart from the effects, the tree has just its subject's labels, whichever parts got rows.
pub proof fn keeps_labels(
  found: Contribution,
  subject: Subject,
  before: Values,
  after: Values,
  label: Label,
) {
  require describes(found, subject, before, after), label.kind is not :effect
  claim has_label(found, label) == subject.has_label(label, before, after)

  inner = subject.children(before, after)
  subjects.label_is_here_or_below(subject, label, before, after)
  prove every at, child in found.children {
    has_label(child, label) == inner[at].has_label(label, before, after)
  } by {
    keeps_labels(child, inner[at], before, after, label)
  }
}
