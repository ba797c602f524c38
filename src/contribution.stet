// Passes the change in a formula's result down its tree.

import ./formula { Node }
import ./fraction { Fraction }
import ./rounded { Rounded }

// What one node of a formula added to the change in the whole formula's result. The tree has the
// formula's shape and order.
pub type Contribution {
  pub readonly name: Text,
  // The node's own two values, in its own units.
  pub readonly before: Fraction,
  pub readonly after: Fraction,
  // Its share of the change, in the units of the whole formula's result.
  pub readonly amount: Fraction,
  pub readonly children: List<Contribution>,
}

pub Contribution is Equal

pub fn of_root(root: Node) -> Contribution { pass_down(root, Fraction.from_int(1)) }

// `worth` is what each unit of this node's change adds to the whole formula's result.
fn pass_down(node: Node, worth: Fraction) -> Contribution {
  var children = List<Contribution>()
  for at, child in node.children { children.push(pass_down(child, worth.mul(node.weights[at]))) }

  Contribution {
    name: node.name,
    before: node.movement.before,
    after: node.movement.after,
    amount: worth.mul(node.movement.change()),
    children,
  }
}

// Adds up the amounts of the nodes with this name, as for an input that the formula uses in several
// places. Returns none if there's no such node. One that's inside another isn't counted again.
pub fn Contribution.total_for(self, name: Str) -> Fraction? {
  if @name == name { return @amount }
  amounts = @children.filter_map(child => child.total_for(name))
  if amounts.is_empty() { return none }

  var total = Fraction.from_int(0)
  for amount in amounts { total = total.add(amount) }
  total
}

// Rounds the tree to a number of decimal places. This node goes to the nearest figure, with a half
// going away from zero. Each one below is rounded down or up, so that children still add up.
pub fn Contribution.round(self, places: Size) -> Rounded { rounded.of_root(self, places) }
