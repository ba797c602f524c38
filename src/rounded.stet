// Contributions rounded for display, so that the figures shown still add up.

import big { Integer }
import unicode
import ./apportion { apportion }
import ./contribution { Contribution }
import ./fraction { Fraction }

// A contribution with a fixed number of decimal places. The tree has the exact one's shape.
pub type Rounded {
  pub readonly name: Text,
  // The amount, counted in its last decimal place. With two places, 1250 is 12.50.
  pub readonly units: Integer,
  pub readonly places: Size,
  pub readonly children: List<Rounded>,
}

pub Rounded is Equal

pub fn of_root(root: Contribution, places: Size) -> Rounded {
  scale = Fraction.from_integer(Integer.from_int(10).pow(places))
  pass_down(root, root.amount.mul(scale).round(:half_up), places, scale)
}

// Each level is rounded from its own exact amounts, so errors don't grow on the way down.
fn pass_down(exact: Contribution, take units: Integer, places: Size, scale: Fraction) -> Rounded {
  shares = apportion(units, exact.children.map(child => child.amount.mul(scale)))
  var children = List<Rounded>()
  for at, child in exact.children { children.push(pass_down(child, shares[at], places, scale)) }
  Rounded { name: exact.name, units, places, children }
}

// Returns the amount with all of its places, such as "-12.50". Zero has no sign.
pub fn Rounded.amount_text(self) -> Text {
  sign = if @units.negative { "-" } else { "" }
  digits = @units.magnitude.decimal().pad_start(@places + 1, '0')
  point = digits.size - @places
  if @places == 0 { "{sign}{digits}" } else { "{sign}{digits[..point]}.{digits[point..]}" }
}

// A table with a line for each node, and children indented under their parent.
pub Rounded is Shown {
  fn text(self) -> Text {
    var rows = List<List<Text>>()
    @add_rows(edit rows, "")
    unicode.format_table(rows, [:left, :right]).trim_end()
  }
}

fn Rounded.add_rows(self, edit rows: List<List<Text>>, indent: Str) {
  rows.push(["{indent}{@name}", @amount_text()])
  for child in @children { child.add_rows(edit rows, "{indent}  ") }
}
