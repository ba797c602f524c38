// Contributions rounded for display, so that the figures shown still add up.

part short_table, proofs/short_table

import big { Integer }
import unicode
import ./apportion { apportion, are_near }
import ./contribution { Contribution }
import ./fraction { Fraction }
import ./movers { Choice }
import ./other_total { round_left_out, sum_of_parts }
import ./rational { Rational, sum_of, whole }

// A contribution with a fixed number of decimal places. The tree has the exact one's shape, unless
// it's a short table.
pub type Rounded {
  pub readonly name: Text,
  // The amount, counted in its last decimal place. With two places, 1250 is 12.50.
  pub readonly units: Integer,
  pub readonly places: Size,
  pub readonly children: List<Rounded>,
}
  // Children add up exactly to their parent.
  claim @children.is_empty() or @children.sum(child => child.units.value()) == @units.value()

pub Rounded is Equal

pub fn of_root(root: Contribution, places: Size) -> Rounded {
  claim result.is_rounding_of(root, places)

  scale = scale_of(places)
  pass_down(root, root.amount.mul(scale).round(:half_up), places, scale)
}

fn scale_of(places: Size) -> Fraction { Fraction.from_integer(Integer.from_int(10).pow(places)) }

// Each level is rounded from its own exact amounts, so errors don't grow on the way down.
fn pass_down(exact: Contribution, take units: Integer, places: Size, scale: Fraction) -> Rounded {
  proved require scale.value() == units_in_one(places)
  proved require exact.amount.value().times(scale.value()).is_near(units.value())
  claim result.units == old units and result.is_rounding_of(exact, places)

  proof rational.zero_and_one(scale.value())
  proof rational.round_quotient(0, 1)
  if exact.children.is_empty() {
    return Rounded { name: exact.name, units, places, children: [] }
  }

  parts = exact.children.map(child => child.amount.mul(scale))
  proof rational.scale_sum(
    contribution.amounts_of(exact.children),
    parts.map(part => part.value()),
    scale.value(),
  )
  proof rational.round_sum(parts.map(part => part.value()))
  shares = apportion(units, parts)
  var children = List<Rounded>()
  for at, child in exact.children {
    invariant children.sum(done => done.units.value()) == shares[..at].sum(share => share.value())

    children.push(pass_down(child, shares[at], places, scale))
  }

  Rounded { name: exact.name, units, places, children }
}

// Returns the amount with all of its places, such as "-12.50". Zero has no sign.
pub fn Rounded.amount_text(self) -> Text {
  sign = if @units.negative { "-" } else { "" }
  digits = @units.magnitude.decimal().pad_start(@places + 1, '0')
  point = digits.size - @places
  if @places == 0 { "{sign}{digits}" } else { "{sign}{digits[..point]}.{digits[point..]}" }
}

// A table with a line for each node, and children indented under their parent.
pub Rounded is Shown {
  fn text(self) -> Text {
    var rows = List<List<Text>>()
    @add_rows(edit rows, "")
    unicode.format_table(rows, [:left, :right]).trim_end()
  }
}

fn Rounded.add_rows(self, edit rows: List<List<Text>>, indent: Str) {
  rows.push(["{indent}{@name}", @amount_text()])
  for child in @children { child.add_rows(edit rows, "{indent}  ") }
}

// Whether the trees have the same shape, each figure is less than one unit from its exact amount,
// and what didn't change shows zero.
pub spec fn Rounded.is_rounding_of(self, exact: Contribution, places: Size) -> Bool {
  @name == exact.name
    and @places == places
    and exact.amount.value().times(units_in_one(places)).is_near(@units.value())
    and (exact.before.value() != exact.after.value() or @units.value() == 0)
    and @children.size == exact.children.size
    and every at, child in @children { child.is_rounding_of(exact.children[at], places) }
}

spec fn units_in_one(places: Size) -> Rational { whole(big.power(10, places)) }
