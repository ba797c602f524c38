// Cuts a rounded tree down to the biggest movers in each list, and one row for the rest.

part of rounded

pub fn short_table(root: Contribution, places: Size, keep: Size) -> Rounded {
  full = root.round(places)
  shorten(root, full, full.units, keep, scale_of(places))
}

// `units` is this row's figure in the short table, which may not be the one that it has in `full`.
fn shorten(
  exact: Contribution,
  full: Rounded,
  units: Integer,
  keep: Size,
  scale: Fraction,
) -> Rounded {
  choice = movers.choose(exact.children.map(child => child.amount), keep)
  figures = kept_figures(exact, full, choice, units, scale)
  var children = List<Rounded>()
  for turn, at in choice.kept {
    children.push(shorten(exact.children[at], full.children[at], figures[turn], keep, scale))
  }

  if not choice.left_out.is_empty() {
    children.push(other_row(choice.left_out.size, what_remains(units, figures), full.places))
  }

  Rounded { name: full.name, units, places: full.places, children }
}

// Kept rows have their figures from the full table, and `other` gets what remains. But their errors
// add up, and could leave `other` a whole unit from its exact amount, which no figure may be. Then
// as few of them as possible are rounded the other way.
fn kept_figures(
  exact: Contribution,
  full: Rounded,
  choice: Choice,
  units: Integer,
  scale: Fraction,
) -> List<Integer> {
  figures = choice.kept.map(at => full.children[at].units)
  if choice.kept.is_empty() or (choice.left_out.is_empty() and units == full.units) {
    return figures
  }

  kept = choice.kept.map(at => exact.children[at].amount.mul(scale))
  left_out = choice.left_out.map(at => exact.children[at].amount.mul(scale))
  wanted = what_remains(units, figures)
  other = round_left_out(left_out, kept, exact.amount.mul(scale), wanted)
  if other == wanted { figures } else { apportion(units.sub(other), kept) }
}

fn what_remains(units: Integer, figures: [Integer]) -> Integer {
  var rest = copy units
  for figure in figures { rest = rest.sub(figure) }
  rest
}

fn other_row(count: Size, take units: Integer, places: Size) -> Rounded {
  Rounded { name: "other ({count})", units, places, children: [] }
}
