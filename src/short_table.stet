// Cuts a rounded tree down to the biggest movers in each list, and one row for the rest.

part of rounded

pub fn short_table(root: Contribution, places: Size, keep: Size) -> Rounded {
  full = root.round(places)
  shorten(root, full, full.units, keep, scale_of(places))
}

// `units` is this row's figure in the short table, which may not be the one that it has in `full`.
fn shorten(
  exact: Contribution,
  full: Rounded,
  units: Integer,
  keep: Size,
  scale: Fraction,
) -> Rounded {
  spec places = full.places
  proved require scale.value() == units_in_one(places), full.is_rounding_of(exact, places)
  proved require exact.amount.value().times(scale.value()).is_near(units.value())
  claim result.units == units and result.is_short_table_of(exact, places, keep)
  claim result.keeps_figures(full, exact, places, keep)
  claim if units == full.units and leaves_nothing_out(exact, keep) { result == full }

  choice = movers.choose(exact.children.map(child => child.amount), keep)
  figures = kept_figures(exact, full, choice, units, scale)
  proof parts_add_up(exact, full, choice)
  proof rational.zero_and_one(scale.value())
  proof rational.commutative(whole(0), scale.value())
  proof rational.round_quotient(0, 1)
  var children = List<Rounded>()
  for turn, at in choice.kept {
    invariant children.size == turn
    invariant children.sum(done => done.units.value())
      == figures[..turn].sum(figure => figure.value())
    invariant every i, done in children {
      (source, figured) = (exact.children[choice.kept[i]], full.children[choice.kept[i]])
      done.units == figures[i]
        and done.is_short_table_of(source, places, keep)
        and done.keeps_figures(figured, source, places, keep)
        and if done.units == figured.units and leaves_nothing_out(source, keep) { done == figured }
    }

    children.push(shorten(exact.children[at], full.children[at], figures[turn], keep, scale))
  }

  if not choice.left_out.is_empty() {
    children.push(other_row(choice.left_out.size, what_remains(units, figures), full.places))
  }

  Rounded { name: full.name, units, places: full.places, children }
}

// Kept rows have their figures from the full table, and `other` gets what remains. But their errors
// add up, and could leave `other` a whole unit from its exact amount, which no figure may be. Then
// as few of them as possible are rounded the other way.
fn kept_figures(
  exact: Contribution,
  full: Rounded,
  choice: Choice,
  units: Integer,
  scale: Fraction,
) -> List<Integer> {
  proved require choice.splits(exact.children.size)
  proved require scale.value() == units_in_one(full.places), full.is_rounding_of(exact, full.places)
  proved require exact.amount.value().times(scale.value()).is_near(units.value())

  spec rest = exact_total(exact, choice.left_out).times(scale.value())
  claim result.size == choice.kept.size
  claim every turn, at in choice.kept {
    exact.children[at].amount.value().times(scale.value()).is_near(result[turn].value())
  }

  claim exact.children.is_empty()
    or rest.is_near(units.value() - result.sum(figure => figure.value()))
  claim if units == full.units and rest.is_near(shown_total(full, choice.left_out)) {
    result.sum(figure => figure.value()) == shown_total(full, choice.kept)
      and every turn, at in choice.kept { result[turn] == full.children[at].units }
  }

  figures = choice.kept.map(at => full.children[at].units)
  proof parts_add_up(exact, full, choice)
  proof rational.zero_and_one(scale.value())
  proof rational.zero_and_one(exact_total(exact, choice.left_out))
  proof rational.round_quotient(0, 1)
  prove figures.sum(figure => figure.value()) == shown_total(full, choice.kept)
  if choice.kept.is_empty() or (choice.left_out.is_empty() and units == full.units) {
    return figures
  }

  kept = in_units(exact, choice.kept, scale)
  left_out = in_units(exact, choice.left_out, scale)
  wanted = what_remains(units, figures)
  proof rational.scale_both(
    exact_total(exact, choice.kept),
    exact_total(exact, choice.left_out),
    scale.value(),
  )
  other = round_left_out(left_out, kept, exact.amount.mul(scale), wanted)
  if other.compare(wanted) == 0 { return figures }
  proof kept_rows_can_make_up(kept, figures, rest, units.value())
  apportion(units.sub(other), kept)
}

fn in_units(exact: Contribution, rows: [Int], scale: Fraction) -> List<Fraction> {
  proved require every at in rows { 0 <= at < exact.children.size }
  claim result.size == rows.size
  claim every turn, at in rows {
    result[turn].value() == exact.children[at].amount.value().times(scale.value())
  }

  claim sum_of_parts(result) == exact_total(exact, rows).times(scale.value()) by {
    rational.scale_sum(
      rows.map(at => amount_at(exact, at)),
      result.map(part => part.value()),
      scale.value(),
    )
  }

  rows.map(at => exact.children[at].amount.mul(scale))
}

fn what_remains(units: Integer, figures: [Integer]) -> Integer {
  claim result.value() == units.value() - figures.sum(figure => figure.value())

  var rest = copy units
  for figure in figures { rest = rest.sub(figure) }

  rest
}

fn other_row(count: Size, take units: Integer, places: Size) -> Rounded {
  Rounded { name: "other ({count})", units, places, children: [] }
}

// Whether each list has just its biggest movers, and then any `other` row. As in the full table,
// each figure is less than one unit from its exact amount, and what didn't change shows zero.
pub spec fn Rounded.is_short_table_of(self, exact: Contribution, places: Size, keep: Size) -> Bool {
  (kept, left_out) = (kept_rows(exact, keep), left_out_rows(exact, keep))
  @name == exact.name
    and @places == places
    and exact.amount.value().times(units_in_one(places)).is_near(@units.value())
    and (exact.before.value() != exact.after.value() or @units.value() == 0)
    and @children.size == kept.size + min(left_out.size, 1)
    and @children.size <= keep + 1
    and movers.leaves_out_no_larger(exact.children.map(child => child.amount), keep)
    and every turn, child in @children {
      if turn < kept.size {
        child.is_short_table_of(exact.children[kept[turn]], places, keep)
      } else {
        child.stands_for(exact, left_out, places)
      }
    }
}

spec fn Rounded.stands_for(self, parent: Contribution, rows: [Int], places: Size) -> Bool {
  rows.size > 1
    and @name == "other ({rows.size})"
    and @places == places
    and @children.is_empty()
    and exact_total(parent, rows).times(units_in_one(places)).is_near(@units.value())
}

// Whether, under each row that has its figure from `full`, the kept rows have theirs too, and
// `other` has the total of the rest. That's excused only if this total is a whole unit or more off.
pub spec fn Rounded.keeps_figures(
  self,
  full: Rounded,
  exact: Contribution,
  places: Size,
  keep: Size,
) -> Bool {
  (kept, left_out) = (kept_rows(exact, keep), left_out_rows(exact, keep))
  total = shown_total(full, left_out)
  is_excused = @units != full.units
    or not exact_total(exact, left_out).times(units_in_one(places)).is_near(total)
  full.children.size == exact.children.size and every turn, child in @children {
    if turn < kept.size {
      (is_excused or child.units == full.children[kept[turn]].units)
        and child.keeps_figures(full.children[kept[turn]], exact.children[kept[turn]], places, keep)
    } else {
      is_excused or child.units.value() == total
    }
  }
}

pub spec fn leaves_nothing_out(exact: Contribution, keep: Size) -> Bool {
  exact.children.size <= keep + 1
    and every child in exact.children { leaves_nothing_out(child, keep) }
}

spec fn kept_rows(exact: Contribution, keep: Size) -> [Int] {
  movers.kept_of(exact.children.map(child => child.amount), keep)
}

spec fn left_out_rows(exact: Contribution, keep: Size) -> [Int] {
  movers.left_out_of(exact.children.map(child => child.amount), keep)
}

spec fn exact_total(parent: Contribution, rows: [Int]) -> Rational {
  sum_of(rows.map(at => amount_at(parent, at)))
}

spec fn amount_at(parent: Contribution, at: Int) -> Rational {
  if parent.children.get(at) is some(child) { child.amount.value() } else { whole(0) }
}

spec fn shown_total(parent: Rounded, rows: [Int]) -> Int { rows.sum(at => units_at(parent, at)) }

spec fn units_at(parent: Rounded, at: Int) -> Int {
  if parent.children.get(at) is some(child) { child.units.value() } else { 0 }
}
