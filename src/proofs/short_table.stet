part of rounded

proof fn parts_add_up(exact: Contribution, full: Rounded, choice: Choice) {
  require choice.splits(exact.children.size), full.children.size == exact.children.size
  claim choice.kept.size + choice.left_out.size == exact.children.size
  claim if not exact.children.is_empty() {
    exact_total(exact, choice.kept).plus(exact_total(exact, choice.left_out))
        == exact.amount.value()
      and shown_total(full, choice.kept) + shown_total(full, choice.left_out) == full.units.value()
  }

  (both, all) = (choice.kept + choice.left_out, range_list(0, exact.children.size))
  rational.order_is_ignored(
    both.map(at => amount_at(exact, at)),
    all.map(at => amount_at(exact, at)),
  )
  rational.sum_both(
    choice.kept.map(at => amount_at(exact, at)),
    choice.left_out.map(at => amount_at(exact, at)),
  )
  prove both.map(at => amount_at(exact, at))
    == choice.kept.map(at => amount_at(exact, at)) + choice.left_out.map(at => amount_at(exact, at))
  prove all.map(at => amount_at(exact, at)) == contribution.amounts_of(exact.children)
  prove shown_total(full, all) == full.children.sum(child => child.units.value())
}

// Once `other` is as near to what remains as it may be, the kept rows can reach the rest of
// `units`.
proof fn kept_rows_can_make_up(kept: [Fraction], figures: [Integer], rest: Rational, units: Int) {
  require are_near(kept, figures), sum_of_parts(kept).plus(rest).is_near(units)

  spec exact = kept.map(part => part.value())
  spec other = other_total.toward(rest, units - figures.sum(figure => figure.value()))
  claim exact.sum(part => part.floor()) <= units - other <= exact.sum(part => part.ceiling())

  rational.round_sum(exact)
  rational.round_plus(sum_of_parts(kept), rest)
  prove exact.sum(part => part.floor()) <= figures.sum(figure => figure.value())
  prove figures.sum(figure => figure.value()) <= exact.sum(part => part.ceiling())
}
