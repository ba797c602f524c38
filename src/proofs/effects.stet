// The four effects add up to an average's change, and their rows add up to each of them.

part of effects

pub proof fn effects_add_up(figures: Figures) {
  claim Effect.mix.change(figures)
      .amount()
      .plus(Effect.rate.change(figures).amount())
      .plus(Effect.new.change(figures).amount())
      .plus(Effect.gone.change(figures).amount())
    == figures.average.amount()

  (overall, staying, mix) =
    (figures.average, figures.staying_average, figures.held_average.amount())
  rate_is_the_rest(figures)
  rational.minus_undoes_plus(staying.amount(), mix)
  rational.steps_add_up(staying.before, staying.after, overall.after)
  rational.steps_add_up(overall.before, staying.before, overall.after)
}

proof fn rate_is_the_rest(figures: Figures) {
  spec staying = figures.staying_average
  spec mix = figures.held_average.amount()
  claim Effect.rate.change(figures).amount() == staying.amount().minus(mix)

  less_half = whole(-1).times(mix.half())
  rational.change_in_sum(staying.before, staying.after, mix.half(), less_half)
  rational.distributive(whole(-1), mix.half(), mix.half())
  rational.halves_add_up(mix)
}

pub spec fn Effect.row_shares(self, figures: Figures, rows: [Shift]) -> [Rational] {
  claim result.size == rows.size
  claim every at, shift in rows { result[at] == @row_share(figures, shift) }

  rows.map(shift => @row_share(figures, shift))
}

pub spec fn Effect.row_share(self, figures: Figures, shift: Shift) -> Rational {
  opaque
  @multiplier(figures, shift).times(@row_change(shift).amount())
}

pub proof fn rows_add_up(effect: Effect, shifts: [Shift]) {
  require have_averages(shifts)

  spec figures = figures_of(shifts)
  claim sum_of(effect.row_shares(figures, effect.rows(shifts))) == effect.change(figures).amount()

  staying = Effect.mix.rows(shifts)
  staying_have_averages(shifts)
  rate_is_the_rest(figures)
  rational.zero_and_one(midpoint(figures.average))
  rational.zero_and_one(whole(0))
  match effect {
    :mix => if not staying.is_empty() { mix_adds_up(figures, staying) }
    :rate => if not staying.is_empty() { rate_adds_up(figures, staying) }
    :new => new_adds_up(shifts)
    :gone => gone_adds_up(shifts)
  }
}

pub proof fn staying_have_averages(shifts: [Shift]) {
  require have_no_negative_weight(shifts)

  spec staying = Effect.mix.rows(shifts)
  claim staying.is_empty() or have_averages(staying)
  claim Effect.rate.rows(shifts) == staying

  if not staying.is_empty() {
    rational.sum_is_positive(starts(staying).map(pair => pair.weight))
    rational.sum_is_positive(ends(staying).map(pair => pair.weight))
  }
}

pub proof fn holding_keeps_totals(shifts: [Shift]) {
  spec held = at_midpoints(shifts)
  claim totals(held) == totals(shifts)

  prove starts(held).map(pair => pair.weight) == starts(shifts).map(pair => pair.weight)
  prove ends(held).map(pair => pair.weight) == ends(shifts).map(pair => pair.weight)
}

proof fn sides_at(shifts: [Shift], at: Int) {
  require 0 <= at < shifts.size

  spec shift = shifts[at]
  spec held = at_midpoints(shifts)
  claim starts(shifts)[at] == shift.before and ends(shifts)[at] == shift.after
  claim starts(held)[at] == Pair { weight: shift.before.weight, rate: midpoint(shift.rate()) }
  claim ends(held)[at] == Pair { weight: shift.after.weight, rate: midpoint(shift.rate()) }
}

// Under mix, new and gone, a row's multiplier is a straight line in the segment's rate.
pub spec data Line { slope: Rational, offset: Rational }

pub spec fn Line.at(self, rate: Rational) -> Rational { rate.times(@slope).minus(@offset) }

spec fn Line.terms(self, pairs: [Pair]) -> [Rational] {
  pairs.map(pair => @at(pair.rate).times(pair.weight))
}

proof fn Line.term_at(self, pairs: [Pair], at: Int) {
  require 0 <= at < pairs.size
  claim @terms(pairs)[at] == @at(pairs[at].rate).times(pairs[at].weight)
}

// So all the segments together count as one that has their average rate and their total weight.
proof fn Line.pools(self, pairs: [Pair]) {
  require total_weight(pairs) != whole(0)
  claim sum_of(@terms(pairs)) == @at(average_of(pairs)).times(total_weight(pairs))

  @sums(pairs)
  @scales(average_of(pairs), total_weight(pairs))
  rational.inverse_undoes_times(weighted_sum(pairs), total_weight(pairs))
}

proof fn Line.sums(self, pairs: [Pair]) {
  decreases pairs.size
  claim sum_of(@terms(pairs))
    == weighted_sum(pairs).times(@slope).minus(@offset.times(total_weight(pairs)))

  if pairs.last() is some(last) {
    rest = pairs[..pairs.size - 1]
    (sum, weight, product) = (weighted_sum(rest), total_weight(rest), last.weight.times(last.rate))
    @one_more_term(pairs)
    one_more_pair(pairs)
    @sums(rest)
    @scales(last.rate, last.weight)
    rational.commutative(last.rate, last.weight)
    rational.scale_both(sum, product, @slope)
    rational.distributive(@offset, weight, last.weight)
    rational.change_in_sum(
      @offset.times(weight),
      sum.times(@slope),
      @offset.times(last.weight),
      product.times(@slope),
    )
  } else {
    rational.zero_and_one(@slope)
    rational.zero_and_one(@offset)
    rational.zero_and_one(whole(0))
  }
}

proof fn Line.one_more_term(self, pairs: [Pair]) {
  require pairs.size > 0

  spec rest = pairs[..pairs.size - 1]
  spec last = pairs[pairs.size - 1]
  claim sum_of(@terms(pairs)) == sum_of(@terms(rest)).plus(@at(last.rate).times(last.weight))

  prove @terms(pairs)[..rest.size] == @terms(rest)
}

proof fn one_more_pair(pairs: [Pair]) {
  require pairs.size > 0

  spec rest = pairs[..pairs.size - 1]
  spec last = pairs[pairs.size - 1]
  claim total_weight(pairs) == total_weight(rest).plus(last.weight)
  claim weighted_sum(pairs) == weighted_sum(rest).plus(last.weight.times(last.rate))

  prove pairs.map(pair => pair.weight.times(pair.rate))[..rest.size]
    == rest.map(pair => pair.weight.times(pair.rate))
}

proof fn Line.scales(self, rate: Rational, weight: Rational) {
  claim @at(rate).times(weight) == rate.times(weight).times(@slope).minus(@offset.times(weight))

  rational.scale_both(rate.times(@slope), @offset, weight)
  rational.swap_last_two(rate, @slope, weight)
}

pub spec fn mix_line(held: Change, portion: Change) -> Line {
  offset = held.before.times(portion.after).plus(held.after.times(portion.before)).half()
  Line { slope: midpoint(portion), offset }
}

pub proof fn mix_is_line(rate: Rational, held: Change, portion: Change) {
  claim mix_multiplier(rate, held, portion) == mix_line(held, portion).at(rate)

  (left, right) = (held.before.times(portion.after), held.after.times(portion.before))
  both = portion.before.plus(portion.after)
  rational.scale_both(rate, held.before, portion.after)
  rational.scale_both(rate, held.after, portion.before)
  rational.change_in_sum(left, rate.times(portion.after), right, rate.times(portion.before))
  rational.distributive(rate, portion.after, portion.before)
  rational.scale_both(rate.times(both), left.plus(right), whole(2).inverse())
  rational.times_is_associative(rate, both, whole(2).inverse())
}

spec fn Figures.are_for_staying(self, staying: [Shift]) -> Bool {
  have_averages(staying)
    and @staying_total == totals(staying)
    and @staying_average == averages(staying)
    and @held_average == averages(at_midpoints(staying))
}

proof fn mix_adds_up(figures: Figures, staying: [Shift]) {
  require figures.are_for_staying(staying)

  spec row_shares = Effect.mix.row_shares(figures, staying)
  claim sum_of(row_shares) == figures.held_average.amount()

  (mix, total, held) = (figures.held_average, figures.staying_total, at_midpoints(staying))
  line = mix_line(mix, total.inverse())
  mix_is_a_difference(figures, staying)
  holding_keeps_totals(staying)
  line.pools(starts(held))
  line.pools(ends(held))
  each_side_gives_half(mix, total)
}

proof fn mix_is_a_difference(figures: Figures, rows: [Shift]) {
  spec line = mix_line(figures.held_average, figures.staying_total.inverse())
  spec row_shares = Effect.mix.row_shares(figures, rows)
  spec first = line.terms(starts(at_midpoints(rows)))
  spec last = line.terms(ends(at_midpoints(rows)))
  claim sum_of(row_shares) == sum_of(last).minus(sum_of(first))

  prove first.size == rows.size and last.size == rows.size
  prove every at in 0..rows.size { last[at] == row_shares[at].plus(first[at]) } by {
    (shift, held) = (rows[at], at_midpoints(rows))
    sides_at(rows, at)
    line.term_at(starts(held), at)
    line.term_at(ends(held), at)
    mix_row(figures, shift)
  }

  rational.sum_in_step(row_shares, first, last)
  rational.minus_undoes_plus(sum_of(row_shares), sum_of(first))
}

proof fn mix_row(figures: Figures, shift: Shift) {
  spec portion = figures.staying_total.inverse()
  spec multiplier = mix_line(figures.held_average, portion).at(midpoint(shift.rate()))
  claim multiplier.times(shift.after.weight)
    == Effect.mix.row_share(figures, shift).plus(multiplier.times(shift.before.weight))

  mix_is_line(midpoint(shift.rate()), figures.held_average, portion)
  rational.distributive(
    multiplier,
    shift.after.weight.minus(shift.before.weight),
    shift.before.weight,
  )
  rational.minus_undoes_plus(shift.after.weight, shift.before.weight)
}

proof fn each_side_gives_half(mix: Change, total: Change) {
  require total.before != whole(0), total.after != whole(0)

  spec portion = total.inverse()
  spec line = mix_line(mix, portion)
  claim line.at(mix.after).times(total.after).minus(line.at(mix.before).times(total.before))
    == mix.amount()

  fall = mix.before.minus(mix.after)
  mix_is_line(mix.before, mix, portion)
  mix_is_line(mix.after, mix, portion)
  one_term_is_left(mix.amount(), total.after, mix.after, portion.before)
  one_term_is_left(fall, total.before, mix.before, portion.after)
  rational.times_is_associative(whole(-1), fall, whole(2).inverse())
  rational.negate_difference(mix.before, mix.after)
  rational.halves_add_up(mix.amount())
}

proof fn one_term_is_left(gap: Rational, total: Rational, rate: Rational, other_portion: Rational) {
  require total != whole(0)

  spec kept = gap.times(total.inverse())
  spec lost = rate.minus(rate).times(other_portion)
  claim kept.plus(lost) == kept and lost.plus(kept) == kept
  claim kept.half().times(total) == gap.half()

  rational.zero_and_one(rate)
  rational.zero_and_one(other_portion)
  rational.zero_and_one(kept)
  rational.swap_last_two(kept, whole(2).inverse(), total)
  rational.inverse_undoes_times(gap, total)
}

// The rates go halfway at the old weights, which takes C0 to M0, and the rest of the way at the new
// ones, which takes M1 to C1.
proof fn rate_adds_up(figures: Figures, staying: [Shift]) {
  require figures.are_for_staying(staying)

  spec row_shares = Effect.rate.row_shares(figures, staying)
  claim sum_of(row_shares) == figures.staying_average.amount().minus(figures.held_average.amount())

  held = at_midpoints(staying)
  (first, last) = (rate_steps(starts(staying), starts(held)), rate_steps(ends(held), ends(staying)))
  holding_keeps_totals(staying)
  prove every at in 0..staying.size { row_shares[at] == first[at].plus(last[at]) } by {
    shift = staying[at]
    sides_at(staying, at)
    rate_step_at(starts(staying), starts(held), at)
    rate_step_at(ends(held), ends(staying), at)
    rate_row(figures, shift)
  }

  rational.sum_in_step(first, last, row_shares)
  rate_steps_add_up(starts(staying), starts(held))
  rate_steps_add_up(ends(held), ends(staying))
  skip_the_middle(figures.staying_average, figures.held_average)
}

proof fn skip_the_middle(outer: Change, middle: Change) {
  spec first = middle.before.minus(outer.before)
  spec last = outer.after.minus(middle.after)
  claim first.plus(last) == outer.amount().minus(middle.amount())

  rational.steps_add_up(outer.before, middle.before, middle.after)
  rational.steps_add_up(outer.before, middle.after, outer.after)
  rational.swap_last_two(first, middle.amount(), last)
  rational.minus_undoes_plus(first.plus(last), middle.amount())
}

proof fn rate_row(figures: Figures, shift: Shift) {
  spec rate = shift.rate()
  spec first = shift.before.weight.times(figures.staying_total.before.inverse())
  spec last = shift.after.weight.times(figures.staying_total.after.inverse())
  claim Effect.rate.row_share(figures, shift)
    == first.times(midpoint(rate).minus(rate.before))
      .plus(last.times(rate.after.minus(midpoint(rate))))

  midpoint_is_halfway(rate)
  rational.times_is_associative(first.plus(last), whole(2).inverse(), rate.amount())
  rational.scale_both(first, last, rate.amount().half())
}

proof fn midpoint_is_halfway(rate: Change) {
  claim midpoint(rate).minus(rate.before) == rate.amount().half()
  claim rate.after.minus(midpoint(rate)) == rate.amount().half()

  (first, last) = (rate.before.half(), rate.after.half())
  rational.scale_both(rate.before, rate.after, whole(2).inverse())
  rational.scale_both(rate.after, rate.before, whole(2).inverse())
  rational.halves_add_up(rate.before)
  rational.change_in_sum(first, first, first, last)
  rational.change_in_sum(first, last, last, last)
  rational.zero_and_one(first)
  rational.zero_and_one(last)
  rational.zero_and_one(last.minus(first))
}

// What each segment adds to the average, if only the rates change.
spec fn rate_steps(from: [Pair], to: [Pair]) -> [Rational] {
  require from.size == to.size
  claim result.size == from.size

  range_list(0, from.size).map(at => rate_step(from[at], to[at], total_weight(from)))
}

spec fn rate_step(from: Pair, to: Pair, total: Rational) -> Rational {
  from.weight.times(total.inverse()).times(to.rate.minus(from.rate))
}

proof fn rate_step_at(from: [Pair], to: [Pair], at: Int) {
  require from.size == to.size, 0 <= at < from.size
  claim rate_steps(from, to)[at] == rate_step(from[at], to[at], total_weight(from))
}

proof fn rate_steps_add_up(from: [Pair], to: [Pair]) {
  require from.size == to.size, total_weight(from) == total_weight(to)
  require every at, pair in from { to[at].weight == pair.weight }
  claim sum_of(rate_steps(from, to)) == average_of(to).minus(average_of(from))

  (steps, portion) = (rate_steps(from, to), total_weight(from).inverse())
  first = from.map(pair => pair.weight.times(pair.rate).times(portion))
  last = to.map(pair => pair.weight.times(pair.rate).times(portion))
  prove every at, term in last { term == steps[at].plus(first[at]) } by {
    (weight, was, now) = (from[at].weight, from[at].rate, to[at].rate)
    rational.swap_last_two(weight, was, portion)
    rational.swap_last_two(weight, now, portion)
    rational.distributive(weight.times(portion), now.minus(was), was)
    rational.minus_undoes_plus(now, was)
  }

  rational.sum_in_step(steps, first, last)
  rational.minus_undoes_plus(sum_of(steps), sum_of(first))
  rational.scale_sum(from.map(pair => pair.weight.times(pair.rate)), first, portion)
  rational.scale_sum(to.map(pair => pair.weight.times(pair.rate)), last, portion)
}

// A rate's distance from `base`, over the total weight.
spec fn distance_line(base: Rational, total: Rational) -> Line {
  Line { slope: total.inverse(), offset: base.times(total.inverse()) }
}

// The staying segments balance at their own average, so the others account for the rest.
proof fn others_pull(base: Rational, all: [Pair], staying: [Pair], others: [Pair]) {
  spec line = distance_line(base, total_weight(all))

  require total_weight(all) != whole(0)
  require staying.is_empty() or (total_weight(staying) != whole(0) and base == average_of(staying))
  require sum_of(line.terms(all)) == sum_of(line.terms(staying)).plus(sum_of(line.terms(others)))

  claim sum_of(line.terms(others)) == average_of(all).minus(base)

  if not staying.is_empty() { line.pools(staying) }
  rational.zero_and_one(line.offset)
  rational.zero_and_one(total_weight(staying))
  rational.commutative(total_weight(staying), whole(0))
  rational.zero_and_one(sum_of(line.terms(others)))
  line.pools(all)
  rational.scale_both(average_of(all), base, line.slope)
  rational.inverse_undoes_times(average_of(all).minus(base), total_weight(all))
}

proof fn new_adds_up(shifts: [Shift]) {
  require have_averages(shifts)

  spec figures = figures_of(shifts)
  spec rows = Effect.new.rows(shifts)
  claim sum_of(Effect.new.row_shares(figures, rows)) == Effect.new.change(figures).amount()

  base = figures.staying_average.after
  new_rows(figures, rows)
  staying_have_averages(shifts)
  distance_line(base, figures.total.after).splits(shifts)
  others_pull(base, ends(shifts), ends(Effect.mix.rows(shifts)), ends(rows))
}

proof fn new_rows(figures: Figures, rows: [Shift]) {
  require every shift in rows { shift.before.weight == whole(0) }

  spec base = figures.staying_average.after
  spec line = distance_line(base, figures.total.after)
  claim Effect.new.row_shares(figures, rows) == line.terms(ends(rows))

  rational.zero_and_one(whole(-1))
  prove every shift in rows {
    Effect.new.row_share(figures, shift) == line.at(shift.after.rate).times(shift.after.weight)
  } by {
    rational.scale_both(shift.after.rate, base, line.slope)
    rational.zero_and_one(shift.after.weight)
  }
}

proof fn gone_adds_up(shifts: [Shift]) {
  require have_averages(shifts)

  spec figures = figures_of(shifts)
  spec rows = Effect.gone.rows(shifts)
  claim sum_of(Effect.gone.row_shares(figures, rows)) == Effect.gone.change(figures).amount()

  base = figures.staying_average.before
  gone_rows(figures, rows)
  rational.negate_difference(figures.average.before, base)
  staying_have_averages(shifts)
  distance_line(base, figures.total.before).splits(shifts)
  others_pull(base, starts(shifts), starts(Effect.mix.rows(shifts)), starts(rows))
}

proof fn gone_rows(figures: Figures, rows: [Shift]) {
  require every shift in rows { shift.after.weight == whole(0) }

  spec base = figures.staying_average.before
  spec line = distance_line(base, figures.total.before)
  spec terms = line.terms(starts(rows))
  claim sum_of(Effect.gone.row_shares(figures, rows)) == whole(-1).times(sum_of(terms))

  prove every shift in rows {
    Effect.gone.row_share(figures, shift)
      == line.at(shift.before.rate).times(shift.before.weight).times(whole(-1))
  } by {
    pair = shift.before
    rational.scale_both(pair.rate, base, line.slope)
    rational.zero_and_one(whole(-1).times(pair.weight))
    rational.commutative(whole(-1), pair.weight)
    rational.times_is_associative(line.at(pair.rate), pair.weight, whole(-1))
  }

  rational.scale_sum(terms, Effect.gone.row_shares(figures, rows), whole(-1))
}

spec fn Line.totals(self, shifts: [Shift]) -> Change {
  Change { before: sum_of(@terms(starts(shifts))), after: sum_of(@terms(ends(shifts))) }
}

// On each side, a segment that has any weight is either staying, or else new or gone.
proof fn Line.splits(self, shifts: [Shift]) {
  decreases shifts.size

  spec staying = @totals(Effect.mix.rows(shifts))
  claim @totals(shifts).before == staying.before.plus(@totals(Effect.gone.rows(shifts)).before)
  claim @totals(shifts).after == staying.after.plus(@totals(Effect.new.rows(shifts)).after)

  rational.zero_and_one(whole(0))
  if shifts.last() is some(last) {
    rest = shifts[..shifts.size - 1]
    (stayed, new, gone) = (Effect.mix.rows(rest), Effect.new.rows(rest), Effect.gone.rows(rest))
    @splits(rest)
    prove shifts == rest + [last]
    @adds(rest, last)
    @adds_row(:mix, rest, last)
    @adds_row(:new, rest, last)
    @adds_row(:gone, rest, last)
    @joins_either(@totals(stayed).before, @totals(gone).before, last.before)
    @joins_either(@totals(stayed).after, @totals(new).after, last.after)
  }
}

spec fn Line.add(self, totals: Change, shift: Shift) -> Change {
  Change {
    before: totals.before.plus(@at(shift.before.rate).times(shift.before.weight)),
    after: totals.after.plus(@at(shift.after.rate).times(shift.after.weight)),
  }
}

proof fn Line.adds(self, rest: [Shift], last: Shift) {
  claim @totals(rest + [last]) == @add(@totals(rest), last)

  prove starts(rest + [last])[..rest.size] == starts(rest)
  prove ends(rest + [last])[..rest.size] == ends(rest)

  @one_more_term(starts(rest + [last]))
  @one_more_term(ends(rest + [last]))
}

proof fn Line.adds_row(self, effect: Effect, rest: [Shift], last: Shift) {
  spec earlier = @totals(effect.rows(rest))
  claim @totals(effect.rows(rest + [last]))
    == if effect.lists(last) { @add(earlier, last) } else { earlier }

  @adds(effect.rows(rest), last)
}

proof fn Line.joins_either(self, a: Rational, b: Rational, pair: Pair) {
  spec term = @at(pair.rate).times(pair.weight)
  claim a.plus(b).plus(term) == a.plus(term).plus(b)
    and a.plus(b).plus(term) == a.plus(b.plus(term))
  claim if pair.weight == whole(0) { a.plus(b).plus(term) == a.plus(b) }

  rational.swap_last_two(a, b, term)
  rational.plus_is_associative(a, b, term)
  rational.zero_and_one(@at(pair.rate))
  rational.zero_and_one(a.plus(b))
}

pub proof fn order_is_ignored(a: [Shift], b: [Shift]) {
  require is_permutation(a, b)
  claim figures_of(a) == figures_of(b)

  (staying, others) = (Effect.mix.rows(a), Effect.mix.rows(b))
  prove is_permutation(staying, others)
  prove is_permutation(at_midpoints(staying), at_midpoints(others))
  same_sides(a, b)
  same_sides(staying, others)
  same_sides(at_midpoints(staying), at_midpoints(others))
}

proof fn same_sides(a: [Shift], b: [Shift]) {
  require is_permutation(a, b)
  claim totals(a) == totals(b) and averages(a) == averages(b)

  same_average(starts(a), starts(b))
  same_average(ends(a), ends(b))
}

pub proof fn same_average(a: [Pair], b: [Pair]) {
  require is_permutation(a, b)
  claim total_weight(a) == total_weight(b) and average_of(a) == average_of(b)

  rational.order_is_ignored(a.map(pair => pair.weight), b.map(pair => pair.weight))
  rational.order_is_ignored(
    a.map(pair => pair.weight.times(pair.rate)),
    b.map(pair => pair.weight.times(pair.rate)),
  )
}
