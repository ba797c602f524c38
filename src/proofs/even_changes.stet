// What mix and rate come to when all the staying segments change alike.

part of effects

pub proof fn one_factor_is_no_mix(shifts: [Shift], factor: Rational) {
  spec staying = Effect.mix.rows(shifts)

  require have_no_negative_weight(shifts)
  require every shift in staying { shift.after.weight == shift.before.weight.times(factor) }

  spec mix = Effect.mix.change(figures_of(shifts))
  claim mix.after == mix.before

  if not staying.is_empty() {
    (from, to) = (starts(at_midpoints(staying)), ends(at_midpoints(staying)))
    staying_have_averages(shifts)
    holding_keeps_totals(staying)
    prove every at in 0..staying.size {
      to[at].rate == from[at].rate and to[at].weight == from[at].weight.times(factor)
    } by {
      sides_at(staying, at)
    }

    factor_cancels(from, to, factor)
  }
}

proof fn factor_cancels(from: [Pair], to: [Pair], factor: Rational) {
  require from.size == to.size, total_weight(from) != whole(0), total_weight(to) != whole(0)
  require every at, pair in from {
    to[at].rate == pair.rate and to[at].weight == pair.weight.times(factor)
  }

  claim average_of(to) == average_of(from)

  first = from.map(pair => pair.weight.times(pair.rate))
  last = to.map(pair => pair.weight.times(pair.rate))
  prove every at, term in first { last[at] == term.times(factor) } by {
    rational.swap_last_two(from[at].weight, from[at].rate, factor)
  }

  rational.scale_sum(first, last, factor)
  rational.scale_sum(from.map(pair => pair.weight), to.map(pair => pair.weight), factor)
  rational.inverse_undoes_times(weighted_sum(from), total_weight(from))
  rational.times_is_associative(average_of(from), total_weight(from), factor)
  rational.inverse_undoes_times(average_of(from), total_weight(to))
}

pub proof fn one_step_is_all_rate(shifts: [Shift], step: Rational) {
  spec staying = Effect.rate.rows(shifts)

  require have_no_negative_weight(shifts), not staying.is_empty()
  require every shift in staying { shift.rate().amount() == step }

  claim Effect.rate.change(figures_of(shifts)).amount() == step

  figures = figures_of(shifts)
  staying_have_averages(shifts)
  rate_is_the_rest(figures)
  rate_adds_up(figures, staying)
  equal_steps_add_up(figures, staying, step)
}

proof fn equal_steps_add_up(figures: Figures, staying: [Shift], step: Rational) {
  require have_averages(staying), figures.staying_total == totals(staying)
  require every shift in staying { shift.rate().amount() == step }

  spec row_shares = Effect.rate.row_shares(figures, staying)
  claim sum_of(row_shares) == step

  multipliers = rate_multipliers(staying, totals(staying).inverse())
  prove every at, multiplier in multipliers { row_shares[at] == multiplier.times(step) } by {
    unfold Effect.rate.row_share(figures, staying[at])
  }

  rational.scale_sum(multipliers, row_shares, step)
  rate_multipliers_make_one(staying)
  rational.zero_and_one(step)
}

spec fn rate_multipliers(staying: [Shift], portion: Change) -> [Rational] {
  staying.map(shift => rate_multiplier(shift, portion))
}

proof fn rate_multipliers_make_one(staying: [Shift]) {
  require have_averages(staying)

  spec portion = totals(staying).inverse()
  claim sum_of(rate_multipliers(staying, portion)) == whole(1)

  first = staying.map(shift => shift.before.weight.times(portion.before))
  last = staying.map(shift => shift.after.weight.times(portion.after))
  both = range_list(0, staying.size).map(at => first[at].plus(last[at]))
  portions_make_one(starts(staying), first)
  portions_make_one(ends(staying), last)
  rational.sum_in_step(first, last, both)
  rational.scale_sum(both, rate_multipliers(staying, portion), whole(2).inverse())
  rational.halves_add_up(whole(1))
}

proof fn portions_make_one(pairs: [Pair], portions: [Rational]) {
  spec total = total_weight(pairs)

  require total != whole(0), portions.size == pairs.size
  require every at, pair in pairs { portions[at] == pair.weight.times(total.inverse()) }

  claim sum_of(portions) == whole(1)

  rational.scale_sum(pairs.map(pair => pair.weight), portions, total.inverse())
  rational.inverse_cancels(total)
}
