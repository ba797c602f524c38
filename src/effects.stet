// What a weighted average and its effects should be, in terms of the numbers alone. Only claims use
// this.

import ./rational { Rational, sum_of }

// A segment's weight and rate on one side.
pub spec data Pair { weight: Rational, rate: Rational }

pub spec fn total_weight(pairs: [Pair]) -> Rational { sum_of(pairs.map(pair => pair.weight)) }

pub spec fn weighted_sum(pairs: [Pair]) -> Rational {
  sum_of(pairs.map(pair => pair.weight.times(pair.rate)))
}

pub spec fn average_of(pairs: [Pair]) -> Rational {
  weighted_sum(pairs).times(total_weight(pairs).inverse())
}
