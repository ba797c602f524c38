// Chooses the rows of one list that a short table keeps.

part proofs/movers

import ./fraction { Fraction }
import ./ranking { largest_first }

// Positions in the list, each in rising order.
pub data Choice { kept: List<Int>, left_out: List<Int> }

// Keeps the `keep` largest amounts, ignoring sign, or all of them if only one would be left out. A
// tie goes to the earlier one.
pub fn choose(amounts: [Fraction], keep: Size) -> Choice {
  claim result.kept == kept_of(amounts, keep) and result.left_out == left_out_of(amounts, keep)
  claim result.kept.size == if amounts.size <= keep + 1 { amounts.size } else { keep }
  claim leaves_out_no_larger(amounts, keep)
  claim result.splits(amounts.size) by {
    permutation_partition(
      range_list(0, amounts.size),
      at => is_kept(amounts, at, keep),
      at => not is_kept(amounts, at, keep),
    )
  }

  if amounts.size <= keep + 1 {
    return Choice { kept: List.filled_by(amounts.size, at => at), left_out: [] }
  }

  sizes = amounts.map(without_sign)
  order = largest_first(sizes)
  prove every a in 0..amounts.size {
    every b in 0..amounts.size { ranking.beats(sizes, a, b) == beats(amounts, a, b) }
  }

  proof first_are_kept(amounts, order, keep)
  (kept, left_out) = (order[..keep].sorted(), order[keep..].sorted())
  proof sorts_to_filter(order[..keep], kept, amounts.size, at => is_kept(amounts, at, keep))
  proof sorts_to_filter(order[keep..], left_out, amounts.size, at => not is_kept(amounts, at, keep))
  Choice { kept, left_out }
}

fn without_sign(amount: Fraction) -> Fraction {
  claim result.top() == amount.top().abs() and result.bottom() == amount.bottom()

  if amount.is_negative() { amount.neg() } else { amount }
}

// Whether each of `count` rows is in just one of the two lists.
pub spec fn Choice.splits(self, count: Int) -> Bool {
  is_permutation(@kept + @left_out, range_list(0, count))
    and (every at in @kept { 0 <= at < count })
    and every at in @left_out { 0 <= at < count }
}

pub spec fn kept_of(amounts: [Fraction], keep: Int) -> [Int] {
  claim every at in result { 0 <= at < amounts.size }

  range_list(0, amounts.size).filter(at => is_kept(amounts, at, keep))
}

pub spec fn left_out_of(amounts: [Fraction], keep: Int) -> [Int] {
  claim every at in result { 0 <= at < amounts.size }

  range_list(0, amounts.size).filter(at => not is_kept(amounts, at, keep))
}

spec fn is_kept(amounts: [Fraction], at: Int, keep: Int) -> Bool {
  amounts.size <= keep + 1
    or range_list(0, amounts.size).count(rival => beats(amounts, rival, at)) < keep
}

// Whether the amount at `a` is larger than the one at `b`, or is as large and earlier.
spec fn beats(amounts: [Fraction], a: Int, b: Int) -> Bool {
  amounts.get(a) is some(x)
    and amounts.get(b) is some(y)
    and (is_larger(x, y) or (a < b and not is_larger(y, x)))
}

spec fn is_larger(x: Fraction, y: Fraction) -> Bool {
  x.top().abs() * y.bottom() > y.top().abs() * x.bottom()
}

pub spec fn leaves_out_no_larger(amounts: [Fraction], keep: Int) -> Bool {
  every out in left_out_of(amounts, keep) {
    every at in kept_of(amounts, keep) { not is_larger(amounts[out], amounts[at]) }
  }
}
