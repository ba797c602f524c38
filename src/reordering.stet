// What it means to reorder a formula, and why that alters no share. Only claims use this.

part proofs/reordering

import ./all_orders
import ./contribution { Contribution, has_worth }
import ./effects { Effect }
import ./formula as formulas {
  Formula, Segment, Values, changes_of, has_pair, has_result, operands_of, operation_of, pair_of,
  result_of,
}
import ./rational { Rational }
import ./shares { Change }
import ./subjects { listed, shift_of }

// How one node was reordered. The operand that's now at `at` came from `sources[at]`, and was
// itself reordered by `inner[at]`. For an average these move its segments, and each of those has
// two inner moves, for its weight and its rate.
pub spec data Moves { sources: List<Int>, inner: List<Moves> }

// Whether these moves turn `formula` into `reordered`, and only move terms, factors and segments.
pub spec fn Moves.reorder(self, formula: Formula, reordered: Formula) -> Bool {
  (operands, moved) = (operands_of(formula), operands_of(reordered))
  is_same_kind = match formula {
    :input(_) | :constant(_, _) => identical(reordered, formula)
    :sum(_, _) => reordered is :sum(_, _)
    :product(_, _) => reordered is :product(_, _)
    :difference(_, _, _) => reordered is :difference(_, _, _) and @sources == [0, 1]
    :ratio(_, _, _) => reordered is :ratio(_, _, _) and @sources == [0, 1]
    :weighted_average(_, segments) =>
      return reordered is :weighted_average(_, others) and @reorder_segments(segments, others)
  }

  is_same_kind
    and is_permutation(@sources, range_list(0, operands.size))
    and @sources.size == moved.size
    and @inner.size == moved.size
    and every at, moves in @inner {
      operands.get(@sources[at]) is some(source) and moves.reorder(source, moved[at])
    }
}

spec fn Moves.reorder_segments(self, segments: [Segment], moved: [Segment]) -> Bool {
  is_permutation(@sources, range_list(0, segments.size))
    and @sources.size == moved.size
    and @inner.size == moved.size
    and every at, moves in @inner {
      segments.get(@sources[at]) is some(source) and moves.reorder_segment(source, moved[at])
    }
}

spec fn Moves.reorder_segment(self, segment: Segment, moved: Segment) -> Bool {
  @inner.size == 2
    and @inner[0].reorder(segment.weight, moved.weight)
    and @inner[1].reorder(segment.rate, moved.rate)
}

// A formula, and its contribution.
pub spec data Explained { formula: Formula, found: Contribution }

// Whether each node of `other` has the amount that it had where it came from.
pub spec fn Moves.keep_shares(
  self,
  first: Explained,
  other: Explained,
  before: Values,
  after: Values,
) -> Bool {
  if other.found.amount.value() != first.found.amount.value() { return false }
  if @sources.size != @inner.size { return false }
  if first.formula is :weighted_average(_, _) {
    return contribution.amounts_of(other.found.children)
        == contribution.amounts_of(first.found.children)
      and every at, moves in @inner {
        every effect: Effect {
          moves.keep_row(
            effect,
            first.row(effect, @sources[at], before, after),
            other.row(effect, at, before, after),
            before,
            after,
          )
        }
      }
  }

  @inner.size == other.found.children.size and every at, moves in @inner {
    first.operand(@sources[at]) is some(source)
      and other.operand(at) is some(moved)
      and moves.keep_shares(source, moved, before, after)
  }
}

// A segment's row under one effect, and the weight or the rate that's in it.
spec data Row { amount: Rational, inner: Explained }

spec fn Moves.keep_row(
  self,
  effect: Effect,
  first: Row?,
  other: Row?,
  before: Values,
  after: Values,
) -> Bool {
  source = first else return other is none
  other is some(moved)
    and moved.amount == source.amount
    and @inner.size == 2
    and @inner[if effect is :rate { 1 } else { 0 }].keep_shares(
      source.inner, moved.inner, before, after,
    )
}

spec fn Explained.operand(self, at: Int) -> Explained? {
  Explained { formula: try operands_of(@formula).get(at), found: try @found.children.get(at) }
}

// The row of the segment at `at`, or none if this effect doesn't list it.
spec fn Explained.row(self, effect: Effect, at: Int, before: Values, after: Values) -> Row? {
  opaque

  :weighted_average(_, segments) = @formula else return none
  segment = try segments.get(at)
  if not effect.lists(shift_of(segment, before, after)) { return none }
  rows = (try @found.children.get(Int(effect))).children
  row = try rows.get(listed(effect, segments[..at], before, after).size)
  inner = Explained {
    formula: subjects.formula_under(effect, segment),
    found: try row.children.first(),
  }

  Row { amount: row.amount.value(), inner }
}
