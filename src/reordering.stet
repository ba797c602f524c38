// What it means to reorder a formula, and why that alters no share. Only claims use this.

part proofs/reordering

import ./all_orders
import ./contribution { Contribution, is_weighted }
import ./formula as formulas {
  Formula, Values, changes_of, has_result, operands_of, operation_of, result_of,
}
import ./rational { Rational }
import ./shares { Change }

// How one node was reordered. The operand that's now at `at` came from `sources[at]`, and was
// itself reordered by `inner[at]`.
pub spec data Moves { sources: List<Int>, inner: List<Moves> }

// Whether these moves turn `formula` into `reordered`, and only move terms and factors.
pub spec fn Moves.reorder(self, formula: Formula, reordered: Formula) -> Bool {
  (operands, moved) = (operands_of(formula), operands_of(reordered))
  is_same_kind = match formula {
    :input(_) | :constant(_, _) | :weighted_average(_, _) => identical(reordered, formula)
    :sum(_, _) => reordered is :sum(_, _)
    :product(_, _) => reordered is :product(_, _)
    :difference(_, _, _) => reordered is :difference(_, _, _) and @sources == [0, 1]
    :ratio(_, _, _) => reordered is :ratio(_, _, _) and @sources == [0, 1]
  }

  is_same_kind
    and is_permutation(@sources, range_list(0, operands.size))
    and @sources.size == moved.size
    and @inner.size == moved.size
    and every at, moves in @inner {
      operands.get(@sources[at]) is some(source) and moves.reorder(source, moved[at])
    }
}

// Whether each node of `reordered` has the amount that it had where it came from.
pub spec fn Moves.keep_shares(self, found: Contribution, reordered: Contribution) -> Bool {
  reordered.amount.value() == found.amount.value()
    and @sources.size == reordered.children.size
    and @inner.size == reordered.children.size
    and every at, moves in @inner {
      found.children.get(@sources[at]) is some(source)
        and moves.keep_shares(source, reordered.children[at])
    }
}
