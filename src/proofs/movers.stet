part of movers

spec fn is_ranking(amounts: [Fraction], order: [Int]) -> Bool {
  is_permutation(order, range_list(0, amounts.size)) and every turn, behind in order {
    every ahead in order[..turn] { beats(amounts, ahead, behind) }
  }
}

proof fn first_are_kept(amounts: [Fraction], order: [Int], keep: Int) {
  require is_ranking(amounts, order), 0 <= keep, keep + 1 < amounts.size
  claim every turn, at in order { is_kept(amounts, at, keep) == (turn < keep) }
  claim leaves_out_no_larger(amounts, keep)

  prove every turn, at in order { is_kept(amounts, at, keep) == (turn < keep) } by {
    beaten_by_those_ahead(amounts, order, turn)
  }
}

proof fn beaten_by_those_ahead(amounts: [Fraction], order: [Int], turn: Int) {
  require is_ranking(amounts, order), 0 <= turn < order.size
  claim range_list(0, amounts.size).count(rival => beats(amounts, rival, order[turn])) == turn

  at = order[turn]
  prove order[..turn].count(rival => beats(amounts, rival, at)) == turn
  prove order[turn..].count(rival => beats(amounts, rival, at)) == 0
}

proof fn sorts_to_filter(chosen: [Int], sorted: [Int], count: Int, is_chosen: fn(Int) -> Bool) {
  require is_permutation(sorted, chosen), sorted.sorted((a, b) => a < b)
  require chosen.all_distinct(at => at), every at in chosen { 0 <= at < count and is_chosen(at) }
  require every at in 0..count {
    if is_chosen(at) { chosen.has(at) }
  }

  claim sorted == range_list(0, count).filter(is_chosen)

  prove every at in sorted { range_list(0, count).filter(is_chosen).has(at) } by {
    prove chosen.has(at)
    prove range_list(0, count)[at] == at
  }

  same_members_sorted(sorted, range_list(0, count).filter(is_chosen), (a, b) => a < b)
}
