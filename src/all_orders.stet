// Every order of some positions, written out one by one. Only claims use this.

import ./orders { factorial }

pub spec fn orders_of(items: [Int]) -> [List<Int>] { starting_within(items, items.size) }

// The orders that start with one of the first `choices` items.
pub spec fn starting_within(items: [Int], choices: Int) -> [List<Int>] {
  decreases (items.size, max(choices, 0))

  if items.is_empty() { return [[]] }
  first = items.get(choices - 1) else return []
  rests = starting_within(items.without(choices - 1), items.size - 1)
  starting_within(items, choices - 1) + rests.map(rest => [first] + rest)
}

// The list has every order and nothing else. It has n! entries, which leaves no room to repeat an
// order of n different items.
pub proof fn lists_every_order(items: [Int], order: List<Int>) {
  claim orders_of(items).has(order) == is_permutation(order, items)
  claim orders_of(items).size == factorial(items.size)

  count_orders(items, items.size)
  lists_only_orders(items, items.size)
  if is_permutation(order, items) { misses_no_order(items, items.size, order) }
}

pub proof fn count_orders(items: [Int], choices: Int) {
  require 0 <= choices <= items.size
  decreases (items.size, choices)
  claim starting_within(items, choices).size
    == if items.is_empty() { 1 } else { choices * factorial(items.size - 1) }

  if choices > 0 {
    count_orders(items, choices - 1)
    count_orders(items.without(choices - 1), items.size - 1)
  }
}

pub proof fn lists_only_orders(items: [Int], choices: Int) {
  require 0 <= choices <= items.size
  decreases (items.size, choices)
  claim every order in starting_within(items, choices) { is_permutation(order, items) }

  if choices > 0 {
    others = items.without(choices - 1)
    lists_only_orders(items, choices - 1)
    lists_only_orders(others, items.size - 1)
    prove every rest in orders_of(others) { is_permutation([items[choices - 1]] + rest, items) }
  }
}

proof fn misses_no_order(items: [Int], choices: Int, order: List<Int>) {
  require 0 <= choices <= items.size, is_permutation(order, items)
  require order.is_empty() or items[..choices].has(order[0])
  decreases (items.size, choices)
  claim starting_within(items, choices).has(order)

  if order.first() is some(first) {
    if items[choices - 1] == first {
      misses_no_order(items.without(choices - 1), items.size - 1, order[1..])
    } else {
      misses_no_order(items, choices - 1, order)
    }
  }
}

pub proof fn has_each_position_once(order: [Int], size: Int) {
  require size >= 0, is_permutation(order, range_list(0, size))
  claim order.size == size and every position in order { 0 <= position < size }
  claim every at in 0..size { order.has(at) }
  claim every j in 0..order.size {
    every i in 0..j { order[i] != order[j] }
  }
}

pub proof fn moving_permutes<T: Exact>(items: [T], moved: [T], sources: [Int]) {
  require is_permutation(sources, range_list(0, items.size)), moved.size == sources.size
  require every at, source in sources {
    0 <= source < items.size and identical(moved[at], items[source])
  }

  claim is_permutation(moved, items)

  if items.first() is some(first) {
    positions = range_list(0, items.size)

    // Looking up each position turns one pair of lists into the other.
    permutation_map(sources, positions, at => items.get(at) else first)
    prove identical(sources.map(at => items.get(at) else first), moved)
    prove identical(positions.map(at => items.get(at) else first), items)
  }
}
