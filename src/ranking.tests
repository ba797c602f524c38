import ./samples { Small }

test "the order is exact however few bits are tried first" (smalls: List<Small>) {
  numbers = smalls.map(small => small.fraction())
  order = largest_first(numbers, each(0, 2, 64))
  expect order.sorted() == List.filled_by(numbers.size, at => at)
  for turn in 1..order.size {
    (ahead, behind) = (numbers[order[turn - 1]], numbers[order[turn]])
    expect ahead.compare(behind) > 0 or (ahead == behind and order[turn - 1] < order[turn])
  }
}
