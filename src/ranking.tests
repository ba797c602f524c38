import ./samples { Small, number }

fn expect_exact_order(numbers: [Fraction]) {
  order = largest_first(numbers, each(0, 2, estimate_bits))
  expect order.sorted() == List.filled_by(numbers.size, at => at)
  for turn in 1..order.size {
    (ahead, behind) = (numbers[order[turn - 1]], numbers[order[turn]])
    expect ahead.compare(behind) > 0 or (ahead == behind and order[turn - 1] < order[turn])
  }
}

test "the order is exact however few bits are tried first" (smalls: List<Small>) {
  expect_exact_order(smalls.map(small => small.fraction()))
}

test "the order is exact for numbers of any size, and for their near twins" (
  drawn: List<(Small, u8)>,
) {
  numbers =
    drawn.first_items(20).map(((small, zeros)) => small.fraction().mul(number("1e-{zeros}")))
  expect_exact_order(numbers + numbers.map(own => own.add(number("-1e-400"))))
}
