import ./samples { number }

fn kept(amounts: [Str], keep: Size) -> List<Int> { choose(amounts.map(number), keep).kept }

test "the largest amounts are kept in their order, whatever their signs" {
  expect choose(["40", "-3", "-75", "2", "10"].map(number), 2)
    == Choice { kept: [0, 2], left_out: [1, 3, 4] }
}

test "a tie goes to the earlier amount" {
  expect kept(["0", "-5", "5", "-5"], 2) == [1, 2]
  expect kept(["0", "0", "0"], 1) == [0]
}

test "a single amount is never left out" {
  expect kept(["1", "2", "3"], each(2, 3, 1 << 56)) == [0, 1, 2]
  expect kept(["1"], 0) == [0]
  expect kept(["1", "2"], 0).is_empty() and kept([], 0).is_empty()
}

test "the larger amount is kept, however little larger it is" (zeros: u8) {
  smaller = number(each("0", "1/3", "1e-400", "1e400"))
  larger = smaller.add(number("1e-{Int(zeros) * 3}"))
  expect choose([smaller, larger.neg(), smaller], 1).kept == [1]
  expect choose([smaller.neg(), smaller, larger], 1).kept == [2]
}
