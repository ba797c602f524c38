import ./model
import ./samples { Small, number }

fn rounded(left_out: [Fraction], kept: [Fraction], wanted: Int) -> Int {
  both = model.total(left_out).add(model.total(kept))
  round_left_out(left_out, kept, both, Integer.from_int(wanted)).to_int() else panic("it's small")
}

test "the total is rounded toward the wanted figure" (
  left_out: List<Small>,
  kept: List<Small>,
  wanted: i8,
) {
  parts = left_out.map(small => small.fraction())
  total = model.total(parts)
  expect rounded(parts, kept.map(small => small.fraction()), wanted)
    == Int(wanted).clamp(try total.round(:floor).to_int(), try total.round(:ceiling).to_int())
}

test "a whole total is told from one that's too close for the estimates" {
  kept = List.filled(each(0, 1, 5), number("1/7"))
  for (extra, down, up) in [("0", 1, 1), ("1e-40", 1, 2), ("-1e-40", 0, 1)] {
    left_out = ["1/3", "2/3", extra].map(number)
    expect rounded(left_out, kept, -9) == down and rounded(left_out, kept, 9) == up
    expect rounded(left_out, kept, 1) == 1
  }
}

test "a tiny total keeps its sign" (zeros: u8) {
  tiny = number("1e-{Int(zeros) + 1}")
  for (last, down, up) in [("1/3", 0, 0), ("1/2", 0, 1), ("1/4", -1, 0)] {
    left_out = ["0", "-1/3", last].map(part => number(part).mul(tiny))
    expect rounded(left_out, [], -9) == down and rounded(left_out, [], 9) == up
  }
}
