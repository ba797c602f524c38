import ./model
import ./samples { Small, number }

fn rounded(total: Int, parts: [Str]) -> Text {
  apportion(Integer.from_int(total), parts.map(number)).map(whole => "{whole}").join(" ")
}

test "the largest remainders are rounded up, and a tie goes to the earlier part" {
  expect rounded(6, ["1.3", "2.4", "2.3"]) == "1 3 2"
  expect rounded(1, ["1/3", "1/3", "1/3"]) == "1 0 0"
  expect rounded(-1, ["-1/3", "-1/3", "-1/3"]) == "0 0 -1"
  expect rounded(0, ["1/2", "-1/2"]) == "1 -1" and rounded(0, ["-1/2", "1/2"]) == "0 0"
}

test "a zero never takes up the slack" {
  expect rounded(1, ["0", "0.01", "0"]) == "0 1 0"
  expect rounded(-1, ["0", "-0.01", "0"]) == "0 -1 0"
}

test "the larger remainder goes up, however little larger it is" (zeros: u8) {
  smaller = number(each("0", "1/3", "1/2", "-2/3", "-1e-100"))
  larger = smaller.add(number("1e-{Int(zeros) + 1}"))
  (down, up) = (smaller.round(:floor), smaller.round(:floor).add_int(1))
  expect apportion(down.add(up), [smaller, larger]) == [down, up]
  expect apportion(down.add(up), [larger, smaller]) == [up, down]
}

test "the parts add up whichever way their total was rounded" (smalls: List<Small>, is_up: Bool) {
  parts = smalls.map(small => small.fraction())
  total = model.total(parts).round(if is_up { :ceiling } else { :floor })
  wholes = apportion(total, parts).map(whole => Fraction.from_integer(whole))
  expect wholes.size == parts.size and model.total(wholes) == Fraction.from_integer(total)

  errors = List.filled_by(parts.size, at => wholes[at].sub(parts[at]))
  for error in errors {
    expect error.compare(number("-1")) > 0 and error.compare(number("1")) < 0

    // Otherwise, moving a unit from this part to the other would bring the pair closer.
    expect errors.all(other => error.sub(other).compare(number("1")) <= 0)
  }
}
