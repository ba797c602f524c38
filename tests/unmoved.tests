// Examples with nodes that didn't move, though what's in them may have.

import why_moved { Formula }
import /src/samples { number }
import ./by_hand { exactly, explained, sum }

test "changes that cancel in a factor of zero are shown, unless another factor stays zero" {
  inputs = [("price", "10", "14"), ("sold", "5", "8"), ("returned", "5", "8")]
  factors: List<Formula> = [:input("price"), :difference("net", :input("sold"), :input("returned"))]
  expect exactly(explained(:product("all", factors), inputs))
    == "all 0 [price 0, net 0 [sold 36, returned -36]]"
  expect exactly(explained(:product("all", factors + [:constant("none", number("0"))]), inputs))
    == "all 0 [price 0, net 0 [sold 0, returned 0], none 0]"
}

test "each factor whose changes cancel has its own worth" {
  factors: List<Formula> = [
    :input("x"),
    sum("pq", ["p", "q"]),
    sum("rs", ["r", "s"]),
    :constant("half", number("1/2")),
  ]
  found = explained(:product("all", factors), [
    ("x", "10", "14"),
    ("p", "1", "2"),
    ("q", "1", "0"),
    ("r", "3", "1"),
    ("s", "2", "4"),
  ])

  expect exactly(found) == "all 20 [x 20, pq 0 [p 30, q -30], rs 0 [r -24, s 24], half 0]"
}
