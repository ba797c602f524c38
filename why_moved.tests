import ./src/samples { number }

fn revenue() -> Formula {
  :product("revenue", [:input("traffic"), :input("conversion"), :input("price")])
}

fn shop(traffic: Str, conversion: Str, price: Str) -> Values {
  parse_values([("traffic", traffic), ("conversion", conversion), ("price", price)])
}

fn amounts(parent: Contribution) -> List<Text> { parent.children.map(child => "{child.amount}") }

test "a fall in revenue is divided among traffic, conversion and price" {
  found = explain(revenue(), shop("1000", "0.05", "20"), shop("900", "0.04", "22"))
  expect "{found.before} {found.after} {found.amount}" == "1000 792 -208"
  expect amounts(found) == ["-283/3", "-598/3", "257/3"]
}

test "a group is divided as one, and then among its own children" {
  orders: Formula = :product("orders", [:input("traffic"), :input("conversion")])
  grouped: Formula = :product("revenue", [orders, :input("price")])
  found = explain(grouped, shop("1000", "0.05", "20"), shop("900", "0.04", "22"))
  expect amounts(found) == ["-294", "86"]
  expect amounts(found.children[0]) == ["-189/2", "-399/2"]
}

test "changes that cancel are still shown" {
  units: Formula = :sum("units", [:input("north"), :input("south")])
  found = explain(
    :product("revenue", [units, :input("price")]),
    parse_values([("north", "10"), ("south", "20"), ("price", "2")]),
    parse_values([("north", "15"), ("south", "15"), ("price", "4")]),
  )

  expect amounts(found) == ["0", "60"]
  expect amounts(found.children[0]) == ["15", "-15"]
}

// One more person would cost 90/30² each, since the average budget is 90 and there are 30 people.
test "changes that cancel in a denominator are shown too" {
  people: Formula = :sum("people", [:input("north"), :input("south")])
  found = explain(
    :ratio("budget each", :input("budget"), people),
    parse_values([("north", "10"), ("south", "20"), ("budget", "60")]),
    parse_values([("north", "15"), ("south", "15"), ("budget", "120")]),
  )

  expect amounts(found) == ["2", "0"]
  expect amounts(found.children[1]) == ["-1/2", "1/2"]
}

test "a product that starts from zero is divided too" {
  expect amounts(explain(revenue(), shop("0", "0", "5"), shop("10", "1", "5"))) == ["25", "25", "0"]
}

test "a bad or repeated value is refused by name" {
  expect parse_values([("price", "$5")]) fails :unreadable("price")
  expect parse_values([("price", "5"), ("price", "6")]) fails :repeated("price")
}

test "a value may have 5,000 digits, and a refusal says why" {
  most = "3".repeat(5000)
  expect parse_values([("rate", "1/{most}")]).map((_, value) => "{value}") == ["1/{most}"]
  expect parse_values([("rate", "1/3{most}")]) fails :unreadable("rate")
  expect "{BadValue.unreadable("rate")}"
    == "the value of rate isn't a number of at most 5000 digits"
  expect "{BadValue.repeated("rate")}" == "rate has more than one value"
}

test "names are compared byte for byte, and unused values are ignored" {
  other = each("Caf\u{e9}", "caf\u{e9} ", "cafe\u{301}")
  before = parse_values([(other, "10"), ("caf\u{e9}", "1")])
  after = parse_values([("caf\u{e9}", "3"), (other, "50"), ("unused", "7")])
  expect explain(:input("caf\u{e9}"), before, after).amount == number("2")
  expect explain(:input(other), before, after).amount == number("40")
  expect explain(:input(other), before, after).total_for("caf\u{e9}") is none
}
