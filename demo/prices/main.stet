// Revenue rose. How much came from volume, from mix, from price, and from new and gone plans?

import why_moved { Formula, Segment, explain, parse_values }

fn main() {
  plans = ["basic", "plus", "legacy", "pro"].map(name => Segment {
    name,
    weight: :input("{name} units"),
    rate: :input("{name} price"),
  })

  volume: Formula = :sum("volume", plans.map(plan => plan.weight))
  revenue: Formula = :product("revenue", [volume, :weighted_average("average price", plans)])

  before = parse_values([
    ("basic units", "60"),
    ("basic price", "10"),
    ("plus units", "20"),
    ("plus price", "20"),
    ("legacy units", "20"),
    ("legacy price", "7.50"),
    ("pro units", "0"),
  ])
  after = parse_values([
    ("basic units", "90"),
    ("basic price", "11"),
    ("plus units", "10"),
    ("plus price", "21"),
    ("legacy units", "0"),
    ("pro units", "20"),
    ("pro price", "24"),
  ])

  exact = explain(revenue, before, after)
  Console.print("{exact.round(2)}")
  Console.print("\n{exact.short_table(2, keep: 2)}")
}
