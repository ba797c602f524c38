import ./formula as formulas { Formula, Values }
import ./samples { Small, over }

// The last two are the two ways to be steady. The first may happen to be steady too.
type Sample = any_values(Small, Small) | canceling(Small) | fixed(Small)

fn Sample.movement(self) -> Movement {
  match self {
    :any_values(before, after) => Movement { before: before.fraction(), after: after.fraction() }
    :canceling(value) | :fixed(value) => Movement {
      before: value.fraction(),
      after: value.fraction(),
    }
  }
}

// Each factor is an input, plus x − x unless it's meant to be fixed.
fn product_node(samples: [Sample]) -> Node {
  var before = Values(), after = Values(), factors = List<Formula>()
  before["x"] = over(0, 1)
  after["x"] = over(1, 1)
  for at, sample in samples {
    before["{at}"] = sample.movement().before
    after["{at}"] = sample.movement().after
    (own, zero) = (Formula.input("{at}"), Formula.difference("zero", :input("x"), :input("x")))
    factors.push(if sample is :fixed(_) { own } else { :sum("factor", [own, zero]) })
  }

  formulas.evaluate(:product("all", factors), before, after)
}

test "setting the steady factors aside alters no worth that's needed" (
  drawn: List<Sample>,
  small: Small,
) {
  samples = drawn.first_items(12)
  (product, plain) =
    (product_node(samples), splits.of_product(samples.map(sample => sample.movement())))
  expect product.movement == plain.movement
  for worth in [over(1, 1), small.fraction()] {
    found = of_children(product, worth)
    expect found.size == samples.size
    for at, sample in samples {
      expect found[at]
        == if sample is :fixed(_) { over(0, 1) } else { worth.mul(plain.multipliers[at]) }
    }
  }
}
