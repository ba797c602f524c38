import ./samples { Small }

type Sample = moved(Small, Small) | steady(Small) | fixed(Small)

fn Sample.movement(self) -> Movement {
  match self {
    :moved(before, after) => Movement { before: before.fraction(), after: after.fraction() }
    :steady(value) | :fixed(value) => Movement { before: value.fraction(), after: value.fraction() }
  }
}

test "setting the steady factors aside alters no multiplier that's needed" (drawn: List<Sample>) {
  samples = drawn.first_items(12)
  factors = samples.map(sample => sample.movement())
  (found, plain) =
    (split(factors, samples.map(sample => sample is :fixed(_))), splits.of_product(factors))
  expect found.movement == plain.movement and found.multipliers.size == samples.size
  for at, sample in samples {
    if sample is not :fixed(_) { expect found.multipliers[at] == plain.multipliers[at] }
  }
}
