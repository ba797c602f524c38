// Random formulas and values. They use few names and small numbers, so that repeated inputs, zeros,
// ties and changes that cancel are all common. Some groups and constants have an input's name.

import random
import why_moved { Formula, Fraction, Values }
import /src/samples { over }

const input_names: List<Text> = ["a", "b", "c", "d", "e"]
pub const labels: List<Text> = input_names + ["f", "g", "h"]

pub data Case { formula: Formula, before: Values, after: Values }

pub fn random_case(seed: u64) -> Case {
  var rng = random.new(seed), before = Values(), after = Values()
  for name in input_names {
    value = random_value(edit rng)
    before[name] = value
    after[name] = if rng.below(4) == 0 { value } else { random_value(edit rng) }
  }

  Case { formula: random_operation(edit rng, 3), before, after }
}

fn random_value(edit rng: random.Rng) -> Fraction { over(rng.below(17) - 6, rng.below(4) + 1) }

fn random_label(edit rng: random.Rng) -> Text { labels[rng.below(labels.size)] }

fn random_operation(edit rng: random.Rng, levels: Int) -> Formula {
  name = random_label(edit rng)
  var operands = List<Formula>()
  for _ in 0..4 { operands.push(random_operand(edit rng, levels - 1)) }

  match rng.below(6) {
    0 => :difference(name, operands[0], operands[1])
    1 => :ratio(name, operands[0], operands[1])
    2 | 3 => :sum(name, operands[..rng.below(5)])
    else => :product(name, operands[..rng.below(5)])
  }
}

fn random_operand(edit rng: random.Rng, levels: Int) -> Formula {
  if levels > 0 and rng.below(3) > 0 { return random_operation(edit rng, levels) }
  if rng.below(8) == 0 {
    return :constant(random_label(edit rng), random_value(edit rng))
  }

  :input(input_names[rng.below(input_names.size)])
}
