// Random formulas and values. They use few names and small numbers, so that repeated inputs, zeros,
// ties and changes that cancel are all common. Some groups and constants have an input's name.

import random
import why_moved { Formula, Fraction, Segment, Values }
import /src/samples { over }
import ./plain { joined, name_of, operands_of, rebuilt }

const input_names: List<Text> = ["a", "b", "c", "d", "e"]
pub const labels: List<Text> = input_names + ["f", "g", "h"]

// These inputs are often zero, and never negative.
pub const weight_names: List<Text> = ["u", "v", "w", "x", "y", "z"]

pub data Case { formula: Formula, before: Values, after: Values }

pub fn random_case(seed: u64, has_averages: Bool = false) -> Case {
  var rng = random.new(seed), before = Values(), after = Values()
  for name in input_names {
    value = random_value(edit rng)
    before[name] = value
    after[name] = if rng.below(4) == 0 { value } else { random_value(edit rng) }
  }

  if not has_averages {
    return Case { formula: random_operation(edit rng, 3), before, after }
  }

  for name in weight_names {
    before[name] = over(rng.below(4), rng.below(2) + 1)
    after[name] = over(rng.below(4), rng.below(2) + 1)
  }

  Case { formula: around_average(edit rng, 2), before, after }
}

// Gives a new name to every input, other node and segment that has the old one.
pub fn Case.rename(edit self, from: Str, to: Str) {
  rename_in(edit @formula, from, to)
  if @before.swap_remove(from) is some(value) { @before[to] = value }
  if @after.swap_remove(from) is some(value) { @after[to] = value }
}

fn rename_in(edit formula: Formula, from: Str, to: Str) {
  name: Text = if name_of(formula) == from { to } else { name_of(formula) }
  var inner = operands_of(formula)
  for edit operand in inner { rename_in(edit operand, from, to) }
  formula = rebuilt(formula, name, inner)
  :weighted_average(_, segments) = edit formula else return
  for edit segment in segments {
    if segment.name == from { segment.name = to }
  }
}

fn random_value(edit rng: random.Rng) -> Fraction { over(rng.below(17) - 6, rng.below(4) + 1) }

fn random_label(edit rng: random.Rng) -> Text { labels[rng.below(labels.size)] }

fn random_operation(edit rng: random.Rng, levels: Int) -> Formula {
  name = random_label(edit rng)
  var operands = List<Formula>()
  for _ in 0..4 { operands.push(random_operand(edit rng, levels - 1)) }

  match rng.below(6) {
    0 => :difference(name, operands[0], operands[1])
    1 => :ratio(name, operands[0], operands[1])
    2 | 3 => :sum(name, operands[..rng.below(5)])
    else => :product(name, operands[..rng.below(5)])
  }
}

fn random_operand(edit rng: random.Rng, levels: Int) -> Formula {
  if levels > 0 and rng.below(3) > 0 { return random_operation(edit rng, levels) }
  if rng.below(8) == 0 {
    return :constant(random_label(edit rng), random_value(edit rng))
  }

  :input(input_names[rng.below(input_names.size)])
}

// A weighted average, alone or on either side of any operation.
fn around_average(edit rng: random.Rng, levels: Int) -> Formula {
  var segments = List<Segment>()
  for _ in 0..=rng.below(6) { segments.push(random_segment(edit rng, levels - 1)) }

  average: Formula = :weighted_average(random_label(edit rng), segments)
  (name, sibling) = (random_label(edit rng), random_operand(edit rng, 0))
  choices = joined(name, average, sibling) + joined(name, sibling, average) + [average, average]
  choices[rng.below(choices.size)]
}

fn random_segment(edit rng: random.Rng, levels: Int) -> Segment {
  weight = match rng.below(12) {
    0 => random_inner(edit rng, levels)
    1 | 2 => :sum(random_label(edit rng), [random_weight(edit rng), random_weight(edit rng)])
    else => random_weight(edit rng)
  }

  Segment { name: random_label(edit rng), weight, rate: random_inner(edit rng, levels) }
}

fn random_inner(edit rng: random.Rng, levels: Int) -> Formula {
  if levels > 0 and rng.below(4) == 0 { return around_average(edit rng, levels) }
  random_operand(edit rng, 1)
}

fn random_weight(edit rng: random.Rng) -> Formula {
  :input(weight_names[rng.below(weight_names.size)])
}
