// Plain ways to build a formula, take it apart and work it out, without the package's help.

import why_moved { Formula, Fraction, Segment, Values }
import /src/model

pub fn operands_of(formula: Formula) -> List<Formula> {
  match formula {
    :input(_) | :constant(_, _) => []
    :sum(_, operands) | :product(_, operands) => operands
    :difference(_, left, right) | :ratio(_, left, right) => [left, right]
    :weighted_average(_, segments) => segments.flat_map(each => [each.weight, each.rate])
  }
}

// The same kind of node with another name, and other operands in the order of `operands_of`.
pub fn rebuilt(formula: Formula, name: Str, operands: [Formula]) -> Formula {
  match formula {
    :input(_) => :input(name)
    :constant(_, value) => :constant(name, value)
    :sum(_, _) => :sum(name, operands)
    :product(_, _) => :product(name, operands)
    :difference(_, _, _) => :difference(name, operands[0], operands[1])
    :ratio(_, _, _) => :ratio(name, operands[0], operands[1])
    :weighted_average(_, segments) => :weighted_average(
      name,
      List.filled_by(segments.size, at => Segment {
        name: segments[at].name,
        weight: operands[2 * at],
        rate: operands[2 * at + 1],
      }),
    )
  }
}

pub fn operation_of(formula: Formula) -> model.Operation {
  match formula {
    :input(_) | :constant(_, _) => panic("a leaf has no operation")
    :weighted_average(_, _) => panic("an average has a model of its own")
    :sum(_, _) => :sum
    :product(_, _) => :product
    :difference(_, _, _) => :difference
    :ratio(_, _, _) => :ratio
  }
}

pub fn name_of(formula: Formula) -> Text {
  match formula {
    :input(name) | :constant(name, _) | :sum(name, _) | :product(name, _) => name
    :difference(name, _, _) | :ratio(name, _, _) | :weighted_average(name, _) => name
  }
}

// The name of each input, as often as it's used.
pub fn inputs_of(formula: Formula) -> List<Text> {
  if formula is :input(name) { [name] } else { operands_of(formula).flat_map(inputs_of) }
}

pub fn value_of(formula: Formula, values: Values) -> Fraction fails model.ZeroDivisor {
  match formula {
    :input(name) => values.get(name) else panic("a case has every value")
    :constant(_, value) => value
    :weighted_average(_, segments) => {
      var weights = List<Fraction>(), products = List<Fraction>()
      for segment in segments {
        weight = value_of(segment.weight, values)
        weights.push(weight)
        if not weight.is_zero() { products.push(weight.mul(value_of(segment.rate, values))) }
      }

      model.Operation.ratio.apply([model.total(products), model.total(weights)])
    }
    else => {
      var operands = List<Fraction>()
      for operand in operands_of(formula) { operands.push(value_of(operand, values)) }
      operation_of(formula).apply(operands)
    }
  }
}

// Two formulas, joined by each of the operations.
pub fn joined(name: Str, left: Formula, right: Formula) -> List<Formula> {
  [
    :sum(name, [left, right]),
    :product(name, [left, right]),
    :difference(name, left, right),
    :ratio(name, left, right),
  ]
}
