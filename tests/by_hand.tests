// Short ways to write an example whose answer was worked out by hand.

import why_moved { Contribution, Formula, Rounded, Segment, Values, explain }
import /src/samples { number }

// An input's name and its two values. An empty text is a missing value.
pub type Given = (Str, Str, Str)

pub fn explained(formula: Formula, inputs: [Given]) -> Contribution {
  var before = Values(), after = Values()
  for (name, was, now) in inputs {
    if was != "" { before[name] = number(was) }
    if now != "" { after[name] = number(now) }
  }

  explain(formula, before, after)
}

// Each segment's weight and rate are inputs of their own, such as "web weight" and "web rate".
pub fn average(name: Str, segments: [Str]) -> Formula {
  :weighted_average(name, segments.map(own => Segment {
    name: own,
    weight: :input("{own} weight"),
    rate: :input("{own} rate"),
  }))
}

pub fn sum(name: Str, inputs: [Str]) -> Formula {
  :sum(name, inputs.map(own => Formula.input(own)))
}

// The tree on one line, with each row's children in brackets.
pub fn outline(row: Rounded) -> Text {
  own = "{row.name} {row.amount_text()}"
  if row.children.is_empty() { own } else { "{own} [{row.children.map(outline).join(", ")}]" }
}

// The same with exact amounts.
pub fn exactly(row: Contribution) -> Text {
  own = "{row.name} {row.amount}"
  if row.children.is_empty() { own } else { "{own} [{row.children.map(exactly).join(", ")}]" }
}
