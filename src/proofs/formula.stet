part of formula

proof fn operation_is_for(node: Node, formula: Formula, before: Values, after: Values) {
  spec operands = operands_of(formula)

  require formula is not :weighted_average(_, _)
  require node.name == name_of(formula),
    node.kind == labels.kind_of(formula),
    node.rowless.labels is none
  require node.movement.goes(result_of(formula, before), result_of(formula, after))
  require node.children.size == operands.size
  require every at, child in node.children { child.is_for(:formula(operands[at]), before, after) }
  require every at in 0..operands.size {
    node.multiplier(at)
      == shares.multiplier(operation_of(formula), changes_of(operands, before, after), at)
  }

  claim node.is_for(:formula(formula), before, after)
}
