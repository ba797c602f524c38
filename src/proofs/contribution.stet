part of contribution

// `used` is the worth that was passed down, which may differ from the true one if the node is
// fixed.
pub proof fn follows_formula(
  found: Contribution,
  node: Node,
  subject: Subject,
  before: Values,
  after: Values,
  worth: Rational,
  used: Rational,
) {
  require follows(found, node, used), node.is_for(subject, before, after)
  require node.is_fixed or used == worth
  claim describes(found, subject, before, after)
  claim has_worth(found, subject, before, after, worth)

  inner = subject.children(before, after)
  rational.zero_and_one(node.movement.before.value())
  rational.zero_and_one(worth)
  prove every at, child in found.children {
    describes(child, inner[at], before, after)
      and has_worth(
        child,
        inner[at],
        before,
        after,
        worth.times(subject.multiplier(at, before, after)),
      )
  } by {
    follows_formula(
      child,
      node.children[at],
      inner[at],
      before,
      after,
      worth.times(subject.multiplier(at, before, after)),
      worths.of_child(node, at, used),
    )
  }
}

// Apart from the effects, the tree has just its subject's labels, whichever parts got rows.
pub proof fn keeps_labels(
  found: Contribution,
  subject: Subject,
  before: Values,
  after: Values,
  label: Label,
) {
  require describes(found, subject, before, after), label.kind is not :effect
  claim has_label(found, label) == subject.has_label(label, before, after)

  inner = subject.children(before, after)
  subjects.label_is_here_or_below(subject, label, before, after)
  prove every at, child in found.children {
    has_label(child, label) == inner[at].has_label(label, before, after)
  } by {
    keeps_labels(child, inner[at], before, after, label)
  }
}
