// Each child's share is its average effect, level by level down a formula.

part of proved

proof fn averages_at_each_level(
  found: Contribution,
  subject: Subject,
  before: Values,
  after: Values,
  worth: Rational,
) {
  require subject.has_result(before), subject.has_result(after)
  require describes(found, subject, before, after), has_worth(found, subject, before, after, worth)
  claim has_average_shares(found, subject, before, after, worth)

  inner = subject.children(before, after)
  prove every at, child in found.children {
    is_average_share(child, at, subject, before, after, worth)
      and has_average_shares(
        child,
        inner[at],
        before,
        after,
        worth.times(subject.multiplier(at, before, after)),
      )
  } by {
    multiplier = subject.multiplier(at, before, after)
    multiplier_gives_share(child, at, subject, before, after, worth)
    subjects.child_has_results(subject, at, before, after)
    averages_at_each_level(child, inner[at], before, after, worth.times(multiplier))
  }
}

proof fn multiplier_gives_share(
  child: Contribution,
  at: Int,
  parent: Subject,
  before: Values,
  after: Values,
  worth: Rational,
) {
  spec inner = parent.children(before, after)

  require parent.has_result(before), parent.has_result(after), 0 <= at < inner.size

  spec multiplier = parent.multiplier(at, before, after)

  require has_worth(child, inner[at], before, after, worth.times(multiplier))

  claim is_average_share(child, at, parent, before, after, worth)

  if parent is :formula(formula) and formula is not :weighted_average(_, _) {
    changes = formulas.changes_of(operands_of(formula), before, after)
    shares.multiplier_gives_average(formulas.operation_of(formula), changes, at)
    rational.times_is_associative(worth, multiplier, changes[at].amount())
  }
}
