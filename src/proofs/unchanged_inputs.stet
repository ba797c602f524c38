// An input that didn't change gets zero at each use, and so in its total.

part of proved

proof fn zero_at_each_use(
  subject: Subject,
  before: Values,
  after: Values,
  name: Text,
  places: Size,
  exact: Contribution,
  shown: Rounded,
) {
  require result_of(:input(name), before) == result_of(:input(name), after)
  require describes(exact, subject, before, after), shown.is_rounding_of(exact, places)
  claim gets_zero(name, subject, before, after, exact, shown)

  inner = subject.children(before, after)
  prove every at, child in exact.children {
    gets_zero(name, inner[at], before, after, child, shown.children[at])
  } by {
    zero_at_each_use(inner[at], before, after, name, places, child, shown.children[at])
  }
}

spec fn is_under(subject: Subject, name: Text, before: Values, after: Values) -> Bool {
  match subject {
    :formula(formula) | :row(_, formula) => shows_input(formula, name, before, after)
    :effect(effect, segments) => segments.any(
      segment => effect.lists(subjects.shift_of(segment, before, after))
        and shows_input(
          if effect is :rate { segment.rate } else { segment.weight },
          name,
          before,
          after,
        )
    )
  }
}

proof fn is_under_a_child(subject: Subject, name: Text, before: Values, after: Values) {
  spec inner = subject.children(before, after)
  claim is_under(subject, name, before, after)
    == ((subject is :formula(:input(own)) and own == name)
      or inner.any(child => is_under(child, name, before, after)))

  if subject is :effect(effect, segments) {
    prove is_under(subject, name, before, after)
      == subjects.listed(effect, segments, before, after)
        .any(segment => is_under(subjects.row_of(effect, segment), name, before, after))
  }
}

proof fn zero_in_total(
  subject: Subject,
  before: Values,
  after: Values,
  name: Text,
  exact: Contribution,
) {
  require result_of(:input(name), before) == result_of(:input(name), after)
  require describes(exact, subject, before, after)

  spec input = Label { name, kind: :input }
  claim has_row(exact, input) == is_under(subject, name, before, after)
  claim total_of(exact, input) == whole(0)

  inner = subject.children(before, after)
  is_under_a_child(subject, name, before, after)
  prove every at, child in exact.children {
    has_row(child, input) == is_under(inner[at], name, before, after)
      and total_of(child, input) == whole(0)
  } by {
    zero_in_total(inner[at], before, after, name, child)
  }

  rational.sum_equal_terms(exact.children.map(child => total_of(child, input)), whole(0))
  rational.zero_and_one(whole(exact.children.size))
}
