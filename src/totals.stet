// Totals by name: what a name means in a tree of contributions, and what its rows add up to.
// labels.stet supplies the names in the parts of a formula that get no row.

part of contribution

// Adds up the rows for what a name means, in this row and under it. It means an input if there's
// one of that name, even in a part of the formula that gets no row, and otherwise any other nodes
// and segments that have it. Only if there's none of those does it mean mix, rate, new or gone.
//
// A row inside another that's counted isn't counted again, and nor is an effect inside any other
// effect. Returns none if there's no row to count.
pub fn Contribution.total_for(self, name: Str) -> Fraction? {
  spec meant = meaning_of(self, name)
  claim (result is not none) == has_row(self, meant)
  claim value_or_zero(result) == total_of(self, meant)

  inputs = @search(Label { name, kind: :input })
  if inputs.is_found { return inputs.total }
  others = @search(Label { name, kind: :other })
  if others.is_found { return others.total }
  @search(Label { name, kind: :effect }).total
}

// A label that's only in parts with no row is found, and has no total.
data Search { is_found: Bool, total: Fraction? }

fn Contribution.search(self, label: Label) -> Search {
  claim if label.kind is not :effect { result.is_found == has_label(self, label) }
  claim (result.total is not none) == has_row(self, label)
  claim value_or_zero(result.total) == total_of(self, label)

  if @kind == label.kind and @name == label.name {
    return Search { is_found: true, total: @amount }
  }

  if @kind is :effect and label.kind is :effect { return Search { is_found: false, total: none } }

  spec totals = @children.map(child => total_of(child, label))
  var is_found = @rowless.has(label), total: Fraction? = none
  for at, child in @children {
    invariant if label.kind is not :effect {
      is_found == (@rowless.has(label) or @children[..at].any(done => has_label(done, label)))
    }

    invariant (total is not none) == @children[..at].any(done => has_row(done, label))
    invariant value_or_zero(total) == sum_of(totals[..at])

    inner = child.search(label)
    if inner.is_found { is_found = true }
    proof rational.zero_and_one(value_or_zero(total))
    amount = inner.total else continue
    proof rational.zero_and_one(amount.value())
    total = if total is some(so_far) { so_far.add(amount) } else { amount }
  }

  Search { is_found, total }
}

pub spec fn meaning_of(row: Contribution, name: Text) -> Label {
  (input, other) = (Label { name, kind: :input }, Label { name, kind: :other })
  if has_label(row, input) { return input }
  if has_label(row, other) { other } else { Label { name, kind: :effect } }
}

pub spec fn label_of(row: Contribution) -> Label { Label { name: row.name, kind: row.kind } }

// Whether this row or anything under it has the label, even a part that gets no row.
pub spec fn has_label(row: Contribution, label: Label) -> Bool {
  label.matches(row.name, row.kind)
    or row.rowless.has(label)
    or row.children.any(child => has_label(child, label))
}

pub spec fn has_row(row: Contribution, label: Label) -> Bool {
  label.matches(row.name, row.kind)
    or (counts_inside(row, label) and row.children.any(child => has_row(child, label)))
}

// The sum of the amounts of the outermost rows with this label.
pub spec fn total_of(row: Contribution, label: Label) -> Rational {
  if label.matches(row.name, row.kind) { return row.amount.value() }
  if not counts_inside(row, label) { return whole(0) }
  sum_of(row.children.map(child => total_of(child, label)))
}

spec fn counts_inside(row: Contribution, label: Label) -> Bool {
  row.kind is not :effect or label.kind is not :effect
}

spec fn value_or_zero(number: Fraction?) -> Rational {
  if number is some(found) { found.value() } else { whole(0) }
}
