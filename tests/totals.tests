// The rules about totals by name, tried on random formulas.

import why_moved { explain }
import /src/model
import ./cases { random_case }
import ./plain { inputs_of }

test "all the inputs' totals add up to the whole change, and unchanged ones add nothing" (
  seed: u64,
) {
  case = random_case(seed, has_averages: each(false, true))
  found = explain(case.formula, case.before, case.after) catch _ { return }
  names = Set.of(inputs_of(case.formula))
  expect model.total(names.filter_map(name => found.total_for(name))) == found.amount
  for name in names {
    if case.before.get(name) == case.after.get(name) and found.total_for(name) is some(total) {
      expect total.is_zero()
    }
  }
}
