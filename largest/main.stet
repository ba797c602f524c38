// Checks very large formulas, including the depths that README.md promises. Each script in test/
// runs one group of checks, through run.sh.

import ./sizes
import ./steady_factors
import ./tiny_amounts

fn main() {
  [group] = Env.args() else panic("name one group of checks")
  match "{group}" {
    "sizes" => sizes.check_all()
    "steady_factors" => steady_factors.check_all()
    "tiny_amounts" => tiny_amounts.check_all()
    else => panic("no such group of checks")
  }
}
