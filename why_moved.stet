// Divides the change in a formula's result among its inputs, so that the contributions add up
// exactly.

pub module

import ./src/fraction

pub type Fraction = fraction.Fraction
