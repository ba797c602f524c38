import random
import ./model
import ./samples { Small, number, over }

fn moved(before: Str, after: Str) -> Movement {
  Movement { before: number(before), after: number(after) }
}

fn movement_of(pair: (Small, Small)) -> Movement {
  Movement { before: pair.0.fraction(), after: pair.1.fraction() }
}

fn shares(split: Split, operands: [Movement]) -> List<Fraction> {
  expect split.multipliers.size == operands.size
  List.filled_by(operands.size, i => split.multipliers[i].mul(operands[i].change()))
}

fn expect_as_in_model(split: Split, operation: model.Operation, operands: [Movement]) {
  before = operands.map(operand => operand.before)
  after = operands.map(operand => operand.after)
  expect split.movement
    == Movement { before: operation.apply(before), after: operation.apply(after) }
  expect shares(split, operands) == model.average_effects(operation, before, after)
}

test "two factors share their joint effect equally" {
  factors = [moved("10", "12"), moved("5", "8")]
  expect shares(of_product(factors), factors) == [number("13"), number("33")]
}

test "a sum's shares are the averages over all orders" (pairs: List<(Small, Small)>) {
  terms = pairs.first_items(4).map(movement_of)
  expect_as_in_model(of_sum(terms), :sum, terms)
}

test "a product's shares are the averages over all orders" (pairs: List<(Small, Small)>) {
  factors = pairs.first_items(5).map(movement_of)
  expect_as_in_model(of_product(factors), :product, factors)
}

test "a difference's shares are the averages over both orders" (
  a: (Small, Small),
  b: (Small, Small),
) {
  (left, right) = (movement_of(a), movement_of(b))
  expect_as_in_model(of_difference(left, right), :difference, [left, right])
}

test "a ratio's shares are the averages over both orders" (a: (Small, Small), b: (Small, Small)) {
  (top, bottom) = (movement_of(a), movement_of(b))
  found = of_ratio(top, bottom)
  expect (found is none) == (bottom.before.is_zero() or bottom.after.is_zero())
  if found is some(split) { expect_as_in_model(split, :ratio, [top, bottom]) }
}

test "a hundred factors that double each get a hundredth of the change" {
  factors = List.filled(100, moved("1", "2"))
  expect shares(of_product(factors), factors)
    == List.filled(100, number("1267650600228229401496703205375/100"))
}

// No two are alike, and none is zero, since a zero would hide what happens in some of the orders.
fn unlike_factors(size: Size) -> List<Movement> {
  List.filled_by(size, i => Movement {
    before: over(i + 2, i % 3 + 1),
    after: over(7 - 2 * i, i % 4 + 1),
  })
}

test "six and seven unlike factors get the averages over all orders" {
  factors = unlike_factors(each(6, 7))
  expect_as_in_model(of_product(factors), :product, factors)
}

fn expect_as_integrated(factors: [Movement]) {
  before = factors.map(factor => factor.before)
  after = factors.map(factor => factor.after)
  expect shares(of_product(factors), factors) == model.integrated_effects(before, after)
}

test "up to 33 unlike factors get the shares that an integral gives" {
  expect_as_integrated(unlike_factors(each(0..=33)))
}

type ManyFactors = Int where 6 <= it <= 12

test "a wide product may have zeros, twins and unchanged factors anywhere" (
  size: ManyFactors,
  pairs: List<(Small, Small)>,
  seed: u64,
) {
  var factors = unlike_factors(size) + pairs.first_items(3).map(movement_of), rng = random.new(seed)
  rng.shuffle(edit factors)
  expect_as_integrated(factors)
}
