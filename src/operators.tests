test "what isn't a finite number is undefined" {
  expect Operator.divide.apply(1.0, 0.0, none) is none
  expect Operator.divide.apply(0.0, 0.0, none) is none
  expect Operator.sqrt.apply(-1.0, none, none) is none
  expect Operator.ln.apply(0.0, none, none) is none
  expect Operator.multiply.apply(1e200, 1e200, none) is none
}

test "an undefined operand spreads" {
  operator = each(Operator.all)
  if operator is :either | :both { return }
  expect operator.apply(none, 1.0, 1.0) is none
  if operator.arity > 1 { expect operator.apply(1.0, none, 1.0) is none }
}

test "an operand that isn't needed may be undefined" {
  expect Operator.choose.apply(1.0, 5.0, none) == 5.0
  expect Operator.choose.apply(0.0, none, 6.0) == 6.0
  expect Operator.both.apply(0.0, none, none) == 0.0 and Operator.both.apply(none, 0.0, none) == 0.0
  expect Operator.either.apply(1.0, none, none) == 1.0
  expect Operator.either.apply(none, 1.0, none) == 1.0
  expect Operator.both.apply(1.0, none, none) is none
  expect Operator.either.apply(none, 0.0, none) is none
}

const comparisons: List<Operator> = [:below, :at_most, :equal, :unequal, :at_least, :above]
const less = "< <= !="
const equal = "<= == >="
const greater = "!= >= >"

// The comparisons that are true of two numbers.
fn true_of(a: F64, b: F64) -> Text {
  comparisons.filter(each => each.apply(a, b, b) == true_value).map(each => each.symbol).join(" ")
}

test "sums and products of prices compare as they do on paper" (orders: List<(u16, u8)>) {
  var cents = 0, total = 0.0
  for (price, count) in orders {
    cents += Int(price) * Int(count)
    total += F64(price) * 0.01 * F64(count)
    expect true_of(total, F64(cents + 1) / 100.0) == less
    expect true_of(total, F64(cents) / 100.0) == equal
    expect true_of(total, F64(cents - 1) / 100.0) == greater
  }
}

test "the slack is 1e-12 of the numbers' size, whatever that is" {
  number = each(1.0, -1.0) * each(1.0, 1.2, 9.9) * 10.0.powi(each(-300, -20, -1, 0, 3, 11))
  (near, far) = (number + 0.9e-12 * number.abs(), number + 1.1e-12 * number.abs())
  expect true_of(number, near) == equal and true_of(near, number) == equal
  expect true_of(number, far) == less and true_of(far, number) == greater
}

test "whole numbers and 0 get no slack" {
  expect true_of(2e12, 2e12 + 1.0) == less and true_of(2e12, 2e12 + 1.5) == equal
  expect true_of(1e300.nextafter(0.0), 1e300) == less and true_of(1e308, -1e308) == greater
  expect true_of(0.0, 5e-324) == less and true_of(0.0, -0.0) == equal
}

test "functions get no slack" {
  (under, over) = (1.0 - 1e-14, 1.0 + 1e-14)
  expect Operator.floor.apply(under, none, none) == 0.0
  expect Operator.ceil.apply(over, none, none) == 2.0
  expect Operator.round.apply(under / 2.0, none, none) == 0.0
  (a, b) = each((under, over), (over, under))
  expect Operator.min.apply(a, b, none) == under and Operator.max.apply(a, b, none) == over
}
