test "what isn't a finite number is undefined" {
  expect Operator.divide.apply(1.0, 0.0, none) is none
  expect Operator.divide.apply(0.0, 0.0, none) is none
  expect Operator.sqrt.apply(-1.0, none, none) is none
  expect Operator.ln.apply(0.0, none, none) is none
  expect Operator.multiply.apply(1e200, 1e200, none) is none
}

test "an undefined operand spreads" {
  operator = each(Operator.all)
  if operator is :either | :both { return }
  expect operator.apply(none, 1.0, 1.0) is none
  if operator.arity > 1 { expect operator.apply(1.0, none, 1.0) is none }
}

test "an operand that isn't needed may be undefined" {
  expect Operator.choose.apply(1.0, 5.0, none) == 5.0
  expect Operator.choose.apply(0.0, none, 6.0) == 6.0
  expect Operator.both.apply(0.0, none, none) == 0.0 and Operator.both.apply(none, 0.0, none) == 0.0
  expect Operator.either.apply(1.0, none, none) == 1.0
  expect Operator.either.apply(none, 1.0, none) == 1.0
  expect Operator.both.apply(1.0, none, none) is none
  expect Operator.either.apply(none, 0.0, none) is none
}
