test "the running statistics match the textbook formulas" (pairs: List<(i8, i8)>) {
  var effect = Effect()
  for (actual, rerun) in pairs { effect.add(F64(actual), F64(rerun)) }

  differences = pairs.map(((actual, rerun)) => F64(rerun) - F64(actual))
  expect effect.lower == differences.count(each => each < 0.0)
  expect effect.same == differences.count(each => each == 0.0)
  expect effect.higher == differences.count(each => each > 0.0)
  expect (effect.standard_error() is none) == (pairs.size < 2)
  if pairs.is_empty() { return }

  count = F64(pairs.size)
  mean = differences.sum() / count
  expect (effect.mean_actual - pairs.sum(pair => F64(pair.0)) / count).abs() < 1e-9
  expect (effect.mean_rerun - pairs.sum(pair => F64(pair.1)) / count).abs() < 1e-9
  expect (effect.mean_difference - mean).abs() < 1e-9
  if effect.standard_error() is some(error) {
    variance = differences.sum(each => (each - mean) * (each - mean)) / (count - 1.0)
    expect (error - (variance / count).sqrt()).abs() < 1e-9
  }
}

test "huge differences are summarized, or else reported as an overflow" {
  var effect = Effect()
  effect.add(0.0, 1e200)
  effect.add(0.0, -1e200)
  expect effect.standard_error() is some(error) and (error / 1e200 - 1.0).abs() < 1e-12
  expect not effect.has_overflowed()
  effect.add(-1e308, 1e308)
  expect effect.has_overflowed()
}
