test "the running statistics match the textbook formulas" (pairs: List<(i8, i8)>) {
  var effect = Effect(has_percent: false)
  for (actual, rerun) in pairs { effect.add(F64(actual), F64(rerun)) }

  differences = pairs.map(((actual, rerun)) => F64(rerun) - F64(actual))
  expect effect.lower == differences.count(each => each < 0.0)
  expect effect.same == differences.count(each => each == 0.0)
  expect effect.higher == differences.count(each => each > 0.0)
  expect (effect.difference.standard_error() is none) == (pairs.size < 2)
  if pairs.is_empty() { return }

  count = F64(pairs.size)
  mean = differences.sum() / count
  expect (effect.actual.value() - pairs.sum(pair => F64(pair.0)) / count).abs() < 1e-9
  expect (effect.rerun.value() - pairs.sum(pair => F64(pair.1)) / count).abs() < 1e-9
  expect (effect.difference.mean.value() - mean).abs() < 1e-9
  if effect.difference.standard_error() is some(error) {
    variance = differences.sum(each => (each - mean) * (each - mean)) / (count - 1.0)
    expect (error - (variance / count).sqrt()).abs() < 1e-9
  }
}

test "huge differences are summarized, or else reported as an overflow" {
  var effect = Effect(has_percent: false)
  effect.add(0.0, 1e200)
  effect.add(0.0, -1e200)
  expect effect.difference.standard_error() is some(error) and (error / 1e200 - 1.0).abs() < 1e-12
  expect not effect.has_overflowed()
  effect.add(-1e308, 1e308)
  expect effect.has_overflowed()
}

fn with_percent(pairs: [(F64, F64)]) -> Effect {
  var effect = Effect(has_percent: true)
  for (actual, rerun) in pairs { effect.add(actual, rerun) }
  effect
}

test "the percentages match the textbook formulas" (first: (i8, i8), others: List<(i8, i8)>) {
  pairs = ([first] + others).map(((actual, rerun)) => (F64(actual), F64(rerun)))
  effect = with_percent(pairs)
  if pairs.any(pair => pair.0 == 0.0) {
    expect effect.percent_change() is none and effect.percent_error() is none
    return
  }

  percents = pairs.map(((actual, rerun)) => 100.0 * (rerun - actual) / actual.abs())
  count = F64(pairs.size)
  mean = percents.sum() / count
  expect effect.percent_change() is some(change) and (change - mean).abs() < 1e-9
  expect (effect.percent_error() is none) == others.is_empty()
  if effect.percent_error() is some(error) {
    variance = percents.sum(each => (each - mean) * (each - mean)) / (count - 1.0)
    expect (error - (variance / count).sqrt()).abs() < 1e-9
  }
}

test "a percent change has the sign of the difference, and is averaged day by day" {
  expect with_percent([(-20.0, -15.0)]).percent_change() == 25.0
  expect with_percent([(2.0, 3.0), (10.0, 11.0)]).percent_change() == 30.0
}

test "doubling or removing a value is exactly 100 percent, however large or small it is" {
  (factor, expected) = each((2.0, 100.0), (0.0, -100.0))
  values = List.filled_by(1000, n => F64(n + 1) / 7.0) + [1e-320, 8e307]
  effect = with_percent(values.map(value => (value, factor * value)))
  expect effect.percent_change() == expected and effect.percent_error() == 0.0
}

test "one pair that starts at 0 or overflows leaves no percentage, wherever it comes" {
  var pairs: List<(F64, F64)> = [(2.0, 3.0), (10.0, 11.0)]
  pairs.insert(each(0..3), each((0.0, 1.0), (0.0, 0.0), (-0.0, -1.0), (1e-300, 1e10)))
  effect = with_percent(pairs)
  expect effect.percent_change() is none and effect.percent_error() is none
  expect not effect.has_overflowed()
}

test "a percentage is kept if only its error overflows" {
  effect = with_percent(List.filled_by(100, n => (1.0, if n % 2 == 0 { 5e305 } else { -1e305 })))
  expect effect.percent_change() is some(change) and (change / 2e307 - 1.0).abs() < 1e-12
  expect effect.percent_error() is none and not effect.has_overflowed()
}

fn means_of(effect: Effect) -> List<F64?> {
  [
    effect.actual.value(),
    effect.rerun.value(),
    effect.difference.mean.value(),
    effect.percent_change(),
  ]
}

test "whole numbers have a mean of 0 just when they cancel, and otherwise one with the right digits" (
  drawn: List<(i32, i32)>,
) {
  // Their sizes add up to less than 1e15. One more pair brings each column to this total.
  totals = [each(-1, 0, 1), each(-1, 0, 1)]
  var pairs = drawn.first_items(50).map(pair => (Int(pair.0) * 1000, Int(pair.1) * 1000))
  pairs.push((totals[0] - pairs.sum(pair => pair.0), totals[1] - pairs.sum(pair => pair.1)))
  means = means_of(with_percent(pairs.map(pair => (F64(pair.0), F64(pair.1)))))
  for at, total in [totals[0], totals[1], totals[1] - totals[0]] {
    exact = F64(total) / F64(pairs.size)
    expect means[at] is some(mean) and (mean - exact).abs() <= 1e-6 * exact.abs()
  }
}

test "percentages of whole numbers cancel as they do on paper" (groups: List<(u16, List<i16>)>) {
  // In each group the days start from one number, and their changes add up to 0.
  var pairs = List<(F64, F64)>()
  for (size, changes) in groups {
    start = F64(size) + 1.0
    for change in changes { pairs.push((start, start + F64(change))) }
    pairs.push((start, start - changes.sum(change => F64(change))))
  }

  expect with_percent(pairs).percent_change() == 0.0
}

test "a long study cancels too, and one day more is an effect" {
  size = each(1.0, 0.1, 1e-20, 1e9)
  ups = List.filled(90_000, (3.0 * size, 4.0 * size))
  var effect = with_percent(ups + ups.map(_ => (3.0 * size, 2.0 * size)))
  expect means_of(effect)[2..] == [0.0, 0.0]
  effect.add(3.0 * size, 4.0 * size)
  expect means_of(effect).all(mean => mean is some(number) and number > 0.0)
}

test "values whose total overflows keep their mean" {
  effect = with_percent(List.filled_by(100, n => (1e308, if n % 2 == 0 { 3e307 } else { -1e307 })))
  expect effect.actual.value() == 1e308 and (effect.rerun.value() / 1e307 - 1.0).abs() < 1e-12
}
