const day_count = 20_000

fn draws(name: Str, distribution: Distribution, seed: u64 = 1) -> List<F64> {
  input = Input(name, distribution)
  List.filled_by(day_count, number => input.value_on(Day { seed, number }) else panic("no draw"))
}

fn average(values: [F64]) -> F64 { values.sum() / F64(values.size) }

fn expect_moments(distribution: Distribution, mean: F64, variance: F64) {
  values = draws("x", distribution)
  expect (average(values) - mean).abs() < 4.0 * (variance / F64(day_count)).sqrt()
  expect (average(values.map(x => (x - mean) * (x - mean))) / variance - 1.0).abs() < 0.06
}

test "each distribution has its textbook mean and variance" {
  expect_moments(:uniform(2.0, 8.0), 5.0, 3.0)
  expect_moments(:normal(-3.0, 2.0), -3.0, 4.0)
  expect_moments(:exponential(5.0), 5.0, 25.0)
  expect_moments(:bernoulli(0.2), 0.2, 0.16)
  expect_moments(:poisson(7.5), 7.5, 7.5)
  expect_moments(:binomial(40.0, 0.25), 10.0, 7.5)
}

fn are_uncorrelated(xs: [F64], ys: [F64]) -> Bool {
  average(List.filled_by(xs.size, at => xs[at] * ys[at])).abs() < 4.0 / F64(xs.size).sqrt()
}

test "names, seeds and neighboring days are uncorrelated" {
  standard = Distribution.normal(0.0, 1.0)
  first = draws("shock1", standard)
  expect are_uncorrelated(first, draws("shock2", standard))
  expect are_uncorrelated(first, draws("shock1", standard, seed: 2))
  expect are_uncorrelated(first[1..], draws("shock1", standard, seed: 2))
  expect are_uncorrelated(first[1..], first)
}

test "parameters that make no sense are refused" {
  expect Distribution.of(:uniform, [0.0, 1.0]) == :uniform(0.0, 1.0)
  expect Distribution.of(:uniform, [1.0, 0.0]) is none
  expect Distribution.of(:normal, [0.0, -1.0]) is none
  expect Distribution.of(:normal, [0.0]) is none
  expect Distribution.of(:exponential, [-1.0]) is none
  expect Distribution.of(:bernoulli, [1.5]) is none
  expect Distribution.of(:poisson, [-0.1]) is none
  expect Distribution.of(:binomial, [2.5, 0.5]) is none
}

test "a draw that overflows has no value" {
  expect Input("x", :uniform(-1e308, 1e308)).value_on(Day { seed: 1, number: 1 }) is none
}
