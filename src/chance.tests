const day_count = 20_000

fn draws(name: Str, distribution: Distribution, seed: u64 = 1) -> List<F64> {
  input = Input(name, distribution)
  List.filled_by(day_count, number => input.value_on(Day { seed, number }) else panic("no draw"))
}

fn average(values: [F64]) -> F64 { values.sum() / F64(values.size) }

fn expect_moments(distribution: Distribution, mean: F64, variance: F64) {
  values = draws("x", distribution)
  expect (average(values) - mean).abs() < 4.0 * (variance / F64(day_count)).sqrt()
  expect (average(values.map(x => (x - mean) * (x - mean))) / variance - 1.0).abs() < 0.06
}

test "each distribution has its textbook mean and variance" {
  expect_moments(:uniform(2.0, 8.0), 5.0, 3.0)
  expect_moments(:normal(-3.0, 2.0), -3.0, 4.0)
  expect_moments(:exponential(5.0), 5.0, 25.0)
  expect_moments(:bernoulli(0.2), 0.2, 0.16)
  expect_moments(:poisson(7.5), 7.5, 7.5)
  expect_moments(:binomial(40.0, 0.25), 10.0, 7.5)
}

fn expect_shares(distribution: Distribution, share_below: fn(F64) -> F64) {
  values = draws("x", distribution)
  for limit in [0.0, 0.5, 1.0, 2.0, 3.0, 4.0] {
    share = F64(values.count(x => x < limit)) / F64(day_count)
    expect (share - share_below(limit)).abs() < 2.0 / F64(day_count).sqrt()
  }
}

test "each continuous distribution has its textbook shape" {
  expect_shares(:uniform(0.0, 4.0), x => x / 4.0)
  expect_shares(:normal(2.0, 1.0), x => 0.5 * ((2.0 - x) / 2.0.sqrt()).erfc())
  expect_shares(:exponential(2.0), x => 1.0 - (-x / 2.0).exp())
}

fn are_uncorrelated(xs: [F64], ys: [F64]) -> Bool {
  average(List.filled_by(xs.size, at => xs[at] * ys[at])).abs() < 4.0 / F64(xs.size).sqrt()
}

test "names, seeds and neighboring days are uncorrelated" {
  standard = Distribution.normal(0.0, 1.0)
  first = draws("shock1", standard)
  expect are_uncorrelated(first, draws("shock2", standard))
  expect are_uncorrelated(first, draws("shock1", standard, seed: 2))
  expect are_uncorrelated(first[1..], draws("shock1", standard, seed: 2))
  expect are_uncorrelated(first[1..], first)
}

fn luck_on(name: Str, seed: u64, number: Size) -> F64 {
  Input(name, :uniform(0.0, 1.0)).value_on(Day { seed, number }) else panic("no draw")
}

test "no two days of a default run have the same luck" {
  lucks = List.filled_by(100_000, number => luck_on("luck", 1, number).bits())
  expect Set.of(lucks).size == lucks.size
}

// These were worked out in Python, from the published FNV-1a and SplitMix64. If they change, nobody
// can repeat an earlier study from its seed.
test "draws match those of a separate implementation" {
  expect luck_on("luck", 1, 0) == 0.38095604959049945
  expect luck_on("luck", 1, 99_999) == 0.9635405363806234
  expect luck_on("luck", 1, 1 << 32) == 0.348088392827537
  expect luck_on("luck", u64.max_value(), (1 << 56) - 1) == 0.958878619788439
  expect luck_on("β", 0, 7) == 0.8920067944508107
}

test "each family takes its parameters in the order of its usage" {
  expect Distribution.of(:normal, [1.0, 2.0]) == :normal(mean: 1.0, deviation: 2.0)
  expect Distribution.of(:exponential, [2.0]) == :exponential(mean: 2.0)
  expect Distribution.of(:bernoulli, [1.0]) == :bernoulli(chance: 1.0)
  expect Distribution.of(:poisson, [0.0]) == :poisson(mean: 0.0)
  expect Distribution.of(:binomial, [1.0, 0.5]) == :binomial(trials: 1.0, chance: 0.5)
}

test "a distribution with no spread is allowed" {
  expect Distribution.of(:uniform, [2.0, 2.0]) is some(flat) and draws("x", flat).all(x => x == 2.0)
  expect Distribution.of(:normal, [2.0, 0.0]) is some(exact)
    and draws("x", exact).all(x => x == 2.0)
}

test "parameters that make no sense are refused" {
  expect Distribution.of(:uniform, [0.0, 1.0]) == :uniform(0.0, 1.0)
  expect Distribution.of(:uniform, [1.0, 0.0]) is none
  expect Distribution.of(:normal, [0.0, -1.0]) is none
  expect Distribution.of(:normal, [0.0]) is none
  expect Distribution.of(:exponential, [-1.0]) is none
  expect Distribution.of(:bernoulli, [1.5]) is none
  expect Distribution.of(:poisson, [-0.1]) is none
  expect Distribution.of(:binomial, [2.5, 0.5]) is none
}

test "a draw that overflows has no value" {
  expect Input("x", :uniform(-1e308, 1e308)).value_on(Day { seed: 1, number: 1 }) is none
}
