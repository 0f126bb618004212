fn is_near(actual: F64?, expected: F64) -> Bool {
  actual is some(number) and (number - expected).abs() < 1e-12
}

test "normal quantiles match published values" {
  expect is_near(standard_normal(0.5), 0.0)
  expect is_near(standard_normal(0.975), 1.959963984540054)
  expect is_near(standard_normal(0.3), -0.5244005127080407)
  expect is_near(standard_normal(1e-15), -7.941345326170995)
}

// Walks up the counts with a textbook formula, and tries a luck just inside each end of each
// count's share of the interval from 0 to 1.
fn expect_inverse(highest: Int, ln_probability: fn(F64) -> F64, quantile: fn(F64) -> F64?) {
  var below = 0.0
  for count in 0..=highest {
    probability = ln_probability(F64(count)).exp()
    if probability > 1e-7 {
      expect quantile(below + 0.001 * probability) == F64(count)
      expect quantile(below + 0.999 * probability) == F64(count)
    }

    below += probability
  }
}

fn ln_factorial(n: F64) -> F64 { (n + 1.0).ln_gamma() }

test "poisson inverts its distribution, on both sides of the switch to a series" {
  mean = each(0.001, 0.7, 1.0, 12.5, 800.0, 10_000.0, 10_001.0)
  expect_inverse(11_000, k => k * mean.ln() - mean - ln_factorial(k), luck => poisson(luck, mean))
}

test "binomial inverts its distribution, on both sides of the switch to a series" {
  trials = each(1, 7, 500, 48_000)
  chance = each(0.01, 0.3, 0.5, 0.7, 0.999)
  n = F64(trials)
  expect_inverse(
    trials,
    k => {
      ways = ln_factorial(n) - ln_factorial(k) - ln_factorial(n - k)
      ways + k * chance.ln() + (n - k) * (1.0 - chance).ln()
    },
    luck => binomial(luck, n, chance),
  )
}

// The series would put the step from one count to the next further off than this.
test "counts are exact up to a variance of 10,000" {
  var below = 0.0
  for count in 0..=10_200 {
    k = F64(count)
    below += (k * 10_000.0.ln() - 10_000.0 - ln_factorial(k)).exp()
    if count >= 9800 {
      expect poisson(below - 1e-10, 10_000.0) == k and poisson(below + 1e-10, 10_000.0) == k + 1.0
    }
  }
}

test "a certain count doesn't depend on luck" {
  luck = each(1e-300, 0.5, 1.0 - 1e-16)
  expect poisson(luck, 0.0) == 0.0
  expect binomial(luck, 0.0, 0.4) == 0.0
  expect binomial(luck, 9.0, 0.0) == 0.0
  expect binomial(luck, 9.0, 1.0) == 9.0
}

test "arguments out of range have no answer" {
  expect standard_normal(0.0) is none and standard_normal(1.0) is none
  expect poisson(0.5, -1.0) is none and poisson(1.5, 1.0) is none
  expect binomial(0.5, 2.5, 0.5) is none and binomial(0.5, -1.0, 0.5) is none
  expect binomial(0.5, 1e16, 0.5) is none and binomial(0.5, 2.0, 1.1) is none
}

test "extreme arguments give a possible count" {
  luck = each(5e-324, 1e-300, 1e-16, 0.5, 1.0 - 1e-16)
  chance = each(5e-324, 1e-12, 0.5, 1.0 - 1e-12, 1.0 - 1e-16)
  size = each(1.0, 40_001.0, F64(max_trials))
  expect binomial(luck, size, chance) is some(hits) and 0.0 <= hits <= size
  expect poisson(luck, size * chance) is some(count) and count >= 0.0
}
