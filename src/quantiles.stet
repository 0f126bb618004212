// Turns luck, a number strictly between 0 and 1, into a draw from a distribution. More luck never
// means a smaller draw, so the same luck can be replayed with other parameters. Each function
// returns none if an argument is out of its range.
import math { tau }

// Adding up a count's probabilities takes about 20 steps per standard deviation. Above this
// variance a series is used, which on rare draws is off by one.
const max_summed_variance = 10_000.0

// A count that's this much less likely than the likeliest one is left out of a sum.
const negligible_weight = 1e-25

// Above this, a float can't hold every whole number.
const max_trials = 1 << 53

fn is_luck(luck: F64) -> Bool { 0.0 < luck < 1.0 }

pub fn standard_normal(luck: F64) -> F64? {
  if not is_luck(luck) { return none }

  // The first guess is formula 26.2.23 of Abramowitz and Stegun, and Halley's method refines it.
  tail = min(luck, 1.0 - luck)
  t = (-2.0 * tail.ln()).sqrt()
  numerator = 2.515517 + t * (0.802853 + t * 0.010328)
  denominator = 1.0 + t * (1.432788 + t * (0.189269 + t * 0.001308))
  var z = numerator / denominator - t
  for _ in 0..2 {
    density = (-0.5 * z * z).exp() / tau.sqrt()
    error = (0.5 * (-z / 2.0.sqrt()).erfc() - tail) / density
    z -= error / (1.0 + 0.5 * z * error)
  }

  if luck < 0.5 { z } else { -z }
}

pub fn poisson(luck: F64, mean: F64) -> F64? {
  if not (is_luck(luck) and mean >= 0.0) { return none }
  if mean > max_summed_variance { return approximate_count(luck, mean, mean, 1.0, 1.0) }

  summed_count(luck, mean.floor(), count => mean / (count + 1.0))
}

pub fn binomial(luck: F64, trials: F64, chance: F64) -> F64? {
  is_whole = trials == trials.floor() and 0.0 <= trials <= F64(max_trials)
  if not (is_luck(luck) and is_whole and 0.0 <= chance <= 1.0) { return none }
  if chance == 1.0 { return trials }

  miss = 1.0 - chance
  mean = trials * chance
  if mean * miss > max_summed_variance {
    return approximate_count(luck, mean, mean * miss, miss - chance, 1.0 - 6.0 * chance * miss)
  }

  mode = min((mean + chance).floor(), trials)
  summed_count(luck, mode, count => (trials - count) / (count + 1.0) * chance / miss)
}

// Returns the least count whose cumulative probability reaches `luck`. `ratio(k)` is how much
// likelier k + 1 is than k. Weights are relative to the mode's, so they can't overflow.
fn summed_count(luck: F64, mode: F64, ratio: fn(F64) -> F64) -> F64 {
  var lowest = mode, lowest_weight = 1.0, total = 1.0
  while lowest > 0.0 and lowest_weight > negligible_weight {
    lowest -= 1.0
    lowest_weight /= ratio(lowest)
    total += lowest_weight
  }

  var highest = mode, highest_weight = ratio(mode)
  while highest_weight > negligible_weight {
    total += highest_weight
    highest += 1.0
    highest_weight *= ratio(highest)
  }

  var count = lowest, weight = lowest_weight, reached = lowest_weight
  while reached < luck * total and count < highest {
    weight *= ratio(count)
    reached += weight
    count += 1.0
  }

  count
}

// The Cornish-Fisher expansion for a whole-numbered distribution. `third` and `fourth` are its
// third and fourth cumulants, divided by its variance.
fn approximate_count(luck: F64, mean: F64, variance: F64, third: F64, fourth: F64) -> F64? {
  z = try standard_normal(luck)
  deviation = variance.sqrt()
  cube = z * z * z
  skew = third * (z * z - 1.0) / 6.0
  tails = (fourth * (cube - 3.0 * z) - z) / 24.0 - third * third * (2.0 * cube - 5.0 * z) / 36.0
  (mean + deviation * z + skew + tails / deviation - 0.5).ceil()
}
