// Running statistics of one variable over pairs of runs.

pub type Effect {
  pub readonly lower: Size = 0,  // These count the pairs by how the rerun compares.
  pub readonly same: Size = 0,
  pub readonly higher: Size = 0,
  pub readonly mean_actual: F64 = 0.0,
  pub readonly mean_rerun: F64 = 0.0,
  pub readonly mean_difference: F64 = 0.0,

  // The square root of the differences' summed squared deviations. The sum itself could overflow.
  spread: F64 = 0.0,
}

pub fn Effect.new() -> Effect { Effect {} }

pub fn Effect.pair_count(self) -> Int { @lower + @same + @higher }

// This is Welford's method, which doesn't lose small differences beside a large mean.
pub fn Effect.add(edit self, actual: F64, rerun: F64) {
  if rerun < actual { @lower += 1 } else if rerun > actual { @higher += 1 } else { @same += 1 }

  count = F64(@pair_count())
  surprise = rerun - actual - @mean_difference
  @mean_actual += (actual - @mean_actual) / count
  @mean_rerun += (rerun - @mean_rerun) / count
  @mean_difference += surprise / count
  @spread = @spread.hypot(surprise * ((count - 1.0) / count).sqrt())
}

// The standard error of the mean difference. One pair isn't enough to tell.
pub fn Effect.standard_error(self) -> F64? {
  if @pair_count() < 2 { return none }

  count = F64(@pair_count())
  @spread / (count * (count - 1.0)).sqrt()
}

pub fn Effect.has_overflowed(self) -> Bool {
  not [@mean_actual, @mean_rerun, @mean_difference, @spread].all(number => number.is_finite())
}
