// Running statistics of one variable over pairs of runs.

pub type Effect {
  pub readonly lower: Size = 0,  // These count the pairs by how the rerun compares.
  pub readonly same: Size = 0,
  pub readonly higher: Size = 0,
  pub readonly mean_actual: F64 = 0.0,
  pub readonly mean_rerun: F64 = 0.0,
  pub readonly mean_difference: F64 = 0.0,

  // The square root of the differences' summed squared deviations. The sum itself could overflow.
  spread: F64 = 0.0,

  // Every pair that was added, as (actual, rerun). Only claims have this.
  pub readonly pairs: ProofOnly<List<(F64, F64)>> = proof_only([]),
}
  claim @lower == @pairs.count(((actual, rerun)) => rerun < actual)
  claim @higher == @pairs.count(((actual, rerun)) => rerun > actual)
  claim @lower + @same + @higher == @pairs.size
  claim identical(@mean_actual, running_mean(@pairs, :actual))
  claim identical(@mean_rerun, running_mean(@pairs, :rerun))
  claim identical(@mean_difference, running_mean(@pairs, :difference))
  claim identical(@spread, running_spread(@pairs))

type Column = actual | rerun | difference

// These say that every pair is folded in once. How close they come to the exact values is tested.
spec fn running_mean(pairs: [(F64, F64)], column: Column) -> F64 {
  (actual, rerun) = pairs.last() else return 0.0
  value = match column {
    :actual => actual
    :rerun => rerun
    :difference => rerun - actual
  }

  earlier = running_mean(pairs[..pairs.size - 1], column)
  earlier + (value - earlier) / count_of(pairs)
}

spec fn running_spread(pairs: [(F64, F64)]) -> F64 {
  (actual, rerun) = pairs.last() else return 0.0
  earlier = pairs[..pairs.size - 1]
  count = count_of(pairs)
  surprise = rerun - actual - running_mean(earlier, :difference)
  running_spread(earlier).hypot(surprise * ((count - 1.0) / count).sqrt())
}

// A list in a claim can be of any size, and only an Int converts to a float.
spec fn count_of(pairs: [(F64, F64)]) -> F64 { F64(min(pairs.size, Int.max_value())) }

pub fn Effect.new() -> Effect {
  claim result.pairs.size == 0

  Effect {}
}

pub fn Effect.pair_count(self) -> Int { @lower + @same + @higher }

// This is Welford's method, which doesn't lose small differences beside a large mean.
pub fn Effect.add(edit self, actual: F64, rerun: F64) {
  claim identical(@pairs, old @pairs + [(actual, rerun)])

  @pairs = proof_only(@pairs + [(actual, rerun)])
  if rerun < actual { @lower += 1 } else if rerun > actual { @higher += 1 } else { @same += 1 }

  count = F64(@lower + @same + @higher)
  surprise = rerun - actual - @mean_difference
  @mean_actual += (actual - @mean_actual) / count
  @mean_rerun += (rerun - @mean_rerun) / count
  @mean_difference += surprise / count
  @spread = @spread.hypot(surprise * ((count - 1.0) / count).sqrt())
}

// The standard error of the mean difference. One pair isn't enough to tell.
pub fn Effect.standard_error(self) -> F64? {
  if @pair_count() < 2 { return none }

  count = F64(@pair_count())
  @spread / (count * (count - 1.0)).sqrt()
}

pub fn Effect.has_overflowed(self) -> Bool {
  not [@mean_actual, @mean_rerun, @mean_difference, @spread].all(number => number.is_finite())
}
