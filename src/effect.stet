// Running statistics of one variable over pairs of runs.

pub type Effect {
  pub readonly lower: Size = 0,  // These count the pairs by how the rerun compares.
  pub readonly same: Size = 0,
  pub readonly higher: Size = 0,
  pub readonly mean_actual: F64 = 0.0,
  pub readonly mean_rerun: F64 = 0.0,
  pub readonly mean_difference: F64 = 0.0,

  // The square root of the differences' summed squared deviations. The sum itself could overflow.
  spread: F64 = 0.0,

  // The same two of the pairs' percent changes, which are only worked out on request. A pair whose
  // actual value is 0 has no percent change, and from then on neither of these is finite.
  pub readonly has_percent: Bool,
  mean_percent: F64 = 0.0,
  percent_spread: F64 = 0.0,

  // Every pair that was added, as (actual, rerun). Only claims have this.
  pub readonly pairs: ProofOnly<List<(F64, F64)>> = proof_only([]),
}
  claim @lower == @pairs.count(((actual, rerun)) => rerun < actual)
  claim @higher == @pairs.count(((actual, rerun)) => rerun > actual)
  claim @lower + @same + @higher == @pairs.size
  claim identical(@mean_actual, running_mean(@pairs, :actual))
  claim identical(@mean_rerun, running_mean(@pairs, :rerun))
  claim identical(@mean_difference, running_mean(@pairs, :difference))
  claim identical(@spread, running_spread(@pairs, :difference))
  claim if @has_percent {
    identical(@mean_percent, running_mean(@pairs, :percent))
      and identical(@percent_spread, running_spread(@pairs, :percent))
  }
  claim if @has_percent and @pairs.any(((actual, _)) => actual == 0.0) {
    not @mean_percent.is_finite()
  }

type Column = actual | rerun | difference | percent

spec fn value_in(pair: (F64, F64), column: Column) -> F64 {
  (actual, rerun) = pair
  match column {
    :actual => actual
    :rerun => rerun
    :difference => rerun - actual
    :percent => 100.0 * ((rerun - actual) / actual.abs())
  }
}

// These say that every pair is folded in once. How close they come to the exact values is tested.
spec fn running_mean(pairs: [(F64, F64)], column: Column) -> F64 {
  pair = pairs.last() else return 0.0
  earlier = running_mean(pairs[..pairs.size - 1], column)
  earlier + (value_in(pair, column) - earlier) / count_of(pairs)
}

spec fn running_spread(pairs: [(F64, F64)], column: Column) -> F64 {
  pair = pairs.last() else return 0.0
  earlier = pairs[..pairs.size - 1]
  count = count_of(pairs)
  surprise = value_in(pair, column) - running_mean(earlier, column)
  running_spread(earlier, column).hypot(surprise * ((count - 1.0) / count).sqrt())
}

// A list in a claim can be of any size, and only an Int converts to a float.
spec fn count_of(pairs: [(F64, F64)]) -> F64 { F64(min(pairs.size, Int.max_value())) }

pub fn Effect.new(has_percent: Bool) -> Effect {
  claim result.pairs.size == 0

  Effect { has_percent }
}

pub fn Effect.pair_count(self) -> Int { @lower + @same + @higher }

pub fn Effect.add(edit self, actual: F64, rerun: F64) {
  claim identical(@pairs, old @pairs + [(actual, rerun)])

  @pairs = proof_only(@pairs + [(actual, rerun)])
  if rerun < actual { @lower += 1 } else if rerun > actual { @higher += 1 } else { @same += 1 }

  count = F64(@lower + @same + @higher)
  @mean_actual += (actual - @mean_actual) / count
  @mean_rerun += (rerun - @mean_rerun) / count
  fold_in(edit @mean_difference, edit @spread, rerun - actual, count)
  if @has_percent {
    // Dividing first keeps a doubling at exactly 100, and a huge difference from overflowing.
    percent = 100.0 * ((rerun - actual) / actual.abs())
    fold_in(edit @mean_percent, edit @percent_spread, percent, count)
  }
}

// This is Welford's method, which doesn't lose small differences beside a large mean. The count
// includes the new value.
fn fold_in(edit mean: F64, edit spread: F64, value: F64, count: F64) {
  surprise = value - mean
  mean += surprise / count
  spread = spread.hypot(surprise * ((count - 1.0) / count).sqrt())
}

// The standard error of the mean difference.
pub fn Effect.standard_error(self) -> F64? { @error_from(@spread) }

// The mean of the pairs' percent changes. There's none if a pair has none, since leaving that pair
// out would bias the mean, or if it overflowed.
pub fn Effect.percent_change(self) -> F64? {
  require @has_percent
  claim (result is not none) == running_mean(@pairs, :percent).is_finite()
  claim if result is some(change) { identical(change, running_mean(@pairs, :percent)) }

  // Nobody is given a percentage of nothing, or one that leaves out the days at 0.
  claim if @pairs.any(((actual, _)) => actual == 0.0) { result is none }

  if_finite(@mean_percent)
}

// The standard error of that mean.
pub fn Effect.percent_error(self) -> F64? {
  require @has_percent
  claim if @pairs.any(((actual, _)) => actual == 0.0) { result is none }

  if @percent_change() is none { return none }
  if_finite(try @error_from(@percent_spread))
}

// One pair isn't enough to tell.
fn Effect.error_from(self, spread: F64) -> F64? {
  if @pair_count() < 2 { return none }

  count = F64(@pair_count())
  spread / (count * (count - 1.0)).sqrt()
}

fn if_finite(number: F64) -> F64? {
  if number.is_finite() { number } else { none }
}

// This leaves out the percentages, since asking for them must never stop a study.
pub fn Effect.has_overflowed(self) -> Bool {
  not [@mean_actual, @mean_rerun, @mean_difference, @spread].all(number => number.is_finite())
}

// Whether or not percentages are asked for, the same pairs give the same other numbers.
pub proof fn percent_changes_nothing_else(one: Effect, other: Effect) {
  require identical(one.pairs, other.pairs)

  claim one.lower == other.lower and one.same == other.same and one.higher == other.higher
  claim identical(one.mean_actual, other.mean_actual)
  claim identical(one.mean_rerun, other.mean_rerun)
  claim identical(one.mean_difference, other.mean_difference)
  claim identical(one.standard_error(), other.standard_error())
  claim one.has_overflowed() == other.has_overflowed()
}
