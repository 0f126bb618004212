// Running statistics of one variable over pairs of runs.
import ./total { Total }

pub type Effect {
  pub readonly lower: Size = 0,  // These count the pairs by how the rerun compares.
  pub readonly same: Size = 0,
  pub readonly higher: Size = 0,
  running_actual: F64 = 0.0,
  running_rerun: F64 = 0.0,
  running_difference: F64 = 0.0,

  // The square root of the differences' summed squared deviations. The sum itself could overflow.
  spread: F64 = 0.0,

  // The same two of the pairs' percent changes, which are only worked out on request. A pair whose
  // actual value is 0 has no percent change, and from then on neither of these is finite.
  pub readonly has_percent: Bool,
  running_percent: F64 = 0.0,
  percent_spread: F64 = 0.0,

  // These correct the running means where the pairs cancel.
  total_actual: Total = Total(),
  total_rerun: Total = Total(),
  total_difference: Total = Total(),
  total_percent: Total = Total(),

  // Every pair that was added, as (actual, rerun). Only claims have this.
  pub readonly pairs: ProofOnly<List<(F64, F64)>> = proof_only([]),
}
  claim @lower == @pairs.count(((actual, rerun)) => rerun < actual)
  claim @higher == @pairs.count(((actual, rerun)) => rerun > actual)
  claim @lower + @same + @higher == @pairs.size
  claim identical(@running_actual, running_mean(@pairs, :actual))
  claim identical(@running_rerun, running_mean(@pairs, :rerun))
  claim identical(@running_difference, running_mean(@pairs, :difference))
  claim identical(@spread, running_spread(@pairs, :difference))
  claim identical(@total_actual, total_of(@pairs, :actual))
  claim identical(@total_rerun, total_of(@pairs, :rerun))
  claim identical(@total_difference, total_of(@pairs, :difference))
  claim if @has_percent {
    identical(@running_percent, running_mean(@pairs, :percent))
      and identical(@percent_spread, running_spread(@pairs, :percent))
      and identical(@total_percent, total_of(@pairs, :percent))
  }
  claim if @has_percent and @pairs.any(((actual, _)) => actual == 0.0) {
    not @running_percent.is_finite()
  }

type Column = actual | rerun | difference | percent

spec fn value_in(pair: (F64, F64), column: Column) -> F64 {
  (actual, rerun) = pair
  match column {
    :actual => actual
    :rerun => rerun
    :difference => rerun - actual
    :percent => 100.0 * ((rerun - actual) / actual.abs())
  }
}

// These say that every pair is folded in once. How close they come to the exact values is tested.
spec fn running_mean(pairs: [(F64, F64)], column: Column) -> F64 {
  pair = pairs.last() else return 0.0
  earlier = running_mean(pairs[..pairs.size - 1], column)
  earlier + (value_in(pair, column) - earlier) / count_of(pairs)
}

spec fn running_spread(pairs: [(F64, F64)], column: Column) -> F64 {
  pair = pairs.last() else return 0.0
  earlier = pairs[..pairs.size - 1]
  count = count_of(pairs)
  surprise = value_in(pair, column) - running_mean(earlier, column)
  running_spread(earlier, column).hypot(surprise * ((count - 1.0) / count).sqrt())
}

spec fn total_of(pairs: [(F64, F64)], column: Column) -> Total {
  pair = pairs.last() else return Total()
  total_of(pairs[..pairs.size - 1], column).plus(value_in(pair, column))
}

spec fn mean_of(pairs: [(F64, F64)], column: Column) -> F64 {
  total_of(pairs, column).mean(running_mean(pairs, column), count_of(pairs))
}

// A list in a claim can be of any size, and only an Int converts to a float.
spec fn count_of(pairs: [(F64, F64)]) -> F64 { F64(min(pairs.size, Int.max_value())) }

pub fn Effect.new(has_percent: Bool) -> Effect {
  claim result.pairs.size == 0

  Effect { has_percent }
}

pub fn Effect.pair_count(self) -> Int { @lower + @same + @higher }

pub fn Effect.add(edit self, actual: F64, rerun: F64) {
  claim identical(@pairs, old @pairs + [(actual, rerun)])

  @pairs = proof_only(@pairs + [(actual, rerun)])
  if rerun < actual { @lower += 1 } else if rerun > actual { @higher += 1 } else { @same += 1 }

  count = F64(@lower + @same + @higher)
  @running_actual += (actual - @running_actual) / count
  @running_rerun += (rerun - @running_rerun) / count
  fold_in(edit @running_difference, edit @spread, rerun - actual, count)
  @total_actual = @total_actual.plus(actual)
  @total_rerun = @total_rerun.plus(rerun)
  @total_difference = @total_difference.plus(rerun - actual)
  if @has_percent {
    // Dividing first keeps a doubling at exactly 100, and a huge difference from overflowing.
    percent = 100.0 * ((rerun - actual) / actual.abs())
    fold_in(edit @running_percent, edit @percent_spread, percent, count)
    @total_percent = @total_percent.plus(percent)
  }
}

// This is Welford's method, which doesn't lose small differences beside a large mean. The count
// includes the new value.
fn fold_in(edit mean: F64, edit spread: F64, value: F64, count: F64) {
  surprise = value - mean
  mean += surprise / count
  spread = spread.hypot(surprise * ((count - 1.0) / count).sqrt())
}

pub fn Effect.mean_actual(self) -> F64 {
  claim identical(result, mean_of(@pairs, :actual))

  @total_actual.mean(@running_actual, F64(@pair_count()))
}

pub fn Effect.mean_rerun(self) -> F64 {
  claim identical(result, mean_of(@pairs, :rerun))

  @total_rerun.mean(@running_rerun, F64(@pair_count()))
}

pub fn Effect.mean_difference(self) -> F64 {
  claim identical(result, mean_of(@pairs, :difference))

  @total_difference.mean(@running_difference, F64(@pair_count()))
}

// The standard error of the mean difference.
pub fn Effect.standard_error(self) -> F64? { @error_from(@spread) }

// The mean of the pairs' percent changes. There's none if a pair has none, since leaving that pair
// out would bias the mean, or if it overflowed.
pub fn Effect.percent_change(self) -> F64? {
  require @has_percent
  claim (result is not none) == running_mean(@pairs, :percent).is_finite()
  claim if result is some(change) { identical(change, mean_of(@pairs, :percent)) }

  // Nobody is given a percentage of nothing, or one that leaves out the days at 0.
  claim if @pairs.any(((actual, _)) => actual == 0.0) { result is none }

  @total_percent.mean(try if_finite(@running_percent), F64(@pair_count()))
}

// The standard error of that mean.
pub fn Effect.percent_error(self) -> F64? {
  require @has_percent
  claim if @pairs.any(((actual, _)) => actual == 0.0) { result is none }

  if @percent_change() is none { return none }
  if_finite(try @error_from(@percent_spread))
}

// One pair isn't enough to tell.
fn Effect.error_from(self, spread: F64) -> F64? {
  if @pair_count() < 2 { return none }

  count = F64(@pair_count())
  spread / (count * (count - 1.0)).sqrt()
}

fn if_finite(number: F64) -> F64? {
  if number.is_finite() { number } else { none }
}

// This leaves out the percentages, since asking for them must never stop a study.
pub fn Effect.has_overflowed(self) -> Bool {
  not [@running_actual, @running_rerun, @running_difference, @spread].all(
    number => number.is_finite()
  )
}

// Whether or not percentages are asked for, the same pairs give the same other numbers.
pub proof fn percent_changes_nothing_else(one: Effect, other: Effect) {
  require identical(one.pairs, other.pairs)

  claim one.lower == other.lower and one.same == other.same and one.higher == other.higher
  claim identical(one.mean_actual(), other.mean_actual())
  claim identical(one.mean_rerun(), other.mean_rerun())
  claim identical(one.mean_difference(), other.mean_difference())
  claim identical(one.standard_error(), other.standard_error())
  claim one.has_overflowed() == other.has_overflowed()
}
