// Running statistics of one variable over pairs of runs.
import ./mean { Mean, MeanWithError, mean_of, running_mean }

pub type Effect {
  pub readonly lower: Size = 0,  // These count the pairs by how the rerun compares.
  pub readonly same: Size = 0,
  pub readonly higher: Size = 0,
  pub readonly actual: Mean = Mean(),
  pub readonly rerun: Mean = Mean(),
  pub readonly difference: MeanWithError = MeanWithError(),

  // The pairs' percent changes are only worked out on request. A pair whose actual value is 0 has
  // none, and from then on this mean isn't finite.
  percent: MeanWithError?,

  // Every pair that was added, as (actual, rerun). Only claims have this.
  pub readonly pairs: ProofOnly<List<(F64, F64)>> = proof_only([]),
}
  claim @lower == @pairs.count(((actual, rerun)) => rerun < actual)
  claim @higher == @pairs.count(((actual, rerun)) => rerun > actual)
  claim @lower + @same + @higher == @pairs.size
  claim identical(@actual.values, column_of(@pairs, :actual))
  claim identical(@rerun.values, column_of(@pairs, :rerun))
  claim identical(@difference.mean.values, column_of(@pairs, :difference))
  claim if @percent is some(percent) { identical(percent.mean.values, column_of(@pairs, :percent)) }
  claim if @percent is some(percent) and @pairs.any(((actual, _)) => actual == 0.0) {
    not percent.mean.is_finite()
  }

pub fn Effect.new(has_percent: Bool) -> Effect {
  claim result.pairs.size == 0

  Effect { percent: if has_percent { MeanWithError() } else { none } }
}

pub fn Effect.has_percent(self) -> Bool { @percent is not none }

pub fn Effect.add(edit self, actual: F64, rerun: F64) {
  claim identical(@pairs, old @pairs + [(actual, rerun)])

  @pairs = proof_only(@pairs + [(actual, rerun)])
  if rerun < actual { @lower += 1 } else if rerun > actual { @higher += 1 } else { @same += 1 }

  @actual.add(actual)
  @rerun.add(rerun)
  @difference.add(rerun - actual)

  // Dividing first keeps a doubling at exactly 100, and a huge difference from overflowing.
  if edit @percent is some(percent) { percent.add(100.0 * ((rerun - actual) / actual.abs())) }
}

// The mean of the pairs' percent changes. There's none if a pair has none, since leaving that pair
// out would bias the mean, or if it overflowed.
pub fn Effect.percent_change(self) -> F64? {
  require @has_percent()
  claim (result is not none) == running_mean(column_of(@pairs, :percent)).is_finite()
  claim if result is some(change) { identical(change, mean_of(column_of(@pairs, :percent))) }

  // Nobody is given a percentage of nothing, or one that leaves out the days at 0.
  claim if @pairs.any(((actual, _)) => actual == 0.0) { result is none }

  percent = try @percent
  if percent.mean.is_finite() { percent.mean.value() } else { none }
}

// The standard error of that mean.
pub fn Effect.percent_error(self) -> F64? {
  require @has_percent()
  claim if @pairs.any(((actual, _)) => actual == 0.0) { result is none }

  if @percent_change() is none { return none }
  error = try (try @percent).standard_error()
  if error.is_finite() { error } else { none }
}

// This leaves out the percentages, since asking for them must never stop a study.
pub fn Effect.has_overflowed(self) -> Bool {
  not (@actual.is_finite() and @rerun.is_finite() and @difference.is_finite())
}

// The rest of this file is only for claims.

spec type Column = actual | rerun | difference | percent

spec fn column_of(pairs: [(F64, F64)], column: Column) -> List<F64> {
  pairs.map(((actual, rerun)) => match column {
    :actual => actual
    :rerun => rerun
    :difference => rerun - actual
    :percent => 100.0 * ((rerun - actual) / actual.abs())
  })
}

// Rule 9: whether or not percentages are asked for, the same pairs give the same other numbers.
pub proof fn percent_changes_nothing_else(one: Effect, other: Effect) {
  require identical(one.pairs, other.pairs)

  claim one.lower == other.lower and one.same == other.same and one.higher == other.higher
  claim identical(one.actual.value(), other.actual.value())
  claim identical(one.rerun.value(), other.rerun.value())
  claim identical(one.difference.mean.value(), other.difference.mean.value())
  claim identical(one.difference.standard_error(), other.difference.standard_error())
  claim one.has_overflowed() == other.has_overflowed()
}
