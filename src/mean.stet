// Means and standard errors that are updated a value at a time.
import ./total { Total }

// A total that's at most this share of the values' sizes is only their own rounding. Even whole
// numbers need that, since a percentage of them is rounded twice.
const rounding_share = 1e-15

// Below this share, a running mean's rounding starts to matter.
const small_share = 1e-6

// The running mean is usually the better one, since it's exact for a constant, and huge values
// don't overflow it. But it's rounded at each step, so only the total can tell whether the values
// cancel.
pub type Mean {
  count: Int = 0,
  running: F64 = 0.0,
  total: Total = Total(),
  pub readonly values: ProofOnly<List<F64>> = proof_only([]),  // Only claims have these.
}
  claim @count == @values.size
  claim identical(@running, running_mean(@values)) and identical(@total, total_of(@values))

pub fn Mean.new() -> Mean { Mean {} }

pub fn Mean.add(edit self, value: F64) {
  claim identical(@values, old @values + [value])

  @values = proof_only(@values + [value])
  @count += 1
  @running += (value - @running) / F64(@count)
  @total = @total.plus(value)
}

pub fn Mean.value(self) -> F64 {
  claim identical(result, mean_of(@values))

  (total, sizes) = (@total.value(), @total.sizes)
  if not (@is_finite() and sizes.is_finite()) { return @running }
  if total.abs() <= rounding_share * sizes { return 0.0 }
  if total.abs() < small_share * sizes { total / F64(@count) } else { @running }
}

// This is false from the first value that isn't finite, or that overflows the mean.
pub fn Mean.is_finite(self) -> Bool {
  claim result == running_mean(@values).is_finite()

  @running.is_finite()
}

// This is a type of its own because the error costs more to update than the mean does.
pub type MeanWithError {
  pub readonly mean: Mean = Mean(),

  // The square root of the values' summed squared deviations. The sum itself could overflow.
  deviation: F64 = 0.0,
}
  claim identical(@deviation, running_deviation(@mean.values))

pub fn MeanWithError.new() -> MeanWithError { MeanWithError {} }

// This is Welford's method, which doesn't lose small differences beside a large mean.
pub fn MeanWithError.add(edit self, value: F64) {
  claim identical(@mean.values, old @mean.values + [value])

  surprise = value - @mean.running
  @mean.add(value)
  count = F64(@mean.count)
  @deviation = @deviation.hypot(surprise * ((count - 1.0) / count).sqrt())
}

// One value isn't enough to tell.
pub fn MeanWithError.standard_error(self) -> F64? {
  if @mean.count < 2 { return none }

  count = F64(@mean.count)
  @deviation / (count * (count - 1.0)).sqrt()
}

pub fn MeanWithError.is_finite(self) -> Bool { @mean.is_finite() and @deviation.is_finite() }

// The rest of this file defines the terms that claims use. They say that every value is folded in
// once. How close that comes to the exact mean and deviation is tested.

pub spec fn mean_of(values: [F64]) -> F64 {
  (running, total) = (running_mean(values), total_of(values))
  is_known = running.is_finite() and total.sizes.is_finite()
  if is_known and total.value().abs() <= 1e-15 * total.sizes {
    0.0
  } else if is_known and total.value().abs() < 1e-6 * total.sizes {
    total.value() / count_of(values)
  } else {
    running
  }
}

pub spec fn running_mean(values: [F64]) -> F64 {
  value = values.last() else return 0.0
  earlier = running_mean(values[..values.size - 1])
  earlier + (value - earlier) / count_of(values)
}

spec fn running_deviation(values: [F64]) -> F64 {
  value = values.last() else return 0.0
  earlier = values[..values.size - 1]
  count = count_of(values)
  surprise = value - running_mean(earlier)
  running_deviation(earlier).hypot(surprise * ((count - 1.0) / count).sqrt())
}

spec fn total_of(values: [F64]) -> Total {
  value = values.last() else return Total()
  total_of(values[..values.size - 1]).plus(value)
}

// A list in a claim can be of any size, and only an Int converts to a float.
spec fn count_of(values: [F64]) -> F64 { F64(min(values.size, Int.max_value())) }
