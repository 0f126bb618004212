// Adds up a column's values, to tell whether they cancel. A running mean can't tell, since it's
// rounded at each step.

// A total that's at most this share of the values' sizes is only their own rounding. Even whole
// numbers need that, since a percentage of them is rounded twice.
const rounding_share = 1e-15

// Below this share, a running mean's rounding starts to matter.
const small_share = 1e-6

pub type Total {
  sum: F64 = 0.0,
  lost: F64 = 0.0,   // What rounding has dropped from `sum`.
  sizes: F64 = 0.0,  // The sum of the absolute values.
}

pub fn Total.new() -> Total { Total {} }

// This is Knuth's two-sum, which finds just what an addition drops.
pub fn Total.plus(self, value: F64) -> Total {
  sum = @sum + value
  added = sum - @sum
  dropped = (@sum - (sum - added)) + (value - added)
  Total { sum, lost: @lost + dropped, sizes: @sizes + value.abs() }
}

// Corrects the running mean of `count` values, if they cancel or nearly do. Otherwise that's the
// better one, since it's exact for a constant, and huge values don't overflow it.
pub fn Total.mean(self, running_mean: F64, count: F64) -> F64 {
  total = @sum + @lost
  if not (running_mean.is_finite() and @sizes.is_finite()) { return running_mean }
  if total.abs() <= rounding_share * @sizes { return 0.0 }
  if total.abs() < small_share * @sizes { total / count } else { running_mean }
}
