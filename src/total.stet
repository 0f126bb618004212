// Adds up values accurately enough to tell whether they cancel.

pub type Total {
  sum: F64 = 0.0,

  // What rounding has dropped from `sum`. Over many values, that alone can look like a remainder.
  lost: F64 = 0.0,
  pub readonly sizes: F64 = 0.0,  // The sum of the absolute values.
}

pub fn Total.new() -> Total { Total {} }

// This is Knuth's two-sum, which finds just what an addition drops.
pub fn Total.plus(self, value: F64) -> Total {
  sum = @sum + value
  added = sum - @sum
  dropped = (@sum - (sum - added)) + (value - added)
  Total { sum, lost: @lost + dropped, sizes: @sizes + value.abs() }
}

pub fn Total.value(self) -> F64 { @sum + @lost }
