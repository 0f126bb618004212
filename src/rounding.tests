// Rounding doesn't decide a comparison, in an observation or in an equation.
import server/scenarios { CommandResult, run_command }
import ./tool { with_tool }

test "an observation keeps the days that fit it but for rounding" with scenarios {
  model = """
    random rain ~ bernoulli(0.5)
    random game ~ bernoulli(0.5)
    random holiday ~ bernoulli(0.1)
    surge = 1 + 0.1 * rain + 0.1 * game + 0.2 * holiday
    bonus = 4
    wait = 8 - bonus * rain
    observe surge == 1.2
    force bonus = 0
    """
  expected = """
    Sampled 100,000 days with seed 1, and 25,106 survived the observations.
      observation   days that fit
      surge == 1.2         25,106

    Reran 25,106 days with bonus = 0.

    Means, paired differences (rerun - actual), and days by how the rerun compares:
      variable  actual  rerun  difference  std error   lower   same  higher
      bonus          4      0          -4          0  25,106      0       0
      wait       4.388      8      +3.612     0.0075       0  2,434  22,672

    Paths from bonus to wait, and the days on which the change traveled each:
      22,672  bonus -> wait

    Not downstream of bonus, so the same in both runs:
      rain, game, holiday, surge

    """
  with_tool(() => {
    expect run_command("- -n 100000 --pairs 0", input: model) == CommandResult { stdout: expected }
  })
}

test "a fare that's always 12.3 on paper is never above it" with scenarios {
  model = """
    random u ~ uniform(50, 100)
    bonus = 4
    rides = u * (10 + bonus)
    revenue = 12.3 * rides
    surge = revenue / rides > 12.3
    force bonus = 0
    """
  expected = """
    Sampled 1,000 days with seed 1. Nothing was observed, so all survived.

    Reran 1,000 days with bonus = 0.

    Means, paired differences (rerun - actual), and days by how the rerun compares:
      variable  actual  rerun  difference  std error  lower   same  higher
      bonus          4      0          -4          0  1,000      0       0
      rides       1049  749.5      -299.8        1.9  1,000      0       0
      revenue    12906   9218       -3687         23  1,000      0       0
      surge          0      0           0          0      0  1,000       0

    The model has a path from bonus to surge, but no change traveled it.

    Not downstream of bonus, so the same in both runs:
      u

    """
  with_tool(() => {
    expect run_command("- -n 1000 --pairs 0", input: model) == CommandResult { stdout: expected }
  })
}

test "a comparison has a little slack, except between whole numbers and around 0" with scenarios {
  model = """
    x = 0
    near = 1 + x * 1e-13 == 1
    apart = 1 + x * 1e-11 == 1
    whole = 2e+12 + x == 2e+12
    zero = x * (0.1 + 0.2 - 0.3) == 0
    within = x * (0.1 + 0.2) <= 0.3
    below = 0 - x * (0.1 + 0.2) < 0 - 0.3
    force x = 1
    """
  expected = """
    Sampled 1 day with seed 1. Nothing was observed, so all survived.

    Reran 1 day with x = 1.
    Careful: that's too few to trust the means and their errors.

    Means, paired differences (rerun - actual), and days by how the rerun compares:
      variable  actual  rerun  difference  std error  lower  same  higher
      x              0      1          +1        n/a      0     0       1
      near           1      1           0        n/a      0     1       0
      apart          1      0          -1        n/a      1     0       0
      whole          1      0          -1        n/a      1     0       0
      zero           1      0          -1        n/a      1     0       0
      within         1      1           0        n/a      0     1       0
      below          0      0           0        n/a      0     1       0

    The model has a path from x to near, but no change traveled it.

    Paths from x to apart, and the days on which the change traveled each:
      1  x -> apart

    Paths from x to whole, and the days on which the change traveled each:
      1  x -> whole

    Paths from x to zero, and the days on which the change traveled each:
      1  x -> zero

    The model has a path from x to within, but no change traveled it.

    The model has a path from x to below, but no change traveled it.

    """
  with_tool(() => {
    expect run_command("- -n 1 --pairs 0", input: model) == CommandResult { stdout: expected }
  })
}
