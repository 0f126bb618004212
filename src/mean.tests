// Means that cancel are shown as 0, and no others are.
import server/scenarios { CommandResult, run_command }
import ./tool { with_tool }

test "what the additions round away isn't taken for a remainder" {
  var mean = Mean(), plain_sum = 0.0
  for value in List.filled(90_000, 0.1) + [-9000.0] {
    mean.add(value)
    plain_sum += value
  }

  // Without `Total.lost`, this remainder would be shown as an effect.
  expect plain_sum.abs() > 100.0 * rounding_share * 18_000.0
  expect mean.value() == 0.0
}

test "days that cancel have a mean of 0 in every column" with scenarios {
  model = """
    random u ~ bernoulli(0.5)
    x = 0
    y = 5 + x * (2 * u - 1)
    swing = (1 + x) * (2 * u - 1)
    force x = 1
    """
  expected = """
    Sampled 10 days with seed 3. Nothing was observed, so all survived.

    Reran 10 days with x = 1.
    Careful: that's too few to trust the means and their errors.

    Means, paired differences (rerun - actual), and days by how the rerun compares:
      variable  actual  rerun  difference  std error  % change  % std error  lower  same  higher
      x              0      1          +1          0       n/a          n/a      0     0      10
      y              5      5           0       0.33         0          6.7      5     0       5
      swing          0      0           0       0.33         0           33      5     0       5

    Paths from x to y, and the days on which the change traveled each:
      10  x -> y

    Paths from x to swing, and the days on which the change traveled each:
      10  x -> swing

    Not downstream of x, so the same in both runs:
      u

    """
  with_tool(() => {
    expect run_command("- -n 10 --seed 3 --pairs 0 --percent", input: model)
      == CommandResult { stdout: expected }
  })
}

test "a tiny real effect is still shown" with scenarios {
  model = """
    x = 0
    y = x * 1e-20
    force x = 1
    """
  expected = """
    Sampled 40 days with seed 1. Nothing was observed, so all survived.

    Reran 40 days with x = 1.

    Means, paired differences (rerun - actual), and days by how the rerun compares:
      variable  actual  rerun  difference  std error  lower  same  higher
      x              0      1          +1          0      0     0      40
      y              0  1e-20      +1e-20          0      0     0      40

    Paths from x to y, and the days on which the change traveled each:
      40  x -> y

    """
  with_tool(() => {
    expect run_command("- -n 40 --pairs 0", input: model) == CommandResult { stdout: expected }
  })
}

test "a small remainder of large days keeps its digits" with scenarios {
  model = """
    random u ~ bernoulli(0.5)
    x = 0
    y = x * (1e+06 * (2 * u - 1) + 0.5 ^ 26)
    force x = 1
    """
  expected = """
    Sampled 10 days with seed 3. Nothing was observed, so all survived.

    Reran 10 days with x = 1.
    Careful: that's too few to trust the means and their errors.

    Means, paired differences (rerun - actual), and days by how the rerun compares:
      variable  actual     rerun  difference  std error  lower  same  higher
      x              0         1          +1          0      0     0      10
      y              0  1.49e-08   +1.49e-08     333333      5     0       5

    Paths from x to y, and the days on which the change traveled each:
      10  x -> y

    Not downstream of x, so the same in both runs:
      u

    """
  with_tool(() => {
    expect run_command("- -n 10 --seed 3 --pairs 0", input: model)
      == CommandResult { stdout: expected }
  })
}
