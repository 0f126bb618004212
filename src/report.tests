// The report's layout, its numbers and its warnings. Its other parts have their own files, which
// are paths.tests, named_scenarios.tests and percent.tests.
import server/scenarios { CommandResult, run_command }
import ./tool { shop, unpadded_lines, with_tool }

test "a whole report" with scenarios {
  expected = """
    Sampled 100 days with seed 1, and 41 survived the observations.
      observation  days that fit
      bonus > 0               41

    Reran 41 days with bonus = 0.

    Means, paired differences (rerun - actual), and days by how the rerun compares:
      variable  actual  rerun  difference  std error  lower  same  higher
      bonus          2      0          -2          0     41     0       0
      drivers       20     10         -10          0     41     0       0
      wait           4      8          +4          0      0     0      41

    Paths from bonus to wait, and the days on which the change traveled each:
      41  bonus -> drivers -> wait

    Not downstream of bonus, so the same in both runs:
      rain

    """
  with_tool(() => {
    expect run_command("shop -n 100 --pairs 0") == CommandResult { stdout: expected }
    expect run_command("- -n 100 --pairs 0", input: "\u{feff}{shop}")
      == CommandResult { stdout: expected }
    expect run_command("shop -n 100 --seed 2").stdout.lines()[2] != expected.lines()[2]
  })
}

test "if no sample fits, there's no estimate" with scenarios {
  expected = """
    Sampled 10 days with seed 1, and 0 survived the observations.
      observation  days that fit
      x > 0                   10
      x > 1                    0

    No sample fits the observations, so there's no estimate.
    Widen an observation, or raise --samples.

    """
  with_tool(() => {
    expect run_command("- -n 10", input: "x = 1\nobserve x > 0\nobserve x > 1\nforce x = 2")
      == CommandResult { exit_code: 1, stdout: expected }
  })
}

test "an observation may be undefined on a day that a later one rules out" with scenarios {
  model = """
    random drivers ~ poisson(1.5)
    random crowd ~ uniform(2, 6)
    delay = 1
    wait = delay * crowd / drivers
    observe crowd / drivers > 2
    observe drivers > 0
    force delay = 3
    """
  expected = """
    Sampled 400 days with seed 1, and 187 survived the observations.
      observation          days that fit
      crowd / drivers > 2            187
      drivers > 0                    307

    Reran 187 days with delay = 3.

    Means, paired differences (rerun - actual), and days by how the rerun compares:
      variable  actual  rerun  difference  std error  lower  same  higher
      delay          1      3          +2          0      0     0     187
      wait       3.411  10.23      +6.823       0.16      0     0     187

    The first pairs:
      variable  day  actual  rerun  difference
      wait        1   2.821  8.462      +5.641
      wait        3   2.343  7.029      +4.686

    Paths from delay to wait, and the days on which the change traveled each:
      187  delay -> wait

    Not downstream of delay, so the same in both runs:
      drivers, crowd

    """
  with_tool(() => {
    expect run_command("- -n 400 --pairs 2", input: model) == CommandResult { stdout: expected }
  })
}

test "each number of a noisy effect is printed in its own column" with scenarios {
  // It rains on 41 of these 100 days, so the error is 8 * sqrt(0.41 * 0.59 / 99).
  model = "random rain ~ bernoulli(0.5)\nx = 1\ny = if rain then 5 * x else 20 - 3 * x\nforce x = 2"
  with_tool(() => {
    rows = unpadded_lines(run_command("- -n 100", input: model).stdout)
    expect rows.has("y 12.08 12.36 +0.28 0.4 59 0 41")
  })
}

test "numbers are short, and only zero is shown as 0" {
  numbers = [-0.0, 2.0, -1.23456, 999.96, 123456.7, 1e-9, 2.5e20]
  expect numbers.map(number => signed(number)).join(" ")
    == "0 +2 -1.235 +1000 +123457 +1e-09 +2.5e+20"
}

test "the first pairs are shown one by one" with scenarios {
  expected = """
    The first pairs:
      variable  day  actual  rerun  difference
      y           1       3     -6          -9
      y           2       3     -6          -9


    """
  with_tool(() => {
    output = run_command("- -n 9 --pairs 2", input: "x = 1\ny = 3 * x\nforce x = -2").stdout
    expect output.contains(expected)
  })
}

test "a single survivor gets a warning and no standard error" with scenarios {
  with_tool(() => {
    output = run_command("- -n 1", input: "x = 1\nforce x = 2").stdout
    expect output.contains("Careful: that's too few") and output.contains("n/a")
  })
}

test "the warning is for fewer than 30 survivors, however many days were sampled" with scenarios {
  with_tool(() => {
    for count in [2, 29, 30] {
      output = run_command("- -n {count}", input: "x = 1\nforce x = 2").stdout
      expect output.contains("Careful: that's too few") == (count < 30)
      expect not output.contains("n/a")
    }

    output = run_command("shop -n 50").stdout
    expect output.contains("Reran 18 days") and output.contains("Careful: that's too few")
  })
}
