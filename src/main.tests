// These tests run the real main on a simulated machine.
import tasks
import server/scenarios { CommandResult, run_command, start_command }
import ./cases
import ./slow { Case }
import ./tool { bonuses, shop, unpadded_lines, with_tool }

test "a whole report" with scenarios {
  expected = """
    Sampled 100 days with seed 1, and 41 survived the observations.
      observation  days that fit
      bonus > 0               41

    Reran 41 days with bonus = 0.

    Means, paired differences (rerun - actual), and days by how the rerun compares:
      variable  actual  rerun  difference  std error  lower  same  higher
      bonus          2      0          -2          0     41     0       0
      drivers       20     10         -10          0     41     0       0
      wait           4      8          +4          0      0     0      41

    Paths from bonus to wait, and the days on which the change traveled each:
      41  bonus -> drivers -> wait

    Not downstream of bonus, so the same in both runs:
      rain

    """
  with_tool(() => {
    expect run_command("shop -n 100 --pairs 0") == CommandResult { stdout: expected }
    expect run_command("- -n 100 --pairs 0", input: "\u{feff}{shop}")
      == CommandResult { stdout: expected }
    expect run_command("shop -n 100 --seed 2").stdout.lines()[2] != expected.lines()[2]
  })
}

test "options add observations, and replace the force and the outcomes" with scenarios {
  with_tool(() => {
    output =
      run_command(`shop -n 100 --observe 'wait < 5' --force 'drivers = 40' --report rain`).stdout
    expect output.contains("bonus > 0") and output.contains("wait < 5")
    expect output.contains("Reran 41 days with drivers = 40.")
    expect unpadded_lines(output).has("wait 4 2 -2 0 41 0 0")
    expect unpadded_lines(output).has("rain 1 1 0 0 0 41 0")
  })
}

test "--report replaces the model's outcomes, and all that's unaffected is listed" with scenarios {
  model = "x = 1\nfar = 2\nfurther = far\ny = x + far\nz = x\nforce x = 2\nreport y"
  with_tool(() => {
    output = run_command("- -n 9 --report z", input: model).stdout
    expect output.contains("Paths from x to z") and not output.contains("Paths from x to y")
    expect output.ends_with("so the same in both runs:\n  far, further\n")
    expect output.lines().count(line => line.starts_with("  z ")) == 1 + 5  // A row, and 5 pairs.
  })
}

test "a second --force or --report is refused, so the first is never dropped" with scenarios {
  with_tool(() => {
    expect run_command("shop --force bonus=1 --force drivers=5")
      == CommandResult { exit_code: 2, stderr: "rerun: --force was given twice (see --help)\n" }
    expect run_command("shop --report wait --report drivers")
      == CommandResult { exit_code: 2, stderr: "rerun: --report was given twice (see --help)\n" }
  })
}

test "a mistake in an option is shown in that option" with scenarios {
  with_tool(() => {
    expect run_command(`shop --observe rain --observe 'wait = 4' --force bonus=1`).stderr
      == "rerun: --observe:1:6: write `==` to compare\n  wait = 4\n       ^\n"
    expect run_command(`shop --observe rain --force zzz=1`).stderr
      == "rerun: --force:1:1: `zzz` isn't defined\n  zzz=1\n  ^\n"
  })
}

test "if no sample fits, there's no estimate" with scenarios {
  expected = """
    Sampled 10 days with seed 1, and 0 survived the observations.
      observation  days that fit
      x > 0                   10
      x > 1                    0

    No sample fits the observations, so there's no estimate.
    Widen an observation, or raise --samples.

    """
  with_tool(() => {
    expect run_command("- -n 10", input: "x = 1\nobserve x > 0\nobserve x > 1\nforce x = 2")
      == CommandResult { exit_code: 1, stdout: expected }
  })
}

test "the first pairs are shown one by one" with scenarios {
  expected = """
    The first pairs:
      variable  day  actual  rerun  difference
      y           1       3     -6          -9
      y           2       3     -6          -9


    """
  with_tool(() => {
    output = run_command("- -n 9 --pairs 2", input: "x = 1\ny = 3 * x\nforce x = -2").stdout
    expect output.contains(expected)
  })
}

test "a single survivor gets a warning and no standard error" with scenarios {
  with_tool(() => {
    output = run_command("- -n 1", input: "x = 1\nforce x = 2").stdout
    expect output.contains("Careful: that's too few") and output.contains("n/a")
  })
}

test "the warning is for fewer than 30 survivors, however many days were sampled" with scenarios {
  with_tool(() => {
    for count in [2, 29, 30] {
      output = run_command("- -n {count}", input: "x = 1\nforce x = 2").stdout
      expect output.contains("Careful: that's too few") == (count < 30)
      expect not output.contains("n/a")
    }

    output = run_command("shop -n 50").stdout
    expect output.contains("Reran 18 days") and output.contains("Careful: that's too few")
  })
}

test "each number of a noisy effect is printed in its own column" with scenarios {
  // It rains on 41 of these 100 days, so the error is 8 * sqrt(0.41 * 0.59 / 99).
  model = "random rain ~ bernoulli(0.5)\nx = 1\ny = if rain then 5 * x else 20 - 3 * x\nforce x = 2"
  with_tool(() => {
    rows = unpadded_lines(run_command("- -n 100", input: model).stdout)
    expect rows.has("y 12.08 12.36 +0.28 0.4 59 0 41")
  })
}

test "an undefined value exits with 2 and prints no estimate" with scenarios {
  model = "random rain ~ bernoulli(0.5)\nx = 1\ny = 1 / (x - rain)\nforce x = 2"
  with_tool(() => {
    result = run_command("-", input: model)
    expect result.exit_code == 2 and result.stdout == ""
    expect result.stderr.starts_with("rerun: -:3:1: `y` is undefined on day 1, where x = 1, rain")
  })
}

test "mistakes exit with 2 and print no report" with scenarios {
  with_tool(() => {
    expect run_command("-", input: "x = y") == CommandResult {
      exit_code: 2,
      stderr: "rerun: -:1:5: `y` isn't defined\n  x = y\n      ^\n",
    }

    expect run_command("x")
      == CommandResult { exit_code: 2, stderr: "rerun: \"x\": no such file or folder\n" }
    expect run_command("shop -n 0").exit_code == 2
    expect run_command("--help").stdout.contains("usage")
  })
}

test "a scenario can swap two variables, and hold a third whose equation fails" with scenarios {
  model = """
    random luck ~ uniform(1, 2)
    east = 10 * luck
    west = 0 * luck
    scenario = 100 / east
    gap = east - 2 * west + scenario
    scenario gap: west = east, east = west, scenario = scenario
    """
  expected = """
    Sampled 40 days with seed 7. Nothing was observed, so all survived.

    Scenario gap: reran 40 days with west = east, east = west, scenario = scenario.

    Means, paired differences (rerun - actual), and days by how the rerun compares:
      variable  actual   rerun  difference  std error  lower  same  higher
      east       15.33       0      -15.33       0.47     40     0       0
      west           0   15.33      +15.33       0.47      0     0      40
      scenario   6.788   6.788           0          0      0    40       0
      gap        22.12  -23.87      -45.99        1.4     40     0       0

    Paths from west to gap, and the days on which the change traveled each:
      40  west -> gap

    Paths from east to gap, and the days on which the change traveled each:
      40  east -> gap

    The model has a path from scenario to gap, but no change traveled it.

    Not downstream of west or east or scenario, so the same in both runs:
      luck

    """
  with_tool(() => {
    expect run_command("- -n 40 --seed 7 --pairs 0", input: model)
      == CommandResult { stdout: expected }
  })
}

test "--force replaces the model's scenarios" with scenarios {
  expected = """
    Sampled 100 days with seed 1, and 76 survived the observations.
      observation  days that fit
      not rain                76

    Reran 76 days with price = 15.

    Means, paired differences (rerun - actual), and days by how the rerun compares:
      variable  actual  rerun  difference  std error  lower  same  higher
      price      12.14     15      +2.863      0.041      0     0      76
      requests   708.7  680.1      -28.63       0.41     76     0       0
      wait       3.825  3.711     -0.1141     0.0017     76     0       0

    Paths from price to wait, and the days on which the change traveled each:
      76  price -> requests -> wait

    Not downstream of price, so the same in both runs:
      rain, crowd, driver_luck, bonus, drivers

    """
  with_tool(() => {
    expect run_command("bonuses -n 100 --pairs 0 --force 'price = 15'")
      == CommandResult { stdout: expected }
  })
}

test "--scenario can be repeated, and replaces the model's force or scenarios" with scenarios {
  options = "-n 100 --scenario 'held: drivers = drivers' --scenario 'none: bonus = 1'"
  with_tool(() => {
    output = run_command("{each("shop", "bonuses")} {options}").stdout
    openings = output.lines().filter(line => line.contains("eran "))
    expect openings.map(line => line.words().filter(word => word.to_int() is none).join(" ")) == [
      "Scenario held: reran days with drivers = drivers.",
      "Scenario none: reran days with bonus = 1.",
    ]
  })
}

test "if no sample fits, no scenario has an estimate" with scenarios {
  expected = """
    Sampled 100 days with seed 1, and 0 survived the observations.
      observation  days that fit
      not rain                76
      bonus == 0              24

    No sample fits the observations, so there's no estimate.
    Widen an observation, or raise --samples.

    """
  with_tool(() => {
    expect run_command("bonuses -n 100 --observe 'bonus == 0'")
      == CommandResult { exit_code: 1, stdout: expected }
  })
}

test "a mistake in any scenario exits with 2 and prints no report" with scenarios {
  (options, message): (Str, Str) = each(
    (
      "--scenario 'none: bonus = 0' --scenario 'strike: drivers = 0, bonus = 0'",
      "bonuses:6:1: in scenario `strike`, `price` is undefined in the rerun of day",
    ),
    (
      "--scenario 'twice: bonus = 0, price = 12, bonus = 2'",
      "--scenario:1:31: `bonus` is forced twice",
    ),
    ("--scenario 'wet: bonus = 0, rain = true'", "--scenario:1:17: `rain` is a random input"),
    ("--scenario 'a: bonus = 0' --scenario 'a: bonus = 1'", "--scenario:1:1: there's already a"),
    ("--scenario 'actual: bonus = 0'", "--scenario:1:1: a scenario can't be named `actual`"),
    ("--scenario 'a: bonus = 0 price = 1'", "--scenario:1:14: expected an operator"),
    ("--force 'bonus = 1' --scenario 'a: bonus = 0'", "--scenario:1:1: `force` and `scenario`"),
    ("--scenario 'a: bonus = 0' --force 'bonus = 1'", "--scenario:1:1: `force` and `scenario`"),
  )

  with_tool(() => {
    result = run_command("bonuses -n 100 {options}")
    expect result.exit_code == 2 and result.stdout == ""
    expect result.stderr.starts_with("rerun: {message}")
  })
}

test "an option doesn't excuse a model that has both a force and a scenario" with scenarios {
  options = each("", "--force x=1", "--scenario b:x=1")
  with_tool(() => {
    result = run_command("- {options}", input: "x = 0\nforce x = 2\nscenario a: x = 3")
    expect result.exit_code == 2 and result.stderr.starts_with("rerun: -:3:10: `force` and")
  })
}

test "a whole report on three scenarios" with scenarios {
  expected = """
    Sampled 1,000 days with seed 1, and 724 survived the observations.
      observation  days that fit
      not rain               724

    Scenario none: reran 724 days with bonus = 0.

    Means, paired differences (rerun - actual), and days by how the rerun compares:
      variable  actual  rerun  difference  std error  lower  same  higher
      bonus          4      0          -4          0    724     0       0
      drivers    251.5  219.5      -32.01      0.019    724     0       0
      price      12.12   12.7     +0.5729      0.029      0   404     320
      requests   724.7    719      -5.729       0.29    320   404       0
      wait       3.885  4.281      +0.396     0.0024      0     0     724

    The first pairs:
      variable  day  actual  rerun  difference
      wait        1   4.806   5.29     +0.4836

    Paths from bonus to wait, and the days on which the change traveled each:
      724  bonus -> drivers -> wait
      320  bonus -> drivers -> price -> requests -> wait

    Not downstream of bonus, so the same in both runs:
      rain, crowd, driver_luck

    Scenario held: reran 724 days with bonus = 0, price = price.

    Means, paired differences (rerun - actual), and days by how the rerun compares:
      variable  actual  rerun  difference  std error  lower  same  higher
      bonus          4      0          -4          0    724     0       0
      drivers    251.5  219.5      -32.01      0.019    724     0       0
      price      12.12  12.12           0          0      0   724       0
      requests   724.7  724.7           0          0      0   724       0
      wait       3.885  4.307     +0.4225     0.0034      0     0     724

    The first pairs:
      variable  day  actual  rerun  difference
      wait        1   4.806  5.383     +0.5772

    Paths from bonus to wait, and the days on which the change traveled each:
      724  bonus -> drivers -> wait

    The model has a path from price to wait, but no change traveled it.

    Not downstream of bonus or price, so the same in both runs:
      rain, crowd, driver_luck

    Scenario double: reran 724 days with bonus = 2 * bonus.

    Means, paired differences (rerun - actual), and days by how the rerun compares:
      variable  actual  rerun  difference  std error  lower  same  higher
      bonus          4      8          +4          0      0     0     724
      drivers    251.5  283.5      +32.01      0.027      0     0     724
      price      12.12     12     -0.1197      0.012    138   586       0
      requests   724.7  725.9      +1.197       0.12      0   586     138
      wait       3.885  3.562     -0.3225     0.0024    724     0       0

    The first pairs:
      variable  day  actual  rerun  difference
      wait        1   4.806  4.388     -0.4179

    Paths from bonus to wait, and the days on which the change traveled each:
      724  bonus -> drivers -> wait
      138  bonus -> drivers -> price -> requests -> wait

    Not downstream of bonus, so the same in both runs:
      rain, crowd, driver_luck

    Scenarios compared on wait (each - none):
      scenario   mean  difference  std error  lower  same  higher
      actual    3.885      -0.396     0.0024    724     0       0
      none      4.281           0          0      0   724       0
      held      4.307    +0.02652     0.0013      0   404     320
      double    3.562     -0.7184     0.0047    724     0       0

    """
  with_tool(() => {
    expect run_command("bonuses -n 1000 --pairs 1") == CommandResult { stdout: expected }
  })
}

test "without a report, scenarios are compared on the final effects of all of them" with scenarios {
  model = """
    random traffic ~ uniform(0, 2)
    bonus = 4
    toll = 3
    wait = 9 - bonus + traffic
    cost = 25 * bonus
    fare = 10 + toll
    fuel = 2 * traffic
    force bonus = 0
    """
  expected = """
    Sampled 1 day with seed 1. Nothing was observed, so all survived.

    Scenario free: reran 1 day with toll = 0.
    Careful: that's too few to trust the means and their errors.

    Means, paired differences (rerun - actual), and days by how the rerun compares:
      variable  actual  rerun  difference  std error  lower  same  higher
      toll           3      0          -3        n/a      1     0       0
      fare          13     10          -3        n/a      1     0       0
      wait       5.472  5.472           0        n/a      0     1       0
      cost         100    100           0        n/a      0     1       0

    The model has no path from toll to wait.

    The model has no path from toll to cost.

    Paths from toll to fare, and the days on which the change traveled each:
      1  toll -> fare

    Not downstream of toll, so the same in both runs:
      traffic, bonus, wait, cost, fuel

    Scenario rich: reran 1 day with bonus = 6, cost = 120.
    Careful: that's too few to trust the means and their errors.

    Means, paired differences (rerun - actual), and days by how the rerun compares:
      variable  actual  rerun  difference  std error  lower  same  higher
      bonus          4      6          +2        n/a      0     0       1
      wait       5.472  3.472          -2        n/a      1     0       0
      cost         100    120         +20        n/a      0     0       1
      fare          13     13           0        n/a      0     1       0

    Paths from bonus to wait, and the days on which the change traveled each:
      1  bonus -> wait

    The model has no path from cost to wait.

    The model has no path from bonus to fare.

    The model has no path from cost to fare.

    Not downstream of bonus or cost, so the same in both runs:
      traffic, toll, fare, fuel

    Scenarios compared on wait (each - free):
      scenario   mean  difference  std error  lower  same  higher
      actual    5.472           0        n/a      0     1       0
      free      5.472           0        n/a      0     1       0
      rich      3.472          -2        n/a      1     0       0

    Scenarios compared on cost (each - free):
      scenario  mean  difference  std error  lower  same  higher
      actual     100           0        n/a      0     1       0
      free       100           0        n/a      0     1       0
      rich       120         +20        n/a      0     0       1

    Scenarios compared on fare (each - free):
      scenario  mean  difference  std error  lower  same  higher
      actual      13          +3        n/a      0     0       1
      free        10           0        n/a      0     1       0
      rich        13          +3        n/a      0     0       1

    """
  options = "--scenario 'free: toll = 0' --scenario 'rich: bonus = 6, cost = 120'"
  with_tool(() => {
    expect run_command("- -n 1 --pairs 0 {options}", input: model)
      == CommandResult { stdout: expected }
  })
}

test "a scenario for each of three zones" with scenarios {
  model = """
    random shock1 ~ normal(0, 1)
    random shock2 ~ normal(0, 1)
    random shock3 ~ normal(0, 1)
    bonus1 = 0
    demand1 = 900 * exp(0.15 * shock1)
    drivers1 = 220 + 8 * bonus1
    price1 = 12 * max(1, demand1 / (3.6 * drivers1))
    requests1 = demand1 * (12 / price1) ^ 0.4
    wait1 = 1 + 0.3 * (requests1 / drivers1) ^ 2
    bonus2 = 0
    demand2 = 900 * exp(0.15 * shock2)
    drivers2 = 220 + 8 * bonus2
    price2 = 12 * max(1, demand2 / (3.6 * drivers2))
    requests2 = demand2 * (12 / price2) ^ 0.4
    wait2 = 1 + 0.3 * (requests2 / drivers2) ^ 2
    bonus3 = 0
    demand3 = 900 * exp(0.15 * shock3)
    drivers3 = 220 + 8 * bonus3
    price3 = 12 * max(1, demand3 / (3.6 * drivers3))
    requests3 = demand3 * (12 / price3) ^ 0.4
    wait3 = 1 + 0.3 * (requests3 / drivers3) ^ 2
    wait = (wait1 + wait2 + wait3) / 3
    scenario zone1: bonus1 = 4
    scenario zone2: bonus2 = 4
    scenario zone3: bonus3 = 4
    report wait
    """
  expected = """
    Sampled 1,000 days with seed 1. Nothing was observed, so all survived.

    Scenario zone1: reran 1,000 days with bonus1 = 4.

    Means, paired differences (rerun - actual), and days by how the rerun compares:
      variable   actual  rerun  difference  std error  lower  same  higher
      bonus1          0      4          +4          0      0     0   1,000
      drivers1      220    252         +32          0      0     0   1,000
      price1       13.9  12.68      -1.212      0.026    805   195       0
      requests1   851.9  883.9      +32.04       0.68      0   195     805
      wait1        5.54   4.74        -0.8     0.0026  1,000     0       0
      wait        5.568  5.301     -0.2667    0.00086  1,000     0       0

    Paths from bonus1 to wait, and the days on which the change traveled each:
      1,000  bonus1 -> drivers1 -> wait1 -> wait
        805  bonus1 -> drivers1 -> price1 -> requests1 -> wait1 -> wait

    Not downstream of bonus1, so the same in both runs:
      shock1, shock2, shock3, demand1, bonus2, demand2, drivers2, price2, requests2, wait2, bonus3, demand3, drivers3, price3, requests3, wait3

    Scenario zone2: reran 1,000 days with bonus2 = 4.

    Means, paired differences (rerun - actual), and days by how the rerun compares:
      variable   actual  rerun  difference  std error  lower  same  higher
      bonus2          0      4          +4          0      0     0   1,000
      drivers2      220    252         +32          0      0     0   1,000
      price2      14.02  12.78       -1.24      0.027    798   202       0
      requests2   856.6  889.2      +32.66       0.69      0   202     798
      wait2       5.592  4.787     -0.8049     0.0026  1,000     0       0
      wait        5.568  5.299     -0.2683    0.00086  1,000     0       0

    Paths from bonus2 to wait, and the days on which the change traveled each:
      1,000  bonus2 -> drivers2 -> wait2 -> wait
        798  bonus2 -> drivers2 -> price2 -> requests2 -> wait2 -> wait

    Not downstream of bonus2, so the same in both runs:
      shock1, shock2, shock3, bonus1, demand1, drivers1, price1, requests1, wait1, demand2, bonus3, demand3, drivers3, price3, requests3, wait3

    Scenario zone3: reran 1,000 days with bonus3 = 4.

    Means, paired differences (rerun - actual), and days by how the rerun compares:
      variable   actual  rerun  difference  std error  lower  same  higher
      bonus3          0      4          +4          0      0     0   1,000
      drivers3      220    252         +32          0      0     0   1,000
      price3      14.01  12.75      -1.261      0.026    800   200       0
      requests3   854.4  887.7       +33.3       0.68      0   200     800
      wait3       5.571  4.776     -0.7952     0.0027  1,000     0       0
      wait        5.568  5.302     -0.2651     0.0009  1,000     0       0

    Paths from bonus3 to wait, and the days on which the change traveled each:
      1,000  bonus3 -> drivers3 -> wait3 -> wait
        800  bonus3 -> drivers3 -> price3 -> requests3 -> wait3 -> wait

    Not downstream of bonus3, so the same in both runs:
      shock1, shock2, shock3, bonus1, demand1, drivers1, price1, requests1, wait1, bonus2, demand2, drivers2, price2, requests2, wait2, demand3

    Scenarios compared on wait (each - zone1):
      scenario   mean  difference  std error  lower   same  higher
      actual    5.568     +0.2667    0.00086      0      0   1,000
      zone1     5.301           0          0      0  1,000       0
      zone2     5.299   -0.001654     0.0013    507      0     493
      zone3     5.302   +0.001582     0.0013    480      0     520

    """
  with_tool(() => {
    expect run_command("- -n 1000 --pairs 0", input: model) == CommandResult { stdout: expected }
  })
}

// Checks the exit code and the printed counts, with every observation given as an option.
fn compare_report(seed: u64, has_scenarios: Bool) {
  case = cases.make(seed, has_scenarios)
  lines = cases.text_of(case).lines()
  observed = lines.filter_map(line => line.strip_prefix("observe "))
  options = observed.map(text => " --observe '{text}'").join("")
  model = lines[observed.size..].join("\n")
  printed = run_command("- -n 12 --paths 999 --seed {seed}{options}", input: model)

  expected = case.study(seed, 12)
  if case.is_mismatched() or expected.undefined is not none {
    expect printed.exit_code == 2 and printed.stdout == ""
    return
  }

  rows = unpadded_lines(printed.stdout)
  for at, text in observed { expect rows[2 + at] == "{text} {expected.fit_counts[at]}" }
  if expected.pairs[0].is_empty() {
    expect printed.exit_code == 1 and not printed.stdout.lower_ascii().contains("reran")
    return
  }

  expect printed.exit_code == 0
  sections = rows.split_where(row => row.starts_with("Means, paired"))
  expect sections.size == 1 + case.scenarios.size
  for at, scenario in case.scenarios {
    opening = if scenario.name is some(name) { "Scenario {name}: reran" } else { "Reran" }
    expect sections[at].any(row => row.starts_with("{opening} {expected.pairs[at].size} day"))

    var paths = Map<Text, Int>()
    for name in case.outcomes().filter(each => not scenario.forced().has(each)) {
      for pair in expected.pairs[at] {
        for path in case.paths_to(name, pair) { paths.increment(path.replace(" ", " -> ")) }
      }
    }

    expect sections[at + 1].filter(row => row.contains(" -> ")).sorted()
      == paths.map((path, count) => "{count} {path}").sorted()
  }
}

test "the reports of 600 made-up models agree with the slow interpreter" with scenarios {
  has_scenarios = each(false, true)
  with_tool(() => {
    for n in 0..300 { compare_report(u64.max_value() - u64(n), has_scenarios) }
  })
}

// Each scenario's part of the report, as lines without their padding.
fn printed_scenarios(case: Case) -> List<List<Text>> {
  output = run_command("- -n 12 --paths 2", input: cases.text_of(case)).stdout
  parts = output.cut_text("\nScenarios compared").0.split_text("\nScenario ").list()
  parts[1..].map(part => unpadded_lines(part))
}

test "a scenario's numbers are the same alone, among others and in any order" with scenarios {
  with_tool(() => {
    var compared = 0
    for seed in 0..200 {
      case = cases.make(u64(seed), has_scenarios: true)
      together = printed_scenarios(case)
      if together.size < 2 { continue }

      compared += 1
      expect printed_scenarios(Case { ..case, scenarios: case.scenarios.reversed() })
        == together.reversed()
      for at, scenario in case.scenarios {
        [alone] = printed_scenarios(Case { ..case, scenarios: [scenario] })
          else panic("a scenario that runs among others runs alone")

        // Without a report, the others can add outcomes.
        if case.reported.is_empty() {
          expect alone.all(line => together[at].has(line))
        } else {
          expect alone == together[at]
        }
      }
    }

    expect compared > 50
  })
}

test "a damaged model gets an answer or a message" (position: u16, new_byte: u8?) {
  model = each(shop, bonuses)
  var input = copy model.bytes
  index = Int(position) % input.size
  if new_byte is some(byte) { input[index] = byte } else { input.truncate(index) }
  sources = [Source("m", input.utf8_lossy())]
  _ = tasks.isolated(limits: tasks.Limits { cpu: :total(1s), memory: 1 << 28 }, () => {
    {
      question = Question(statements.parse(sources[0].text, 0))
      findings = study.run(question, Sampling { seed: 1, day_count: 5, example_count: 1 })
      report.write(question, findings, max_paths: 5)
    } catch mistake {
      mistake.describe(sources)
    }
  })
}

test "a reader that goes away ends the tool with 141" with scenarios {
  with_tool(() => {
    process = start_command("shop -n 1")
    process.close_output()
    expect process.wait_for_exit(1m) == 141
  })
}
