// Reports on named scenarios, and the tables that compare them.
import server/scenarios { CommandResult, run_command }
import ./cases
import ./slow { Case }
import ./tool { unpadded_lines, with_tool }

test "a whole report on three scenarios" with scenarios {
  expected = """
    Sampled 1,000 days with seed 1, and 724 survived the observations.
      observation  days that fit
      not rain               724

    Scenario none: reran 724 days with bonus = 0.

    Means, paired differences (rerun - actual), and days by how the rerun compares:
      variable  actual  rerun  difference  std error  lower  same  higher
      bonus          4      0          -4          0    724     0       0
      drivers    251.5  219.5      -32.01      0.019    724     0       0
      price      12.12   12.7     +0.5729      0.029      0   404     320
      requests   724.7    719      -5.729       0.29    320   404       0
      wait       3.885  4.281      +0.396     0.0024      0     0     724

    The first pairs:
      variable  day  actual  rerun  difference
      wait        1   4.806   5.29     +0.4836

    Paths from bonus to wait, and the days on which the change traveled each:
      724  bonus -> drivers -> wait
      320  bonus -> drivers -> price -> requests -> wait

    Not downstream of bonus, so the same in both runs:
      rain, crowd, driver_luck

    Scenario held: reran 724 days with bonus = 0, price = price.

    Means, paired differences (rerun - actual), and days by how the rerun compares:
      variable  actual  rerun  difference  std error  lower  same  higher
      bonus          4      0          -4          0    724     0       0
      drivers    251.5  219.5      -32.01      0.019    724     0       0
      price      12.12  12.12           0          0      0   724       0
      requests   724.7  724.7           0          0      0   724       0
      wait       3.885  4.307     +0.4225     0.0034      0     0     724

    The first pairs:
      variable  day  actual  rerun  difference
      wait        1   4.806  5.383     +0.5772

    Paths from bonus to wait, and the days on which the change traveled each:
      724  bonus -> drivers -> wait

    The model has a path from price to wait, but no change traveled it.

    Not downstream of bonus or price, so the same in both runs:
      rain, crowd, driver_luck

    Scenario double: reran 724 days with bonus = 2 * bonus.

    Means, paired differences (rerun - actual), and days by how the rerun compares:
      variable  actual  rerun  difference  std error  lower  same  higher
      bonus          4      8          +4          0      0     0     724
      drivers    251.5  283.5      +32.01      0.027      0     0     724
      price      12.12     12     -0.1197      0.012    138   586       0
      requests   724.7  725.9      +1.197       0.12      0   586     138
      wait       3.885  3.562     -0.3225     0.0024    724     0       0

    The first pairs:
      variable  day  actual  rerun  difference
      wait        1   4.806  4.388     -0.4179

    Paths from bonus to wait, and the days on which the change traveled each:
      724  bonus -> drivers -> wait
      138  bonus -> drivers -> price -> requests -> wait

    Not downstream of bonus, so the same in both runs:
      rain, crowd, driver_luck

    Scenarios compared on wait (each - none):
      scenario   mean  difference  std error  lower  same  higher
      actual    3.885      -0.396     0.0024    724     0       0
      none      4.281           0          0      0   724       0
      held      4.307    +0.02652     0.0013      0   404     320
      double    3.562     -0.7184     0.0047    724     0       0

    """
  with_tool(() => {
    expect run_command("bonuses -n 1000 --pairs 1") == CommandResult { stdout: expected }
  })
}

test "a scenario can swap two variables, and hold a third whose equation fails" with scenarios {
  model = """
    random luck ~ uniform(1, 2)
    east = 10 * luck
    west = 0 * luck
    scenario = 100 / east
    gap = east - 2 * west + scenario
    scenario gap: west = east, east = west, scenario = scenario
    """
  expected = """
    Sampled 40 days with seed 7. Nothing was observed, so all survived.

    Scenario gap: reran 40 days with west = east, east = west, scenario = scenario.

    Means, paired differences (rerun - actual), and days by how the rerun compares:
      variable  actual   rerun  difference  std error  lower  same  higher
      east       15.33       0      -15.33       0.47     40     0       0
      west           0   15.33      +15.33       0.47      0     0      40
      scenario   6.788   6.788           0          0      0    40       0
      gap        22.12  -23.87      -45.99        1.4     40     0       0

    Paths from west to gap, and the days on which the change traveled each:
      40  west -> gap

    Paths from east to gap, and the days on which the change traveled each:
      40  east -> gap

    The model has a path from scenario to gap, but no change traveled it.

    Not downstream of west or east or scenario, so the same in both runs:
      luck

    """
  with_tool(() => {
    expect run_command("- -n 40 --seed 7 --pairs 0", input: model)
      == CommandResult { stdout: expected }
  })
}

test "a cap holds the price as it happened, and an `else` takes the rest of a sum" with scenarios {
  // The cap is never reached, yet the price doesn't rise. The bonus is 2 in the rain, and not 3.
  model = """
    random u ~ uniform(0, 10)
    rain = true
    weekend = true
    bonus = if rain then 2 else 0 + if weekend then 1 else 0
    price = 1200 + u - bonus * (u + 40)
    fare = price
    scenario dry: rain = false
    scenario cap: rain = false, price = min(price, 5000)
    report fare
    """
  expected = """
    Sampled 100 days with seed 1. Nothing was observed, so all survived.

    Scenario dry: reran 100 days with rain = false.

    Means, paired differences (rerun - actual), and days by how the rerun compares:
      variable  actual  rerun  difference  std error  % change  % std error  lower  same  higher
      rain           1      0          -1          0      -100            0    100     0       0
      bonus          2      1          -1          0       -50            0    100     0       0
      price       1115   1160      +44.95       0.27    +4.032        0.026      0     0     100
      fare        1115   1160      +44.95       0.27    +4.032        0.026      0     0     100

    Paths from rain to fare, and the days on which the change traveled each:
      100  rain -> bonus -> price -> fare

    Not downstream of rain, so the same in both runs:
      u, weekend

    Scenario cap: reran 100 days with rain = false, price = min(price, 5000).

    Means, paired differences (rerun - actual), and days by how the rerun compares:
      variable  actual  rerun  difference  std error  % change  % std error  lower  same  higher
      rain           1      0          -1          0      -100            0    100     0       0
      bonus          2      1          -1          0       -50            0    100     0       0
      price       1115   1115           0          0         0            0      0   100       0
      fare        1115   1115           0          0         0            0      0   100       0

    The model has a path from rain to fare, but no change traveled it.

    The model has a path from price to fare, but no change traveled it.

    Not downstream of rain or price, so the same in both runs:
      u, weekend

    Scenarios compared on fare (each - dry):
      scenario  mean  difference  std error  % change  % std error  lower  same  higher
      actual    1115      -44.95       0.27    -3.875        0.024    100     0       0
      dry       1160           0          0         0            0      0   100       0
      cap       1115      -44.95       0.27    -3.875        0.024    100     0       0

    """
  with_tool(() => {
    expect run_command("- -n 100 --pairs 0 --percent --percent", input: model)
      == CommandResult { stdout: expected }
  })
}

test "without a report, scenarios are compared on the final effects of all of them" with scenarios {
  model = """
    random traffic ~ uniform(0, 2)
    bonus = 4
    toll = 3
    wait = 9 - bonus + traffic
    cost = 25 * bonus
    fare = 10 + toll
    fuel = 2 * traffic
    force bonus = 0
    """
  expected = """
    Sampled 1 day with seed 1. Nothing was observed, so all survived.

    Scenario free: reran 1 day with toll = 0.
    Careful: that's too few to trust the means and their errors.

    Means, paired differences (rerun - actual), and days by how the rerun compares:
      variable  actual  rerun  difference  std error  lower  same  higher
      toll           3      0          -3        n/a      1     0       0
      fare          13     10          -3        n/a      1     0       0
      wait       5.472  5.472           0        n/a      0     1       0
      cost         100    100           0        n/a      0     1       0

    The model has no path from toll to wait.

    The model has no path from toll to cost.

    Paths from toll to fare, and the days on which the change traveled each:
      1  toll -> fare

    Not downstream of toll, so the same in both runs:
      traffic, bonus, wait, cost, fuel

    Scenario rich: reran 1 day with bonus = 6, cost = 120.
    Careful: that's too few to trust the means and their errors.

    Means, paired differences (rerun - actual), and days by how the rerun compares:
      variable  actual  rerun  difference  std error  lower  same  higher
      bonus          4      6          +2        n/a      0     0       1
      wait       5.472  3.472          -2        n/a      1     0       0
      cost         100    120         +20        n/a      0     0       1
      fare          13     13           0        n/a      0     1       0

    Paths from bonus to wait, and the days on which the change traveled each:
      1  bonus -> wait

    The model has no path from cost to wait.

    The model has no path from bonus to fare.

    The model has no path from cost to fare.

    Not downstream of bonus or cost, so the same in both runs:
      traffic, toll, fare, fuel

    Scenarios compared on wait (each - free):
      scenario   mean  difference  std error  lower  same  higher
      actual    5.472           0        n/a      0     1       0
      free      5.472           0        n/a      0     1       0
      rich      3.472          -2        n/a      1     0       0

    Scenarios compared on cost (each - free):
      scenario  mean  difference  std error  lower  same  higher
      actual     100           0        n/a      0     1       0
      free       100           0        n/a      0     1       0
      rich       120         +20        n/a      0     0       1

    Scenarios compared on fare (each - free):
      scenario  mean  difference  std error  lower  same  higher
      actual      13          +3        n/a      0     0       1
      free        10           0        n/a      0     1       0
      rich        13          +3        n/a      0     0       1

    """
  options = "--scenario 'free: toll = 0' --scenario 'rich: bonus = 6, cost = 120'"
  with_tool(() => {
    expect run_command("- -n 1 --pairs 0 {options}", input: model)
      == CommandResult { stdout: expected }
  })
}

test "every scenario has a row and a gap for the outcomes that it doesn't affect" with scenarios {
  model = """
    random traffic ~ poisson(2)
    bonus = 4
    toll = 3
    wait = 9 - bonus + traffic
    fare = 10 + toll * traffic
    fuel = 1 + traffic
    scenario free: toll = 0
    scenario rich: bonus = 6
    scenario both: toll = 1, bonus = 5
    report fuel, fare, wait
    """
  expected = """
    Sampled 63 days with seed 4. Nothing was observed, so all survived.

    Scenario free: reran 63 days with toll = 0.

    Means, paired differences (rerun - actual), and days by how the rerun compares:
      variable  actual  rerun  difference  std error  % change  % std error  lower  same  higher
      toll           3      0          -3          0      -100            0     63     0       0
      fare       16.24     10      -6.238       0.49    -34.62          2.1     55     8       0
      fuel       3.079  3.079           0          0         0            0      0    63       0
      wait       7.079  7.079           0          0         0            0      0    63       0

    The model has no path from toll to fuel.

    Paths from toll to fare, and the days on which the change traveled each:
      55  toll -> fare

    The model has no path from toll to wait.

    Not downstream of toll, so the same in both runs:
      traffic, bonus, wait, fuel

    Scenario rich: reran 63 days with bonus = 6.

    Means, paired differences (rerun - actual), and days by how the rerun compares:
      variable  actual  rerun  difference  std error  % change  % std error  lower  same  higher
      bonus          4      6          +2          0       +50            0      0     0      63
      wait       7.079  5.079          -2          0    -29.22         0.69     63     0       0
      fuel       3.079  3.079           0          0         0            0      0    63       0
      fare       16.24  16.24           0          0         0            0      0    63       0

    The model has no path from bonus to fuel.

    The model has no path from bonus to fare.

    Paths from bonus to wait, and the days on which the change traveled each:
      63  bonus -> wait

    Not downstream of bonus, so the same in both runs:
      traffic, toll, fare, fuel

    Scenario both: reran 63 days with toll = 1, bonus = 5.

    Means, paired differences (rerun - actual), and days by how the rerun compares:
      variable  actual  rerun  difference  std error  % change  % std error  lower  same  higher
      bonus          4      5          +1          0       +25            0      0     0      63
      toll           3      1          -2          0    -66.67            0     63     0       0
      wait       7.079  6.079          -1          0    -14.61         0.35     63     0       0
      fare       16.24  12.08      -4.159       0.33    -23.08          1.4     55     8       0
      fuel       3.079  3.079           0          0         0            0      0    63       0

    The model has no path from toll to fuel.

    The model has no path from bonus to fuel.

    Paths from toll to fare, and the days on which the change traveled each:
      55  toll -> fare

    The model has no path from bonus to fare.

    The model has no path from toll to wait.

    Paths from bonus to wait, and the days on which the change traveled each:
      63  bonus -> wait

    Not downstream of toll or bonus, so the same in both runs:
      traffic, fuel

    Scenarios compared on fuel (each - free):
      scenario   mean  difference  std error  % change  % std error  lower  same  higher
      actual    3.079           0          0         0            0      0    63       0
      free      3.079           0          0         0            0      0    63       0
      rich      3.079           0          0         0            0      0    63       0
      both      3.079           0          0         0            0      0    63       0

    Scenarios compared on fare (each - free):
      scenario   mean  difference  std error  % change  % std error  lower  same  higher
      actual    16.24      +6.238       0.49    +62.38          4.9      0     8      55
      free         10           0          0         0            0      0    63       0
      rich      16.24      +6.238       0.49    +62.38          4.9      0     8      55
      both      12.08      +2.079       0.16    +20.79          1.6      0     8      55

    Scenarios compared on wait (each - free):
      scenario   mean  difference  std error  % change  % std error  lower  same  higher
      actual    7.079           0          0         0            0      0    63       0
      free      7.079           0          0         0            0      0    63       0
      rich      5.079          -2          0    -29.22         0.69     63     0       0
      both      6.079          -1          0    -14.61         0.35     63     0       0

    """
  with_tool(() => {
    expect run_command("- -n 63 --seed 4 --pairs 0 --percent", input: model)
      == CommandResult { stdout: expected }
  })
}

test "a scenario for each of three zones" with scenarios {
  model = """
    random shock1 ~ normal(0, 1)
    random shock2 ~ normal(0, 1)
    random shock3 ~ normal(0, 1)
    bonus1 = 0
    demand1 = 900 * exp(0.15 * shock1)
    drivers1 = 220 + 8 * bonus1
    price1 = 12 * max(1, demand1 / (3.6 * drivers1))
    requests1 = demand1 * (12 / price1) ^ 0.4
    wait1 = 1 + 0.3 * (requests1 / drivers1) ^ 2
    bonus2 = 0
    demand2 = 900 * exp(0.15 * shock2)
    drivers2 = 220 + 8 * bonus2
    price2 = 12 * max(1, demand2 / (3.6 * drivers2))
    requests2 = demand2 * (12 / price2) ^ 0.4
    wait2 = 1 + 0.3 * (requests2 / drivers2) ^ 2
    bonus3 = 0
    demand3 = 900 * exp(0.15 * shock3)
    drivers3 = 220 + 8 * bonus3
    price3 = 12 * max(1, demand3 / (3.6 * drivers3))
    requests3 = demand3 * (12 / price3) ^ 0.4
    wait3 = 1 + 0.3 * (requests3 / drivers3) ^ 2
    wait = (wait1 + wait2 + wait3) / 3
    scenario zone1: bonus1 = 4
    scenario zone2: bonus2 = 4
    scenario zone3: bonus3 = 4
    report wait
    """
  expected = """
    Sampled 1,000 days with seed 1. Nothing was observed, so all survived.

    Scenario zone1: reran 1,000 days with bonus1 = 4.

    Means, paired differences (rerun - actual), and days by how the rerun compares:
      variable   actual  rerun  difference  std error  lower  same  higher
      bonus1          0      4          +4          0      0     0   1,000
      drivers1      220    252         +32          0      0     0   1,000
      price1       13.9  12.68      -1.212      0.026    805   195       0
      requests1   851.9  883.9      +32.04       0.68      0   195     805
      wait1        5.54   4.74        -0.8     0.0026  1,000     0       0
      wait        5.568  5.301     -0.2667    0.00086  1,000     0       0

    Paths from bonus1 to wait, and the days on which the change traveled each:
      1,000  bonus1 -> drivers1 -> wait1 -> wait
        805  bonus1 -> drivers1 -> price1 -> requests1 -> wait1 -> wait

    Not downstream of bonus1, so the same in both runs:
      shock1, shock2, shock3, demand1, bonus2, demand2, drivers2, price2, requests2, wait2, bonus3, demand3, drivers3, price3, requests3, wait3

    Scenario zone2: reran 1,000 days with bonus2 = 4.

    Means, paired differences (rerun - actual), and days by how the rerun compares:
      variable   actual  rerun  difference  std error  lower  same  higher
      bonus2          0      4          +4          0      0     0   1,000
      drivers2      220    252         +32          0      0     0   1,000
      price2      14.02  12.78       -1.24      0.027    798   202       0
      requests2   856.6  889.2      +32.66       0.69      0   202     798
      wait2       5.592  4.787     -0.8049     0.0026  1,000     0       0
      wait        5.568  5.299     -0.2683    0.00086  1,000     0       0

    Paths from bonus2 to wait, and the days on which the change traveled each:
      1,000  bonus2 -> drivers2 -> wait2 -> wait
        798  bonus2 -> drivers2 -> price2 -> requests2 -> wait2 -> wait

    Not downstream of bonus2, so the same in both runs:
      shock1, shock2, shock3, bonus1, demand1, drivers1, price1, requests1, wait1, demand2, bonus3, demand3, drivers3, price3, requests3, wait3

    Scenario zone3: reran 1,000 days with bonus3 = 4.

    Means, paired differences (rerun - actual), and days by how the rerun compares:
      variable   actual  rerun  difference  std error  lower  same  higher
      bonus3          0      4          +4          0      0     0   1,000
      drivers3      220    252         +32          0      0     0   1,000
      price3      14.01  12.75      -1.261      0.026    800   200       0
      requests3   854.4  887.7       +33.3       0.68      0   200     800
      wait3       5.571  4.776     -0.7952     0.0027  1,000     0       0
      wait        5.568  5.302     -0.2651     0.0009  1,000     0       0

    Paths from bonus3 to wait, and the days on which the change traveled each:
      1,000  bonus3 -> drivers3 -> wait3 -> wait
        800  bonus3 -> drivers3 -> price3 -> requests3 -> wait3 -> wait

    Not downstream of bonus3, so the same in both runs:
      shock1, shock2, shock3, bonus1, demand1, drivers1, price1, requests1, wait1, bonus2, demand2, drivers2, price2, requests2, wait2, demand3

    Scenarios compared on wait (each - zone1):
      scenario   mean  difference  std error  lower   same  higher
      actual    5.568     +0.2667    0.00086      0      0   1,000
      zone1     5.301           0          0      0  1,000       0
      zone2     5.299   -0.001654     0.0013    507      0     493
      zone3     5.302   +0.001582     0.0013    480      0     520

    """
  with_tool(() => {
    expect run_command("- -n 1000 --pairs 0", input: model) == CommandResult { stdout: expected }
  })
}

test "if no sample fits, no scenario has an estimate" with scenarios {
  expected = """
    Sampled 100 days with seed 1, and 0 survived the observations.
      observation  days that fit
      not rain                76
      bonus == 0              24

    No sample fits the observations, so there's no estimate.
    Widen an observation, or raise --samples.

    """
  with_tool(() => {
    expect run_command("bonuses -n 100 --observe 'bonus == 0'")
      == CommandResult { exit_code: 1, stdout: expected }
  })
}

// Each scenario's part of the report, as lines without their padding.
fn printed_scenarios(case: Case) -> List<List<Text>> {
  output = run_command("- -n 12 --paths 2", input: cases.text_of(case)).stdout
  parts = output.cut_text("\nScenarios compared").0.split_text("\nScenario ").list()
  parts[1..].map(part => unpadded_lines(part))
}

test "a scenario's numbers are the same alone, among others and in any order" with scenarios {
  with_tool(() => {
    var compared = 0
    for seed in 0..200 {
      case = cases.make(u64(seed), has_scenarios: true)
      together = printed_scenarios(case)
      if together.size < 2 { continue }

      compared += 1
      expect printed_scenarios(Case { ..case, scenarios: case.scenarios.reversed() })
        == together.reversed()
      for at, scenario in case.scenarios {
        [alone] = printed_scenarios(Case { ..case, scenarios: [scenario] })
          else panic("a scenario that runs among others runs alone")

        // Without a report, the others can add outcomes.
        if case.reported.is_empty() {
          expect alone.all(line => together[at].has(line))
        } else {
          expect alone == together[at]
        }
      }
    }

    expect compared > 50
  })
}
