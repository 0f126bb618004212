// The two columns that --percent adds to the report.
import server/scenarios { CommandResult, run_command }
import ./cases
import ./tool { rides, unpadded_lines, with_tool }

test "a whole report with percentages" with scenarios {
  model = rides + "force bonus = 0"
  expected = """
    Sampled 1,000 days with seed 1, and 724 survived the observations.
      observation  days that fit
      not rain               724

    Reran 724 days with bonus = 0.

    Means, paired differences (rerun - actual), and days by how the rerun compares:
      variable  actual  rerun  difference  std error  % change  % std error  lower  same  higher
      bonus          4      0          -4          0      -100            0    724     0       0
      drivers    251.5  219.5      -32.01      0.019    -12.75        0.025    724     0       0
      price      12.12   12.7     +0.5729      0.029    +4.619         0.23      0   404     320
      requests   724.7    719      -5.729       0.29   -0.6488        0.032    320   404       0
      wait       3.885  4.281      +0.396     0.0024    +10.19        0.025      0     0     724

    The first pairs:
      variable  day  actual  rerun  difference
      wait        1   4.806   5.29     +0.4836
      wait        3   4.224   4.66     +0.4351

    Paths from bonus to wait, and the days on which the change traveled each:
      724  bonus -> drivers -> wait
      320  bonus -> drivers -> price -> requests -> wait

    Not downstream of bonus, so the same in both runs:
      rain, crowd, driver_luck

    """
  with_tool(() => {
    expect run_command("- -n 1000 --pairs 2 --percent", input: model)
      == CommandResult { stdout: expected }
  })
}

test "the percentage is the mean of the days' own, and is only shown on request" with scenarios {
  model = """
    random busy ~ bernoulli(0.5)
    delay = 1
    wait = delay + (if busy then 9 else 1)
    force delay = 2
    """
  expected = """
    Sampled 10 days with seed 1. Nothing was observed, so all survived.

    Reran 10 days with delay = 2.
    Careful: that's too few to trust the means and their errors.

    Means, paired differences (rerun - actual), and days by how the rerun compares:
      variable  actual  rerun  difference  std error  % change  % std error  lower  same  higher
      delay          1      2          +1          0      +100            0      0     0      10
      wait           6      7          +1          0       +30          6.7      0     0      10

    Paths from delay to wait, and the days on which the change traveled each:
      10  delay -> wait

    Not downstream of delay, so the same in both runs:
      busy

    """
  without = """
    Sampled 10 days with seed 1. Nothing was observed, so all survived.

    Reran 10 days with delay = 2.
    Careful: that's too few to trust the means and their errors.

    Means, paired differences (rerun - actual), and days by how the rerun compares:
      variable  actual  rerun  difference  std error  lower  same  higher
      delay          1      2          +1          0      0     0      10
      wait           6      7          +1          0      0     0      10

    Paths from delay to wait, and the days on which the change traveled each:
      10  delay -> wait

    Not downstream of delay, so the same in both runs:
      busy

    """
  with_tool(() => {
    expect run_command("- -n 10 --pairs 0 --percent", input: model)
      == CommandResult { stdout: expected }
    expect run_command("- -n 10 --pairs 0", input: model) == CommandResult { stdout: without }
  })
}

test "a loss that shrinks is a positive percentage" with scenarios {
  model = """
    random rides ~ uniform(50, 100)
    bonus = 4
    profit = rides * (3 - bonus) - 20
    force bonus = 2
    """
  expected = """
    Sampled 200 days with seed 5. Nothing was observed, so all survived.

    Reran 200 days with bonus = 2.

    Means, paired differences (rerun - actual), and days by how the rerun compares:
      variable  actual  rerun  difference  std error  % change  % std error  lower  same  higher
      bonus          4      2          -2          0       -50            0    200     0       0
      profit    -95.59  55.59      +151.2        2.1      +157          0.5      0     0     200

    The first pairs:
      variable  day  actual  rerun  difference
      profit      1  -84.15  44.15      +128.3

    Paths from bonus to profit, and the days on which the change traveled each:
      200  bonus -> profit

    Not downstream of bonus, so the same in both runs:
      rides

    """
  with_tool(() => {
    expect run_command("- -n 200 --seed 5 --pairs 1 --percent", input: model)
      == CommandResult { stdout: expected }
  })
}

test "scenarios are compared in percentages of the first one" with scenarios {
  model = rides + """
    scenario small: bonus = 1
    scenario held: bonus = 1, price = price
    scenario double: bonus = 2 * bonus
    """
  expected = """
    Sampled 1,000 days with seed 1, and 724 survived the observations.
      observation  days that fit
      not rain               724

    Scenario small: reran 724 days with bonus = 1.

    Means, paired differences (rerun - actual), and days by how the rerun compares:
      variable  actual  rerun  difference  std error  % change  % std error  lower  same  higher
      bonus          4      1          -3          0       -75            0    724     0       0
      drivers    251.5  227.5         -24      0.017    -9.563        0.019    724     0       0
      price      12.12  12.49     +0.3711      0.021     +2.98         0.16      0   443     281
      requests   724.7    721      -3.711       0.21   -0.4153        0.023    281   443       0
      wait       3.885  4.174      +0.289     0.0018    +7.434        0.019      0     0     724

    Paths from bonus to wait, and the days on which the change traveled each:
      724  bonus -> drivers -> wait
      281  bonus -> drivers -> price -> requests -> wait

    Not downstream of bonus, so the same in both runs:
      rain, crowd, driver_luck

    Scenario held: reran 724 days with bonus = 1, price = price.

    Means, paired differences (rerun - actual), and days by how the rerun compares:
      variable  actual  rerun  difference  std error  % change  % std error  lower  same  higher
      bonus          4      1          -3          0       -75            0    724     0       0
      drivers    251.5  227.5         -24      0.017    -9.563        0.019    724     0       0
      price      12.12  12.12           0          0         0            0      0   724       0
      requests   724.7  724.7           0          0         0            0      0   724       0
      wait       3.885   4.19     +0.3056     0.0025    +7.794        0.025      0     0     724

    Paths from bonus to wait, and the days on which the change traveled each:
      724  bonus -> drivers -> wait

    The model has a path from price to wait, but no change traveled it.

    Not downstream of bonus or price, so the same in both runs:
      rain, crowd, driver_luck

    Scenario double: reran 724 days with bonus = 2 * bonus.

    Means, paired differences (rerun - actual), and days by how the rerun compares:
      variable  actual  rerun  difference  std error  % change  % std error  lower  same  higher
      bonus          4      8          +4          0      +100            0      0     0     724
      drivers    251.5  283.5      +32.01      0.027    +12.76        0.029      0     0     724
      price      12.12     12     -0.1197      0.012   -0.9211         0.09    138   586       0
      requests   724.7  725.9      +1.197       0.12   +0.1286        0.013      0   586     138
      wait       3.885  3.562     -0.3225     0.0024    -8.244        0.022    724     0       0

    Paths from bonus to wait, and the days on which the change traveled each:
      724  bonus -> drivers -> wait
      138  bonus -> drivers -> price -> requests -> wait

    Not downstream of bonus, so the same in both runs:
      rain, crowd, driver_luck

    Scenarios compared on wait (each - small):
      scenario   mean  difference  std error  % change  % std error  lower  same  higher
      actual    3.885      -0.289     0.0018    -6.918        0.017    724     0       0
      small     4.174           0          0         0            0      0   724       0
      held       4.19    +0.01658    0.00093   +0.3355        0.019      0   443     281
      double    3.562     -0.6115     0.0041    -14.59        0.033    724     0       0

    """
  with_tool(() => {
    expect run_command("- -n 1000 --pairs 0 --percent", input: model)
      == CommandResult { stdout: expected }
  })
}

test "a single survivor has a percentage, but no error for it" with scenarios {
  model = """
    random luck ~ uniform(0, 1)
    price = 8
    fare = 2 * price + 4
    tip = 1 + luck
    force price = 10
    report fare, tip
    """
  expected = """
    Sampled 1 day with seed 1. Nothing was observed, so all survived.

    Reran 1 day with price = 10.
    Careful: that's too few to trust the means and their errors.

    Means, paired differences (rerun - actual), and days by how the rerun compares:
      variable  actual  rerun  difference  std error  % change  % std error  lower  same  higher
      price          8     10          +2        n/a       +25          n/a      0     0       1
      fare          20     24          +4        n/a       +20          n/a      0     0       1
      tip        1.381  1.381           0        n/a         0          n/a      0     1       0

    The first pairs:
      variable  day  actual  rerun  difference
      fare        1      20     24          +4
      tip         1   1.381  1.381           0

    Paths from price to fare, and the days on which the change traveled each:
      1  price -> fare

    The model has no path from price to tip.

    Not downstream of price, so the same in both runs:
      luck, tip

    """
  with_tool(() => {
    expect run_command("- -n 1 --percent", input: model) == CommandResult { stdout: expected }
  })
}

// Cuts the two columns out of every table that has a standard error, and leaves all else as it is.
fn without_percentages(report: Str) -> Text {
  report.split_text("\n\n")
    .map(paragraph => {
      [title, headings, ..] = paragraph.lines() else return "{paragraph}"
      (before, some(after)) = headings.cut_text("std error") else return "{paragraph}"
      expect unpadded_lines(after)[0].starts_with("% change % std error lower")

      start = before.size + "std error".size
      end = headings.size - (after.cut_text("% std error").1 else "").size
      rows = paragraph.split('\n').list()[1..].map(row => {
        if row.is_empty() { "" } else { row[..start] + row[end..] }
      })

      "{title}\n{rows.join("\n")}"
    })
    .join("\n\n")
}

// Checks that --percent only adds its columns, and returns what's printed with it.
fn run_with_percent(options: Str, model: Str) -> CommandResult {
  plain = run_command("- {options}", input: model)
  printed = run_command("- {options} --percent", input: model)
  expect CommandResult { ..printed, stdout: without_percentages(printed.stdout) } == plain
  printed
}

fn rows_with_percent(model: Str) -> List<Text> {
  unpadded_lines(run_with_percent("-n 10", model).stdout)
}

test "--percent only adds its columns to the reports of 600 made-up models" with scenarios {
  has_scenarios = each(false, true)
  with_tool(() => {
    printed = List.filled_by(300, seed => {
      run_with_percent("-n 12", cases.text_of(cases.make(u64(seed), has_scenarios)))
    })

    expect [0, 1, 2].all(code => printed.any(each => each.exit_code == code))
    expect printed.count(each => each.stdout.contains(" n/a ")) > 50
  })
}

test "a variable that's 0 on some days has no percentage, and the others keep theirs"
    with scenarios {
  model = "random busy ~ bernoulli(0.5)\nx = 1\nsurge = x * busy\nflag = x > 1\nforce x = 2"
  with_tool(() => {
    rows = rows_with_percent(model)
    expect rows.has("x 1 2 +1 0 +100 0 0 0 10")
    expect rows.has("surge 0.5 1 +0.5 0.17 n/a n/a 0 5 5")
    expect rows.has("flag 0 1 +1 0 n/a n/a 0 0 10")

    // A day that doesn't survive doesn't count.
    expect rows_with_percent(model + "\nobserve busy").has("surge 1 2 +1 0 +100 0 0 0 5")
  })
}

test "in a comparison, it's the first scenario's 0 that leaves no percentage" with scenarios {
  with_tool(() => {
    rows = rows_with_percent("x = 4\nscenario off: x = 0\nscenario on: x = 2")
    expect rows.has("x 4 0 -4 0 -100 0 10 0 0")
    expect rows.last_items(3)
      == ["actual 4 +4 0 n/a n/a 0 0 10", "off 0 0 0 n/a n/a 0 10 0", "on 2 +2 0 n/a n/a 0 0 10"]
    expect rows_with_percent("x = 0\nscenario on: x = 2\nscenario off: x = 0").last_items(3)
      == ["actual 0 -2 0 -100 0 10 0 0", "on 2 0 0 0 0 0 10 0", "off 0 -2 0 -100 0 10 0 0"]
  })
}

test "a percentage that overflows doesn't stop the report" with scenarios {
  with_tool(() => {
    expect rows_with_percent("x = 1e-300\nforce x = 1e10")
      .has("x 1e-300 10000000000 +10000000000 0 n/a n/a 0 0 10")
    expect rows_with_percent("x = 1\nscenario tiny: x = 1e-320\nscenario two: x = 2").last()
      == "two 2 +2 0 n/a n/a 0 0 10"
    expect run_with_percent("-n 10", "x = 1e308\nforce x = -x").exit_code == 2
  })
}

test "--percent is in the help, takes no value and may be repeated" with scenarios {
  with_tool(() => {
    expect run_command("--help").stdout.contains("  --percent  ")
    expect run_command("--percent -", input: "x = 1\nforce x = 2").stdout.contains("% change")
    expect run_command("- --percent=5", input: "x = 1\nforce x = 2").exit_code == 2
    expect run_command("shop -n 9 --percent --percent") == run_command("shop -n 9 --percent")
  })
}
