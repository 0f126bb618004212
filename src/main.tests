// These tests run the real main on a simulated machine.
import tasks
import server/scenarios { CommandResult, run_command, start_command }
import ./cases
import ./tool { bonuses, shop, unpadded_lines, with_tool }

test "a whole report" with scenarios {
  expected = """
    Sampled 100 days with seed 1, and 41 survived the observations.
      observation  days that fit
      bonus > 0               41

    Reran 41 days with bonus = 0.

    Means, paired differences (rerun - actual), and days by how the rerun compares:
      variable  actual  rerun  difference  std error  lower  same  higher
      bonus          2      0          -2          0     41     0       0
      drivers       20     10         -10          0     41     0       0
      wait           4      8          +4          0      0     0      41

    Paths from bonus to wait, and the days on which the change traveled each:
      41  bonus -> drivers -> wait

    Not downstream of bonus, so the same in both runs:
      rain

    """
  with_tool(() => {
    expect run_command("shop -n 100 --pairs 0") == CommandResult { stdout: expected }
    expect run_command("- -n 100 --pairs 0", input: "\u{feff}{shop}")
      == CommandResult { stdout: expected }
    expect run_command("shop -n 100 --seed 2").stdout.lines()[2] != expected.lines()[2]
  })
}

test "options add observations, and replace the force and the outcomes" with scenarios {
  with_tool(() => {
    output =
      run_command(`shop -n 100 --observe 'wait < 5' --force 'drivers = 40' --report rain`).stdout
    expect output.contains("bonus > 0") and output.contains("wait < 5")
    expect output.contains("Reran 41 days with drivers = 40.")
    expect unpadded_lines(output).has("wait 4 2 -2 0 41 0 0")
    expect unpadded_lines(output).has("rain 1 1 0 0 0 41 0")
  })
}

test "--report replaces the model's outcomes, and all that's unaffected is listed" with scenarios {
  model = "x = 1\nfar = 2\nfurther = far\ny = x + far\nz = x\nforce x = 2\nreport y"
  with_tool(() => {
    output = run_command("- -n 9 --report z", input: model).stdout
    expect output.contains("Paths from x to z") and not output.contains("Paths from x to y")
    expect output.ends_with("so the same in both runs:\n  far, further\n")
    expect output.lines().count(line => line.starts_with("  z ")) == 1 + 5  // A row, and 5 pairs.
  })
}

test "a second --force or --report is refused, so the first is never dropped" with scenarios {
  with_tool(() => {
    expect run_command("shop --force bonus=1 --force drivers=5")
      == CommandResult { exit_code: 2, stderr: "rerun: --force was given twice (see --help)\n" }
    expect run_command("shop --report wait --report drivers")
      == CommandResult { exit_code: 2, stderr: "rerun: --report was given twice (see --help)\n" }
  })
}

test "a mistake in an option is shown in that option" with scenarios {
  with_tool(() => {
    expect run_command(`shop --observe rain --observe 'wait = 4' --force bonus=1`).stderr
      == "rerun: --observe:1:6: write `==` to compare\n  wait = 4\n       ^\n"
    expect run_command(`shop --observe rain --force zzz=1`).stderr
      == "rerun: --force:1:1: `zzz` isn't defined\n  zzz=1\n  ^\n"
  })
}

test "if no sample fits, there's no estimate" with scenarios {
  expected = """
    Sampled 10 days with seed 1, and 0 survived the observations.
      observation  days that fit
      x > 0                   10
      x > 1                    0

    No sample fits the observations, so there's no estimate.
    Widen an observation, or raise --samples.

    """
  with_tool(() => {
    expect run_command("- -n 10", input: "x = 1\nobserve x > 0\nobserve x > 1\nforce x = 2")
      == CommandResult { exit_code: 1, stdout: expected }
  })
}

test "the first pairs are shown one by one" with scenarios {
  expected = """
    The first pairs:
      variable  day  actual  rerun  difference
      y           1       3     -6          -9
      y           2       3     -6          -9


    """
  with_tool(() => {
    output = run_command("- -n 9 --pairs 2", input: "x = 1\ny = 3 * x\nforce x = -2").stdout
    expect output.contains(expected)
  })
}

test "a single survivor gets a warning and no standard error" with scenarios {
  with_tool(() => {
    output = run_command("- -n 1", input: "x = 1\nforce x = 2").stdout
    expect output.contains("Careful: that's too few") and output.contains("n/a")
  })
}

test "the warning is for fewer than 30 survivors, however many days were sampled" with scenarios {
  with_tool(() => {
    for count in [2, 29, 30] {
      output = run_command("- -n {count}", input: "x = 1\nforce x = 2").stdout
      expect output.contains("Careful: that's too few") == (count < 30)
      expect not output.contains("n/a")
    }

    output = run_command("shop -n 50").stdout
    expect output.contains("Reran 18 days") and output.contains("Careful: that's too few")
  })
}

test "each number of a noisy effect is printed in its own column" with scenarios {
  // It rains on 41 of these 100 days, so the error is 8 * sqrt(0.41 * 0.59 / 99).
  model = "random rain ~ bernoulli(0.5)\nx = 1\ny = if rain then 5 * x else 20 - 3 * x\nforce x = 2"
  with_tool(() => {
    rows = unpadded_lines(run_command("- -n 100", input: model).stdout)
    expect rows.has("y 12.08 12.36 +0.28 0.4 59 0 41")
  })
}

test "an undefined value exits with 2 and prints no estimate" with scenarios {
  model = "random rain ~ bernoulli(0.5)\nx = 1\ny = 1 / (x - rain)\nforce x = 2"
  with_tool(() => {
    result = run_command("-", input: model)
    expect result.exit_code == 2 and result.stdout == ""
    expect result.stderr.starts_with("rerun: -:3:1: `y` is undefined on day 1, where x = 1, rain")
  })
}

test "mistakes exit with 2 and print no report" with scenarios {
  with_tool(() => {
    expect run_command("-", input: "x = y") == CommandResult {
      exit_code: 2,
      stderr: "rerun: -:1:5: `y` isn't defined\n  x = y\n      ^\n",
    }

    expect run_command("x")
      == CommandResult { exit_code: 2, stderr: "rerun: \"x\": no such file or folder\n" }
    expect run_command("shop -n 0").exit_code == 2
    expect run_command("--help").stdout.contains("usage")
  })
}

test "--force replaces the model's scenarios" with scenarios {
  expected = """
    Sampled 100 days with seed 1, and 76 survived the observations.
      observation  days that fit
      not rain                76

    Reran 76 days with price = 15.

    Means, paired differences (rerun - actual), and days by how the rerun compares:
      variable  actual  rerun  difference  std error  lower  same  higher
      price      12.14     15      +2.863      0.041      0     0      76
      requests   708.7  680.1      -28.63       0.41     76     0       0
      wait       3.825  3.711     -0.1141     0.0017     76     0       0

    Paths from price to wait, and the days on which the change traveled each:
      76  price -> requests -> wait

    Not downstream of price, so the same in both runs:
      rain, crowd, driver_luck, bonus, drivers

    """
  with_tool(() => {
    expect run_command("bonuses -n 100 --pairs 0 --force 'price = 15'")
      == CommandResult { stdout: expected }
  })
}

test "--scenario can be repeated, and replaces the model's force or scenarios" with scenarios {
  options = "-n 100 --scenario 'held: drivers = drivers' --scenario 'none: bonus = 1'"
  with_tool(() => {
    output = run_command("{each("shop", "bonuses")} {options}").stdout
    openings = output.lines().filter(line => line.contains("eran "))
    expect openings.map(line => line.words().filter(word => word.to_int() is none).join(" ")) == [
      "Scenario held: reran days with drivers = drivers.",
      "Scenario none: reran days with bonus = 1.",
    ]
  })
}

test "a mistake in any scenario exits with 2 and prints no report" with scenarios {
  (options, message): (Str, Str) = each(
    (
      "--scenario 'none: bonus = 0' --scenario 'strike: drivers = 0, bonus = 0'",
      "bonuses:6:1: in scenario `strike`, `price` is undefined in the rerun of day",
    ),
    (
      "--scenario 'twice: bonus = 0, price = 12, bonus = 2'",
      "--scenario:1:31: `bonus` is forced twice",
    ),
    ("--scenario 'wet: bonus = 0, rain = true'", "--scenario:1:17: `rain` is a random input"),
    ("--scenario 'a: bonus = 0' --scenario 'a: bonus = 1'", "--scenario:1:1: there's already a"),
    ("--scenario 'actual: bonus = 0'", "--scenario:1:1: a scenario can't be named `actual`"),
    ("--scenario 'a: bonus = 0 price = 1'", "--scenario:1:14: expected an operator"),
    ("--force 'bonus = 1' --scenario 'a: bonus = 0'", "--scenario:1:1: `force` and `scenario`"),
    ("--scenario 'a: bonus = 0' --force 'bonus = 1'", "--scenario:1:1: `force` and `scenario`"),
  )

  with_tool(() => {
    result = run_command("bonuses -n 100 {options}")
    expect result.exit_code == 2 and result.stdout == ""
    expect result.stderr.starts_with("rerun: {message}")
  })
}

test "an option doesn't excuse a model that has both a force and a scenario" with scenarios {
  options = each("", "--force x=1", "--scenario b:x=1")
  with_tool(() => {
    result = run_command("- {options}", input: "x = 0\nforce x = 2\nscenario a: x = 3")
    expect result.exit_code == 2 and result.stderr.starts_with("rerun: -:3:10: `force` and")
  })
}

// Checks the exit code and the printed counts, with every observation given as an option.
fn compare_report(seed: u64, has_scenarios: Bool) {
  case = cases.make(seed, has_scenarios)
  lines = cases.text_of(case).lines()
  observed = lines.filter_map(line => line.strip_prefix("observe "))
  options = observed.map(text => " --observe '{text}'").join("")
  model = lines[observed.size..].join("\n")
  printed = run_command("- -n 12 --paths 999 --seed {seed}{options}", input: model)

  expected = case.study(seed, 12)
  if case.is_mismatched() or expected.undefined is not none {
    expect printed.exit_code == 2 and printed.stdout == ""
    return
  }

  rows = unpadded_lines(printed.stdout)
  for at, text in observed { expect rows[2 + at] == "{text} {expected.fit_counts[at]}" }
  if expected.pairs[0].is_empty() {
    expect printed.exit_code == 1 and not printed.stdout.lower_ascii().contains("reran")
    return
  }

  expect printed.exit_code == 0
  sections = rows.split_where(row => row.starts_with("Means, paired"))
  expect sections.size == 1 + case.scenarios.size
  for at, scenario in case.scenarios {
    opening = if scenario.name is some(name) { "Scenario {name}: reran" } else { "Reran" }
    expect sections[at].any(row => row.starts_with("{opening} {expected.pairs[at].size} day"))

    var paths = Map<Text, Int>()
    for name in case.outcomes().filter(each => not scenario.forced().has(each)) {
      for pair in expected.pairs[at] {
        for path in case.paths_to(name, pair) { paths.increment(path.replace(" ", " -> ")) }
      }
    }

    expect sections[at + 1].filter(row => row.contains(" -> ")).sorted()
      == paths.map((path, count) => "{count} {path}").sorted()
  }
}

test "the reports of 600 made-up models agree with the slow interpreter" with scenarios {
  has_scenarios = each(false, true)
  with_tool(() => {
    for n in 0..300 { compare_report(u64.max_value() - u64(n), has_scenarios) }
  })
}

test "a damaged model gets an answer or a message" (position: u16, new_byte: u8?) {
  model = each(shop, bonuses)
  var input = copy model.bytes
  index = Int(position) % input.size
  if new_byte is some(byte) { input[index] = byte } else { input.truncate(index) }
  sources = [Source("m", input.utf8_lossy())]
  _ = tasks.isolated(limits: tasks.Limits { cpu: :total(1s), memory: 1 << 28 }, () => {
    {
      question = Question(statements.parse(sources[0].text, 0))
      findings = study.run(question, Sampling { seed: 1, day_count: 5, example_count: 1 })
      report.write(question, findings, max_paths: 5)
    } catch mistake {
      mistake.describe(sources)
    }
  })
}

test "a reader that goes away ends the tool with 141" with scenarios {
  with_tool(() => {
    process = start_command("shop -n 1")
    process.close_output()
    expect process.wait_for_exit(1m) == 141
  })
}
