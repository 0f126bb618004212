// The command's options, its mistakes and its exit codes.
import tasks
import server/scenarios { CommandResult, run_command, start_command }
import ./tool { bonuses, shop, unpadded_lines, with_tool }

test "options add observations, and replace the force and the outcomes" with scenarios {
  with_tool(() => {
    output =
      run_command(`shop -n 100 --observe 'wait < 5' --force 'drivers = 40' --report rain`).stdout
    expect output.contains("bonus > 0") and output.contains("wait < 5")
    expect output.contains("Reran 41 days with drivers = 40.")
    expect unpadded_lines(output).has("wait 4 2 -2 0 41 0 0")
    expect unpadded_lines(output).has("rain 1 1 0 0 0 41 0")
  })
}

test "a whole report on a question that options have changed" with scenarios {
  model = """
    random rain ~ bernoulli(0.3)
    random crowd ~ uniform(600, 1100)
    bonus = if rain then 0 else 4
    drivers = 220 + 8 * bonus
    price = max(12, 3 * crowd / drivers)
    requests = crowd - 10 * price
    wait = 1 + requests / drivers
    observe not rain
    force bonus = 0
    report price
    """
  expected = """
    Sampled 500 days with seed 1, and 215 survived the observations.
      observation  days that fit
      not rain               364
      crowd > 800            292

    Reran 215 days with bonus = 0.

    Means, paired differences (rerun - actual), and days by how the rerun compares:
      variable  actual  rerun  difference  std error  lower  same  higher
      bonus          4      0          -4          0    215     0       0
      drivers      252    220         -32          0    215     0       0
      price      12.17  13.08     +0.9119       0.05      0    53     162
      requests   827.6  818.5      -9.119        0.5    162    53       0
      wait       4.284   4.72     +0.4362     0.0011      0     0     215

    The first pairs:
      variable  day  actual  rerun  difference
      wait        1   4.689  5.142     +0.4535

    Paths from bonus to wait, and the days on which the change traveled each:
      215  bonus -> drivers -> wait
      There are more, which a higher --paths will show.

    Not downstream of bonus, so the same in both runs:
      rain, crowd

    """
  with_tool(() => {
    expect run_command(
      "- -n 500 --pairs 1 --observe 'crowd > 800' --report wait --paths 1",
      input: model,
    ) == CommandResult { stdout: expected }
  })
}

test "--report replaces the model's outcomes, and all that's unaffected is listed" with scenarios {
  model = "x = 1\nfar = 2\nfurther = far\ny = x + far\nz = x\nforce x = 2\nreport y"
  with_tool(() => {
    output = run_command("- -n 9 --report z", input: model).stdout
    expect output.contains("Paths from x to z") and not output.contains("Paths from x to y")
    expect output.ends_with("so the same in both runs:\n  far, further\n")
    expect output.lines().count(line => line.starts_with("  z ")) == 1 + 5  // A row, and 5 pairs.
  })
}

test "--force replaces the model's scenarios" with scenarios {
  expected = """
    Sampled 100 days with seed 1, and 76 survived the observations.
      observation  days that fit
      not rain                76

    Reran 76 days with price = 15.

    Means, paired differences (rerun - actual), and days by how the rerun compares:
      variable  actual  rerun  difference  std error  lower  same  higher
      price      12.14     15      +2.863      0.041      0     0      76
      requests   708.7  680.1      -28.63       0.41     76     0       0
      wait       3.825  3.711     -0.1141     0.0017     76     0       0

    Paths from price to wait, and the days on which the change traveled each:
      76  price -> requests -> wait

    Not downstream of price, so the same in both runs:
      rain, crowd, driver_luck, bonus, drivers

    """
  with_tool(() => {
    expect run_command("bonuses -n 100 --pairs 0 --force 'price = 15'")
      == CommandResult { stdout: expected }
  })
}

test "--scenario can be repeated, and replaces the model's force or scenarios" with scenarios {
  options = "-n 100 --scenario 'held: drivers = drivers' --scenario 'none: bonus = 1'"
  with_tool(() => {
    output = run_command("{each("shop", "bonuses")} {options}").stdout
    openings = output.lines().filter(line => line.contains("eran "))
    expect openings.map(line => line.words().filter(word => word.to_int() is none).join(" ")) == [
      "Scenario held: reran days with drivers = drivers.",
      "Scenario none: reran days with bonus = 1.",
    ]
  })
}

test "a second --force or --report is refused, so the first is never dropped" with scenarios {
  with_tool(() => {
    expect run_command("shop --force bonus=1 --force drivers=5")
      == CommandResult { exit_code: 2, stderr: "rerun: --force was given twice (see --help)\n" }
    expect run_command("shop --report wait --report drivers")
      == CommandResult { exit_code: 2, stderr: "rerun: --report was given twice (see --help)\n" }
  })
}

test "mistakes exit with 2 and print no report" with scenarios {
  with_tool(() => {
    expect run_command("-", input: "x = y") == CommandResult {
      exit_code: 2,
      stderr: "rerun: -:1:5: `y` isn't defined\n  x = y\n      ^\n",
    }

    expect run_command("x")
      == CommandResult { exit_code: 2, stderr: "rerun: \"x\": no such file or folder\n" }
    expect run_command("shop -n 0").exit_code == 2
    expect run_command("--help").stdout.contains("usage")
  })
}

test "a mistake in an option is shown in that option" with scenarios {
  with_tool(() => {
    expect run_command(`shop --observe rain --observe 'wait = 4' --force bonus=1`).stderr
      == "rerun: --observe:1:6: write `==` to compare\n  wait = 4\n       ^\n"
    expect run_command(`shop --observe rain --force zzz=1`).stderr
      == "rerun: --force:1:1: `zzz` isn't defined\n  zzz=1\n  ^\n"
  })
}

test "an undefined value exits with 2 and prints no estimate" with scenarios {
  model = "random rain ~ bernoulli(0.5)\nx = 1\ny = 1 / (x - rain)\nforce x = 2"
  with_tool(() => {
    result = run_command("-", input: model)
    expect result.exit_code == 2 and result.stdout == ""
    expect result.stderr.starts_with("rerun: -:3:1: `y` is undefined on day 1, where x = 1, rain")
  })
}

test "a cycle, or a gap that's too large, exits with 2 and prints no report" with scenarios {
  (model, message): (Str, Str) = each(
    (
      "wait = requests / 4\nrequests = 900 - 10 * price\nprice = 2 * wait\nforce price = 12",
      "`wait` depends on itself: wait needs requests needs price needs wait",
    ),
    (
      "m = 0\nscenario up: m = 1e308\nscenario down: m = -1e308",
      "in scenario `down`, `m` is too large to summarize",
    ),
  )

  with_tool(() => {
    result = run_command("- -n 5", input: model)
    expect result.exit_code == 2 and result.stdout == ""
    expect result.stderr.starts_with("rerun: -:1:1: {message}\n")
  })
}

test "a mistake in any scenario exits with 2 and prints no report" with scenarios {
  (options, message): (Str, Str) = each(
    (
      "--scenario 'none: bonus = 0' --scenario 'strike: drivers = 0, bonus = 0'",
      "bonuses:6:1: in scenario `strike`, `price` is undefined in the rerun of day",
    ),
    (
      "--scenario 'twice: bonus = 0, price = 12, bonus = 2'",
      "--scenario:1:31: `bonus` is forced twice",
    ),
    ("--scenario 'wet: bonus = 0, rain = true'", "--scenario:1:17: `rain` is a random input"),
    ("--scenario 'a: bonus = 0' --scenario 'a: bonus = 1'", "--scenario:1:1: there's already a"),
    ("--scenario 'actual: bonus = 0'", "--scenario:1:1: a scenario can't be named `actual`"),
    ("--scenario 'a: bonus = 0 price = 1'", "--scenario:1:14: expected an operator"),
    ("--force 'bonus = 1' --scenario 'a: bonus = 0'", "--scenario:1:1: `force` and `scenario`"),
    ("--scenario 'a: bonus = 0' --force 'bonus = 1'", "--scenario:1:1: `force` and `scenario`"),
  )

  with_tool(() => {
    result = run_command("bonuses -n 100 {options}")
    expect result.exit_code == 2 and result.stdout == ""
    expect result.stderr.starts_with("rerun: {message}")
  })
}

test "an option doesn't excuse a model that has both a force and a scenario" with scenarios {
  options = each("", "--force x=1", "--scenario b:x=1")
  with_tool(() => {
    result = run_command("- {options}", input: "x = 0\nforce x = 2\nscenario a: x = 3")
    expect result.exit_code == 2 and result.stderr.starts_with("rerun: -:3:10: `force` and")
  })
}

test "a damaged model gets an answer or a message" (position: u16, new_byte: u8?) {
  model = each(shop, bonuses)
  var input = copy model.bytes
  index = Int(position) % input.size
  if new_byte is some(byte) { input[index] = byte } else { input.truncate(index) }
  sources = [Source("m", input.utf8_lossy())]
  _ = tasks.isolated(limits: tasks.Limits { cpu: :total(1s), memory: 1 << 28 }, () => {
    {
      question = Question(statements.parse(sources[0].text, 0))
      findings = study.run(question, Sampling { seed: 1, day_count: 5, example_count: 1 })
      report.write(question, findings, max_paths: 5)
    } catch mistake {
      mistake.describe(sources)
    }
  })
}

test "a reader that goes away ends the tool with 141" with scenarios {
  with_tool(() => {
    process = start_command("shop -n 1")
    process.close_output()
    expect process.wait_for_exit(1m) == 141
  })
}
