// The paths that a report lists, and what it says if there are none or too many.
import server/scenarios { CommandResult, run_command }
import ./tool { with_tool }

test "a path's count is its own days, and the commonest comes first" with scenarios {
  model = "random rain ~ bernoulli(0.5)\nx = 1\nwet = rain * x\ny = wet + x\nforce x = 2"
  with_tool(() => {
    output = run_command("- -n 100", input: model).stdout
    expect output.contains("each:\n  100  x -> y\n   41  x -> wet -> y\n\n")
  })
}

test "no path runs through a surge that the rerun doesn't have" with scenarios {
  model = """
    drivers = 100
    ratio = 150 / drivers
    surge = ratio > 1
    surge_price = 12 * max(1, ratio)
    price = if surge then surge_price else 12
    force drivers = 200
    """
  with_tool(() => {
    paths = run_command("- -n 9", input: model).stdout.lines().filter(line => line.contains("->"))
    expect paths == ["  9  drivers -> ratio -> surge -> price"]
  })
}

test "no path runs through a capped ratio just because it used to be undefined" with scenarios {
  model = """
    drivers = 0
    requests = 100 + drivers
    surge = if drivers > 0 then min(3, requests / drivers) else 1
    force drivers = 4
    """
  with_tool(() => {
    paths = run_command("- -n 9", input: model).stdout.lines().filter(line => line.contains("->"))
    expect paths == ["  9  drivers -> surge"]
  })
}

test "a path runs through a ratio that used to be undefined, when it's below its cap"
    with scenarios {
  model = """
    random crowd ~ poisson(12)
    drivers = 0
    requests = crowd + drivers
    surge = if drivers > 0 then min(3, requests / drivers) else 1
    force drivers = 5
    """
  expected = """
    Sampled 210 days with seed 1. Nothing was observed, so all survived.

    Reran 210 days with drivers = 5.

    Means, paired differences (rerun - actual), and days by how the rerun compares:
      variable  actual  rerun  difference  std error  lower  same  higher
      drivers        0      5          +5          0      0     0     210
      requests   11.56  16.56          +5          0      0     0     210
      surge          1  2.853      +1.853      0.019      0     0     210

    Paths from drivers to surge, and the days on which the change traveled each:
      210  drivers -> surge
      173  drivers -> requests -> surge

    Not downstream of drivers, so the same in both runs:
      crowd

    """
  with_tool(() => {
    expect run_command("- -n 210 --pairs 0", input: model) == CommandResult { stdout: expected }
  })
}

test "no change travels into a forced variable, though the model has a path" with scenarios {
  model = "a = 1\nb = a\nc = b\nd = c + b\nscenario both: a = 2, c = 5\nscenario cut: a = 2, b = 3"
  with_tool(() => {
    lines = run_command("- -n 9 --paths 1", input: model).stdout.lines()
    expect lines.filter(line => line.contains("->") or line.starts_with("The model")) == [
      "  9  a -> b -> d",
      "  9  c -> d",
      "The model has a path from a to d, but no change traveled it.",
      "  9  b -> c -> d",
    ]

    expect lines.count(line => line.contains("There are more")) == 1
  })
}

test "the report says why a list of paths is empty or cut short" with scenarios {
  model = "x = 1\nfar = 2\nblocked = 0 * x\nhalf = x / 2\nsum = x + half\nforce x = 2"
  with_tool(() => {
    output = run_command("- -n 9 --paths 1 --report far,blocked,sum", input: model).stdout
    expect output.contains("The model has no path from x to far.")
    expect output.contains("The model has a path from x to blocked, but no change traveled it.")
    expect output.count(" -> sum") == 1 and output.contains("There are more")
  })
}

test "many rare paths don't crowd the commonest one out of the list" with scenarios {
  var model = "random u ~ uniform(0, 1)\nbonus = 0\ndrivers = bonus\nforce bonus = 1\n"
  for zone in 0..25 {
    model += "zone{zone} = drivers * (floor(25 * u) == {zone})\n"
  }

  model += "wait = (u < 0.95) * bonus"
  for zone in 0..25 { model += " + zone{zone}" }
  with_tool(() => {
    lines = run_command("- -n 999", input: model).stdout.lines()
    expect lines.filter(line => line.contains("->"))[0].ends_with("  bonus -> wait")
  })
}

test "the report says so if the search for the commonest paths gave up" with scenarios {
  // The change goes one of two ways at each of 20 stages, so hardly any two days share a path.
  var model = "v0 = 0\nforce v0 = 1\n"
  for n in 1..=20 {
    model += "random u{n} ~ bernoulli(0.5)\nleft{n} = v{n - 1}\n"
    model += "v{n} = if u{n} then left{n} else v{n - 1}\n"
  }

  with_tool(() => {
    expect run_command("- -n 220", input: model).stdout.contains("There are more, which a higher")
    expect run_command("- -n 999", input: model).stdout.contains("some may be commoner than these")
  })
}
