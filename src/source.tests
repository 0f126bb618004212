// How the lines of a model or an option may end, and how a mistake is shown in them.
import server/scenarios { CommandResult, run_command }
import ./statements { Option }
import ./tool { shop, with_tool }

test "a mistake is shown under its line" {
  sources = [Source { name: "m", text: "a = 1\r\nβ =\tc\n" }]
  expect Mistake { place: Place { source: 0, offset: 12 }, message: "what's c?" }.describe(sources)
    == "m:2:5: what's c?\n  β = c\n      ^"
  expect Mistake { place: Place { source: 0, offset: 14 }, message: "more" }.describe(sources)
    == "m:3:1: more\n  \n  ^"
  expect Mistake { place: none, message: "empty" }.describe(sources) == "empty"
}

test "an observation after a comment and a lone carriage return still counts" with scenarios {
  with_tool(() => {
    expect run_command("-", input: "x = 1  # note\robserve x > 5\nforce x = 2").exit_code == 1
  })
}

test "a force after a comment and a lone carriage return still counts" with scenarios {
  model = """
    x = 1
    y = x
    z = x
    """
  expected = """
    Sampled 1 day with seed 1. Nothing was observed, so all survived.

    Scenario a: reran 1 day with y = 0, z = 5.
    Careful: that's too few to trust the means and their errors.

    Means, paired differences (rerun - actual), and days by how the rerun compares:
      variable  actual  rerun  difference  std error  lower  same  higher
      y              1      0          -1        n/a      1     0       0
      z              1      5          +4        n/a      0     0       1

    Not downstream of y or z, so the same in both runs:
      x

    """
  with_tool(() => {
    expect run_command("- -n 1 --pairs 0 --scenario 'a: y = 0 # note\r, z = 5'", input: model)
      == CommandResult { stdout: expected }
  })
}

test "a model means the same, however any one of its lines ends" with scenarios {
  model = each(shop, shop + "\nreport missing")
  ending = each("", "  # note") + each("\n", "\r\n", "\r")
  with_tool(() => {
    expected = run_command("- -n 9", input: model)
    for at, byte in model.bytes {
      if byte == '\n' {
        expect run_command("- -n 9", input: model[..at] + ending + model[at + 1..]) == expected
      }
    }
  })
}

// A valid value for each option, with spaces wherever a line may end.
table sample_of(option: Option) -> Str {
  :observe  => "wait > 1 and drivers > 99"
  :force    => "bonus = 1 + 2"
  :scenario => "a : bonus = 1 , drivers = 5"
  :report   => "wait , drivers"
}

test "an option means the same, however any one of its lines ends" with scenarios {
  option = each(Option.all)
  value = " {sample_of(option)} {each("", "missing")}"
  (comment, ending) = (each("", " # note"), each("\r\n", "\r"))
  with_tool(() => {
    for at, byte in value.bytes {
      if byte != ' ' { continue }

      (start, end) = ("shop -n 9 --{option.name} '{value[..at]}{comment}", "{value[at..]}'")
      expect run_command(start + ending + end) == run_command(start + "\n" + end)
    }
  })
}
