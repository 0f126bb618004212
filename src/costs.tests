// Adds ballast to made-up models, and checks that a study doesn't pay for it where it isn't needed.
import tasks
import ./cases
import ./question { Question }
import ./statements
import ./study { Sampling, Study }

// Each study takes a small part of this, and runs out if it pays for the ballast.
const limits = tasks.Limits { cpu: :total(3s) }

// Returns none if the model is refused, or the study stops with an error.
fn studied(text: Str, day_count: Size) -> Study? {
  question = Question(statements.parse(text, 0)) catch _ { return none }
  study.run(question, Sampling { seed: 1, day_count }) catch _ { return none }
}

fn lines(count: Size, line: Str) -> Text {
  List.filled_by(count, n => "\n" + line.replace("#", "{n}")).join("")
}

test "a dropped day pays only for what its observations need" (seed: u64) {
  model = cases.text_of(cases.make(seed, has_scenarios: true)) + "\nobserve luck > 1"
  ballast = lines(
    5000,
    each(
      "random extra# ~ poisson(50)",
      "extra# = poisson_at(luck, 50)",
      "extra# = v0 + v1",
      "scenario extra#: spare = poisson_at(luck, 50)",
    ),
  )

  expected = studied(model, 50_000)?.fit_counts
  found = tasks.isolated(limits: limits, () => {
    studied("{model}\nspare = 0{ballast}", 50_000)?.fit_counts
  })

  expect found == expected
}

test "a scenario pays only for what's downstream of its forces" {
  // The second of these needs a stand-in to be traced.
  formula = each("x# + luck", "if x# > 0 then luck / x# else 0")
  model = "random luck ~ uniform(0, 1)\n"
    + lines(100, "x# = 0\ny# = {formula}\nscenario s#: x# = 1")
    + each("\nreport y0", "")
  ballast = lines(
    1000,
    each(
      "random extra# ~ uniform(0, 1)",
      "extra# = 2 * luck",
      "extra# = if luck > 1 then 1 / 0 else 0",
      "extra# = luck\nreport extra#",
      "observe luck < 1 + #",
    ),
  )

  found = tasks.isolated(limits: limits, () => {
    study = studied(model + ballast, 1000) else panic("the model has no mistake")
    study.estimates.map(estimate => estimate.rows[1].effect.higher)
  })

  expect found == List<Size>.filled(100, 1000)
}
