import ./chance { Input }
import ./effect { Effect }
import ./statements

fn studied(text: Str, day_count: Size = 4000) -> Study {
  run(Question(statements.parse(text, 0)), Sampling { seed: 1, day_count })
}

fn last_effect(text: Str) -> Effect {
  estimate = studied(text).estimates.first() else panic("some day fits")
  estimate.rows[estimate.rows.size - 1].effect
}

fn pair_count(effect: Effect) -> Int { effect.lower + effect.same + effect.higher }

fn refusal(text: Str) -> Text {
  _ = studied(text) catch mistake { return mistake.message }
  "accepted"
}

test "a bonus that only coincides with short waits has no effect" {
  effect = last_effect("""
    random quiet ~ bernoulli(0.5)
    bonus = quiet
    wait = 10 - 5 * quiet + 0 * bonus
    observe bonus
    force bonus = false
    """)
  expect effect.actual.value() == 5.0 and effect.rerun.value() == 5.0
  expect effect.same == pair_count(effect)
}

test "shared noise cancels within each pair" {
  effect = last_effect("random u ~ poisson(50)\nx = 0\ny = 3 * x + u\nforce x = 2")
  expect effect.difference.mean.value() == 6.0 and effect.difference.standard_error() == 0.0
}

// Given that either cause fired, the first was the only one with probability 0.5 * 0.8 / 0.6.
test "the probability of necessity matches the one worked out by hand" {
  effect = last_effect("""
    random first ~ bernoulli(0.5)
    random second ~ bernoulli(0.2)
    a = first
    harm = a or second
    observe harm
    force a = false
    """)
  expect (pair_count(effect) - 2400).abs() < 120
  expect (effect.difference.mean.value() + 2.0 / 3.0).abs() < 0.04
}

test "the last days of a long study count as much as the first" {
  model = "random u ~ uniform(0, 1)\nx = 1\ny = x * u\nobserve u < 0.9\nforce x = 3"
  estimate = studied(model, 100_000).estimates.first() else panic("most days fit")
  input = Input("u", :uniform(0.0, 1.0))
  kept = List
    .filled_by(100_000, number => input.value_on(Day { seed: 1, number }) else panic("no draw"))
    .filter(u => u < 0.9)
  count = F64(kept.size)
  mean = kept.sum() / count
  error = (kept.sum(u => (u - mean) * (u - mean)) / (count - 1.0) / count).sqrt()

  effect = estimate.rows[1].effect
  expect effect.higher == kept.size and estimate.spread.links[0].days.count() == kept.size
  expect (effect.actual.value() - mean).abs() < 1e-12
  expect (effect.rerun.value() - 3.0 * mean).abs() < 1e-12
  expect (effect.difference.mean.value() - 2.0 * mean).abs() < 1e-12
  expect effect.difference.standard_error() is some(found) and (found - 2.0 * error).abs() < 1e-12
}

test "a difference that comes only from rounding counts as a change" {
  estimate =
    studied("x = 0.3\ny = x\nforce x = 0.1 + 0.2", 5).estimates.first() else panic("all days fit")
  expect estimate.rows.map(row => row.effect.higher) == [5, 5]
  expect estimate.spread.links.map(link => link.days.count()) == [5]
}

test "a forced value is worked out on the day as it happened" {
  expect last_effect("x = 3\ny = 10 * x\nforce x = x + y").rerun.value() == 330.0
}

test "observations that no day fits together give no estimate" {
  study = studied("random u ~ uniform(0, 1)\nx = u\nobserve x < 0.5\nobserve x > 0.5\nforce x = 0")
  expect study.estimates.is_empty()
  expect study.fit_counts.sum() == 4000 and study.fit_counts.all(count => count > 1800)
}

test "an undefined value stops the study, unless an observation rules its day out" {
  model = "random n ~ bernoulli(0.5)\nm = n\nshare = 1 / m\n"
  expect refusal(model + "force m = true").ends_with(", where m = 0")
  expect refusal(model + "observe share > 0\nforce m = true").starts_with("`share` is undefined on")
  expect refusal(model + "observe share > 0\nobserve m\nforce m = true") == "accepted"
  expect refusal("m = 1\nshare = m / m\nforce m = 0")
    == "`share` is undefined in the rerun of day 1, where m = 0"
  expect refusal("m = 0\nobserve 1 / m > 0\nforce m = 1") == "`1 / m > 0` is undefined on day 1"
  expect refusal("m = 0\nforce m = ln(m)") == "`ln(m)` is undefined on day 1"
  expect refusal("m = 1e308\nforce m = -m") == "`m` is too large to summarize"
}

test "an undefined value in any scenario stops the study, and names the scenario" {
  model = "m = 1\nshare = m / m\nscenario fine: m = 2\n"
  expect refusal(model + "scenario zero: m = 0")
    == "in scenario `zero`, `share` is undefined in the rerun of day 1, where m = 0"
  expect refusal(model + "scenario log: m = 3, share = ln(m - 1)")
    == "in scenario `log`, `ln(m - 1)` is undefined on day 1"
  expect refusal("m = 1e308\nscenario fine: m = m\nscenario flip: m = -m")
    == "in scenario `flip`, `m` is too large to summarize"
}

test "a replaced equation may be undefined in its rerun, but not on the day as it happened" {
  scenario = "share = 1 / m\nscenario held: m = 1 - m, share = 5"
  expect last_effect("m = 1\n" + scenario).rerun.value() == 5.0
  expect refusal("m = 0\n" + scenario) == "`share` is undefined on day 1, where m = 0"
}

test "noise that two scenarios share cancels in the gap between them" {
  model = "random u ~ poisson(50)\nx = u\ny = 3 * x\nscenario one: x = 1\nscenario two: x = 3"
  [comparison] = studied(model).comparisons else panic("there's one outcome")
  expect comparison.plans.map(gap => gap.difference.mean.value()) == [0.0, 6.0]
  expect comparison.plans.all(gap => gap.difference.standard_error() == 0.0)
  expect comparison.actual.difference.standard_error() is some(error) and error > 0.1
}

test "a gap between scenarios can be too large, though each is fine alone" {
  (up, down) = ("scenario up: m = 1e308\n", "scenario down: m = -1e308\n")
  expect refusal("m = 0\n{each(up, down)}") == "accepted"
  expect refusal("m = 0\n{up}{down}") == "in scenario `down`, `m` is too large to summarize"
}
