// Compares whole studies of made-up models, and their printed reports, with the slow interpreter.
import server/scenarios { run_command }
import ./cases
import ./effect { Effect }
import ./estimate { Estimate }
import ./gaps { Comparison }
import ./question { Plan, Question }
import ./routes { Route }
import ./slow { Case, Pair, Run }
import ./statements
import ./study { Sampling }
import ./tool { unpadded_lines, with_tool }

const day_count = 12

type Ending = refused | undefined | too_large | no_estimate | estimate

fn number_in(run: Run, name: Str) -> F64 { run[name] else panic("a pair has no undefined value") }

fn compare(seed: u64, has_scenarios: Bool, has_percent: Bool) -> Ending {
  case = cases.make(seed, has_scenarios)
  text = cases.text_of(case)
  Log.line("seed {seed}: {text.replace("\n", "; ")}")  // A failure shows its model.

  question = Question(statements.parse(text, 0)) catch mistake {
    expect case.is_mismatched() and mistake.message.ends_with("to true or false")
    return :refused
  }

  expect not case.is_mismatched()
  expect question.plans.map(plan => names_of(question, question.downstream(plan)))
    == case.scenarios.map(scenario => case.downstream(scenario.forced()).sorted())
  expect names_of(question, question.outcomes) == case.outcomes().sorted()

  expected = case.study(seed, day_count)
  found = study.run(question, Sampling {
    seed,
    day_count,
    example_count: day_count,
    has_percent,
  }) catch mistake {
    if expected.undefined is some(stop) {
      expect mistake.message.cut_text(", where ").0.ends_with("is undefined {stop.when}")
      expect mistake.message.strip_prefix("in scenario `")?.cut('`').0 == stop.scenario
      return :undefined
    }

    expect mistake.message.ends_with("is too large to summarize")
    expect any at, scenario in case.scenarios {
      case.downstream(scenario.forced()).any(name => largest(name, expected.pairs[at]) > 1e307)
    }

    return :too_large
  }

  expect expected.undefined is none
  expect found.fit_counts == expected.fit_counts
  if expected.pairs[0].is_empty() {
    expect found.estimates.is_empty() and found.comparisons.is_empty()
    return :no_estimate
  }

  effects = found.estimates.flat_map(estimate => estimate.rows.map(row => row.effect))
    + found.comparisons.flat_map(comparison => [comparison.actual] + comparison.plans)
  expect effects.all(effect => effect.has_percent() == has_percent)

  expect found.estimates.size == case.scenarios.size
  for at, estimate in found.estimates {
    compare_estimate(case, question, question.plans[at], estimate, expected.pairs[at])
  }

  compared = if case.scenarios.size > 1 { question.outcomes } else { [] }
  expect found.comparisons.map(comparison => comparison.variable) == compared
  for comparison in found.comparisons { compare_gaps(question, comparison, expected.pairs) }
  :estimate
}

fn compare_estimate(case: Case, question: Question, plan: Plan, estimate: Estimate, pairs: [Pair]) {
  forced = pairs[0].forced
  expect estimate.day_count == pairs.size
  expect names_of(question, estimate.rows.map(row => row.variable))
    == Set.of(case.downstream(forced) + case.outcomes()).keys().sorted()
  compare_examples(question, estimate, pairs)
  check_links_were_read(case, question, estimate, pairs)
  for row in estimate.rows {
    name = question.name_of(row.variable)
    compare_effect(row.effect, name, pairs)
    if not forced.has(name) {
      starts = plan.forced.map(each => each.variable)
      found = routes.find_each(estimate.spread.links, starts, row.variable, 999)
      expect found.map(each => each is not none)
        == forced.map(start => case.downstream([start]).has(name))
      paths = found.flat_map(each => each?.listed else [])
      compare_paths(case, question, paths, row.variable, pairs)
    }
  }
}

// The first scenario's rerun takes the place of the day as it happened.
fn compare_gaps(question: Question, comparison: Comparison, pairs: [List<Pair>]) {
  name = question.name_of(comparison.variable)
  swapped = pairs[0].map(pair => Pair { ..pair, actual: pair.rerun, rerun: pair.actual })
  compare_effect(comparison.actual, name, swapped)
  expect comparison.plans.size == pairs.size
  for at, effect in comparison.plans {
    rebased =
      List.filled_by(pairs[at].size, n => Pair { ..pairs[at][n], actual: pairs[0][n].rerun })
    compare_effect(effect, name, rebased)
  }
}

fn names_of(question: Question, variables: [Size]) -> List<Text> {
  variables.map(variable => "{question.name_of(variable)}").sorted()
}

fn largest(name: Str, pairs: [Pair]) -> F64 {
  var most = 0.0
  for pair in pairs {
    most = max(most, max(number_in(pair.actual, name).abs(), number_in(pair.rerun, name).abs()))
  }

  most
}

fn compare_examples(question: Question, estimate: Estimate, pairs: [Pair]) {
  expected = pairs.flat_map(pair => question.outcomes.map(variable => {
    name = question.name_of(variable)
    (pair.day, variable, number_in(pair.actual, name), number_in(pair.rerun, name))
  }))

  expect estimate.examples.map(each => (each.day, each.variable, each.actual, each.rerun))
    == expected
}

fn compare_effect(effect: Effect, name: Str, pairs: [Pair]) {
  values = pairs.map(pair => (number_in(pair.actual, name), number_in(pair.rerun, name)))
  expect effect.lower == values.count(((actual, rerun)) => rerun < actual)
  expect effect.same == values.count(((actual, rerun)) => rerun == actual)
  expect effect.higher == values.count(((actual, rerun)) => rerun > actual)

  count = F64(pairs.size)
  mean_actual = values.sum(value => value.0 / count)
  mean_rerun = values.sum(value => value.1 / count)
  tolerance = 1e-13 * largest(name, pairs) + 1e-300
  expect (effect.actual.value() - mean_actual).abs() <= tolerance
  expect (effect.rerun.value() - mean_rerun).abs() <= tolerance
  expect (effect.difference.mean.value() - (mean_rerun - mean_actual)).abs() <= tolerance

  // Sums of small whole numbers are exact.
  if values.all(pair => [pair.0, pair.1].all(each => each == each.round() and each.abs() < 1e9)) {
    (actual_sum, rerun_sum) = (values.sum(value => value.0), values.sum(value => value.1))
    expect [effect.actual.value(), effect.rerun.value(), effect.difference.mean.value()].map(
      mean => mean == 0.0
    ) == [actual_sum == 0.0, rerun_sum == 0.0, actual_sum == rerun_sum]
  }

  if effect.has_percent() { compare_percentages(effect, values) }
}

fn compare_percentages(effect: Effect, values: [(F64, F64)]) {
  (change, error) = slow.percentages(values)
  tolerance = 1e-13 * values.sum(((actual, rerun)) => ((rerun - actual) / actual).abs())
  for (found, expected) in [(effect.percent_change(), change), (effect.percent_error(), error)] {
    if expected is some(exact) and exact.is_finite() {
      expect found is some(number) and (number - exact).abs() <= tolerance
    } else {
      expect found is none
    }
  }
}

fn compare_paths(case: Case, question: Question, paths: [Route], outcome: Size, pairs: [Pair]) {
  var expected = Map<Text, Int>()
  for pair in pairs {
    for path in case.paths_to(question.name_of(outcome), pair) { expected.increment(path) }
  }

  counts = Map.of(paths, path => {
    (path.variables.map(variable => question.name_of(variable)).join(" "), Int(path.day_count))
  })

  expect counts == expected and paths.size == expected.size

  // Whatever the rule for operands, every change has a path, and all that's on a path changed.
  expect paths.sum(path => path.day_count) >= days_changing([question.name_of(outcome)], pairs)
  for path in paths {
    expect 0 < path.day_count <= days_changing(names_of(question, path.variables), pairs)
  }
}

// Whatever the rule for operands, a change can't come from what the rerun never looked at.
fn check_links_were_read(case: Case, question: Question, estimate: Estimate, pairs: [Pair]) {
  for link in estimate.spread.links {
    formula = case.formula_of(question.name_of(link.effect))
    for day in link.days.list() {
      expect not pairs[day].forced.has(question.name_of(link.effect))
      expect formula.looks_up(question.name_of(link.cause), pairs[day].rerun)
    }
  }
}

fn days_changing(names: [Text], pairs: [Pair]) -> Int {
  pairs.count(pair => names.all(name => pair.actual[name] != pair.rerun[name]))
}

test "a study agrees with the slow interpreter" (seed: u64) {
  _ = compare(seed, has_scenarios: each(false, true), has_percent: each(false, true))
}

// A quick run gives the test above only a few seeds, and these are always tried.
test "studies of 5,000 models with a force and 5,000 with scenarios agree, and end in every common way" {
  set_time_limit(120s)
  has_scenarios = each(false, true)
  has_percent = each(false, true)
  endings = List.filled_by(5000, seed => compare(u64(seed), has_scenarios, has_percent))
  expect endings.count(ending => ending is :estimate) > 2000
  expect [Ending.refused, :undefined, :no_estimate].all(ending => endings.has(ending))
}

// Checks the exit code and the printed counts, with every observation given as an option.
fn compare_report(seed: u64, has_scenarios: Bool) {
  case = cases.make(seed, has_scenarios)
  lines = cases.text_of(case).lines()
  observed = lines.filter_map(line => line.strip_prefix("observe "))
  options = observed.map(text => " --observe '{text}'").join("")
  model = lines[observed.size..].join("\n")
  printed = run_command("- -n 12 --paths 999 --seed {seed}{options}", input: model)

  expected = case.study(seed, 12)
  if case.is_mismatched() or expected.undefined is not none {
    expect printed.exit_code == 2 and printed.stdout == ""
    return
  }

  rows = unpadded_lines(printed.stdout)
  for at, text in observed { expect rows[2 + at] == "{text} {expected.fit_counts[at]}" }
  if expected.pairs[0].is_empty() {
    expect printed.exit_code == 1 and not printed.stdout.lower_ascii().contains("reran")
    return
  }

  expect printed.exit_code == 0
  sections = rows.split_where(row => row.starts_with("Means, paired"))
  expect sections.size == 1 + case.scenarios.size
  for at, scenario in case.scenarios {
    opening = if scenario.name is some(name) { "Scenario {name}: reran" } else { "Reran" }
    expect sections[at].any(row => row.starts_with("{opening} {expected.pairs[at].size} day"))

    var paths = Map<Text, Int>()
    for name in case.outcomes().filter(each => not scenario.forced().has(each)) {
      for pair in expected.pairs[at] {
        for path in case.paths_to(name, pair) { paths.increment(path.replace(" ", " -> ")) }
      }
    }

    expect sections[at + 1].filter(row => row.contains(" -> ")).sorted()
      == paths.map((path, count) => "{count} {path}").sorted()
  }
}

test "the reports of 600 made-up models agree with the slow interpreter" with scenarios {
  has_scenarios = each(false, true)
  with_tool(() => {
    for n in 0..300 { compare_report(u64.max_value() - u64(n), has_scenarios) }
  })
}
