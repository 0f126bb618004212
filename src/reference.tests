// Compares whole studies of made-up models with the slow interpreter.
import ./cases
import ./effect { Effect }
import ./question { Question }
import ./routes
import ./slow { Case, Pair, Run }
import ./statements
import ./study { Estimate, Sampling }

const day_count = 12

type Ending = refused | undefined | too_large | no_estimate | estimate

fn number_in(run: Run, name: Str) -> F64 { run[name] else panic("a pair has no undefined value") }

fn compare(seed: u64) -> Ending {
  case = cases.make(seed)
  text = cases.text_of(case)
  Log.line("seed {seed}: {text.replace("\n", "; ")}")  // A failure shows its model.

  is_mismatched =
    case.is_condition(:name(case.force.name)) and not case.is_condition(case.force.formula)
  question = Question(statements.parse(text, 0)) catch mistake {
    expect is_mismatched and mistake.message.ends_with("to true or false")
    return :refused
  }

  expect not is_mismatched
  expect names_of(question, question.downstream(question.plans[0])) == case.downstream().sorted()
  expect names_of(question, question.outcomes) == case.outcomes().sorted()

  expected = case.study(seed, day_count)
  found = study.run(question, Sampling {
    seed,
    day_count,
    example_count: day_count,
  }) catch mistake {
    if expected.undefined is some(when) {
      expect mistake.message.cut_text(", where ").0.ends_with("is undefined {when}")
      return :undefined
    }

    expect mistake.message.ends_with("is too large to summarize")
    expect case.downstream().any(name => largest(name, expected.pairs) > 1e307)
    return :too_large
  }

  expect expected.undefined is none
  expect found.fit_counts == expected.fit_counts
  expect found.estimates.is_empty() == expected.pairs.is_empty()
  estimate = found.estimates.first() else return :no_estimate

  expect estimate.day_count == expected.pairs.size
  expect names_of(question, estimate.rows.map(row => row.variable))
    == Set.of(case.downstream() + case.outcomes()).keys().sorted()
  compare_examples(question, estimate, expected.pairs)
  check_links_were_read(case, question, estimate, expected.pairs)
  for row in estimate.rows {
    compare_effect(row.effect, question.name_of(row.variable), expected.pairs)
    if row.variable != question.plans[0].forced[0].variable {
      compare_paths(case, question, estimate, row.variable, expected.pairs)
    }
  }

  :estimate
}

fn names_of(question: Question, variables: [Size]) -> List<Text> {
  variables.map(variable => "{question.name_of(variable)}").sorted()
}

fn largest(name: Str, pairs: [Pair]) -> F64 {
  var most = 0.0
  for pair in pairs {
    most = max(most, max(number_in(pair.actual, name).abs(), number_in(pair.rerun, name).abs()))
  }

  most
}

fn compare_examples(question: Question, estimate: Estimate, pairs: [Pair]) {
  expected = pairs.flat_map(pair => question.outcomes.map(variable => {
    name = question.name_of(variable)
    (pair.day, variable, number_in(pair.actual, name), number_in(pair.rerun, name))
  }))

  expect estimate.examples.map(each => (each.day, each.variable, each.actual, each.rerun))
    == expected
}

fn compare_effect(effect: Effect, name: Str, pairs: [Pair]) {
  values = pairs.map(pair => (number_in(pair.actual, name), number_in(pair.rerun, name)))
  expect effect.lower == values.count(((actual, rerun)) => rerun < actual)
  expect effect.same == values.count(((actual, rerun)) => rerun == actual)
  expect effect.higher == values.count(((actual, rerun)) => rerun > actual)

  count = F64(pairs.size)
  mean_actual = values.sum(value => value.0 / count)
  mean_rerun = values.sum(value => value.1 / count)
  tolerance = 1e-13 * largest(name, pairs) + 1e-300
  expect (effect.mean_actual - mean_actual).abs() <= tolerance
  expect (effect.mean_rerun - mean_rerun).abs() <= tolerance
  expect (effect.mean_difference - (mean_rerun - mean_actual)).abs() <= tolerance
}

fn compare_paths(case: Case, question: Question, estimate: Estimate, outcome: Size, pairs: [Pair]) {
  var expected = Map<Text, Int>()
  for pair in pairs {
    for path in case.paths_to(question.name_of(outcome), pair) { expected.increment(path) }
  }

  paths = routes.find_each(
    estimate.spread.links,
    [question.plans[0].forced[0].variable],
    outcome,
    999,
  )[0]?.listed else []
  counts = Map.of(paths, path => {
    (path.variables.map(variable => question.name_of(variable)).join(" "), Int(path.day_count))
  })

  expect counts == expected and paths.size == expected.size

  // Whatever the rule for operands, every change has a path, and all that's on a path changed.
  expect paths.sum(path => path.day_count) >= days_changing([question.name_of(outcome)], pairs)
  for path in paths {
    expect 0 < path.day_count <= days_changing(names_of(question, path.variables), pairs)
  }
}

// Whatever the rule for operands, a change can't come from what the rerun never looked at.
fn check_links_were_read(case: Case, question: Question, estimate: Estimate, pairs: [Pair]) {
  for link in estimate.spread.links {
    formula = case.formula_of(question.name_of(link.effect))
    for day in link.days.list() {
      expect formula.looks_up(question.name_of(link.cause), pairs[day].rerun)
    }
  }
}

fn days_changing(names: [Text], pairs: [Pair]) -> Int {
  pairs.count(pair => names.all(name => pair.actual[name] != pair.rerun[name]))
}

test "a study agrees with the slow interpreter" (seed: u64) { _ = compare(seed) }

// A quick run gives the test above only a few seeds, and these are always tried.
test "studies of 5,000 models agree, and end in every common way" {
  set_time_limit(120s)
  endings = List.filled_by(5000, seed => compare(u64(seed)))
  expect endings.count(ending => ending is :estimate) > 2000
  expect [Ending.refused, :undefined, :no_estimate].all(ending => endings.has(ending))
}
