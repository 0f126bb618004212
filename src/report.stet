// Writes a study up for a reader.
import printf
import unicode { Align }
import ./effect { Effect }
import ./estimate { Estimate, Example }
import ./gaps { Comparison }
import ./question { Plan, Question }
import ./routes { Routes }
import ./study { Study }

// With fewer days than this, a standard error is itself unreliable.
const few_days = 30

pub fn write(question: Question, study: Study, max_paths: Size) -> Text {
  has_percent = study.sampling.has_percent
  var text = describe_sampling(question, study)
  if study.estimates.is_empty() {
    text += "\nNo sample fits the observations, so there's no estimate.\n"
    text += "Widen an observation, or raise --samples.\n"
  }

  for at, estimate in study.estimates {
    text += "\n{describe_estimate(question, question.plans[at], estimate, max_paths, has_percent)}"
  }

  for comparison in study.comparisons {
    text += "\n{describe_comparison(question, comparison, has_percent)}"
  }

  text
}

fn describe_sampling(question: Question, study: Study) -> Text {
  sampled = "Sampled {days(study.sampling.day_count)} with seed {study.sampling.seed}"
  if question.observations.is_empty() {
    return "{sampled}. Nothing was observed, so all survived.\n"
  }

  var rows: List<List<Text>> = [["observation", "days that fit"]]
  for index, observation in question.observations {
    rows.push([observation.text, study.fit_counts[index].with_commas()])
  }

  survivors = study.estimates.first()?.day_count else 0
  "{sampled}, and {survivors.with_commas()} survived the observations.\n{table_of(rows)}"
}

fn describe_estimate(
  question: Question,
  plan: Plan,
  estimate: Estimate,
  max_paths: Size,
  has_percent: Bool,
) -> Text {
  equations = plan.forced.map(each => "{question.name_of(each.variable)} = {each.value.text}")
  opening = if plan.name is some(name) { "Scenario {name.text}: reran" } else { "Reran" }
  var text = "{opening} {days(estimate.day_count)} with {equations.join(", ")}.\n"
  if estimate.day_count < few_days {
    text += "Careful: that's too few to trust the means and their errors.\n"
  }

  text += "\nMeans, paired differences (rerun - actual), and days by how the rerun compares:\n"
  text += effects_table(question, estimate, has_percent)
  if not estimate.examples.is_empty() {
    text += "\nThe first pairs:\n{examples_table(question, estimate.examples)}"
  }

  starts = plan.forced.map(each => each.variable)
  for outcome in question.outcomes {
    if question.forces(plan, outcome) { continue }

    for at, found in routes.find_each(estimate.spread.links, starts, outcome, max_paths) {
      ends = "from {question.name_of(starts[at])} to {question.name_of(outcome)}"
      text += "\n{describe_paths(question, ends, found, estimate.day_count)}"
    }
  }

  unaffected = question.unaffected(plan)
  if not unaffected.is_empty() {
    forced = starts.map(variable => question.name_of(variable)).join(" or ")
    text += "\nNot downstream of {forced}, so the same in both runs:\n"
    text += "  {unaffected.map(variable => question.name_of(variable)).join(", ")}\n"
  }

  text
}

fn effects_table(question: Question, estimate: Estimate, has_percent: Bool) -> Text {
  var rows: List<List<Text>> = [["variable", "actual", "rerun"] + change_headings(has_percent)]
  for row in estimate.rows {
    cells: List<Text> = [question.name_of(row.variable), rounded(row.effect.actual.value())]
    rows.push(cells + rerun_cells(row.effect))
  }

  table_of(rows)
}

fn describe_comparison(question: Question, comparison: Comparison, has_percent: Bool) -> Text {
  names = question.plans.map(plan => plan.name?.text else panic("a `force` is the only plan"))
  var rows: List<List<Text>> = [
    ["scenario", "mean"] + change_headings(has_percent),
    ["actual"] + rerun_cells(comparison.actual),
  ]
  for at, effect in comparison.plans { rows.push([names[at]] + rerun_cells(effect)) }

  outcome = question.name_of(comparison.variable)
  "Scenarios compared on {outcome} (each - {names[0]}):\n{table_of(rows)}"
}

fn change_headings(has_percent: Bool) -> List<Text> {
  var headings: List<Text> = ["difference", "std error"]
  if has_percent { headings += ["% change", "% std error"] }
  headings + ["lower", "same", "higher"]
}

// The second run's mean, and how it compares with the first.
fn rerun_cells(effect: Effect) -> List<Text> {
  var cells: List<Text> = [
    rounded(effect.rerun.value()),
    signed(effect.difference.mean.value()),
    error_cell(effect.difference.standard_error()),
  ]
  if effect.has_percent() {
    cells.push(effect.percent_change().map(change => signed(change)) else "n/a")
    cells.push(error_cell(effect.percent_error()))
  }

  cells + [effect.lower.with_commas(), effect.same.with_commas(), effect.higher.with_commas()]
}

fn error_cell(error: F64?) -> Text { error.map(number => rounded(number, digits: 2)) else "n/a" }

fn examples_table(question: Question, examples: [Example]) -> Text {
  var rows: List<List<Text>> = [["variable", "day", "actual", "rerun", "difference"]]
  for example in examples {
    rows.push([
      question.name_of(example.variable),
      example.day.label(),
      rounded(example.actual),
      rounded(example.rerun),
      signed(example.rerun - example.actual),
    ])
  }

  table_of(rows)
}

fn describe_paths(question: Question, ends: Str, paths: Routes?, day_count: Size) -> Text {
  found = paths else return "The model has no path {ends}.\n"
  if found.listed.is_empty() and not found.has_more {
    return "The model has a path {ends}, but no change traveled it.\n"
  }

  var text = "Paths {ends}, and the days on which the change traveled each:\n"
  width = day_count.with_commas().size
  for route in found.listed {
    names = route.variables.map(variable => question.name_of(variable)).join(" -> ")
    text += "  {route.day_count.with_commas().pad_start(width)}  {names}\n"
  }

  if found.gave_up {
    text += "  There are more, and some may be commoner than these. A higher --paths will show them.\n"
  } else if found.has_more {
    text += "  There are more, which a higher --paths will show.\n"
  }

  text
}

// An indented table whose first column is words, and whose others are numbers.
fn table_of(rows: [List<Text>]) -> Text {
  alignments =
    List<Align>.filled_by(rows[0].size, column => if column == 0 { :left } else { :right })
  unicode.format_table(rows, alignments).lines().map(line => "  {line}\n").join("")
}

fn days(count: Size) -> Text { count.with_noun("day", "days") }

// Rounds to some significant digits, but keeps all of those before the point.
fn rounded(number: F64, digits: Int = 4) -> Text {
  if number == 0.0 { return "0" }
  if 10.0.powi(digits - 1) <= number.abs() < 1e15 { return number.to_fixed(0) }

  printf.format_double(number, 'g', digits)
}

fn signed(number: F64) -> Text {
  if number > 0.0 { "+{rounded(number)}" } else { rounded(number) }
}
