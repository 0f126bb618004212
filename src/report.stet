// Writes a study up for a reader.
import printf
import unicode { Align }
import ./question { Question }
import ./routes
import ./study { Estimate, Example, Study }

// With fewer days than this, a standard error is itself unreliable.
const few_days = 30

pub fn write(question: Question, study: Study, max_paths: Size) -> Text {
  findings = match study.estimate {
    some(estimate) => describe_estimate(question, estimate, max_paths)
    none => "No sample fits the observations, so there's no estimate.\n"
      + "Widen an observation, or raise --samples.\n"
  }

  "{describe_sampling(question, study)}\n{findings}"
}

fn describe_sampling(question: Question, study: Study) -> Text {
  sampled = "Sampled {days(study.sampling.day_count)} with seed {study.sampling.seed}"
  if question.observations.is_empty() {
    return "{sampled}. Nothing was observed, so all survived.\n"
  }

  var rows: List<List<Text>> = [["observation", "days that fit"]]
  for index, observation in question.observations {
    rows.push([observation.text, study.fit_counts[index].with_commas()])
  }

  survivors = study.estimate?.day_count else 0
  "{sampled}, and {survivors.with_commas()} survived the observations.\n{table_of(rows)}"
}

fn describe_estimate(question: Question, estimate: Estimate, max_paths: Size) -> Text {
  forced = question.name_of(question.forced)
  var text = "Reran {days(estimate.day_count)} with {forced} = {question.forced_value.text}.\n"
  if estimate.day_count < few_days {
    text += "Careful: that's too few to trust the means and their errors.\n"
  }

  text += "\nMeans, paired differences (rerun - actual), and days by how the rerun compares:\n"
  text += effects_table(question, estimate)
  if not estimate.examples.is_empty() {
    text += "\nThe first pairs:\n{examples_table(question, estimate.examples)}"
  }

  for outcome in question.outcomes {
    if outcome != question.forced {
      text += "\n{describe_paths(question, estimate, outcome, max_paths)}"
    }
  }

  unaffected = question.variables.filter(each => not question.intervention.is_affected[each.slot])
  if not unaffected.is_empty() {
    text += "\nNot downstream of {forced}, so the same in both runs:\n"
    text += "  {unaffected.map(variable => variable.name.text).join(", ")}\n"
  }

  text
}

fn effects_table(question: Question, estimate: Estimate) -> Text {
  var rows: List<List<Text>> = [
    ["variable", "actual", "rerun", "difference", "std error", "lower", "same", "higher"],
  ]
  for row in estimate.rows {
    effect = row.effect
    rows.push([
      question.name_of(row.variable),
      rounded(effect.mean_actual),
      rounded(effect.mean_rerun),
      signed(effect.mean_difference),
      effect.standard_error().map(error => rounded(error, digits: 2)) else "n/a",
      effect.lower.with_commas(),
      effect.same.with_commas(),
      effect.higher.with_commas(),
    ])
  }

  table_of(rows)
}

fn examples_table(question: Question, examples: [Example]) -> Text {
  var rows: List<List<Text>> = [["variable", "day", "actual", "rerun", "difference"]]
  for example in examples {
    rows.push([
      question.name_of(example.variable),
      example.day.label(),
      rounded(example.actual),
      rounded(example.rerun),
      signed(example.rerun - example.actual),
    ])
  }

  table_of(rows)
}

fn describe_paths(question: Question, estimate: Estimate, outcome: Size, limit: Size) -> Text {
  ends = "from {question.name_of(question.forced)} to {question.name_of(outcome)}"
  found = routes.find_each(estimate.spread.links, [question.forced], outcome, limit)[0]
    else return "The model has no path {ends}.\n"
  if found.listed.is_empty() and not found.has_more {
    return "The model has a path {ends}, but no change traveled it.\n"
  }

  var text = "Paths {ends}, and the days on which the change traveled each:\n"
  width = estimate.day_count.with_commas().size
  for route in found.listed {
    names = route.variables.map(variable => question.name_of(variable)).join(" -> ")
    text += "  {route.day_count.with_commas().pad_start(width)}  {names}\n"
  }

  if found.gave_up {
    text += "  There are more, and some may be commoner than these. A higher --paths will show them.\n"
  } else if found.has_more {
    text += "  There are more, which a higher --paths will show.\n"
  }

  text
}

// An indented table whose first column is words, and whose others are numbers.
fn table_of(rows: [List<Text>]) -> Text {
  alignments =
    List<Align>.filled_by(rows[0].size, column => if column == 0 { :left } else { :right })
  unicode.format_table(rows, alignments).lines().map(line => "  {line}\n").join("")
}

fn days(count: Size) -> Text { count.with_noun("day", "days") }

// Rounds to some significant digits, but keeps all of those before the point.
fn rounded(number: F64, digits: Int = 4) -> Text {
  if number == 0.0 { return "0" }
  if 10.0.powi(digits - 1) <= number.abs() < 1e15 { return number.to_fixed(0) }

  printf.format_double(number, 'g', digits)
}

fn signed(number: F64) -> Text {
  if number > 0.0 { "+{rounded(number)}" } else { rounded(number) }
}

test "numbers are short, and only zero is shown as 0" {
  numbers = [-0.0, 2.0, -1.23456, 999.96, 123456.7, 1e-9, 2.5e20]
  expect numbers.map(number => signed(number)).join(" ")
    == "0 +2 -1.235 +1000 +123457 +1e-09 +2.5e+20"
}
