// Samples days, keeps those that fit the observations, and reruns each of them.
import ./chance { Day }
import ./effect { Effect }
import ./operators { Value, false_value, true_value }
import ./question { Question, Reading }
import ./source { Mistake }
import ./spread { Spread }

// The first `example_count` days that are kept have their outcomes saved, to be shown.
pub data Sampling { seed: u64, day_count: Size, example_count: Size = 0 }

pub data Row { variable: Size, effect: Effect }
pub data Example { day: Day, variable: Size, actual: F64, rerun: F64 }

// What the kept days say. It has a row for each downstream variable and each outcome.
pub type Estimate {
  pub readonly day_count: Size = 0,
  pub readonly rows: List<Row>,
  pub readonly spread: Spread,
  pub readonly examples: List<Example> = [],
}

pub data Study {
  sampling: Sampling,
  fit_counts: List<Size>,  // For each observation, the number of days that fit it.
  estimate: Estimate?,
}

// Whether every observation is true of a day. Only claims use this and the next.
fn day_fits(question: Question, seed: u64, number: Size) -> Bool {
  all_are_true(question.observations, question.intervention.circuit.run(Day { seed, number }))
}

fn all_are_true(observations: [Reading], values: [Value]) -> Bool {
  observations.all(
    observation => values.get(observation.slot) is some(value) and value == true_value
  )
}

// Fails if a value is undefined on a day that no observation rules out. Skipping such a day would
// bias the estimate without anyone having asked for that.
pub fn run(question: Question, sampling: Sampling) -> Study {
  // The days that count are exactly those that fit. If there are none, there's no estimate.
  claim if succeeds {
    fitting = range_list(0, sampling.day_count).count(n => day_fits(question, sampling.seed, n))
    match result.estimate {
      some(estimate) => estimate.day_count == fitting and fitting > 0
      none => fitting == 0
    }
  }

  var estimate = Estimate(question)
  var fit_counts = List<Size>.filled(question.observations.size, 0)
  for number in 0..sampling.day_count {
    invariant estimate.day_count
      == range_list(0, number).count(n => day_fits(question, sampling.seed, n))

    day = Day { seed: sampling.seed, number }
    actual = question.intervention.circuit.run(day)
    for index, observation in question.observations {
      if actual[observation.slot] == true_value { fit_counts[index] += 1 }
    }

    if not is_kept(question, day, actual) { continue }
    forced = actual[question.forced_value.slot] else fail undefined(question.forced_value, day)
    rerun = question.intervention.rerun(day, actual, forced)
    check_variables(question, rerun, "in the rerun of", day)
    if estimate.day_count < sampling.example_count {
      estimate.examples.append(examples_of(question, day, actual, rerun))
    }

    estimate.add(question, actual, rerun)
  }

  estimate.check_for_overflow(question)
  Study { sampling, fit_counts, estimate: if estimate.day_count > 0 { estimate } else { none } }
}

fn is_kept(question: Question, day: Day, actual: [Value]) -> Bool {
  claim if succeeds { result == all_are_true(question.observations, actual) }

  if question.observations.any(observation => actual[observation.slot] == false_value) {
    return false
  }

  check_variables(question, actual, "on", day)
  for observation in question.observations {
    if actual[observation.slot] != true_value { fail undefined(observation, day) }
  }

  true
}

fn undefined(reading: Reading, day: Day) -> Mistake {
  Mistake { place: reading.place, message: "`{reading.text}` is undefined on day {day.label()}" }
}

// Blames the first undefined variable, whose own inputs must all be defined.
fn check_variables(question: Question, values: [Value], when: Str, day: Day) {
  variable = question.variables.first_where(each => values[each.slot] is none) else return
  var message = "`{variable.name.text}` is undefined {when} day {day.label()}"
  var inputs = Set<Text>()
  for read in variable.reads {
    inputs.add("{question.variables[read.variable].name.text} = {defined(values[read.slot])}")
  }

  if not inputs.is_empty() { message += ", where {inputs.keys().join(", ")}" }
  fail Mistake { place: variable.name.place, message }
}

fn defined(value: Value) -> F64 { value else panic("check_variables found this to be defined") }

fn examples_of(question: Question, day: Day, actual: [Value], rerun: [Value]) -> List<Example> {
  question.outcomes.map(variable => {
    slot = question.variables[variable].slot
    Example { day, variable, actual: defined(actual[slot]), rerun: defined(rerun[slot]) }
  })
}

fn Estimate.new(question: Question) -> Estimate {
  claim result.day_count == 0

  var variables = Set.of(question.downstream())
  variables.extend(question.outcomes)
  rows = variables.keys().map(variable => Row { variable, effect: Effect() })
  Estimate { rows, spread: Spread(question) }
}

fn Estimate.add(edit self, question: Question, actual: [Value], rerun: [Value]) {
  claim @day_count == old @day_count + 1

  for edit row in @rows {
    slot = question.variables[row.variable].slot
    row.effect.add(defined(actual[slot]), defined(rerun[slot]))
  }

  @spread.record(@day_count, question.intervention.circuit.steps, actual, rerun)
  @day_count += 1
}

fn Estimate.check_for_overflow(self, question: Question) {
  row = @rows.first_where(each => each.effect.has_overflowed()) else return
  name = question.variables[row.variable].name
  fail Mistake { place: name.place, message: "`{name.text}` is too large to summarize" }
}
