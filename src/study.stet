// Samples days, keeps those that fit the observations, and reruns each of them.
import ./chance { Day }
import ./effect { Effect }
import ./operators { Value, false_value, true_value }
import ./question { Question, Reading }
import ./source { Mistake }
import ./spread { Runs, Spread }

// The first `example_count` days that are kept have their outcomes saved, to be shown.
pub data Sampling { seed: u64, day_count: Size, example_count: Size = 0 }

pub data Row { variable: Size, effect: Effect }
pub data Example { day: Day, variable: Size, actual: F64, rerun: F64 }

// A kept day, with the value of every slot in both of its runs.
pub spec data Pair { day: Day, actual: List<Value>, rerun: List<Value> }

// What the kept days say. It has a row for each downstream variable and each outcome.
pub type Estimate {
  pub readonly day_count: Size = 0,
  pub readonly rows: List<Row>,
  pub readonly spread: Spread,
  pub readonly examples: List<Example> = [],
  pub readonly pairs: ProofOnly<List<Pair>> = proof_only([]),  // Only claims have these.
}
  claim @day_count == @pairs.size

pub data Study {
  sampling: Sampling,
  fit_counts: List<Size>,  // For each observation, the number of days that fit it.
  estimate: Estimate?,
}

// Whether every observation is true of a day. Only claims use this and the next three.
fn day_fits(question: Question, seed: u64, number: Size) -> Bool {
  all_are_true(question.observations, question.circuit.run(Day { seed, number }))
}

pub fn all_are_true(observations: [Reading], values: [Value]) -> Bool {
  observations.all(
    observation => values.get(observation.slot) is some(value) and value == true_value
  )
}

fn day_meets(question: Question, observation: Reading, seed: u64, number: Size) -> Bool {
  values = question.circuit.run(Day { seed, number })
  values.get(observation.slot) is some(value) and value == true_value
}

fn is_day_in_doubt(question: Question, seed: u64, number: Size) -> Bool {
  values = question.circuit.run(Day { seed, number })
  not all_are_true(question.observations, values)
    and not question.observations.any(
      observation => values.get(observation.slot) is some(value) and value == false_value
    )
}

spec fn are_fit_counts(counts: [Size], question: Question, seed: u64, day_count: Size) -> Bool {
  counts.size == question.observations.size and every at, observation in question.observations {
    counts[at] == range_list(0, day_count).count(n => day_meets(question, observation, seed, n))
  }
}

// Whether a pair is a day as it happened, and the same day with the forced value.
pub spec fn Pair.answers(self, question: Question) -> Bool {
  question.circuit.is_run(@day, @actual) and question.intervention.is_pair(@day, @actual, @rerun)
}

// Whether a row's statistics are those of its variable in all of these pairs, and in no others.
spec fn Row.summarizes(self, question: Question, pairs: [Pair]) -> Bool {
  @effect.pairs.size == pairs.size and every at, pair in pairs {
    question.variables.get(@variable) is some(variable)
      and is_at(pair.actual, variable.slot, @effect.pairs[at].0)
      and is_at(pair.rerun, variable.slot, @effect.pairs[at].1)
  }
}

spec fn Estimate.has_rows_for(self, variables: [Size]) -> Bool {
  variables.all(variable => @rows.map(row => row.variable).has(variable))
}

// Whether each link has just those pairs in which one of its reads gets credit for the change.
spec fn Estimate.has_true_links(self, question: Question) -> Bool {
  steps = question.intervention.circuit.steps
  every link in @spread.links {
    every at: Int {
      link.days.has(at)
        == (@pairs.get(at) is some(pair) and link.slots.any(slot => {
          Runs { actual: pair.actual, rerun: pair.rerun }.credits(
            steps, @spread.downstream_slots, slot,
          )
        }))
    }
  }
}

spec fn is_at(values: [Value], slot: Size, number: F64) -> Bool {
  slot < values.size and values[slot] is some(value) and identical(value, number)
}

// Fails if a value is undefined on a day that no observation rules out. Skipping such a day would
// bias the estimate without anyone having asked for that.
pub fn run(question: Question, sampling: Sampling) -> Study {
  // The days that count are exactly those that fit. If there are none, there's no estimate.
  claim if succeeds {
    fitting = range_list(0, sampling.day_count).count(n => day_fits(question, sampling.seed, n))
    match result.estimate {
      some(estimate) => estimate.day_count == fitting and fitting > 0
      none => fitting == 0
    }
  }

  // A day is only dropped for an observation that's false, and never for one that's undefined.
  claim if succeeds {
    every number in 0..sampling.day_count { not is_day_in_doubt(question, sampling.seed, number) }
  }

  // Its pairs are those very days, once each, and every row takes in all of them.
  claim if succeeds and result.estimate is some(estimate) {
    estimate.pairs.map(pair => pair.day.number)
        == range_list(0, sampling.day_count).filter(n => day_fits(question, sampling.seed, n))
      and estimate.pairs.all(pair => pair.day.seed == sampling.seed and pair.answers(question))
      and estimate.rows.all(row => row.summarizes(question, estimate.pairs))
  }

  // No outcome is left without a row.
  claim if succeeds and result.estimate is some(estimate) {
    estimate.has_rows_for(question.outcomes)
  }

  claim if succeeds and result.estimate is some(estimate) { estimate.has_true_links(question) }

  claim if succeeds {
    are_fit_counts(result.fit_counts, question, sampling.seed, sampling.day_count)
  }

  var estimate = Estimate(question)
  var fit_counts = List<Size>.filled(question.observations.size, 0)
  for number in 0..sampling.day_count {
    invariant estimate.day_count
      == range_list(0, number).count(n => day_fits(question, sampling.seed, n))
    invariant estimate.pairs.map(pair => pair.day.number)
      == range_list(0, number).filter(n => day_fits(question, sampling.seed, n))
    invariant estimate.pairs.all(pair => pair.day.seed == sampling.seed and pair.answers(question))
    invariant estimate.rows.all(row => row.summarizes(question, estimate.pairs))
    invariant estimate.has_rows_for(question.outcomes) and estimate.has_true_links(question)
    invariant every done in 0..number { not is_day_in_doubt(question, sampling.seed, done) }
    invariant are_fit_counts(fit_counts, question, sampling.seed, number)

    day = Day { seed: sampling.seed, number }
    actual = question.circuit.run(day)
    for index, observation in question.observations {
      invariant fit_counts.size == question.observations.size
      invariant every at, each in question.observations {
        counted = if at < index { number + 1 } else { number }
        fit_counts[at]
          == range_list(0, counted).count(n => day_meets(question, each, sampling.seed, n))
      }

      if actual[observation.slot] == true_value { fit_counts[index] += 1 }
    }

    if not is_kept(question, day, actual) { continue }
    if actual[question.forced_value.slot] is none { fail undefined(question.forced_value, day) }
    rerun = question.intervention.rerun(day, actual)
    check_variables(question, rerun, "in the rerun of", day)
    if estimate.day_count < sampling.example_count {
      estimate.examples.append(examples_of(question, day, actual, rerun))
    }

    estimate.add(question, proof_only(day), actual, rerun)
  }

  estimate.check_for_overflow(question)
  Study { sampling, fit_counts, estimate: if estimate.day_count > 0 { estimate } else { none } }
}

fn is_kept(question: Question, day: Day, actual: [Value]) -> Bool {
  claim if succeeds { result == all_are_true(question.observations, actual) }

  if question.observations.any(observation => actual[observation.slot] == false_value) {
    return false
  }

  check_variables(question, actual, "on", day)
  for observation in question.observations {
    if actual[observation.slot] != true_value { fail undefined(observation, day) }
  }

  true
}

fn undefined(reading: Reading, day: Day) -> Mistake {
  Mistake { place: reading.place, message: "`{reading.text}` is undefined on day {day.label()}" }
}

// Blames the first undefined variable, whose own inputs must all be defined.
fn check_variables(question: Question, values: [Value], when: Str, day: Day) {
  variable = question.variables.first_where(each => values[each.slot] is none) else return
  var message = "`{variable.name.text}` is undefined {when} day {day.label()}"
  var inputs = Set<Text>()
  for read in variable.reads {
    inputs.add("{question.variables[read.variable].name.text} = {defined(values[read.slot])}")
  }

  if not inputs.is_empty() { message += ", where {inputs.keys().join(", ")}" }
  fail Mistake { place: variable.name.place, message }
}

fn defined(value: Value) -> F64 { value else panic("check_variables found this to be defined") }

fn examples_of(question: Question, day: Day, actual: [Value], rerun: [Value]) -> List<Example> {
  question.outcomes.map(variable => {
    slot = question.variables[variable].slot
    Example { day, variable, actual: defined(actual[slot]), rerun: defined(rerun[slot]) }
  })
}

fn Estimate.new(question: Question) -> Estimate {
  claim result.day_count == 0 and result.pairs.size == 0
  claim result.rows.all(row => row.effect.pairs.size == 0)
  claim result.has_rows_for(question.outcomes) and result.has_true_links(question)

  var variables = Set.of(question.downstream())
  variables.extend(question.outcomes)
  rows = variables.keys().map(variable => Row { variable, effect: Effect() })
  Estimate { rows, spread: Spread(question) }
}

fn Estimate.add(
  edit self,
  question: Question,
  day: ProofOnly<Day>,
  actual: [Value],
  rerun: [Value],
) {
  proved require @rows.all(row => row.summarizes(question, @pairs))
  proved require @has_true_links(question)
  claim @has_true_links(question)
  claim @day_count == old @day_count + 1
  claim identical(@pairs, old @pairs + [Pair { day, actual, rerun }])
  claim @rows.all(row => row.summarizes(question, @pairs))
  claim @rows.map(row => row.variable) == (old @rows).map(row => row.variable)

  @pairs = proof_only(@pairs + [Pair { day, actual, rerun }])
  for edit row in @rows {
    slot = question.variables[row.variable].slot
    row.effect.add(defined(actual[slot]), defined(rerun[slot]))
  }

  @spread.record(@day_count, question.intervention.circuit.value, actual, rerun)
  @day_count += 1
}

fn Estimate.check_for_overflow(self, question: Question) {
  row = @rows.first_where(each => each.effect.has_overflowed()) else return
  name = question.variables[row.variable].name
  fail Mistake { place: name.place, message: "`{name.text}` is too large to summarize" }
}
