// Draws days one by one, and tells which of them fit the observations.
import ./chance { Day }
import ./circuit { Stages }
import ./operators { Value, false_value, true_value }
import ./question { Question, Reading }
import ./stops

pub type Sampler {
  stages: Stages,                       // The early one is just what the observations need.
  pub readonly actual: List<Value>,     // The last day's run, which is only whole if that day fit.
  pub readonly fit_counts: List<Size>,  // For each observation, the number of days that fit it.
}

pub fn Sampler.new(question: Question) -> Sampler {
  claim result.is_for(question) and result.fit_counts.all(count => count == 0)

  Sampler {
    stages: question.circuit.stages_for(question.observations.map(each => each.slot)),
    actual: List<Value>.filled(question.circuit.steps.size, none),
    fit_counts: List.filled(question.observations.size, 0),
  }
}

// Counts the next day, and returns whether it fits. Fails if a value is undefined on a day that no
// observation rules out, since skipping that day would bias the estimate.
pub fn Sampler.draw(edit self, question: Question, day: Day) -> Bool {
  proved require @is_for(question), are_fit_counts(@fit_counts, question, day.seed, day.number)
  claim @is_for(question) and are_fit_counts(@fit_counts, question, day.seed, day.number + 1)
  claim if succeeds { result == day_fits(question, day.seed, day.number) }
  claim if succeeds { not is_day_in_doubt(question, day.seed, day.number) }
  claim if succeeds and result { question.circuit.is_run(day, @actual) }

  run_observations(question, @stages, day, edit @actual)
  var is_ruled_out = false
  for index, observation in question.observations {
    answer = @actual[observation.slot]
    if answer == false_value {
      is_ruled_out = true
    } else if answer == true_value {
      @fit_counts[index] += 1
    }
  }

  if is_ruled_out { return false }

  run_rest(question, @stages, day, edit @actual)
  true
}

// Works out just what the observations need. The other values are left over from earlier days.
fn run_observations(question: Question, stages: Stages, day: Day, edit actual: [Value]) {
  proved require are_stages(stages, question), actual.size == question.circuit.steps.size
  claim has_run_early(actual, question, stages, day)
  claim every observation in question.observations {
    observation.slot < actual.size
      and identical(actual[observation.slot], question.circuit.value_on(day, observation.slot))
  } by {
    circuit.value_is_final(question.circuit, stages.early, day, actual, observation.slot)
  }

  question.circuit.run_stage(stages.early, day, edit actual)
}

// Works out the rest of a day that no observation rules out.
fn run_rest(question: Question, stages: Stages, day: Day, edit actual: [Value]) {
  proved require are_stages(stages, question), actual.size == question.circuit.steps.size
  proved require has_run_early(actual, question, stages, day)
  claim question.circuit.is_run(day, actual)
  claim if succeeds {
    question.observations.all(
      each => each.slot < actual.size and (old actual)[each.slot] == true_value
    )
  }

  question.circuit.run_stage(stages.late, day, edit actual)
  stops.check_variables(question, actual, "on", day)
  for observation in question.observations {
    if actual[observation.slot] != true_value { fail stops.undefined_reading(observation, day) }
  }
}

// The rest of this file defines the terms that claims use.

// Whether every observation is true of a day.
pub spec fn day_fits(question: Question, seed: u64, number: Size) -> Bool {
  question.observations.all(observation => day_meets(question, observation, seed, number))
}

spec fn day_meets(question: Question, observation: Reading, seed: u64, number: Size) -> Bool {
  question.circuit.value_on(Day { seed, number }, observation.slot) == true_value
}

pub spec fn fitting_days(question: Question, seed: u64, day_count: Size) -> List<Day> {
  range_list(0, day_count)
    .filter(number => day_fits(question, seed, number))
    .map(number => Day { seed, number })
}

// Whether a day neither fits nor is ruled out, because an observation is undefined.
pub spec fn is_day_in_doubt(question: Question, seed: u64, number: Size) -> Bool {
  not day_fits(question, seed, number)
    and question.observations.all(
      observation => question.circuit.value_on(Day { seed, number }, observation.slot)
        != false_value
    )
}

pub spec fn are_fit_counts(counts: [Size], question: Question, seed: u64, day_count: Int) -> Bool {
  counts.size == question.observations.size and every at, observation in question.observations {
    counts[at] == range_list(0, day_count).count(n => day_meets(question, observation, seed, n))
  }
}

pub spec fn Sampler.is_for(self, question: Question) -> Bool {
  are_stages(@stages, question)
    and @actual.size == question.circuit.steps.size
    and @fit_counts.size == question.observations.size
}

spec fn are_stages(stages: Stages, question: Question) -> Bool {
  opaque

  question.circuit.has_stages(stages)
    and question.observations.all(observation => stages.early.has(observation.slot))
}

spec fn has_run_early(values: [Value], question: Question, stages: Stages, day: Day) -> Bool {
  opaque

  stages.early.all(
    slot => slot < values.size == question.circuit.steps.size
      and question.circuit.holds_at(slot, day, values)
  )
}
