// Words the mistakes that stop a study, which are values that are undefined or too large.
import ./chance { Day }
import ./operators { Value }
import ./question { Plan, Question, Reading }
import ./source { Mistake }

pub fn undefined_reading(reading: Reading, day: Day) -> Mistake {
  Mistake { place: reading.place, message: "`{reading.text}` is undefined on day {day.label()}" }
}

// Blames a run's first undefined variable, if it has one. That one's own inputs are all defined.
// `when` comes before the day in the message.
pub fn check_variables(question: Question, values: [Value], when: Str, day: Day) {
  variable = question.variables.first_where(each => values[each.slot] is none) else return
  var message = "`{variable.name.text}` is undefined {when} day {day.label()}"
  var inputs = Set<Text>()
  for read in variable.reads {
    inputs.add("{question.name_of(read.variable)} = {defined(values[read.slot])}")
  }

  if not inputs.is_empty() { message += ", where {inputs.keys().join(", ")}" }
  fail Mistake { place: variable.name.place, message }
}

pub fn defined(value: Value) -> F64 { value else panic("check_variables found this to be defined") }

pub fn too_large(question: Question, variable: Size) -> Mistake {
  name = question.variables[variable].name
  Mistake { place: name.place, message: "`{name.text}` is too large to summarize" }
}

// A `force` has no name, so its mistakes stay as they are.
pub fn in_scenario(plan: Plan, mistake: Mistake) -> Mistake {
  name = plan.name else return mistake
  Mistake { ..mistake, message: "in scenario `{name.text}`, {mistake.message}" }
}
