// A model together with what was observed, what is forced and what is to be reported.
import ./circuit { Circuit, Forcing, Intervention, Slot }
import ./layout { Layout }
import ./model { Model, Variable }
import ./source { Mistake, Place }
import ./statements { Force, Quoted, Statements }

// A formula that's worked out on the day as it happened.
pub data Reading { slot: Slot, text: Text, place: Place }

// `forced` and `outcomes` are indexes into `variables`.
pub type Question {
  pub readonly circuit: Circuit,  // It has the definitions, and then the readings.
  pub readonly intervention: Intervention,
  pub readonly variables: List<Variable>,
  pub readonly observations: List<Reading>,
  pub readonly forced: Size,
  pub readonly forced_value: Reading,
  pub readonly outcomes: List<Size>,
}
  claim @circuit.extends(@intervention.circuit.value)

pub spec fn Question.layout(self) -> Layout {
  Layout { steps: @circuit.steps, variables: @variables }
}

// Whether the circuit has just these variables, and is to observe and force what the statements
// say.
pub spec fn Question.asks(self, statements: Statements) -> Bool {
  force = statements.force else return false
  @layout().has_just(statements.definitions)
    and are_readings_of(@layout(), @observations, statements.observations)
    and @observations.size == statements.observations.size
    and @variables.all(variable => variable.slot < @intervention.circuit.steps.size)
    and @intervention.forcings is [forcing]
    and @layout().slot_of(force.name.text) == forcing.target
    and @variables.get(@forced)?.slot == forcing.target
    and @forced_value.slot == forcing.source
    and @layout().has_formula(force.value.formula, @forced_value.slot)
}

spec fn are_readings_of(laid_out: Layout, readings: [Reading], written: [Quoted]) -> Bool {
  readings.size <= written.size
    and every at, reading in readings { laid_out.has_formula(written[at].formula, reading.slot) }
}

proof fn readings_stay(older: Layout, newer: Layout, readings: [Reading], written: [Quoted]) {
  require newer.extends(older), are_readings_of(older, readings, written)

  claim are_readings_of(newer, readings, written)
}

pub fn Question.new(statements: Statements) -> Question {
  claim if succeeds { result.asks(statements) }

  var model = Model(statements.definitions)
  equations = Frozen.of(model.circuit)
  spec defined = model.layout()
  var observations = List<Reading>()
  for at, observed in statements.observations {
    invariant model.layout().extends(defined) and identical(model.variables, defined.variables)
    invariant observations.size == at
      and are_readings_of(model.layout(), observations, statements.observations)

    reading = add_observation(edit model, observed)
    observations.push(reading)
  }

  force = statements.force else {
    message = "nothing is forced: add a line `force NAME = VALUE`, or pass --force"
    fail Mistake { place: none, message }
  }

  forced = model.find(force.name)
  spec unforced = model.layout()
  forced_value = add_forced_value(edit model, force, forced)
  proof readings_stay(unforced, model.layout(), observations, statements.observations)
  prove every definition in statements.definitions {
    model.layout().has_definition(definition)
  } by {
    layout.definitions_stay(defined, model.layout(), definition)
  }

  forcing = Forcing { target: model.variables[forced].slot, source: forced_value.slot }
  intervention = Intervention.of(equations, [forcing]) else {
    message = "`{force.name.text}` is a random input, which both runs of a day share; "
      + "copy it to a variable with an equation, and force that"
    fail Mistake { place: force.name.place, message }
  }

  var outcomes = Set.of(statements.reported.map(name => model.find(name))).keys()
  if outcomes.is_empty() { outcomes = final_effects(model.variables, intervention) }

  Question {
    circuit: model.circuit,
    intervention,
    variables: model.variables,
    observations,
    forced,
    forced_value,
    outcomes,
  }
}

fn add_observation(edit model: Model, observed: Quoted) -> Reading {
  condition = model.add_formula(observed.formula)
  if condition.kind is :number {
    fail Mistake { place: observed.place, message: "`observe` needs a condition, such as `x > 0`" }
  }

  Reading { slot: condition.slot, text: observed.text, place: observed.place }
}

fn add_forced_value(edit model: Model, force: Force, forced: Size) -> Reading {
  value = model.add_formula(force.value.formula)
  if model.variables[forced].kind is :condition and value.kind is :number {
    message = "`{force.name.text}` is a condition, so force it to true or false"
    fail Mistake { place: force.value.place, message }
  }

  Reading { slot: value.slot, text: force.value.text, place: force.value.place }
}

// The downstream variables that no equation reads.
fn final_effects(variables: [Variable], intervention: Intervention) -> List<Size> {
  var is_read = List.filled(variables.size, false)
  for variable in variables {
    for read in variable.reads { is_read[read.variable] = true }
  }

  affected(variables, intervention).filter(index => not is_read[index])
}

fn affected(variables: [Variable], intervention: Intervention) -> List<Size> {
  var indexes = List<Size>()
  for index, variable in variables {
    if intervention.is_affected[variable.slot] { indexes.push(index) }
  }

  indexes
}

// The forced variable and those downstream of it, with causes before their effects.
pub fn Question.downstream(self) -> List<Size> { affected(@variables, @intervention) }

pub fn Question.name_of(self, variable: Size) -> Str { @variables[variable].name.text }
