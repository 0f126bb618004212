// A model together with what was observed, what is forced and what is to be reported.
import ./circuit { Circuit, Forcing, Intervention, Slot }
import ./formulas { Name }
import ./layout { Layout }
import ./model { Model, Variable }
import ./source { Mistake, Place }
import ./statements { Force, Quoted, Scenario, Statements }

// A formula that's worked out on the day as it happened.
pub data Reading { slot: Slot, text: Text, place: Place }

// `variable` is an index into the question's variables.
pub data Forced { variable: Size, value: Reading }

// A scenario that's ready to be run.
pub data Plan { name: Name?, forced: List<Forced>, intervention: Intervention }

pub type Question {
  // The definitions fill the first `rerun_size` slots, and the readings follow. A rerun has just
  // the definitions, since a reading is only worked out on the day as it happened.
  pub readonly circuit: Circuit,
  pub readonly rerun_size: Size,

  pub readonly variables: List<Variable>,
  pub readonly observations: List<Reading>,
  pub readonly plans: List<Plan>,
  pub readonly outcomes: List<Size>,  // These are indexes into `variables`.
}
  claim @plans.size > 0 and @outcomes.all(outcome => outcome < @variables.size)
  claim every plan in @plans { @circuit.extends(plan.intervention.circuit.value) }
  claim every plan in @plans { plan.intervention.circuit.steps.size == @rerun_size }

pub spec fn Question.layout(self) -> Layout {
  Layout { steps: @circuit.steps, variables: @variables }
}

// Whether the circuit has just these variables, and is to observe and force what the statements
// say.
pub spec fn Question.asks(self, statements: Statements) -> Bool {
  @layout().has_just(statements.definitions)
    and are_readings_of(@layout(), @observations, statements.observations)
    and @observations.size == statements.observations.size
    and @plans.size == statements.scenarios.size
    and every at, plan in @plans { plan.follows(@layout(), statements.scenarios[at]) }
}

// Whether a plan reruns every variable, and forces just what the scenario says.
pub spec fn Plan.follows(self, laid_out: Layout, scenario: Scenario) -> Bool {
  forcings = @intervention.forcings
  laid_out.variables.all(variable => variable.slot < @intervention.circuit.steps.size)
    and forcings.size == scenario.forces.size
    and @forced.size == scenario.forces.size
    and every at, force in scenario.forces {
      translates_force(laid_out, force, @forced[at], forcings[at])
    }
}

spec fn translates_force(laid_out: Layout, force: Force, forced: Forced, forcing: Forcing) -> Bool {
  laid_out.slot_of(force.name.text) == forcing.target
    and laid_out.variables.get(forced.variable)?.slot == forcing.target
    and forced.value.slot == forcing.source
    and laid_out.has_formula(force.value.formula, forcing.source)
}

spec fn are_readings_of(laid_out: Layout, readings: [Reading], written: [Quoted]) -> Bool {
  readings.size <= written.size
    and every at, reading in readings { laid_out.has_formula(written[at].formula, reading.slot) }
}

proof fn readings_stay(older: Layout, newer: Layout, readings: [Reading], written: [Quoted]) {
  require newer.extends(older), are_readings_of(older, readings, written)

  claim are_readings_of(newer, readings, written)
}

proof fn forces_stay(older: Layout, newer: Layout, force: Force, forced: Forced, forcing: Forcing) {
  require newer.extends(older), identical(newer.variables, older.variables)

  about translates_force(older, force, forced, forcing), newer.extends(older)

  claim if translates_force(older, force, forced, forcing) {
    translates_force(newer, force, forced, forcing)
  }
}

pub fn Question.new(statements: Statements) -> Question {
  claim if succeeds { result.asks(statements) }

  var model = Model(statements.definitions)
  equations = Frozen.of(model.circuit)
  var observations = List<Reading>()
  for at, observed in statements.observations {
    invariant observations.size == at
      and are_readings_of(model.layout(), observations, statements.observations)

    reading = add_observation(edit model, observed)
    observations.push(reading)
  }

  if statements.scenarios.is_empty() {
    message = "nothing is forced: add a line `force NAME = VALUE`, or pass --force"
    fail Mistake { place: none, message }
  }

  spec unforced = model.layout()
  var plans = List<Plan>()
  for at, scenario in statements.scenarios {
    invariant plans.size == at and every done, plan in plans {
      identical(plan.intervention.circuit, equations)
        and plan.follows(model.layout(), statements.scenarios[done])
    }

    plans.push(add_plan(edit model, equations, scenario))
  }

  proof readings_stay(unforced, model.layout(), observations, statements.observations)
  prove every definition in statements.definitions { model.layout().has_definition(definition) }

  outcomes = Set.of(statements.reported.map(name => model.find(name))).keys()
  var question = Question {
    circuit: model.circuit,
    rerun_size: equations.steps.size,
    variables: model.variables,
    observations,
    plans,
    outcomes,
  }

  if question.outcomes.is_empty() { question.outcomes = question.final_effects() }

  question
}

fn add_observation(edit model: Model, observed: Quoted) -> Reading {
  condition = model.add_formula(observed.formula)
  if condition.kind is :number {
    fail Mistake { place: observed.place, message: "`observe` needs a condition, such as `x > 0`" }
  }

  Reading { slot: condition.slot, text: observed.text, place: observed.place }
}

fn add_plan(edit model: Model, equations: Frozen<Circuit>, scenario: Scenario) -> Plan {
  proved require model.variables.all(variable => variable.slot < equations.steps.size)
  claim identical(model.variables, old model.variables)
  claim if succeeds { model.layout().extends((old model).layout()) }
  claim if succeeds {
    result.follows(model.layout(), scenario) and identical(result.intervention.circuit, equations)
  }

  var forced = List<Forced>(), forcings = List<Forcing>()
  for at, force in scenario.forces {
    invariant forced.size == at and forcings.size == at and every done in 0..at {
      translates_force(model.layout(), scenario.forces[done], forced[done], forcings[done])
    }

    added = add_forced(edit model, force)
    forcings.push(Forcing {
      target: model.variables[added.variable].slot,
      source: added.value.slot,
    })

    forced.push(added)
  }

  intervention = Intervention.of(equations, forcings)
    else panic("no forced variable is random, and the parser refuses one that's forced twice")
  Plan { name: scenario.name, forced, intervention }
}

fn add_forced(edit model: Model, force: Force) -> Forced {
  claim identical(model.variables, old model.variables)
  claim if succeeds { model.layout().extends((old model).layout()) }
  claim if succeeds {
    model.variables.get(result.variable) is some(found)
      and translates_force(model.layout(), force, result, Forcing {
        target: found.slot,
        source: result.value.slot,
      })
  }

  variable = model.find(force.name)
  value = model.add_formula(force.value.formula)
  if model.variables[variable].kind is :condition and value.kind is :number {
    message = "`{force.name.text}` is a condition, so force it to true or false"
    fail Mistake { place: force.value.place, message }
  }

  if model.circuit.steps[model.variables[variable].slot] is :random(_) {
    message = "`{force.name.text}` is a random input, which both runs of a day share; "
      + "copy it to a variable with an equation, and force that"
    fail Mistake { place: force.name.place, message }
  }

  Forced {
    variable,
    value: Reading { slot: value.slot, text: force.value.text, place: force.value.place },
  }
}

// The variables that no equation reads, and that some plan affects.
fn Question.final_effects(self) -> List<Size> {
  var is_read = List.filled(@variables.size, false)
  for variable in @variables {
    for read in variable.reads { is_read[read.variable] = true }
  }

  @variables_where(each => not is_read[each] and @plans.any(plan => @affects(plan, each)))
}

fn Question.variables_where(self, is_wanted: fn(Size) -> Bool) -> List<Size> {
  var indexes = List<Size>()
  for index in 0..@variables.size {
    if is_wanted(index) { indexes.push(index) }
  }

  indexes
}

// The variables that a plan forces and those downstream of them, with causes before their effects.
pub fn Question.downstream(self, plan: Plan) -> List<Size> {
  claim every index in 0..@variables.size { @is_unaffected(plan, index) or result.has(index) }

  @variables_where(each => @affects(plan, each))
}

// All the other variables, in the same order.
pub fn Question.unaffected(self, plan: Plan) -> List<Size> {
  @variables_where(each => not @affects(plan, each))
}

pub spec fn Question.is_unaffected(self, plan: Plan, variable: Size) -> Bool {
  @variables.get(variable) is some(found) and plan.intervention.is_affected.get(found.slot) == false
}

// Whether a plan forces a variable, or has it downstream.
pub fn Question.affects(self, plan: Plan, variable: Size) -> Bool {
  claim result == not @is_unaffected(plan, variable)

  plan.intervention.is_affected[@variables[variable].slot]
}

pub spec fn Question.is_target(self, plan: Plan, variable: Size) -> Bool {
  @variables.get(variable) is some(found)
    and circuit.is_target(plan.intervention.forcings, found.slot)
}

pub fn Question.forces(self, plan: Plan, variable: Size) -> Bool {
  claim result == @is_target(plan, variable)

  plan.intervention.is_forced[@variables[variable].slot]
}

pub fn Question.name_of(self, variable: Size) -> Str { @variables[variable].name.text }
