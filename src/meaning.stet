// The rules that a user relies on, stated for a model's own names and formulas and not for slots.
// Each holds of any question that `Question.new` makes, and any pair behind one of `study.run`'s
// estimates. A scenario is given by its position, `at`. Nothing here runs.
part proofs/meaning

import ./chance { Day }
import ./circuit { Circuit, Slot }
import ./estimate { Pair }
import ./formulas { Formula }
import ./layout { Layout, operand }
import ./operators { Value, false_value, true_value }
import ./question { Question }
import ./sampler
import ./statements { Definition, Scenario, Statements }

// One run of a day, read by name.
spec data World { layout: Layout, values: List<Value> }

spec fn World.value_named(self, name: Text) -> Value {
  slot = try @layout.slot_of(name)
  try @values.get(slot)
}

spec fn World.value_of(self, formula: Formula) -> Value {
  @value_of_node(formula, formula.size - 1)
}

spec fn World.value_of_node(self, formula: Formula, at: Int) -> Value {
  decreases at

  match (try formula.get(at)).term {
    :number(number) => number
    :truth(holds) => if holds { true_value } else { false_value }
    :name(name) => @value_named(name)
    :apply(operator, operands) => {
      (a, b, c) = (operand(operands, 0), operand(operands, 1), operand(operands, 2))
      if a >= at or b >= at or c >= at { return none }
      operator.apply(
        @value_of_node(formula, a),
        @value_of_node(formula, b),
        @value_of_node(formula, c),
      )
    }
  }
}

spec fn World.obeys(self, definition: Definition) -> Bool {
  if definition.body is :equation(formula) {
    identical(@value_named(definition.name.text), @value_of(formula))
  } else {
    true
  }
}

spec fn actual_of(question: Question, pair: Pair) -> World {
  World { layout: question.layout(), values: pair.actual }
}

spec fn rerun_of(question: Question, pair: Pair) -> World {
  World { layout: question.layout(), values: pair.rerun }
}

spec fn is_unchanged(question: Question, pair: Pair, name: Text) -> Bool {
  identical(rerun_of(question, pair).value_named(name), actual_of(question, pair).value_named(name))
}

spec fn is_forced(scenario: Scenario, name: Text) -> Bool {
  scenario.forces.any(force => force.name.text == name)
}

// Whether a pair is a day and its rerun in the scenario at this position.
spec fn is_pair_of(statements: Statements, question: Question, at: Size, pair: Pair) -> Bool {
  question.asks(statements)
    and at < question.plans.size
    and pair.answers(question, question.plans[at])
}

// Rule 1: both runs of a day get the same value for each random input.
pub proof fn random_inputs_are_shared(
  statements: Statements,
  question: Question,
  at: Size,
  pair: Pair,
) {
  require is_pair_of(statements, question, at, pair)

  claim every definition in statements.definitions {
    if definition.body is :random(_, _, _) { is_unchanged(question, pair, definition.name.text) }
  }
}

// Rule 1 again: so do the reruns of one day in any two scenarios.
pub proof fn scenarios_share_random_inputs(
  statements: Statements,
  question: Question,
  first_at: Size,
  first: Pair,
  second_at: Size,
  second: Pair,
) {
  require is_pair_of(statements, question, first_at, first)
  require is_pair_of(statements, question, second_at, second), first.day == second.day

  claim every definition in statements.definitions {
    if definition.body is :random(_, _, _) {
      agree_on(rerun_of(question, first), rerun_of(question, second), definition.name.text)
    }
  }
}

// Whether these names include the forced ones, and each whose equation mentions one of them. The
// names that are downstream are the fewest that do.
spec fn covers_downstream(names: [Text], definitions: [Definition], scenario: Scenario) -> Bool {
  scenario.forces.all(force => names.has(force.name.text)) and every definition in definitions {
    if definition.body is :equation(formula) and mentions_any(formula, names) {
      names.has(definition.name.text)
    }
  }
}

spec fn mentions_any(formula: Formula, names: [Text]) -> Bool {
  formula.any(node => node.term is :name(name) and names.has(name))
}

// Rule 2: a scenario changes nothing but what it forces and what's downstream of that.
pub proof fn only_downstream_changes(
  statements: Statements,
  question: Question,
  at: Size,
  pair: Pair,
  downstream: [Text],
  name: Text,
) {
  require is_pair_of(statements, question, at, pair), not downstream.has(name)
  require covers_downstream(downstream, statements.definitions, statements.scenarios[at])

  claim is_unchanged(question, pair, name)

  if question.layout().slot_of(name) is some(slot) {
    name_is_unaffected(statements, question, at, downstream, name, slot)
  }
}

// Rule 3: every equation holds on the day as it happened, and all but the forced ones in its rerun.
pub proof fn equations_hold(
  statements: Statements,
  question: Question,
  at: Size,
  pair: Pair,
  definition: Definition,
) {
  require is_pair_of(statements, question, at, pair)
  require statements.definitions.any(each => identical(each, definition))

  claim actual_of(question, pair).obeys(definition)
  claim is_forced(statements.scenarios[at], definition.name.text)
    or rerun_of(question, pair).obeys(definition)

  if definition.body is :equation(formula)
      and question.layout().slot_of(definition.name.text) is some(slot) {
    formula_has_its_value(question, pair.day, pair.actual, formula, slot - 1)
    formula_has_its_value(question, pair.day, pair.rerun, formula, slot - 1)
  }
}

// Rule 3 again: each forced variable has the value that its new formula had on the actual day.
pub proof fn the_forces_hold(
  statements: Statements,
  question: Question,
  at: Size,
  pair: Pair,
  position: Size,
) {
  require is_pair_of(statements, question, at, pair)

  claim if statements.scenarios[at].forces.get(position) is some(force) {
    identical(
      rerun_of(question, pair).value_named(force.name.text),
      actual_of(question, pair).value_of(force.value.formula),
    )
  }

  if statements.scenarios[at].forces.get(position) is some(force) {
    source = question.plans[at].intervention.forcings[position].source
    formula_has_its_value(question, pair.day, pair.actual, force.value.formula, source)
  }
}

// Rule 4: what `study.run` calls a day that fits is one on which every `observe` is true.
pub proof fn fitting_means_observed(
  statements: Statements,
  question: Question,
  day: Day,
  values: [Value],
) {
  require question.asks(statements), question.circuit.is_run(day, values)

  claim sampler.day_fits(question, day.seed, day.number)
    == every observed in statements.observations {
      World { layout: question.layout(), values }.value_of(observed.formula) == true_value
    }

  prove every at, observed in statements.observations {
    identical(
      question.circuit.value_on(day, question.observations[at].slot),
      World { layout: question.layout(), values }.value_of(observed.formula),
    )
  } by {
    formula_has_its_value(question, day, values, observed.formula, question.observations[at].slot)
    circuit.run_has_value(question.circuit, day, values, question.observations[at].slot)
  }
}

// A day and its rerun in one scenario, with the question that they came from.
spec data Replay { statements: Statements, question: Question, at: Size, pair: Pair }

spec fn Replay.actual(self) -> World { actual_of(@question, @pair) }
spec fn Replay.rerun(self) -> World { rerun_of(@question, @pair) }

spec fn agree_on(first: World, second: World, name: Text) -> Bool {
  identical(first.value_named(name), second.value_named(name))
}

// Rule 8: the equations, a scenario's own forces and the day's random inputs settle every value in
// both runs. So it can't matter which other scenarios there are, or where this one is among them.
pub proof fn other_scenarios_play_no_part(one: Replay, other: Replay, name: Text) {
  require is_pair_of(one.statements, one.question, one.at, one.pair)
  require is_pair_of(other.statements, other.question, other.at, other.pair)
  require identical(one.statements.definitions, other.statements.definitions)
  require identical(one.statements.scenarios[one.at], other.statements.scenarios[other.at])
  require every definition in one.statements.definitions {
    definition.body is :equation(_) or agree_on(one.actual(), other.actual(), definition.name.text)
  }

  claim agree_on(one.actual(), other.actual(), name) and agree_on(one.rerun(), other.rerun(), name)

  definitions = one.statements.definitions
  scenario = one.statements.scenarios[one.at]
  prove every definition in definitions {
    is_settled(one.actual(), other.actual(), definition)
  } by {
    equations_hold(one.statements, one.question, one.at, one.pair, definition)
    equations_hold(other.statements, other.question, other.at, other.pair, definition)
  }

  prove every each: Text { agree_on(one.actual(), other.actual(), each) } by {
    worlds_agree(one.question.circuit, one.actual(), other.actual(), definitions, each)
  }

  prove every position, force in scenario.forces {
    agree_on(one.rerun(), other.rerun(), force.name.text)
  } by {
    the_forces_hold(one.statements, one.question, one.at, one.pair, position)
    the_forces_hold(other.statements, other.question, other.at, other.pair, position)
    nodes_agree(one.actual(), other.actual(), force.value.formula, force.value.formula.size - 1)
  }

  random_inputs_are_shared(one.statements, one.question, one.at, one.pair)
  random_inputs_are_shared(other.statements, other.question, other.at, other.pair)
  prove every definition in definitions { is_settled(one.rerun(), other.rerun(), definition) } by {
    equations_hold(one.statements, one.question, one.at, one.pair, definition)
    equations_hold(other.statements, other.question, other.at, other.pair, definition)
  }

  worlds_agree(one.question.circuit, one.rerun(), other.rerun(), definitions, name)
}
