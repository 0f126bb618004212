// The inductions behind the rules about names.
part of meaning

// Whether each slot but a variable's own has the value that its step gives, as in any run of a day.
spec fn follows_steps(question: Question, day: Day, values: [Value], last: Int) -> Bool {
  last < values.size and last < question.circuit.steps.size and every slot in 0..=last {
    question.variables.any(variable => variable.slot == slot)
      or question.circuit.holds_at(slot, day, values)
  }
}

proof fn formula_has_its_value(
  question: Question,
  day: Day,
  values: [Value],
  formula: Formula,
  last: Int,
) {
  require follows_steps(question, day, values, last), question.layout().has_formula(formula, last)

  claim identical(values[last], World { layout: question.layout(), values }.value_of(formula))

  node_has_its_value(question, day, values, formula, last + 1 - formula.size, formula.size - 1)
}

proof fn node_has_its_value(
  question: Question,
  day: Day,
  values: [Value],
  formula: Formula,
  first: Int,
  at: Int,
) {
  require follows_steps(question, day, values, first + formula.size - 1), 0 <= at < formula.size
  require question.layout().has_formula(formula, first + formula.size - 1)
  decreases at

  claim identical(
    values[first + at],
    World { layout: question.layout(), values }.value_of_node(formula, at),
  )

  if formula[at].term is :apply(_, operands) {
    node_has_its_value(question, day, values, formula, first, operand(operands, 0))
    node_has_its_value(question, day, values, formula, first, operand(operands, 1))
    node_has_its_value(question, day, values, formula, first, operand(operands, 2))
  }
}

spec fn is_affected(question: Question, plan: Size, slot: Int) -> Bool {
  Slot.of(slot) is some(known)
    and question.plans.get(plan) is some(found)
    and found.intervention.circuit.is_downstream(known, found.intervention.forcings)
}

proof fn name_is_unaffected(
  statements: Statements,
  question: Question,
  plan: Size,
  downstream: [Text],
  name: Text,
  slot: Slot,
) {
  require question.asks(statements), plan < question.plans.size
  require covers_downstream(downstream, statements.definitions, statements.scenarios[plan])
  require not downstream.has(name), question.layout().slot_of(name) == slot
  decreases slot

  claim not is_affected(question, plan, slot)

  if statements.definitions.first_where(each => each.name.text == name) is some(definition) {
    if definition.body is :equation(formula) {
      first = slot - formula.size
      node_is_unaffected(statements, question, plan, downstream, formula, first, formula.size - 1)
    }
  }
}

proof fn node_is_unaffected(
  statements: Statements,
  question: Question,
  plan: Size,
  downstream: [Text],
  formula: Formula,
  first: Int,
  at: Int,
) {
  require question.asks(statements), plan < question.plans.size
  require covers_downstream(downstream, statements.definitions, statements.scenarios[plan])
  require not mentions_any(formula, downstream), 0 <= at < formula.size
  require question.layout().has_formula(formula, first + formula.size - 1)
  decreases first + at

  claim not is_affected(question, plan, first + at)

  match formula[at].term {
    :number(_) | :truth(_) => {}
    :name(name) => if question.layout().slot_of(name) is some(slot) {
      name_is_unaffected(statements, question, plan, downstream, name, slot)
    }
    :apply(_, operands) => {
      (a, b, c) = (operand(operands, 0), operand(operands, 1), operand(operands, 2))
      node_is_unaffected(statements, question, plan, downstream, formula, first, a)
      node_is_unaffected(statements, question, plan, downstream, formula, first, b)
      node_is_unaffected(statements, question, plan, downstream, formula, first, c)
    }
  }
}
