// The inductions behind the rules about names.
part of meaning

// Whether each slot but a variable's own has the value that its step gives, as in any run of a day.
spec fn follows_steps(question: Question, day: Day, values: [Value], last: Int) -> Bool {
  last < values.size and last < question.circuit.steps.size and every slot in 0..=last {
    question.variables.any(variable => variable.slot == slot)
      or question.circuit.holds_at(slot, day, values)
  }
}

proof fn formula_has_its_value(
  question: Question,
  day: Day,
  values: [Value],
  formula: Formula,
  last: Int,
) {
  require follows_steps(question, day, values, last), question.layout().has_formula(formula, last)

  claim identical(values[last], World { layout: question.layout(), values }.value_of(formula))

  node_has_its_value(question, day, values, formula, last + 1 - formula.size, formula.size - 1)
}

proof fn node_has_its_value(
  question: Question,
  day: Day,
  values: [Value],
  formula: Formula,
  first: Int,
  at: Int,
) {
  require follows_steps(question, day, values, first + formula.size - 1), 0 <= at < formula.size
  require question.layout().has_formula(formula, first + formula.size - 1)
  decreases at

  claim identical(
    values[first + at],
    World { layout: question.layout(), values }.value_of_node(formula, at),
  )

  if formula[at].term is :apply(_, operands) {
    node_has_its_value(question, day, values, formula, first, operand(operands, 0))
    node_has_its_value(question, day, values, formula, first, operand(operands, 1))
    node_has_its_value(question, day, values, formula, first, operand(operands, 2))
  }
}

spec fn is_affected(question: Question, plan: Size, slot: Int) -> Bool {
  Slot.of(slot) is some(known)
    and question.plans.get(plan) is some(found)
    and found.intervention.circuit.is_downstream(known, found.intervention.forcings)
}

proof fn name_is_unaffected(
  statements: Statements,
  question: Question,
  plan: Size,
  downstream: [Text],
  name: Text,
  slot: Slot,
) {
  require question.asks(statements), plan < question.plans.size
  require covers_downstream(downstream, statements.definitions, statements.scenarios[plan])
  require not downstream.has(name), question.layout().slot_of(name) == slot
  decreases slot

  claim not is_affected(question, plan, slot)

  if statements.definitions.first_where(each => each.name.text == name) is some(definition) {
    if definition.body is :equation(formula) {
      first = slot - formula.size
      node_is_unaffected(statements, question, plan, downstream, formula, first, formula.size - 1)
    }
  }
}

proof fn node_is_unaffected(
  statements: Statements,
  question: Question,
  plan: Size,
  downstream: [Text],
  formula: Formula,
  first: Int,
  at: Int,
) {
  require question.asks(statements), plan < question.plans.size
  require covers_downstream(downstream, statements.definitions, statements.scenarios[plan])
  require not mentions_any(formula, downstream), 0 <= at < formula.size
  require question.layout().has_formula(formula, first + formula.size - 1)
  decreases first + at

  claim not is_affected(question, plan, first + at)

  match formula[at].term {
    :number(_) | :truth(_) => {}
    :name(name) => if question.layout().slot_of(name) is some(slot) {
      name_is_unaffected(statements, question, plan, downstream, name, slot)
    }
    :apply(_, operands) => {
      (a, b, c) = (operand(operands, 0), operand(operands, 1), operand(operands, 2))
      node_is_unaffected(statements, question, plan, downstream, formula, first, a)
      node_is_unaffected(statements, question, plan, downstream, formula, first, b)
      node_is_unaffected(statements, question, plan, downstream, formula, first, c)
    }
  }
}

// Whether two runs agree on a variable, or else both follow its equation.
spec fn is_settled(first: World, second: World, definition: Definition) -> Bool {
  agree_on(first, second, definition.name.text)
    or (definition.body is :equation(_) and first.obeys(definition) and second.obeys(definition))
}

// The circuit shows that no equation depends on itself.
proof fn worlds_agree(
  circuit: Circuit,
  first: World,
  second: World,
  definitions: [Definition],
  name: Text,
) {
  require identical(first.layout.steps, circuit.steps)
  require first.layout.has_just(definitions), second.layout.has_just(definitions)
  require every definition in definitions { is_settled(first, second, definition) }
  decreases first.layout.slot_of(name) else 0

  claim agree_on(first, second, name)

  if definitions.first_where(each => each.name.text == name) is some(definition)
      and definition.body is :equation(formula) {
    prove every node in formula {
      if node.term is :name(read) { agree_on(first, second, read) }
    } by {
      if node.term is :name(read) { worlds_agree(circuit, first, second, definitions, read) }
    }

    nodes_agree(first, second, formula, formula.size - 1)
  }
}

proof fn nodes_agree(first: World, second: World, formula: Formula, at: Int) {
  require every node in formula {
    if node.term is :name(name) { agree_on(first, second, name) }
  }

  decreases at

  claim identical(first.value_of_node(formula, at), second.value_of_node(formula, at))

  if formula.get(at)?.term is some(:apply(_, operands)) {
    (a, b, c) = (operand(operands, 0), operand(operands, 1), operand(operands, 2))
    if a < at and b < at and c < at {
      nodes_agree(first, second, formula, a)
      nodes_agree(first, second, formula, b)
      nodes_agree(first, second, formula, c)
    }
  }
}
