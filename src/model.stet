// Checks a model's definitions, and builds their circuit.
import graph
import ./chance { Day, Distribution, Family, Input }
import ./circuit { Circuit, Slot, Step }
import ./formulas { Formula, Name }
import ./layout { Layout }
import ./operators { Kind, Operator, false_value, true_value }
import ./source { Mistake, Place }
import ./statements { Definition }

// One mention of a variable in a formula. It has a slot of its own, so that a change can be traced
// through it.
pub data Read { variable: Size, slot: Slot }

// A formula that has been added to the circuit.
pub data Expression { slot: Slot, kind: Kind, reads: List<Read> }

// Every variable has a slot of its own, so forcing `b` in `b = a` leaves `a` alone.
pub data Variable { name: Name, slot: Slot, kind: Kind, reads: List<Read> }

pub type Model {
  pub readonly circuit: Circuit = Circuit(),
  pub readonly variables: List<Variable> = [],  // Each comes after those that it reads.
  indexes: Map<Text, Size> = Map(),
}
  claim every name, index in @indexes {
    index < @variables.size and @variables[index].name.text == name
  }
  claim every index, variable in @variables {
    @indexes.get(variable.name.text) == index and variable.slot < @circuit.steps.size
  }
  claim every index, variable in @variables {
    every earlier in 0..index { @variables[earlier].slot < variable.slot }
  }

pub spec fn Model.layout(self) -> Layout { Layout { steps: @circuit.steps, variables: @variables } }

pub fn Model.new(definitions: [Definition]) -> Model {
  claim if succeeds { result.layout().has_just(definitions) }

  var model = Model {}
  order = dependency_order(definitions)
  for at, index in order {
    invariant every done in 0..at {
      order[done] < definitions.size and model.layout().has_definition(definitions[order[done]])
    }

    spec before = model.layout()
    model.define(definitions[index])
    prove every done in 0..at { model.layout().has_definition(definitions[order[done]]) } by {
      layout.definitions_stay(before, model.layout(), definitions[order[done]])
    }
  }

  model
}

// Returns the variable's index.
pub fn Model.find(self, name: Name) -> Size {
  claim if succeeds {
    result < @variables.size and @layout().slot_of(name.text) == @variables[result].slot
  }

  look_up(@indexes, name)
}

fn look_up(indexes: Map<Text, Size>, name: Name) -> Size {
  indexes.get(name.text)
    else fail Mistake { place: name.place, message: "`{name.text}` isn't defined" }
}

fn names_in(formula: Formula) -> List<Name> {
  formula.filter_map(node => {
    :name(text) = node.term else return none
    Name { text, place: node.place }
  })
}

fn dependency_order(definitions: [Definition]) -> List<u32> {
  claim if succeeds {
    every index in 0..definitions.size { result.any(each => each == index) }
  }

  var indexes = Map<Text, Size>()
  for index, definition in definitions {
    name = definition.name
    if indexes.has(name.text) {
      fail Mistake { place: name.place, message: "`{name.text}` is already defined" }
    }

    indexes[name.text] = index
  }

  var needs = graph.Graph.new()
  for definition in definitions {
    if definition.body is :equation(formula) {
      for name in names_in(formula) { needs.add(look_up(indexes, name)) }
    }

    needs.end_node()
  }

  needs.reverse_toposort() catch cycle {
    first = definitions[cycle.nodes[0]].name
    chain = cycle.nodes.map(index => definitions[index].name.text).join(" needs ")
    message = "`{first.text}` depends on itself: {chain} needs {first.text}"
    fail Mistake { place: first.place, message }
  }
}

fn Model.define(edit self, definition: Definition) {
  require not @indexes.has(definition.name.text)
  claim if succeeds {
    @layout().extends((old self).layout()) and @layout().has_definition(definition)
  }

  claim if succeeds {
    @variables.size == (old @variables).size + 1
      and @variables[@variables.size - 1].name.text == definition.name.text
  }

  name = definition.name
  variable = match definition.body {
    :equation(formula) => {
      value = @add_formula(formula)
      slot = @circuit.add(:same_as(value.slot))
      Variable { name, slot, kind: value.kind, reads: value.reads }
    }
    :random(family, parameters, place) => {
      slot = @circuit.add(:random(Input(name.text, distribution_of(family, parameters, place))))
      Variable {
        name,
        slot,
        kind: if family is :bernoulli { :condition } else { :number },
        reads: [],
      }
    }
  }

  @indexes[name.text] = @variables.size
  @variables.push(variable)
}

fn distribution_of(family: Family, parameters: [Formula], place: Place) -> Distribution {
  var numbers = List<F64>()
  for parameter in parameters {
    if names_in(parameter).first() is some(name) {
      message = "a random input can't depend on `{name.text}`, since both runs of a day share its "
        + "value; scale it in an equation, or pass it to poisson_at or binomial_at"
      fail Mistake { place: name.place, message }
    }

    var scratch = Model {}
    slot = scratch.add_formula(parameter).slot
    number = scratch.circuit.run_at_once(Day { seed: 0, number: 0 })[slot]
      else fail Mistake { place, message: "a parameter of this distribution is undefined" }
    numbers.push(number)
  }

  Distribution.of(family, numbers) else fail Mistake { place, message: "expected {family.usage}" }
}

pub fn Model.add_formula(edit self, formula: Formula) -> Expression {
  claim identical(@variables, old @variables) and identical(@indexes, old @indexes)
  claim if succeeds { @layout().extends((old self).layout()) }
  claim if succeeds {
    result.slot == @circuit.steps.size - 1 and @layout().has_formula(formula, result.slot)
  }

  first_slot = @circuit.steps.size
  var kinds = List<Kind>(), reads = List<Read>()
  for at, node in formula {
    invariant @circuit.steps.size == first_slot + at and @layout().extends((old self).layout())

    (step, kind): (Step, Kind) = match node.term {
      :number(number) => (:constant(number), :number)
      :truth(holds) => (:constant(if holds { true_value } else { false_value }), :condition)
      :name(text) => {
        variable = @find(Name { text, place: node.place })
        reads.push(Read { variable, slot: first_slot + at })
        (:same_as(@variables[variable].slot), @variables[variable].kind)
      }
      :apply(operator, operands) => {
        slots = List.filled_by(3, i => first_slot + operands[min(i, operands.size - 1)])
        result_kind = kind_of(operator, operands.map(operand => kinds[operand]), node.place)
        (:apply(operator, slots[0], slots[1], slots[2]), result_kind)
      }
    }

    _ = @circuit.add(step)
    kinds.push(kind)
  }

  Expression { slot: first_slot + formula.size - 1, kind: kinds[formula.size - 1], reads }
}

// A condition can be used as a number, like a dummy variable, but a number isn't a condition.
fn kind_of(operator: Operator, operands: [Kind], place: Place) -> Kind {
  tested = match operator {
    :either | :both | :invert => operands
    :choose => operands[..1]
    else => operands[..0]
  }

  if tested.has(:number) {
    fail Mistake { place, message: "`{operator.symbol}` needs a condition, such as `x > 0`" }
  }

  if operator is :choose and not operands.has(:number) { :condition } else { operator.gives }
}
