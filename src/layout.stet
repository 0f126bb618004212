// Says where a model's names and formulas are in its circuit. Only claims use this module.
import ./circuit { Slot, Step }
import ./formulas { Formula, Term }
import ./model { Variable }
import ./operators { false_value, true_value }
import ./statements { Definition }

pub spec data Layout { steps: List<Step>, variables: List<Variable> }

pub spec fn Layout.slot_of(self, name: Text) -> Slot? {
  claim if result is some(slot) {
    any variable in @variables { variable.name.text == name and variable.slot == slot }
  }

  at = try @variables.find_where(variable => variable.name.text == name)
  @variables[at].slot
}

// An operator with fewer than three operands repeats its last.
pub spec fn operand(operands: [Size], position: Size) -> Size {
  operands.get(position) else operands.last() else 0
}

// Whether a step is the translation of a term, in a formula that starts at the slot `first`.
pub spec fn Layout.translates(self, step: Step, term: Term, first: Int) -> Bool {
  match (term, step) {
    (:number(number), :constant(value)) => identical(value, number)
    (:truth(holds), :constant(value)) =>
      identical(value, if holds { true_value } else { false_value })
    (:name(name), :same_as(source)) => @slot_of(name) == source
    (:apply(written, operands), :apply(operator, a, b, c)) => operator == written
      and a == first + operand(operands, 0)
      and b == first + operand(operands, 1)
      and c == first + operand(operands, 2)
    else => false
  }
}

// Whether a formula's nodes fill the slots up to `last`, none of which is a variable's own.
pub spec fn Layout.has_formula(self, formula: Formula, last: Int) -> Bool {
  first = last + 1 - formula.size
  0 <= first <= last < @steps.size
    and every at, node in formula { @translates(@steps[first + at], node.term, first) }
    and every variable in @variables { variable.slot < first or variable.slot > last }
}

pub spec fn Layout.has_definition(self, definition: Definition) -> Bool {
  slot = @slot_of(definition.name.text) else return false
  slot < @steps.size and match definition.body {
    :random(_, _, _) => @steps[slot] is :random(input) and input.is_named(definition.name.text)
    :equation(formula) =>
      @steps[slot] is :same_as(source) and source == slot - 1 and @has_formula(formula, source)
  }
}

// Whether the variables are those of these definitions, each with a slot of its own.
pub spec fn Layout.has_just(self, definitions: [Definition]) -> Bool {
  every definition in definitions { @has_definition(definition) }
    and every variable in @variables {
      definitions.any(definition => definition.name.text == variable.name.text)
    }
    and every at, variable in @variables {
      every earlier in 0..at { @variables[earlier].slot < variable.slot }
    }
}

// Whether this is an older layout with more steps, and any new variables are among those.
pub spec fn Layout.extends(self, older: Layout) -> Bool {
  older.steps.size <= @steps.size
    and older.variables.size <= @variables.size
    and every slot, step in older.steps { identical(@steps[slot], step) }
    and every at, variable in @variables {
      if at < older.variables.size {
        identical(variable, older.variables[at])
      } else {
        variable.slot >= older.steps.size
      }
    }
}

pub proof fn definitions_stay(older: Layout, newer: Layout, definition: Definition) {
  require newer.extends(older)

  claim if older.has_definition(definition) { newer.has_definition(definition) }
}
