// Puts the rules for paths in NOTES.md in other words, to say which slots get credit for a change.
// Only claims use this module. It shares no helper with the tracing that it checks.
part proofs/credit

import ./circuit { Slot, Step, slots_below }
import ./operators { Operator, Value, true_value }

// A day's two runs.
pub spec data Runs { actual: List<Value>, rerun: List<Value> }

pub spec fn value_at(values: [Value], slot: Int) -> Value {
  if 0 <= slot < values.size { values[slot] } else { none }
}

pub spec fn Runs.has_changed(self, slot: Slot) -> Bool {
  value_at(@actual, slot) != value_at(@rerun, slot)
}

// Whether a slot changed, and is an operand other than a branch that the rerun didn't take.
pub spec fn Runs.could_pass(self, operator: Operator, operands: [Slot; 3], slot: Slot) -> Bool {
  [a, b, c] = operands
  is_used = if operator is :choose {
    slot == a or slot == if value_at(@rerun, a) == true_value { b } else { c }
  } else {
    slot == a or (operator.arity > 1 and slot == b) or (operator.arity > 2 and slot == c)
  }

  is_used and @has_changed(slot)
}

// Whether taking back a slot's change would alter the rerun's result.
pub spec fn Runs.matters(self, operator: Operator, operands: [Slot; 3], slot: Slot) -> Bool {
  opaque

  [a, b, c] = operands
  operator.apply(@taken_back(slot, a), @taken_back(slot, b), @taken_back(slot, c))
    != operator.apply(value_at(@rerun, a), value_at(@rerun, b), value_at(@rerun, c))
}

spec fn Runs.taken_back(self, slot: Slot, operand: Slot) -> Value {
  value_at(if operand == slot { @actual } else { @rerun }, operand)
}

// Whether a slot's change alone would have given the rerun's result.
spec fn Runs.is_enough(self, operator: Operator, operands: [Slot; 3], slot: Slot) -> Bool {
  [a, b, c] = operands
  operator.apply(@made_alone(slot, a), @made_alone(slot, b), @made_alone(slot, c))
    == operator.apply(value_at(@rerun, a), value_at(@rerun, b), value_at(@rerun, c))
}

spec fn Runs.made_alone(self, slot: Slot, operand: Slot) -> Value {
  value_at(if operand == slot { @rerun } else { @actual }, operand)
}

pub spec fn Runs.is_bystander(self, operator: Operator, operands: [Slot; 3], slot: Slot) -> Bool {
  opaque

  every other in operands { @is_enough(operator, operands, other) == (other != slot) }
}

pub spec fn Runs.passes(self, operator: Operator, operands: [Slot; 3], slot: Slot) -> Bool {
  none_matters = every other in operands {
    not (@could_pass(operator, operands, other) and @matters(operator, operands, other))
  }

  is_alone = every other in operands { other == slot or not @could_pass(operator, operands, other) }
  has_a_share = none_matters and (is_alone or not @is_bystander(operator, operands, slot))
  @could_pass(operator, operands, slot) and (@matters(operator, operands, slot) or has_a_share)
}

pub spec fn Runs.passes_into(self, step: Step, slot: Slot) -> Bool {
  match step {
    :constant(_) | :random(_) => false
    :same_as(source) => slot == source and @has_changed(slot)
    :apply(operator, a, b, c) => @passes(operator, [a, b, c], slot)
  }
}

// Whether a slot's change passed from step to step, as far as a variable that changed.
pub spec fn Runs.carries(self, steps: [Step], variables: [Slot], slot: Slot) -> Bool {
  decreases steps.size - slot
  claim if result { @has_changed(slot) }

  (variables.has(slot) and @has_changed(slot)) or any later in slot + 1..steps.size {
    @passes_into(steps[later], slot) and @carries(steps, variables, later)
  }
}

// Whether a slot gets credit for the change. If that passed through something undefined, it's
// traced again from the stand-ins, as far as a variable or a repair that carried it.
pub spec fn Runs.credits(self, steps: [Step], variables: [Slot], slot: Slot) -> Bool {
  opaque

  if not @needs_stand_ins(steps, variables) { return @carries(steps, variables, slot) }
  @with_stand_ins(steps).carries(steps, variables + @used_repairs(steps, variables), slot)
}

pub spec fn Runs.needs_stand_ins(self, steps: [Step], variables: [Slot]) -> Bool {
  any slot in 0..steps.size {
    value_at(@actual, slot) is none and @carries(steps, variables, slot)
  }
}

pub spec fn Runs.with_stand_ins(self, steps: [Step]) -> Runs {
  compared = range_list(0, steps.size).map(slot => compared_value(steps, @actual, @rerun, slot))
  Runs { actual: compared, rerun: @rerun }
}

pub spec fn Runs.used_repairs(self, steps: [Step], variables: [Slot]) -> List<Slot> {
  slots_below(steps.size)
    .filter(slot => is_repair(steps, @actual, @rerun, slot) and @carries(steps, variables, slot))
}

// One operator, with what its operands are compared with and their values in the rerun.
pub spec data Part {
  operator: Operator,
  operands: [Slot; 3],
  before: [Value; 3],
  after: [Value; 3],
}

pub spec fn part_of(
  operator: Operator,
  operands: [Slot; 3],
  before: [Value],
  after: [Value],
) -> Part {
  [a, b, c] = operands
  Part {
    operator,
    operands,
    before: [value_at(before, a), value_at(before, b), value_at(before, c)],
    after: [value_at(after, a), value_at(after, b), value_at(after, c)],
  }
}

spec fn Part.result_with(self, is_new: [Bool; 3]) -> Value {
  @operator.apply(
    if is_new[0] { @after[0] } else { @before[0] },
    if is_new[1] { @after[1] } else { @before[1] },
    if is_new[2] { @after[2] } else { @before[2] },
  )
}

// Whether an operand's old value would leave the part undefined.
pub spec fn Part.needs(self, slot: Slot) -> Bool {
  [a, b, c] = @operands
  @result_with([a != slot, b != slot, c != slot]) is none
}

pub spec fn Part.is_repaired_by(self, slot: Slot) -> Bool {
  opaque

  [a, b, c] = @operands
  (slot == a or slot == b or slot == c)
    and (@needs(slot) or @result_with([@needs(a), @needs(b), @needs(c)]) is none)
}

pub spec fn Part.stand_in(self) -> Value {
  opaque

  [a, b, c] = @operands
  @result_with([@is_repaired_by(a), @is_repaired_by(b), @is_repaired_by(c)])
}

// The part in a slot, if only the rerun has a value for it.
pub spec fn repaired_part(steps: [Step], actual: [Value], rerun: [Value], slot: Int) -> Part? {
  decreases (slot, 0)

  if value_at(actual, slot) is not none or value_at(rerun, slot) is none { return none }
  :apply(operator, a, b, c) = try steps.get(slot) else return none
  if a >= slot or b >= slot or c >= slot { return none }
  Part {
    operator,
    operands: [a, b, c],
    before: [
      compared_value(steps, actual, rerun, a),
      compared_value(steps, actual, rerun, b),
      compared_value(steps, actual, rerun, c),
    ],
    after: [value_at(rerun, a), value_at(rerun, b), value_at(rerun, c)],
  }
}

// A slot's value on the day as it happened, or the one stand-in that the rule gives it.
pub spec fn compared_value(steps: [Step], actual: [Value], rerun: [Value], slot: Int) -> Value {
  decreases (slot, 1)

  part = repaired_part(steps, actual, rerun, slot) else return value_at(actual, slot)
  part.stand_in()
}

// Whether a slot's new value made some undefined part defined.
pub spec fn is_repair(steps: [Step], actual: [Value], rerun: [Value], slot: Slot) -> Bool {
  any later in 0..steps.size {
    repaired_part(steps, actual, rerun, later) is some(part) and part.is_repaired_by(slot)
  }
}
