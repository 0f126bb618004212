// A model's equations as a list of steps, each of which reads only earlier ones. A step's position
// is its slot, and a run of a day has one value for each slot. This module runs and reruns days.
part proofs/circuit

import ./chance { Day, Input }
import ./operators { Operator, Value }

pub type Slot = Size

pub type Finite = F64 where it.is_finite()

pub type Step =
  | constant(Finite)
  | random(Input)
  | same_as(Slot)
  | apply(Operator, Slot, Slot, Slot)  // An operator with fewer operands repeats its last.

pub type Circuit { pub readonly steps: List<Step> = [] }
  claim every slot, step in @steps { step.reads_only_before(slot) }

fn Step.reads_only_before(self, slot: Int) -> Bool {
  match self {
    :constant(_) | :random(_) => true
    :same_as(source) => source < slot
    :apply(_, a, b, c) => a < slot and b < slot and c < slot
  }
}

pub fn Circuit.new() -> Circuit { Circuit {} }

pub fn Circuit.add(edit self, step: Step) -> Slot {
  require step.reads_only_before(@steps.size)
  claim identical(@steps, old @steps + [step]) and result == (old @steps).size

  @steps.push(step)
  @steps.size - 1
}

// Whether the value in a slot is what its step gives for the other values.
pub spec fn Circuit.holds_at(self, slot: Int, day: Day, values: [Value]) -> Bool {
  match @steps[slot] {
    :constant(number) => values[slot] is some(value) and identical(value, number)
    :random(input) => identical(values[slot], input.value_on(day))
    :same_as(source) => identical(values[slot], values[source])
    :apply(operator, a, b, c) =>
      identical(values[slot], operator.apply(values[a], values[b], values[c]))
  }
}

// Whether the values begin with a run of this circuit, as those of one that extends it do.
pub spec fn Circuit.is_run(self, day: Day, values: [Value]) -> Bool {
  values.size >= @steps.size and every slot in 0..@steps.size { @holds_at(slot, day, values) }
}

// The value that a slot has on a day, whether or not anything works it out.
pub spec fn Circuit.value_on(self, day: Day, slot: Slot) -> Value {
  decreases slot

  match try @steps.get(slot) {
    :constant(number) => number
    :random(input) => input.value_on(day)
    :same_as(source) => @value_on(day, source)
    :apply(operator, a, b, c) =>
      operator.apply(@value_on(day, a), @value_on(day, b), @value_on(day, c))
  }
}

pub spec fn Circuit.extends(self, shorter: Circuit) -> Bool {
  shorter.steps.size <= @steps.size
    and every slot, step in shorter.steps { identical(@steps[slot], step) }
}

// In a rerun, the slot `target` gets the value that `source` had on the day as it happened.
pub data Forcing { target: Slot, source: Slot }

pub spec fn is_target(forcings: [Forcing], slot: Int) -> Bool {
  forcings.any(forcing => forcing.target == slot)
}

// Whether a slot is a target, or reads one through some chain of steps.
pub spec fn Circuit.is_downstream(self, slot: Slot, forcings: [Forcing]) -> Bool {
  decreases slot

  if is_target(forcings, slot) { return true }
  if slot >= @steps.size { return false }
  match @steps[slot] {
    :constant(_) | :random(_) => false
    :same_as(a) => @is_downstream(a, forcings)
    :apply(_, a, b, c) =>
      @is_downstream(a, forcings) or @is_downstream(b, forcings) or @is_downstream(c, forcings)
  }
}

fn Step.evaluate(self, day: Day, values: [Value]) -> Value {
  match self {
    :constant(number) => number
    :random(input) => input.value_on(day)
    :same_as(source) => values[source]
    :apply(operator, a, b, c) => operator.apply(values[a], values[b], values[c])
  }
}

// A study runs each day in two stages, so that it can drop the day after the first. Each has its
// slots in order. Between them they work out every step, including both branches of each `if`.
pub data Stages { early: List<Slot>, late: List<Slot> }

// Whether each slot is in just one stage, and the early one reads nothing from the late one.
pub spec fn Circuit.has_stages(self, stages: Stages) -> Bool {
  @is_in_order(stages.early) and @is_in_order(stages.late) and every slot, step in @steps {
    stages.early.has(slot) != stages.late.has(slot)
      and if stages.early.has(slot) { step.reads_only(stages.early) }
  }
}

pub spec fn Circuit.is_in_order(self, slots: [Slot]) -> Bool {
  every at, slot in slots {
    slot < @steps.size and every earlier in 0..at { slots[earlier] < slot }
  }
}

pub spec fn slots_below(count: Int) -> List<Slot> {
  claim every slot: Slot { result.has(slot) == (slot < count) }

  if count <= 0 { return [] }
  slots_below(count - 1) + if Slot.of(count - 1) is some(last) { [last] } else { [] }
}

spec fn Step.reads_only(self, slots: [Slot]) -> Bool {
  match self {
    :constant(_) | :random(_) => true
    :same_as(source) => slots.has(source)
    :apply(_, a, b, c) => slots.has(a) and slots.has(b) and slots.has(c)
  }
}

// The early stage has these slots, and all that they read through some chain of steps.
pub fn Circuit.stages_for(self, wanted: [Slot]) -> Stages {
  claim @has_stages(result) and wanted.all(slot => result.early.has(slot))

  var is_early = List.filled(@steps.size, false)
  for slot in wanted { is_early[slot] = true }
  for slot, step in reverse @steps {
    invariant wanted.all(each => each < is_early.size and is_early[each])
    invariant every done in slot..@steps.size {
      if is_early[done] {
        match @steps[done] {
          :constant(_) | :random(_) => true
          :same_as(source) => is_early[source]
          :apply(_, a, b, c) => is_early[a] and is_early[b] and is_early[c]
        }
      }
    }

    if not is_early[slot] { continue }
    match step {
      :constant(_) | :random(_) => {}
      :same_as(source) => is_early[source] = true
      :apply(_, a, b, c) => for operand in [a, b, c] { is_early[operand] = true }
    }
  }

  Stages { early: slots_marked(is_early, true), late: slots_marked(is_early, false) }
}

fn slots_marked(marks: [Bool], wanted: Bool) -> List<Slot> {
  claim every slot: Slot {
    result.has(slot) == (slot < marks.size and marks[slot] == wanted)
  }

  claim every at, slot in result {
    slot < marks.size and every earlier in 0..at { result[earlier] < slot }
  }

  var slots = List<Slot>()
  for slot, mark in marks {
    if mark == wanted { slots.push(slot) }
  }

  slots
}

// Works out one stage, and leaves the other values as they are.
pub fn Circuit.run_stage(self, slots: [Slot], day: Day, edit values: [Value]) {
  proved require values.size == @steps.size, @is_in_order(slots)
  claim slots.all(slot => @holds_at(slot, day, values))
  claim every slot, value in values { slots.has(slot) or identical(value, (old values)[slot]) }

  for at, slot in slots {
    invariant every done in 0..at { @holds_at(slots[done], day, values) }

    values[slot] = @steps[slot].evaluate(day, values)
  }
}

// Works out every step in one go, as for a distribution's parameter. A study doesn't use this.
pub fn Circuit.run_at_once(self, day: Day) -> List<Value> {
  claim @is_run(day, result) and result.size == @steps.size

  var values = List<Value>.filled(@steps.size, none)
  for slot, step in @steps {
    invariant every done in 0..slot { @holds_at(done, day, values) }

    values[slot] = step.evaluate(day, values)
  }

  values
}

// A circuit in which some slots are to be forced together. Their sources may lie past its end, so a
// rerun doesn't pay for the formulas that only the day as it happened needs.
pub type Intervention {
  pub readonly circuit: Frozen<Circuit>,
  pub readonly forcings: List<Forcing>,
  pub readonly is_forced: List<Bool>,
  pub readonly is_affected: List<Bool>,
  pub readonly affected: List<Slot>,  // A rerun visits only these, in order.
}
  claim @circuit.allows(@forcings)
  claim @is_forced.size == @circuit.steps.size and @is_affected.size == @circuit.steps.size
  claim every slot, is_forced in @is_forced { is_forced == is_target(@forcings, slot) }
  claim every slot, is_affected in @is_affected {
    is_affected == @circuit.is_downstream(slot, @forcings)
  }
  claim @circuit.is_in_order(@affected)
  claim every slot, is_affected in @is_affected { is_affected == @affected.has(slot) }

// Whether no target is a random input, and none is forced twice.
pub spec fn Circuit.allows(self, forcings: [Forcing]) -> Bool {
  every at, forcing in forcings {
    forcing.target < @steps.size
      and @steps[forcing.target] is not :random(_)
      and every earlier in 0..at { forcings[earlier].target != forcing.target }
  }
}

pub fn Intervention.of(
  take circuit: Frozen<Circuit>,
  take forcings: List<Forcing>,
) -> Intervention? {
  claim (result is not none) == (old circuit).allows(old forcings)
  claim if result is some(made) {
    made.forcings == old forcings and identical(made.circuit, old circuit)
  }

  var is_forced = List.filled(circuit.steps.size, false)
  for forcing in forcings {
    if circuit.steps[forcing.target] is :random(_) or is_forced[forcing.target] { return none }
    is_forced[forcing.target] = true
  }

  var is_affected = List<Bool>()
  for slot, step in circuit.steps {
    reads_affected = match step {
      :constant(_) | :random(_) => false
      :same_as(source) => is_affected[source]
      :apply(_, a, b, c) => is_affected[a] or is_affected[b] or is_affected[c]
    }

    is_affected.push(is_forced[slot] or reads_affected)
  }

  affected = slots_marked(is_affected, true)
  Intervention { circuit, forcings, is_forced, is_affected, affected }
}

// Whether two runs are a day and its rerun. The first is whole once both of its stages have run,
// and `rerun` makes the second.
pub spec fn Intervention.is_pair(self, day: Day, actual: [Value], rerun: [Value]) -> Bool {
  @circuit.is_run(day, actual)
    and rerun.size == @circuit.steps.size
    and every forcing in @forcings { forcing.holds(actual, rerun) }
    and every slot, step in @circuit.steps {
      (is_target(@forcings, slot) or @circuit.holds_at(slot, day, rerun))
        and if step is :random(_) or not @circuit.is_downstream(slot, @forcings) {
          identical(rerun[slot], actual[slot])
        }
    }
}

spec fn Forcing.holds(self, actual: [Value], rerun: [Value]) -> Bool {
  @target < rerun.size and @source < actual.size and identical(rerun[@target], actual[@source])
}

// Whether these values are those of a run, for just this circuit's slots.
pub spec fn Intervention.is_copy(self, actual: [Value], values: [Value]) -> Bool {
  @circuit.steps.size == values.size <= actual.size
    and every slot, value in values { identical(value, actual[slot]) }
}

// Whether the values that aren't affected are those of a run.
pub spec fn Intervention.keeps_unaffected(self, actual: [Value], values: [Value]) -> Bool {
  @circuit.steps.size == values.size <= actual.size
    and every slot, value in values { @is_affected[slot] or identical(value, actual[slot]) }
}

// Turns `values` from a copy of a day's run into its rerun, with all of the targets forced.
pub fn Intervention.rerun(self, day: Day, actual: [Value], edit values: [Value]) {
  proved require @circuit.is_run(day, actual), @is_copy(actual, values)
  claim @is_pair(day, actual, values)

  // Paired runs share the value of each random input.
  claim every slot, step in @circuit.steps {
    if step is :random(_) { identical(values[slot], actual[slot]) }
  }

  // Nothing changes unless it's downstream of a target.
  claim every slot in 0..values.size {
    if not @circuit.is_downstream(slot, @forcings) { identical(values[slot], actual[slot]) }
  }

  // Each target has its new value, and every other equation still holds.
  claim every forcing in @forcings { forcing.holds(actual, values) }
  claim every slot in 0..values.size {
    if not is_target(@forcings, slot) { @circuit.holds_at(slot, day, values) }
  }

  for at, forcing in @forcings {
    invariant every done in 0..at { @forcings[done].holds(actual, values) }

    values[forcing.target] = actual[forcing.source]
  }

  steps = @circuit.steps
  for at, slot in @affected {
    invariant @keeps_unaffected(actual, values)
    invariant every forcing in @forcings { forcing.holds(actual, values) }
    invariant every done in 0..at {
      @is_forced[@affected[done]] or @circuit.holds_at(@affected[done], day, values)
    }

    if not @is_forced[slot] { values[slot] = steps[slot].evaluate(day, values) }
  }
}

// Turns `values` back into a copy of the day's run, whatever its affected slots hold, be that a
// rerun or stand-ins. That costs less than making a new copy.
pub fn Intervention.restore(self, actual: [Value], edit values: [Value]) {
  proved require @keeps_unaffected(actual, values)
  claim @is_copy(actual, values)

  for slot in @affected { values[slot] = actual[slot] }
}
