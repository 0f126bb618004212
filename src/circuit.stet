// A model's equations as a list of steps, each of which reads only earlier ones. A step's position
// is its slot, and a run of a day has one value for each slot. This module runs and reruns days.
import ./chance { Day, Input }
import ./operators { Operator, Value }

pub type Slot = Size

pub type Step =
  | constant(F64)
  | random(Input)
  | same_as(Slot)
  | apply(Operator, Slot, Slot, Slot)  // An operator with fewer operands repeats its last.

pub type Circuit { pub readonly steps: List<Step> = [] }
  claim every slot, step in @steps { step.reads_only_before(slot) }

fn Step.reads_only_before(self, slot: Int) -> Bool {
  match self {
    :constant(_) | :random(_) => true
    :same_as(source) => source < slot
    :apply(_, a, b, c) => a < slot and b < slot and c < slot
  }
}

pub fn Circuit.new() -> Circuit { Circuit {} }

pub fn Circuit.add(edit self, step: Step) -> Slot {
  require step.reads_only_before(@steps.size)
  claim identical(@steps, old @steps + [step]) and result == (old @steps).size

  @steps.push(step)
  @steps.size - 1
}

// Whether the value in a slot is what its step gives for the other values.
pub spec fn Circuit.holds_at(self, slot: Int, day: Day, values: [Value]) -> Bool {
  match @steps[slot] {
    :constant(number) => values[slot] is some(value) and identical(value, number)
    :random(input) => identical(values[slot], input.value_on(day))
    :same_as(source) => identical(values[slot], values[source])
    :apply(operator, a, b, c) =>
      identical(values[slot], operator.apply(values[a], values[b], values[c]))
  }
}

pub spec fn Circuit.is_run(self, day: Day, values: [Value]) -> Bool {
  values.size == @steps.size and every slot in 0..@steps.size { @holds_at(slot, day, values) }
}

// Whether a slot is `source`, or reads it through some chain of steps.
pub spec fn Circuit.is_downstream(self, slot: Slot, source: Slot) -> Bool {
  decreases slot

  if slot == source { return true }
  if slot >= @steps.size { return false }
  match @steps[slot] {
    :constant(_) | :random(_) => false
    :same_as(a) => @is_downstream(a, source)
    :apply(_, a, b, c) =>
      @is_downstream(a, source) or @is_downstream(b, source) or @is_downstream(c, source)
  }
}

fn Step.evaluate(self, day: Day, values: [Value]) -> Value {
  match self {
    :constant(number) => number
    :random(input) => input.value_on(day)
    :same_as(source) => values[source]
    :apply(operator, a, b, c) => operator.apply(values[a], values[b], values[c])
  }
}

// Works out every step, including both branches of each `if`.
pub fn Circuit.run(self, day: Day) -> List<Value> {
  claim @is_run(day, result)

  var values = List<Value>.filled(@steps.size, none)
  for slot, step in @steps {
    invariant every done in 0..slot { @holds_at(done, day, values) }

    values[slot] = step.evaluate(day, values)
  }

  values
}

// A circuit in which one slot, which isn't a random input, is to be forced.
pub type Intervention {
  pub readonly circuit: Circuit,
  pub readonly target: Slot,
  pub readonly is_affected: List<Bool>,
}
  claim @target < @circuit.steps.size and @circuit.steps[@target] is not :random(_)
  claim @is_affected.size == @circuit.steps.size
  claim every slot, is_affected in @is_affected {
    is_affected == @circuit.is_downstream(slot, @target)
  }

// Returns none if the target is a random input.
pub fn Intervention.of(take circuit: Circuit, target: Slot) -> Intervention? {
  require target < circuit.steps.size
  claim (result is none) == ((old circuit).steps[target] is :random(_))
  claim if result is some(made) {
    made.target == target and identical(made.circuit, old circuit)
  }

  if circuit.steps[target] is :random(_) { return none }
  var is_affected = List<Bool>()
  for slot, step in circuit.steps {
    reads_affected = match step {
      :constant(_) | :random(_) => false
      :same_as(source) => is_affected[source]
      :apply(_, a, b, c) => is_affected[a] or is_affected[b] or is_affected[c]
    }

    is_affected.push(slot == target or reads_affected)
  }

  Intervention { circuit, target, is_affected }
}

// Whether two runs are a day and its rerun. This gathers what `run` and `rerun` claim.
pub spec fn Intervention.is_pair(self, day: Day, actual: [Value], rerun: [Value]) -> Bool {
  @circuit.is_run(day, actual)
    and rerun.size == actual.size
    and every slot, step in @circuit.steps {
      (slot == @target or @circuit.holds_at(slot, day, rerun))
        and if step is :random(_) or not @circuit.is_downstream(slot, @target) {
          identical(rerun[slot], actual[slot])
        }
    }
}

// Replays a day whose run was `actual`, with the target forced to a value.
pub fn Intervention.rerun(self, day: Day, actual: [Value], forced: Value) -> List<Value> {
  proved require @circuit.is_run(day, actual)
  claim result.size == actual.size
  claim @is_pair(day, actual, result)

  // Paired runs share the value of each random input.
  claim every slot, step in @circuit.steps {
    if step is :random(_) { identical(result[slot], actual[slot]) }
  }

  // Nothing changes unless it's downstream of the target.
  claim every slot in 0..actual.size {
    if not @circuit.is_downstream(slot, @target) { identical(result[slot], actual[slot]) }
  }

  // The target has its new value, and every other equation still holds.
  claim identical(result[@target], forced)
  claim every slot in 0..actual.size {
    if slot != @target { @circuit.holds_at(slot, day, result) }
  }

  var values = copy actual
  for slot, step in @circuit.steps {
    invariant every other in 0..actual.size {
      if not @is_affected[other] { identical(values[other], actual[other]) }
    }

    invariant if slot > @target { identical(values[@target], forced) }
    invariant every done in 0..slot {
      if done != @target { @circuit.holds_at(done, day, values) }
    }

    if slot == @target {
      values[slot] = forced
    } else if @is_affected[slot] {
      values[slot] = step.evaluate(day, values)
    }
  }

  values
}
