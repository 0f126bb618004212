// The inductions over a circuit's steps.
part of circuit

// Slots that read only each other get their true values, whatever the other slots hold.
pub proof fn value_is_final(
  circuit: Circuit,
  slots: [Slot],
  day: Day,
  values: [Value],
  slot: Slot,
) {
  require slots.has(slot),
    every each in slots {
      each < circuit.steps.size <= values.size
        and circuit.steps[each].reads_only(slots)
        and circuit.holds_at(each, day, values)
    }

  decreases slot

  claim identical(values[slot], circuit.value_on(day, slot))

  match circuit.steps[slot] {
    :constant(_) | :random(_) => {}
    :same_as(source) => value_is_final(circuit, slots, day, values, source)
    :apply(_, a, b, c) => {
      value_is_final(circuit, slots, day, values, a)
      value_is_final(circuit, slots, day, values, b)
      value_is_final(circuit, slots, day, values, c)
    }
  }
}

// So does every slot of a whole run.
pub proof fn run_has_value(circuit: Circuit, day: Day, values: [Value], slot: Slot) {
  require circuit.is_run(day, values), slot < circuit.steps.size

  claim identical(values[slot], circuit.value_on(day, slot))

  // A whole run is the case in which the slots are all of them.
  value_is_final(circuit, slots_below(circuit.steps.size), day, values, slot)
}

// A run has no NaN, which would differ from itself, and so seem to have changed.
pub proof fn value_equals_itself(circuit: Circuit, day: Day, values: [Value], slot: Slot) {
  require circuit.is_run(day, values), slot < circuit.steps.size
  decreases slot

  claim values[slot] == values[slot]

  if circuit.steps[slot] is :same_as(source) { value_equals_itself(circuit, day, values, source) }
}
