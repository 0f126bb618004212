// What a rerun is compared with when a change is traced. That's the day as it happened, except that
// a rerun can use a part of a formula that was undefined then, such as a guarded `requests /
// drivers` with no drivers. Every number differs from undefined, so that part needs a stand-in.
import ./circuit { Intervention, Slot }
import ./credit { compared_value, is_repair, repaired_part }
import ./operation { Operation }
import ./operators { Value }

// Puts the stand-ins into `values`, a copy of the day's run. Returns the repairs, which are the
// operands whose new values made an undefined part defined, as `drivers` does. A stand-in has the
// rerun's values for its repairs, and the old ones for its other operands.
pub fn add_stand_ins(
  intervention: Intervention,
  actual: [Value],
  rerun: [Value],
  edit values: [Value],
) -> List<Slot> {
  proved require intervention.is_copy(actual, values), intervention.keeps_unaffected(actual, rerun)
  claim intervention.keeps_unaffected(actual, values)
  claim every slot, value in values {
    identical(value, compared_value(intervention.circuit.steps, actual, rerun, slot))
  }

  claim every slot: Slot {
    result.has(slot) == is_repair(intervention.circuit.steps, actual, rerun, slot)
  }

  // Whatever the rule, nothing that was defined is replaced.
  claim every slot, value in values { actual[slot] is none or identical(value, actual[slot]) }

  steps = intervention.circuit.steps
  var repairs = List<Slot>()
  for at, slot in intervention.affected {
    invariant every other, value in values {
      is_left = intervention.affected[at..].has(other)
      identical(
        value,
        if is_left { actual[other] } else { compared_value(steps, actual, rerun, other) },
      )
    }

    invariant every other: Slot {
      repairs.has(other) == any done in intervention.affected[..at] {
        repaired_part(steps, actual, rerun, done) is some(part) and part.is_repaired_by(other)
      }
    }

    if actual[slot] is not none or rerun[slot] is none { continue }

    :apply(operator, a, b, c) = steps[slot] else panic("every variable of a kept day is defined")
    operation = Operation { operator, operands: [a, b, c], before: values, rerun }
    spec part = operation.as_part()
    prove repaired_part(steps, actual, rerun, slot) is some(found) and identical(found, part)
    kept = operation.repairs()
    values[slot] = operation.result_with(operand => kept.has(operand))
    prove identical(values[slot], part.stand_in())
    repairs.append(kept)
  }

  repairs
}
