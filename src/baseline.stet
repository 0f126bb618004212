// What a rerun is compared with when a change is traced. That's the day as it happened, except that
// a rerun can use a part of a formula that was undefined then, such as a guarded `requests /
// drivers` with no drivers. Every number differs from undefined, so that part needs a stand-in.
import ./circuit { Slot, Step }
import ./operators { Operator, Value }

// `repairs` are the operands whose new values made an undefined part defined, as `drivers` does.
pub data Baseline { values: List<Value>, repairs: List<Slot> }

pub spec fn only_fills_in(values: [Value], actual: [Value]) -> Bool {
  values.size == actual.size
    and every slot, value in actual { value is none or identical(values[slot], value) }
}

// A stand-in has the rerun's values for its repairs, and the old ones for its other operands.
pub fn Baseline.new(steps: [Step], actual: [Value], rerun: [Value]) -> Baseline {
  claim only_fills_in(result.values, actual)

  var values = copy actual, repairs = List<Slot>()
  for slot, step in steps {
    if actual[slot] is not none or rerun[slot] is none { continue }

    :apply(operator, a, b, c) = step else panic("every variable of a kept day is defined")
    operands = [a, b, c]
    kept = repairs_of(operator, operands, values, rerun)
    values[slot] = mixed(operator, operands, values, rerun, operand => kept.has(operand))
    repairs.append(kept)
  }

  Baseline { values, repairs }
}

// The operands that can't be taken back without leaving the result undefined. If those aren't
// enough to define it, as when 0 ^ -1 became 2 ^ 1, they all count.
fn repairs_of(
  operator: Operator,
  operands: [Slot; 3],
  before: [Value],
  rerun: [Value],
) -> List<Slot> {
  needed =
    operands.filter(slot => mixed(operator, operands, before, rerun, each => each != slot) is none)
  is_defined = mixed(operator, operands, before, rerun, each => needed.has(each)) is not none
  if is_defined { needed } else { copy operands[..] }
}

// An operator's result if only some of its operands have their values from the rerun.
pub fn mixed(
  operator: Operator,
  operands: [Slot; 3],
  before: [Value],
  rerun: [Value],
  is_new: fn(Slot) -> Bool,
) -> Value {
  [a, b, c] = operands
  operator.apply(
    if is_new(a) { rerun[a] } else { before[a] },
    if is_new(b) { rerun[b] } else { before[b] },
    if is_new(c) { rerun[c] } else { before[c] },
  )
}
