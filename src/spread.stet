// Records which links between variables carried the change on each day.
import bitset { BitSet }
import ./circuit { Slot, Step }
import ./operators { Operator, Value, true_value }
import ./question { Question }

// The equation of the variable `effect` reads `cause` in these slots.
pub data Link { cause: Size, effect: Size, slots: List<Slot>, days: BitSet = BitSet() }

pub type Spread {
  pub readonly links: List<Link>,  // The links into a variable come before those out of it.
  downstream_slots: List<Slot>,
}

pub fn Spread.new(question: Question) -> Spread {
  downstream = question.downstream()
  var links = List<Link>()
  for effect in downstream {
    var slots_by_cause = Map<Size, List<Slot>>()
    for read in question.variables[effect].reads {
      if question.intervention.is_affected[read.slot] {
        slots_by_cause.get_or_insert(read.variable, []).push(read.slot)
      }
    }

    for cause, slots in slots_by_cause { links.push(Link { cause, effect, slots }) }
  }

  Spread { links, downstream_slots: downstream.map(index => question.variables[index].slot) }
}

// Works back from each variable that changed, through its formula, to the reads that changed it.
// `day` is the pair's position among the kept days.
pub fn Spread.record(edit self, day: Size, steps: [Step], actual: [Value], rerun: [Value]) {
  var carries = List.filled(steps.size, false)
  for slot in @downstream_slots { carries[slot] = actual[slot] != rerun[slot] }
  for slot in reverse 0..steps.size {
    if not carries[slot] { continue }
    match steps[slot] {
      :constant(_) | :random(_) => {}
      :same_as(source) => if actual[source] != rerun[source] { carries[source] = true }
      :apply(operator, a, b, c) => mark_causes(edit carries, operator, [a, b, c], actual, rerun)
    }
  }

  for edit link in @links {
    if link.slots.any(slot => carries[slot]) { link.days.add(day) }
  }
}

// Marks the operands that account for a changed result. One does if taking back its change would
// alter the rerun's result, which isn't so for the loser of a `max`. If none does alone, as when
// both sides of an `or` became true, all that changed share the credit. A branch that the rerun
// didn't take never gets any.
fn mark_causes(
  edit carries: [Bool],
  operator: Operator,
  operands: [Slot; 3],
  actual: [Value],
  rerun: [Value],
) {
  [a, b, c] = operands
  taken = if rerun[a] == true_value { b } else { c }
  changed = operands[..operator.arity].filter(slot => {
    is_used = operator is not :choose or slot == a or slot == taken
    is_used and actual[slot] != rerun[slot]
  })

  if changed is [only] {
    carries[only] = true
    return
  }

  outcome = operator.apply(rerun[a], rerun[b], rerun[c])
  needed = changed.filter(taken_back => {
    values = operands.map(slot => if slot == taken_back { actual[slot] } else { rerun[slot] })
    operator.apply(values[0], values[1], values[2]) != outcome
  })

  for slot in if needed.is_empty() { changed } else { needed } { carries[slot] = true }
}
