// Records which links between variables carried the change on each day.
import bitset { BitSet }
import ./circuit { Intervention, Slot }
import ./credit { Runs, only_membership_matters, value_at }
import ./operation { Operation }
import ./operators { Value }
import ./question { Plan, Question }
import ./stand_ins

// The equation of the variable `effect` reads `cause` in these slots. There are none if `effect` is
// forced, since the link is then only in the model as it was written.
pub data Link { cause: Size, effect: Size, slots: List<Slot>, days: BitSet = BitSet() }

pub type Spread {
  pub readonly links: List<Link>,  // They're sorted by effect, and causes come before effects.
  pub readonly downstream_slots: List<Slot>,
}

// Room to trace one day's reruns in. Each leaves it as it found it, with a copy of the day's run
// and no marks, and so only pays for the slots that it affects.
pub data Scratch { compared: List<Value>, carries: List<Bool> }

pub fn Spread.new(question: Question, plan: Plan) -> Spread {
  claim result.links.all(link => every day: Int { not link.days.has(day) })
  claim result.links.all(link => not question.is_target(plan, link.effect) or link.slots.is_empty())

  downstream = question.downstream(plan)
  var links = List<Link>()
  for effect in downstream {
    var slots_by_cause = Map<Size, List<Slot>>()
    for read in question.variables[effect].reads {
      if question.affects(plan, read.variable) {
        slots_by_cause.get_or_insert(read.variable, []).push(read.slot)
      }
    }

    is_forced = question.forces(plan, effect)
    for cause, slots in slots_by_cause {
      links.push(Link { cause, effect, slots: if is_forced { [] } else { slots } })
    }
  }

  Spread { links, downstream_slots: downstream.map(index => question.variables[index].slot) }
}

pub fn Scratch.new(actual: [Value]) -> Scratch {
  Scratch { compared: actual, carries: List.filled(actual.size, false) }
}

// `day` is the pair's position among the kept days. Every variable has to be defined in both runs.
pub fn Spread.record(
  edit self,
  day: Size,
  intervention: Intervention,
  actual: [Value],
  rerun: [Value],
  edit scratch: Scratch,
) {
  proved require is_confined(intervention, actual, rerun)
  proved require scratch.is_clean(actual, rerun.size)
  claim scratch.is_clean(actual, rerun.size)

  // A link gains this day just when one of its reads gets credit, and its other days stay.
  claim @links.size == (old @links).size and @downstream_slots == old @downstream_slots
  claim every index, link in @links {
    before = (old @links)[index]
    has_credit = link.slots.any(
      slot => Runs { actual, rerun }.credits(intervention.circuit.steps, @downstream_slots, slot)
    )

    link.effect == before.effect and link.slots == before.slots and every n: Int {
      link.days.has(n) == (before.days.has(n) or (n == day and has_credit))
    }
  }

  mark_credited(edit scratch, intervention, @downstream_slots, actual, rerun)
  for edit link in @links {
    if link.slots.any(slot => scratch.carries[slot]) { link.days.add(day) }
  }

  unmark(edit scratch.carries, intervention)
}

// Marks the slots that get credit for the change. If it passed through a part that was undefined,
// it's traced a second time, from the stand-ins.
fn mark_credited(
  edit scratch: Scratch,
  intervention: Intervention,
  variables: [Slot],
  actual: [Value],
  rerun: [Value],
) {
  proved require is_confined(intervention, actual, rerun)
  proved require scratch.is_clean(actual, rerun.size)
  claim intervention.is_copy(actual, scratch.compared) and scratch.carries.size == rerun.size
  claim every slot, is_credited in scratch.carries {
    intervention.is_affected[slot] or not is_credited
  }

  claim every slot, is_credited in scratch.carries {
    is_credited == Runs { actual, rerun }.credits(intervention.circuit.steps, variables, slot)
  }

  // Whatever the stand-ins, nothing that kept its value gets credit.
  claim every slot, is_credited in scratch.carries {
    if is_credited and value_at(actual, slot) is not none {
      Runs { actual, rerun }.has_changed(slot)
    }
  }

  spec steps = intervention.circuit.steps
  spec runs = Runs { actual, rerun }
  mark_carriers(edit scratch.carries, intervention, variables, actual, rerun)
  if not intervention.affected.any(slot => actual[slot] is none and scratch.carries[slot]) {
    prove not runs.needs_stand_ins(steps, variables)
    return
  }

  prove runs.needs_stand_ins(steps, variables)
  var repairs = stand_ins.add_stand_ins(intervention, actual, rerun, edit scratch.compared)
  repairs.retain(slot => scratch.carries[slot])
  spec ends = variables + repairs
  spec filled = runs.with_stand_ins(steps)
  spec used = runs.used_repairs(steps, variables)
  prove identical(filled.actual, scratch.compared)
  prove every slot: Slot { repairs.has(slot) == used.has(slot) }
  prove every slot in 0..steps.size {
    filled.carries(steps, ends, slot) == runs.credits(steps, variables, slot)
  } by {
    only_membership_matters(filled, steps, ends, variables + used, slot)
  }

  unmark(edit scratch.carries, intervention)
  mark_carriers(edit scratch.carries, intervention, variables + repairs, scratch.compared, rerun)
  intervention.restore(actual, edit scratch.compared)
}

// Works back from each of `ends` that changed, through its formula, to the reads that changed it.
fn mark_carriers(
  edit carries: [Bool],
  intervention: Intervention,
  ends: [Slot],
  actual: [Value],
  rerun: [Value],
) {
  proved require is_confined(intervention, actual, rerun)
  proved require carries.size == rerun.size, not carries.has(true)
  claim every slot, does_carry in carries {
    does_carry == Runs { actual, rerun }.carries(intervention.circuit.steps, ends, slot)
  }

  steps = intervention.circuit.steps
  spec runs = Runs { actual, rerun }
  for slot in ends { carries[slot] = actual[slot] != rerun[slot] }
  affected = intervention.affected
  for at, slot in reverse affected {
    invariant every other in 0..steps.size {
      if carries[other] { runs.carries(steps, ends, other) }
    }

    invariant every end in ends {
      if runs.has_changed(end) { end < carries.size and carries[end] }
    }

    invariant every later in 0..steps.size {
      if not affected[..at].has(later) {
        carries[later] == runs.carries(steps, ends, later) and every other in 0..later {
          if carries[later] and runs.passes_into(steps[later], other) { carries[other] }
        }
      }
    }

    if not carries[slot] { continue }
    match steps[slot] {
      :constant(_) | :random(_) => {}
      :same_as(source) => if actual[source] != rerun[source] { carries[source] = true }
      :apply(operator, a, b, c) =>
        Operation { operator, operands: [a, b, c], before: actual, rerun }.mark_causes(edit carries)
    }
  }
}

fn unmark(edit carries: [Bool], intervention: Intervention) {
  proved require carries.size == intervention.is_affected.size
  proved require every slot, is_marked in carries {
    intervention.is_affected[slot] or not is_marked
  }

  claim not carries.has(true)

  for slot in intervention.affected { carries[slot] = false }
}

// The rest of this file defines the terms that claims use.

pub spec fn Scratch.is_clean(self, actual: [Value], size: Int) -> Bool {
  @compared.size == size <= actual.size and @carries.size == size and every slot in 0..size {
    identical(@compared[slot], actual[slot]) and not @carries[slot]
  }
}

// Whether only affected slots differ between two runs.
pub spec fn is_confined(intervention: Intervention, actual: [Value], rerun: [Value]) -> Bool {
  intervention.keeps_unaffected(actual, rerun)
    and every slot, value in rerun { intervention.is_affected[slot] or actual[slot] == value }
}
