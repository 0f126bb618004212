// The induction over the steps that a change passes through.
part of credit

pub proof fn only_membership_matters(
  runs: Runs,
  steps: [Step],
  ends: [Slot],
  others: [Slot],
  slot: Slot,
) {
  require every end: Slot { ends.has(end) == others.has(end) }
  decreases steps.size - slot

  claim runs.carries(steps, ends, slot) == runs.carries(steps, others, slot)

  prove every later in slot + 1..steps.size {
    runs.carries(steps, ends, later) == runs.carries(steps, others, later)
  } by {
    only_membership_matters(runs, steps, ends, others, later)
  }
}
