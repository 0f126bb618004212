// What one more day adds to the estimates and the comparisons.
part of study

proof fn outcomes_keep_up(
  older: Outcomes,
  newer: Outcomes,
  question: Question,
  before: [Estimate],
  after: [Estimate],
  day: Day,
  actual: [Value],
  reruns: [List<Value>],
) {
  require older.covers(question, before)
  require before.size == after.size == reruns.size == newer.plan_gaps.size == older.plan_gaps.size,
    before.size > 0
  require all_gain(newer.unaffected, older.unaffected, question, actual, actual)
  require all_gain(newer.actual_gaps, older.actual_gaps, question, reruns[0], actual)
  require every at, rerun in reruns {
    after[at].gains(before[at], Pair { day, actual, rerun })
      and all_gain(newer.plan_gaps[at], older.plan_gaps[at], question, reruns[0], rerun)
  }

  claim newer.covers(question, after)

  (actuals, bases) = (before[0].actuals(), before[0].reruns())
  prove every at, estimate in after {
    identical(estimate.actuals(), actuals + [actual])
      and identical(estimate.reruns(), before[at].reruns() + [reruns[at]])
  }

  rows_keep_up(older.unaffected, newer.unaffected, question, actuals, actuals, actual, actual)
  rows_keep_up(older.actual_gaps, newer.actual_gaps, question, bases, actuals, reruns[0], actual)
  prove every at, estimate in after {
    all_summarize(newer.plan_gaps[at], question, after[0].reruns(), estimate.reruns())
  } by {
    rows_keep_up(
      older.plan_gaps[at],
      newer.plan_gaps[at],
      question,
      bases,
      before[at].reruns(),
      reruns[0],
      reruns[at],
    )
  }
}

// For a variable that a plan doesn't affect, the days as they happened can stand for its reruns.
proof fn unaffected_row_serves(
  row: Row,
  question: Question,
  plan: Plan,
  estimate: Estimate,
  base: [List<Value>],
) {
  require estimate.answers(question, plan), row.summarizes(question, base, estimate.actuals())

  claim if question.is_unaffected(plan, row.variable) {
    row.summarizes(question, base, estimate.reruns())
  }
}
