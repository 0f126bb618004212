// Why the gaps take in the same days as the estimates.
part of gaps

// They still do after one more day, which has a rerun for each plan.
pub proof fn gaps_keep_up(
  older: Gaps,
  newer: Gaps,
  question: Question,
  before: [Estimate],
  after: [Estimate],
  day: Day,
  actual: [Value],
  reruns: [List<Value>],
) {
  require older.covers(question, before)
  require before.size == after.size == reruns.size == newer.plans.size == older.plans.size,
    before.size > 0
  require all_gain(newer.actual, older.actual, question, reruns[0], actual)
  require every at, rerun in reruns {
    after[at].gains(before[at], Pair { day, actual, rerun })
      and all_gain(newer.plans[at], older.plans[at], question, reruns[0], rerun)
  }

  claim newer.covers(question, after)

  (actuals, bases) = (before[0].actuals(), before[0].reruns())
  prove every at, estimate in after {
    identical(estimate.actuals(), actuals + [actual])
      and identical(estimate.reruns(), before[at].reruns() + [reruns[at]])
  }

  rows_keep_up(older.actual, newer.actual, question, bases, actuals, reruns[0], actual)
  prove every at, estimate in after {
    all_summarize(newer.plans[at], question, after[0].reruns(), estimate.reruns())
  } by {
    runs = before[at].reruns()
    rows_keep_up(older.plans[at], newer.plans[at], question, bases, runs, reruns[0], reruns[at])
  }
}
