// What one more day adds to the estimates and the comparisons.
part of study

spec fn Estimate.gains(self, before: Estimate, pair: Pair) -> Bool {
  identical(@pairs, before.pairs + [pair])
}

spec fn gains_pair(
  effect: Effect,
  before: Effect,
  slot: Size,
  base: [Value],
  values: [Value],
) -> Bool {
  effect.pairs.last() is some(pair)
    and identical(effect.pairs, before.pairs + [pair])
    and is_at(base, slot, pair.0)
    and is_at(values, slot, pair.1)
}

spec fn Comparison.gains(
  self,
  before: Comparison,
  question: Question,
  actual: [Value],
  reruns: [List<Value>],
) -> Bool {
  slot = question.variables.get(@variable)?.slot else return false
  base = reruns.first() else return false
  @variable == before.variable
    and gains_pair(@actual, before.actual, slot, base, actual)
    and @plans.size == reruns.size
    and before.plans.size == reruns.size
    and every at, rerun in reruns { gains_pair(@plans[at], before.plans[at], slot, base, rerun) }
}

proof fn comparison_keeps_up(
  older: Comparison,
  newer: Comparison,
  question: Question,
  before: [Estimate],
  after: [Estimate],
  day: Day,
  actual: [Value],
  reruns: [List<Value>],
) {
  require older.covers(question, before), newer.gains(older, question, actual, reruns)
  require before.size == reruns.size and after.size == reruns.size
  require every at, rerun in reruns { after[at].gains(before[at], Pair { day, actual, rerun }) }

  claim newer.covers(question, after)
}
