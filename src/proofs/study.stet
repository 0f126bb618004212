// What one more day adds to the estimates and the comparisons.
part of study

spec fn Estimate.gains(self, before: Estimate, pair: Pair) -> Bool {
  identical(@pairs, before.pairs + [pair])
}

spec fn gains_pair(
  effect: Effect,
  before: Effect,
  slot: Size,
  base: [Value],
  values: [Value],
) -> Bool {
  effect.pairs.last() is some(pair)
    and identical(effect.pairs, before.pairs + [pair])
    and is_at(base, slot, pair.0)
    and is_at(values, slot, pair.1)
}
