// Random inputs. An input's value is a function of the seed, the day and the input's own name, and
// no generator is shared. So it doesn't matter which other inputs exist, or which are read.
part proofs/chance

import fnv
import splitmix
import ./quantiles

// One of the possible days.
pub data Day { seed: u64, number: Size }

// People count days from 1.
pub fn Day.label(self) -> Text { (@number + 1).with_commas() }

pub table Family | usage: Str {
  uniform        | "uniform(low, high), with low <= high"
  normal         | "normal(mean, deviation), with deviation >= 0"
  exponential    | "exponential(mean), with mean >= 0"
  bernoulli      | "bernoulli(chance), with chance from 0 to 1"
  poisson        | "poisson(mean), with mean >= 0"
  binomial       | "binomial(trials, chance), with whole trials up to 2^53 and chance from 0 to 1"
}

pub type Distribution =
  | uniform(low: F64, high: F64)
  | normal(mean: F64, deviation: F64)
  | exponential(mean: F64)
  | bernoulli(chance: F64)
  | poisson(mean: F64)
  | binomial(trials: F64, chance: F64)

// Returns none if the parameters don't suit the family.
pub fn Distribution.of(family: Family, parameters: [F64]) -> Distribution? {
  match (family, parameters) {
    (:uniform, [low, high]) if low <= high => :uniform(low, high)
    (:normal, [mean, deviation]) if deviation >= 0.0 => :normal(mean, deviation)
    (:exponential, [mean]) if mean >= 0.0 => :exponential(mean)
    (:bernoulli, [chance]) if 0.0 <= chance <= 1.0 => :bernoulli(chance)
    (:poisson, [mean]) if mean >= 0.0 => :poisson(mean)
    (:binomial, [trials, chance]) if quantiles.binomial(0.5, trials, chance) is not none =>
      :binomial(trials, chance)
    else => none
  }
}

fn Distribution.quantile(self, luck: F64) -> F64? {
  match self {
    :uniform(low, high) => low + (high - low) * luck
    :normal(mean, deviation) => mean + deviation * try quantiles.standard_normal(luck)
    :exponential(mean) => -mean * (-luck).log1p()
    :bernoulli(chance) => if luck < chance { 1.0 } else { 0.0 }
    :poisson(mean) => quantiles.poisson(luck, mean)
    :binomial(trials, chance) => quantiles.binomial(luck, trials, chance)
  }
}

fn Distribution.draw(self, bits: u64) -> F64? {
  // The half keeps the luck away from both 0 and 1, where quantiles are infinite.
  luck = (F64(bits >> 12) + 0.5) / F64(1 << 52)
  value = try @quantile(luck)
  if value.is_finite() { value } else { none }
}

pub type Input { name_hash: u64, distribution: Distribution }

// Whether the input's luck comes from the whole of this name.
pub fn Input.is_named(self, name: Str) -> Bool { @name_hash == fnv.hash_64(name.bytes) }

pub fn Input.new(name: Str, distribution: Distribution) -> Input {
  claim result.is_named(name)

  Input { name_hash: fnv.hash_64(name.bytes), distribution }
}

// Returns none if the draw is too large for a float.
pub fn Input.value_on(self, day: Day) -> F64? {
  claim identical(result, @distribution.draw(@bits_on(day)))

  @distribution.draw(@bits_on(day))
}

fn Input.stream(self, seed: u64) -> u64 {
  splitmix.mix(splitmix.mix(seed +% splitmix.increment) ^ @name_hash)
}

fn Input.bits_on(self, day: Day) -> u64 {
  splitmix.mix(@stream(day.seed) +% u64(day.number) *% splitmix.increment)
}

// However long a study is, an input never draws from the same 64 bits on two of its days.
pub proof fn each_day_is_a_fresh_draw(input: Input, first: Day, second: Day) {
  require first.seed == second.seed, first.number != second.number

  claim input.bits_on(first) != input.bits_on(second)

  stream = input.stream(first.seed)
  (a, b) = (u64(first.number), u64(second.number))
  odd_factor_is_one_to_one(a, b, splitmix.increment, 0xf1de_83e1_9937_733d)
  mix_is_one_to_one(stream +% a *% splitmix.increment, stream +% b *% splitmix.increment)
}
