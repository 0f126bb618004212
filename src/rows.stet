// The rows of a table, each of which summarizes one variable over pairs of runs.
part proofs/rows

import ./effect { Effect }
import ./operators { Value }
import ./question { Question }
import ./stops { defined }

pub data Row { variable: Size, effect: Effect }

pub fn empty_rows(variables: [Size], has_percent: Bool) -> List<Row> {
  claim variables_of(result) == variables and result.all(row => row.effect.pairs.size == 0)

  variables.map(variable => Row { variable, effect: Effect(has_percent) })
}

// Adds a pair of runs to every row. `run` is compared with `base`.
pub fn add_pair(edit rows: [Row], question: Question, base: [Value], run: [Value]) {
  claim all_gain(rows, old rows, question, base, run)

  for edit row in rows {
    slot = question.variables[row.variable].slot
    row.effect.add(defined(base[slot]), defined(run[slot]))
  }
}

// The rest of this file defines the terms that claims use.

pub spec fn variables_of(rows: [Row]) -> List<Size> { rows.map(row => row.variable) }

// Whether a row's statistics are those of its variable in each run, paired with the base at the
// same position, and in no others.
pub spec fn Row.summarizes(
  self,
  question: Question,
  bases: [List<Value>],
  runs: [List<Value>],
) -> Bool {
  opaque

  slot = question.variables.get(@variable)?.slot else return false
  @effect.pairs.size == bases.size == runs.size and every at, pair in @effect.pairs {
    is_at(bases[at], slot, pair.0) and is_at(runs[at], slot, pair.1)
  }
}

pub spec fn all_summarize(
  rows: [Row],
  question: Question,
  bases: [List<Value>],
  runs: [List<Value>],
) -> Bool {
  opaque

  rows.all(row => row.summarizes(question, bases, runs))
}

// Whether the rows are those from before, with one more pair.
pub spec fn all_gain(
  rows: [Row],
  before: [Row],
  question: Question,
  base: [Value],
  run: [Value],
) -> Bool {
  rows.size == before.size and every at, row in rows {
    row.variable == before[at].variable
      and question.variables.get(row.variable) is some(variable)
      and row.effect.pairs.last() is some(pair)
      and identical(row.effect.pairs, before[at].effect.pairs + [pair])
      and is_at(base, variable.slot, pair.0)
      and is_at(run, variable.slot, pair.1)
  }
}

spec fn is_at(values: [Value], slot: Size, number: F64) -> Bool {
  slot < values.size and values[slot] is some(value) and identical(value, number)
}
