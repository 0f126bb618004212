// What the kept days say of one plan: its rows, the links that carried its change, and examples.
part proofs/estimate

import ./chance { Day }
import ./circuit
import ./credit { Runs }
import ./operators { Value }
import ./question { Plan, Question }
import ./rows { Row, add_pair, all_summarize, empty_rows, rows_keep_up, variables_of }
import ./spread { Scratch, Spread }
import ./stops { defined }

pub data Example { day: Day, variable: Size, actual: F64, rerun: F64 }

// It has a row for each downstream variable, and in the end for each outcome too.
pub type Estimate {
  pub readonly day_count: Size = 0,
  pub readonly rows: List<Row>,
  pub readonly spread: Spread,
  pub readonly examples: List<Example> = [],
  pub readonly pairs: ProofOnly<List<Pair>> = proof_only([]),  // Only claims have these.
}
  claim @day_count == @pairs.size

pub fn Estimate.new(question: Question, plan: Plan, has_percent: Bool) -> Estimate {
  claim result.pairs.size == 0 and result.answers(question, plan)

  Estimate {
    rows: empty_rows(question.downstream(plan), has_percent),
    spread: Spread(question, plan),
  }
}

// Takes in a kept day and its rerun.
pub fn Estimate.add(
  edit self,
  question: Question,
  plan: Plan,
  example_count: Size,
  day: Day,
  actual: [Value],
  rerun: [Value],
  edit scratch: Scratch,
) {
  proved require @answers(question, plan), Pair { day, actual, rerun }.answers(question, plan)
  proved require scratch.is_clean(actual, rerun.size)
  claim scratch.is_clean(actual, rerun.size)
  claim @gains(old self, Pair { day, actual, rerun })
  claim variables_of(@rows) == variables_of(old @rows)
  claim @answers(question, plan)

  if @day_count < example_count { @examples.append(examples_of(question, day, actual, rerun)) }
  @pairs = proof_only(@pairs + [Pair { day, actual, rerun }])
  add_pair(edit @rows, question, actual, rerun)
  proof rows_keep_up(
    old @rows,
    @rows,
    question,
    (old self).actuals(),
    (old self).reruns(),
    actual,
    rerun,
  )
  prove every slot in 0..rerun.size { actual[slot] == actual[slot] } by {
    circuit.value_equals_itself(question.circuit, day, actual, slot)
  }

  @spread.record(@day_count, plan.intervention, actual, rerun, edit scratch)
  @day_count += 1
}

fn examples_of(question: Question, day: Day, actual: [Value], rerun: [Value]) -> List<Example> {
  question.outcomes.map(variable => {
    slot = question.variables[variable].slot
    Example { day, variable, actual: defined(actual[slot]), rerun: defined(rerun[slot]) }
  })
}

// Copies in the rows of the outcomes that the plan doesn't affect, once all days have been added.
pub fn Estimate.add_unaffected(edit self, question: Question, plan: Plan, shared_rows: [Row]) {
  proved require @answers(question, plan), has_unaffected(variables_of(shared_rows), question, plan)
  proved require all_summarize(shared_rows, question, @actuals(), @actuals())
  claim identical(@pairs, old @pairs) and @answers(question, plan)
  claim question.outcomes.all(outcome => variables_of(@rows).has(outcome))

  // Where the plan changes nothing, a day paired with itself is that day paired with its rerun.
  prove every row in shared_rows {
    if question.is_unaffected(plan, row.variable) {
      row.summarizes(question, @actuals(), @reruns())
    }
  } by {
    unaffected_row_serves(row, question, plan, self, @actuals())
  }

  @rows.append(shared_rows.filter(row => not question.affects(plan, row.variable)))
}

// The rest of this file defines the terms that claims use.

// A kept day, with the value of every slot in both of its runs.
pub spec data Pair { day: Day, actual: List<Value>, rerun: List<Value> }

// Whether a pair is a day as it happened, and the same day with a plan's forced values.
pub spec fn Pair.answers(self, question: Question, plan: Plan) -> Bool {
  question.circuit.is_run(@day, @actual) and plan.intervention.is_pair(@day, @actual, @rerun)
}

pub spec fn Estimate.days(self) -> List<Day> { @pairs.map(pair => pair.day) }

pub spec fn Estimate.actuals(self) -> List<List<Value>> { @pairs.map(pair => pair.actual) }
pub spec fn Estimate.reruns(self) -> List<List<Value>> { @pairs.map(pair => pair.rerun) }

pub spec fn Estimate.gains(self, before: Estimate, pair: Pair) -> Bool {
  identical(@pairs, before.pairs + [pair])
}

pub spec fn answer_plans(estimates: [Estimate], question: Question) -> Bool {
  every at, estimate in estimates {
    question.plans.get(at) is some(plan) and estimate.answers(question, plan)
  }
}

// Whether an estimate's pairs were rerun by this plan, and all of its rows and links take in just
// those pairs. No outcome that the plan affects is left without a row.
pub spec fn Estimate.answers(self, question: Question, plan: Plan) -> Bool {
  opaque

  @pairs.all(pair => pair.answers(question, plan))
    and all_summarize(@rows, question, @actuals(), @reruns())
    and question.outcomes.all(
      each => question.is_unaffected(plan, each) or variables_of(@rows).has(each)
    )
    and @has_true_links(plan)
    and @has_no_way_into_forced(question, plan)
}

// Whether each link has just those pairs in which one of its reads gets credit for the change.
spec fn Estimate.has_true_links(self, plan: Plan) -> Bool {
  steps = plan.intervention.circuit.steps
  every link in @spread.links {
    every at: Int {
      link.days.has(at)
        == (@pairs.get(at) is some(pair) and link.slots.any(slot => {
          Runs { actual: pair.actual, rerun: pair.rerun }.credits(
            steps, @spread.downstream_slots, slot,
          )
        }))
    }
  }
}

// Whether no change travels into a forced variable, since its links have no reads to credit.
spec fn Estimate.has_no_way_into_forced(self, question: Question, plan: Plan) -> Bool {
  @spread.links.all(link => not question.is_target(plan, link.effect) or link.slots.is_empty())
}

// Whether these variables include every outcome that a plan doesn't affect.
pub spec fn has_unaffected(variables: [Size], question: Question, plan: Plan) -> Bool {
  question.outcomes.all(
    outcome => not question.is_unaffected(plan, outcome) or variables.has(outcome)
  )
}
