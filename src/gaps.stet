// Compares the plans with each other. A gap is a row that pairs a run of each kept day with the
// first plan's rerun of that day, which is its base.
part proofs/gaps

import ./chance { Day }
import ./effect { Effect }
import ./estimate { Estimate, Pair, answer_plans, unaffected_row_serves }
import ./operators { Value }
import ./question { Question }
import ./rows { Row, add_pair, all_gain, all_summarize, empty_rows, rows_keep_up, variables_of }

// One outcome's gaps, for the day as it happened and for each plan.
pub data Comparison { variable: Size, actual: Effect, plans: List<Effect> }

// These have no rows if there's only one plan.
pub type Gaps {
  pub readonly actual: List<Row>,

  // Each plan's are sorted by variable. It has none for an outcome that it doesn't affect, since
  // that would be the same as the gap of the day as it happened.
  pub readonly plans: List<List<Row>>,
}

pub fn Gaps.new(question: Question, has_percent: Bool) -> Gaps {
  claim all_summarize(result.actual, question, [], [])
  claim variables_of(result.actual) == compared_outcomes(question)
  claim result.plans.size == question.plans.size
  claim result.plans.all(rows => all_summarize(rows, question, [], []))

  compared: List<Size> = if question.plans.size > 1 { question.outcomes } else { [] }
  Gaps {
    actual: empty_rows(compared, has_percent),
    plans: question.plans.map(plan => {
      empty_rows(compared.filter(each => question.affects(plan, each)).sorted(), has_percent)
    }),
  }
}

pub fn Gaps.add_actual(edit self, question: Question, base: [Value], actual: [Value]) {
  claim all_gain(@actual, old @actual, question, base, actual) and identical(@plans, old @plans)

  add_pair(edit @actual, question, base, actual)
}

// `at` is the plan's position.
pub fn Gaps.add_rerun(edit self, question: Question, at: Size, base: [Value], rerun: [Value]) {
  claim identical(@actual, old @actual) and @plans.size == (old @plans).size
  claim all_gain(@plans[at], (old @plans)[at], question, base, rerun)
  claim every other, rows in @plans { other == at or identical(rows, (old @plans)[other]) }

  add_pair(edit @plans[at], question, base, rerun)
}

pub fn Gaps.comparisons(
  self,
  question: Question,
  estimates: ProofOnly<[Estimate]>,
) -> List<Comparison> {
  proved require answer_plans(estimates, question), @covers(question, estimates)
  claim result.map(comparison => comparison.variable) == compared_outcomes(question)
  claim result.all(comparison => comparison.covers(question, estimates))

  var comparisons = List<Comparison>()
  for row in @actual { comparisons.push(@comparison(question, estimates, row)) }

  comparisons
}

fn Gaps.comparison(
  self,
  question: Question,
  estimates: ProofOnly<[Estimate]>,
  actual_gap: Row,
) -> Comparison {
  proved require estimates.size == question.plans.size, answer_plans(estimates, question)
  proved require @covers(question, estimates)
  proved require actual_gap.summarizes(question, estimates[0].reruns(), estimates[0].actuals())
  claim result.variable == actual_gap.variable and result.covers(question, estimates)

  variable = actual_gap.variable
  var plans = List<Effect>()
  for at, plan in question.plans {
    invariant plans.size == at and every done, effect in plans {
      Row { variable, effect }.summarizes(question, estimates[0].reruns(), estimates[done].reruns())
    }

    // The prover doesn't need these steps, but is far quicker with them.
    spec bases = estimates[0].reruns()
    prove identical(estimates[at].actuals(), estimates[0].actuals())
    prove all_summarize(@plans[at], question, bases, estimates[at].reruns())
    prove @plans[at].all(row => row.summarizes(question, bases, estimates[at].reruns()))
    proof unaffected_row_serves(actual_gap, question, plan, estimates[at], bases)
    gap = if question.affects(plan, variable) { row_of(@plans[at], variable) } else { actual_gap }
    plans.push(gap.effect)
  }

  Comparison { variable, actual: actual_gap.effect, plans }
}

fn row_of(sorted_rows: [Row], variable: Size) -> Row {
  claim result.variable == variable and sorted_rows.any(row => identical(row, result))

  at = sorted_rows.partition_point(row => row.variable < variable)
  sorted_rows[at..].first_where(row => row.variable == variable)
    else panic("a plan has a gap for each outcome that it affects")
}

// The rest of this file defines the terms that claims use.

pub spec fn compared_outcomes(question: Question) -> List<Size> {
  if question.plans.size > 1 { question.outcomes } else { [] }
}

// Whether each effect pairs its own run of every day with the first plan's rerun of that day.
pub spec fn Comparison.covers(self, question: Question, estimates: [Estimate]) -> Bool {
  opaque

  first = estimates.first() else return false
  variable = @variable
  Row { variable, effect: @actual }.summarizes(question, first.reruns(), first.actuals())
    and @plans.size == estimates.size
    and every at, estimate in estimates {
      Row { variable, effect: @plans[at] }.summarizes(question, first.reruns(), estimate.reruns())
    }
}

// Whether the gaps take in the estimates' days, and each outcome that's compared has one.
pub spec fn Gaps.covers(self, question: Question, estimates: [Estimate]) -> Bool {
  opaque

  first = estimates.first() else return false
  all_summarize(@actual, question, first.reruns(), first.actuals())
    and variables_of(@actual) == compared_outcomes(question)
    and @plans.size == estimates.size == question.plans.size
    and every at, estimate in estimates {
      identical(estimate.actuals(), first.actuals())
        and all_summarize(@plans[at], question, first.reruns(), estimate.reruns())
    }
}
