// Samples days, keeps those that fit the observations, and reruns each of them once for each plan.
part proofs/study

import ./chance { Day }
import ./circuit { Slot }
import ./effect { Effect }
import ./estimate { Estimate, Pair, answer_plans, has_unaffected }
import ./operators { Value }
import ./question { Plan, Question }
import ./rows { Row, add_pair, all_gain, all_summarize, empty_rows, rows_keep_up, variables_of }
import ./sampler { Sampler, are_fit_counts, day_fits, fitting_days, is_day_in_doubt }
import ./spread { Scratch }
import ./stops

// The first `example_count` days that are kept have their outcomes saved, to be shown. With
// `has_percent`, every effect is also worked out as a percentage.
pub data Sampling { seed: u64, day_count: Size, example_count: Size = 0, has_percent: Bool = false }

// One outcome, on the day as it happened and under each plan. Each effect pairs those values with
// the first plan's, which take the place of its actual ones.
pub data Comparison { variable: Size, actual: Effect, plans: List<Effect> }

pub data Study {
  sampling: Sampling,
  fit_counts: List<Size>,     // For each observation, the number of days that fit it.
  estimates: List<Estimate>,  // There's one for each plan, unless no day fits.
  // There's one for each outcome, if there are estimates to compare.
  comparisons: List<Comparison>,
}

// What's added up for the outcomes, beside the estimates. While days are sampled, a plan has rows
// only for what it affects. It gets its other outcomes at the end, from rows that all plans share.
data Outcomes {
  unaffected: List<Row>,  // These pair each day with itself.

  // The rest are for the comparisons, so they pair a run with the first plan's rerun.
  actual_gaps: List<Row>,
  plan_gaps: List<List<Row>>,  // Each plan's are sorted by variable.
}

// Whether each effect pairs its own run of every day with the first plan's rerun of that day.
spec fn Comparison.covers(self, question: Question, estimates: [Estimate]) -> Bool {
  opaque

  first = estimates.first() else return false
  variable = @variable
  Row { variable, effect: @actual }.summarizes(question, first.reruns(), first.actuals())
    and @plans.size == estimates.size
    and every at, estimate in estimates {
      Row { variable, effect: @plans[at] }.summarizes(question, first.reruns(), estimate.reruns())
    }
}

// Whether these rows take in the estimates' days, and none that's needed at the end is missing.
spec fn Outcomes.covers(self, question: Question, estimates: [Estimate]) -> Bool {
  opaque

  first = estimates.first() else return false
  all_summarize(@unaffected, question, first.actuals(), first.actuals())
    and all_summarize(@actual_gaps, question, first.reruns(), first.actuals())
    and @plan_gaps.size == estimates.size
    and every at, estimate in estimates {
      identical(estimate.actuals(), first.actuals())
        and all_summarize(@plan_gaps[at], question, first.reruns(), estimate.reruns())
    }
    and variables_of(@actual_gaps) == compared_outcomes(question)
    and every plan in question.plans { has_unaffected(variables_of(@unaffected), question, plan) }
}

spec fn compared_outcomes(question: Question) -> List<Size> {
  if question.plans.size > 1 { question.outcomes } else { [] }
}

// Fails if a value is undefined on a day that no observation rules out. Skipping such a day would
// bias the estimate without anyone having asked for that.
pub fn run(question: Question, sampling: Sampling) -> Study {
  // Every plan has an estimate if some day fits, and none has if no day does.
  claim if succeeds {
    is_empty = fitting_days(question, sampling.seed, sampling.day_count).size == 0
    result.estimates.size == if is_empty { 0 } else { question.plans.size }
  }

  // The days that count are exactly those that fit, and so they're the same for every plan.
  claim if succeeds {
    days = fitting_days(question, sampling.seed, sampling.day_count)
    result.estimates.all(estimate => estimate.days() == days)
  }

  // Each estimate comes from its own plan's reruns, and from nothing else.
  claim if succeeds { answer_plans(result.estimates, question) }

  // No outcome is left without a row.
  claim if succeeds {
    every estimate in result.estimates {
      question.outcomes.all(outcome => variables_of(estimate.rows).has(outcome))
    }
  }

  // Two or more plans are compared on every outcome, day by day.
  claim if succeeds {
    compared = result.comparisons.map(comparison => comparison.variable)
    if result.estimates.size > 1 { compared == question.outcomes } else { compared.size == 0 }
  }

  claim if succeeds {
    result.comparisons.all(each => each.covers(question, result.estimates))
  }

  // A day is only dropped for an observation that's false, and never for one that's undefined.
  claim if succeeds {
    every number in 0..sampling.day_count { not is_day_in_doubt(question, sampling.seed, number) }
  }

  claim if succeeds {
    are_fit_counts(result.fit_counts, question, sampling.seed, sampling.day_count)
  }

  var estimates = question.plans.map(plan => Estimate(question, plan, sampling.has_percent))
  var outcomes = Outcomes(question, sampling.has_percent)
  var sampler = Sampler(question)
  for number in 0..sampling.day_count {
    invariant sampler.is_for(question)
    invariant are_fit_counts(sampler.fit_counts, question, sampling.seed, number)
    invariant estimates.size == question.plans.size and answer_plans(estimates, question)
    invariant estimates.all(each => each.days() == fitting_days(question, sampling.seed, number))
    invariant outcomes.covers(question, estimates)
    invariant every done in 0..number { not is_day_in_doubt(question, sampling.seed, done) }

    day = Day { seed: sampling.seed, number }
    prove fitting_days(question, sampling.seed, number + 1)
      == fitting_days(question, sampling.seed, number)
        + if day_fits(question, sampling.seed, number) { [day] } else { [] }
    if sampler.draw(question, day) {
      add_day(edit estimates, edit outcomes, question, sampling.example_count, day, sampler.actual)
    }
  }

  fit_counts = sampler.fit_counts
  if estimates[0].day_count == 0 {
    return Study { sampling, fit_counts, estimates: [], comparisons: [] }
  }

  comparisons = finish(edit estimates, outcomes, question)
  found = Study { sampling, fit_counts, estimates, comparisons }
  found.check_for_overflow(question)
  found
}

// Gives each plan its rows for the outcomes that it doesn't affect, and makes the comparisons.
fn finish(edit estimates: [Estimate], outcomes: Outcomes, question: Question) -> List<Comparison> {
  proved require estimates.size == question.plans.size, answer_plans(estimates, question)
  proved require outcomes.covers(question, estimates)
  claim answer_plans(estimates, question) and every at, estimate in estimates {
    identical(estimate.pairs, (old estimates)[at].pairs)
      and question.outcomes.all(outcome => variables_of(estimate.rows).has(outcome))
  }

  claim result.map(comparison => comparison.variable) == compared_outcomes(question)
  claim result.all(comparison => comparison.covers(question, estimates))

  for at, plan in question.plans {
    invariant answer_plans(estimates, question) and every other, estimate in estimates {
      identical(estimate.pairs, (old estimates)[other].pairs)
        and if other < at {
          question.outcomes.all(each => variables_of(estimate.rows).has(each))
        }
    }

    estimates[at].add_unaffected(question, plan, outcomes.unaffected)
  }

  prove outcomes.covers(question, estimates)
  var comparisons = List<Comparison>()
  for row in outcomes.actual_gaps {
    comparisons.push(outcomes.comparison(question, proof_only(estimates), row))
  }

  comparisons
}

// Reruns a kept day once for each plan.
fn add_day(
  edit estimates: [Estimate],
  edit outcomes: Outcomes,
  question: Question,
  example_count: Size,
  day: Day,
  actual: [Value],
) {
  proved require question.circuit.is_run(day, actual)
  proved require estimates.size == question.plans.size, answer_plans(estimates, question)
  proved require outcomes.covers(question, estimates)
  claim if succeeds { outcomes.covers(question, estimates) }
  claim if succeeds {
    answer_plans(estimates, question)
      and every at, estimate in estimates { estimate.days() == (old estimates)[at].days() + [day] }
  }

  // The plans take turns with these, since a copy for each would cost more than a small rerun.
  var rerun = copy actual[..question.rerun_size]
  var scratch = Scratch(rerun)
  var base = List<Value>()
  spec var reruns = List<List<Value>>()
  for at, plan in question.plans {
    invariant reruns.size == at and every done in 0..at {
      estimates[done].gains((old estimates)[done], Pair { day, actual, rerun: reruns[done] })
        and all_gain(
          outcomes.plan_gaps[done],
          (old outcomes).plan_gaps[done],
          question,
          reruns[0],
          reruns[done],
        )
    }

    invariant if at > 0 { identical(base, reruns[0]) }

    downstream = estimates[at].spread.downstream_slots
    checked_rerun(question, plan, downstream, day, actual, edit rerun) catch e {
      fail stops.in_scenario(plan, e)
    }

    estimates[at].add(question, plan, example_count, day, actual, rerun, edit scratch)
    spec reruns = reruns + [rerun]
    if at == 0 { base = rerun }
    add_pair(edit outcomes.plan_gaps[at], question, base, rerun)
    plan.intervention.undo(actual, edit rerun)
  }

  add_pair(edit outcomes.actual_gaps, question, base, actual)
  add_pair(edit outcomes.unaffected, question, actual, actual)
  proof outcomes_keep_up(
    old outcomes,
    outcomes,
    question,
    old estimates,
    estimates,
    day,
    actual,
    reruns,
  )
}

fn checked_rerun(
  question: Question,
  plan: Plan,
  downstream: [Slot],
  day: Day,
  actual: [Value],
  edit rerun: [Value],
) {
  proved require plan.intervention.circuit.is_run(day, actual),
    plan.intervention.is_copy(actual, rerun)
  claim if succeeds { plan.intervention.is_pair(day, actual, rerun) }

  for forced in plan.forced {
    if actual[forced.value.slot] is none { fail stops.undefined_reading(forced.value, day) }
  }

  plan.intervention.rerun(day, actual, edit rerun)
  if downstream.any(slot => rerun[slot] is none) {
    stops.check_variables(question, rerun, "in the rerun of", day)
  }
}

fn Outcomes.new(question: Question, has_percent: Bool) -> Outcomes {
  claim all_summarize(result.unaffected, question, [], [])
    and all_summarize(result.actual_gaps, question, [], [])
  claim result.plan_gaps.size == question.plans.size
  claim result.plan_gaps.all(rows => all_summarize(rows, question, [], []))
  claim variables_of(result.actual_gaps) == compared_outcomes(question)
  claim every plan in question.plans {
    has_unaffected(variables_of(result.unaffected), question, plan)
  }

  unaffected =
    question.outcomes.filter(each => question.plans.any(plan => not question.affects(plan, each)))
  compared: List<Size> = if question.plans.size > 1 { question.outcomes } else { [] }
  Outcomes {
    unaffected: empty_rows(unaffected, has_percent),
    actual_gaps: empty_rows(compared, has_percent),
    plan_gaps: question.plans.map(plan => {
      empty_rows(compared.filter(each => question.affects(plan, each)).sorted(), has_percent)
    }),
  }
}

// A plan that doesn't affect an outcome has the same gap as the day that happened.
fn Outcomes.comparison(
  self,
  question: Question,
  estimates: ProofOnly<[Estimate]>,
  actual_gap: Row,
) -> Comparison {
  proved require estimates.size == question.plans.size, answer_plans(estimates, question)
  proved require @covers(question, estimates)
  proved require actual_gap.summarizes(question, estimates[0].reruns(), estimates[0].actuals())
  claim result.variable == actual_gap.variable and result.covers(question, estimates)

  variable = actual_gap.variable
  var plans = List<Effect>()
  for at, plan in question.plans {
    invariant plans.size == at and every done, effect in plans {
      Row { variable, effect }.summarizes(question, estimates[0].reruns(), estimates[done].reruns())
    }

    proof unaffected_row_serves(actual_gap, question, plan, estimates[at], estimates[0].reruns())
    gap = if question.affects(plan, variable) {
      row_of(@plan_gaps[at], variable)
    } else {
      actual_gap
    }

    plans.push(gap.effect)
  }

  Comparison { variable, actual: actual_gap.effect, plans }
}

fn row_of(sorted_rows: [Row], variable: Size) -> Row {
  claim result.variable == variable and sorted_rows.any(row => identical(row, result))

  at = sorted_rows.partition_point(row => row.variable < variable)
  sorted_rows[at..].first_where(row => row.variable == variable)
    else panic("a plan has a gap for each outcome that it affects")
}

// A comparison's `actual` has the numbers of the first plan's row, so it needs no check of its own.
fn Study.check_for_overflow(self, question: Question) {
  for at, estimate in @estimates {
    variable = estimate.rows.first_where(row => row.effect.has_overflowed())?.variable
      else @comparisons.first_where(each => each.plans[at].has_overflowed())?.variable
      else continue
    fail stops.in_scenario(question.plans[at], stops.too_large(question, variable))
  }
}
