// Reruns each kept day once for each plan, and adds up what the reruns show.
import ./chance { Day }
import ./circuit { Slot }
import ./estimate { Estimate, Pair, answer_plans, has_unaffected }
import ./gaps { Comparison, Gaps, compared_outcomes, gaps_keep_up }
import ./operators { Value }
import ./question { Plan, Question }
import ./rows { Row, add_pair, all_gain, all_summarize, empty_rows, rows_keep_up, variables_of }
import ./spread { Scratch }
import ./stops

pub type Tally {
  // There's one for each plan. Until the end, it has rows only for what that plan affects.
  pub readonly estimates: List<Estimate>,

  // The outcomes that some plan doesn't affect, with each day paired with itself. The plans share
  // these, so that none of them pays for an outcome that it can't change.
  shared_rows: List<Row>,
  gaps: Gaps,
}

pub fn Tally.new(question: Question, has_percent: Bool) -> Tally {
  claim result.answers(question) and result.estimates.all(estimate => estimate.pairs.size == 0)

  unaffected =
    question.outcomes.filter(each => question.plans.any(plan => not question.affects(plan, each)))
  Tally {
    estimates: question.plans.map(plan => Estimate(question, plan, has_percent)),
    shared_rows: empty_rows(unaffected, has_percent),
    gaps: Gaps(question, has_percent),
  }
}

// Fails if a plan's forced value or rerun is undefined.
pub fn Tally.add_day(
  edit self,
  question: Question,
  example_count: Size,
  day: Day,
  actual: [Value],
) {
  proved require @answers(question), question.circuit.is_run(day, actual)
  claim if succeeds { @answers(question) }
  claim if succeeds {
    every at, estimate in @estimates { estimate.days() == (old @estimates)[at].days() + [day] }
  }

  // The plans take turns with these, since a copy for each would cost more than a small rerun.
  var rerun = copy actual[..question.rerun_size]
  var scratch = Scratch(rerun)
  var first_rerun = List<Value>()  // It's only copied if there are others to compare with it.
  spec var reruns = List<List<Value>>()
  for at, plan in question.plans {
    invariant reruns.size == at and every done in 0..at {
      @estimates[done].gains((old @estimates)[done], Pair { day, actual, rerun: reruns[done] })
        and all_gain(@gaps.plans[done], (old @gaps).plans[done], question, reruns[0], reruns[done])
    }

    invariant if at > 0 and question.plans.size > 1 { identical(first_rerun, reruns[0]) }
    invariant if at > 0 {
      all_gain(@gaps.actual, (old @gaps).actual, question, reruns[0], actual)
    } else {
      identical(@gaps.actual, (old @gaps).actual)
    }

    downstream = @estimates[at].spread.downstream_slots
    checked_rerun(question, plan, downstream, day, actual, edit rerun) catch e {
      fail stops.in_scenario(plan, e)
    }

    @estimates[at].add(question, plan, example_count, day, actual, rerun, edit scratch)
    spec reruns = reruns + [rerun]
    if at == 0 and question.plans.size > 1 { first_rerun = rerun }
    base = if at == 0 { rerun[..] } else { first_rerun[..] }
    @gaps.add_rerun(question, at, base, rerun)
    if at == 0 { @gaps.add_actual(question, base, actual) }
    plan.intervention.restore(actual, edit rerun)
  }

  add_pair(edit @shared_rows, question, actual, actual)
  spec earlier = (old @estimates)[0].actuals()
  proof gaps_keep_up(old @gaps, @gaps, question, old @estimates, @estimates, day, actual, reruns)
  proof rows_keep_up(old @shared_rows, @shared_rows, question, earlier, earlier, actual, actual)
}

fn checked_rerun(
  question: Question,
  plan: Plan,
  downstream: [Slot],
  day: Day,
  actual: [Value],
  edit rerun: [Value],
) {
  proved require plan.intervention.circuit.is_run(day, actual),
    plan.intervention.is_copy(actual, rerun)
  claim if succeeds { plan.intervention.is_pair(day, actual, rerun) }

  for forced in plan.forced {
    if actual[forced.value.slot] is none { fail stops.undefined_reading(forced.value, day) }
  }

  plan.intervention.rerun(day, actual, edit rerun)
  if downstream.any(slot => rerun[slot] is none) {
    stops.check_variables(question, rerun, "in the rerun of", day)
  }
}

// Gives each plan its rows for the outcomes that it doesn't affect, and makes the comparisons.
pub fn Tally.finish(take self, question: Question) -> (List<Estimate>, List<Comparison>) {
  proved require @answers(question)
  claim result.0.size == question.plans.size and answer_plans(result.0, question)
  claim every at, estimate in result.0 {
    identical(estimate.pairs, (old @estimates)[at].pairs)
      and question.outcomes.all(outcome => variables_of(estimate.rows).has(outcome))
  }

  claim result.1.map(comparison => comparison.variable) == compared_outcomes(question)
  claim result.1.all(comparison => comparison.covers(question, result.0))

  Tally { estimates: unfinished, shared_rows, gaps } = take self
  var estimates = unfinished
  for at, plan in question.plans { estimates[at].add_unaffected(question, plan, shared_rows) }

  comparisons = gaps.comparisons(question, proof_only(estimates))
  (estimates, comparisons)
}

// The rest of this file defines the terms that claims use.

// Whether all of its parts take in the same days, and no row that's needed at the end is missing.
pub spec fn Tally.answers(self, question: Question) -> Bool {
  @estimates.size == question.plans.size
    and answer_plans(@estimates, question)
    and @gaps.covers(question, @estimates)
    and all_summarize(@shared_rows, question, @estimates[0].actuals(), @estimates[0].actuals())
    and every plan in question.plans { has_unaffected(variables_of(@shared_rows), question, plan) }
}
