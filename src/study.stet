// Runs a whole study. A Sampler finds the days that fit, and a Tally reruns each of them.
import ./chance { Day }
import ./estimate { Estimate, answer_plans }
import ./gaps { Comparison }
import ./question { Question }
import ./rows { variables_of }
import ./sampler { Sampler, are_fit_counts, day_fits, fitting_days, is_day_in_doubt }
import ./stops
import ./tally { Tally }

// The first `example_count` days that are kept have their outcomes saved, to be shown. With
// `has_percent`, every effect is also worked out as a percentage.
pub data Sampling { seed: u64, day_count: Size, example_count: Size = 0, has_percent: Bool = false }

pub data Study {
  sampling: Sampling,
  fit_counts: List<Size>,     // For each observation, the number of days that fit it.
  estimates: List<Estimate>,  // There's one for each plan, unless no day fits.
  // There's one for each outcome, if there are estimates to compare.
  comparisons: List<Comparison>,
}

// Fails if a value is undefined on a day that no observation rules out. Skipping such a day would
// bias the estimate without anyone having asked for that.
pub fn run(question: Question, sampling: Sampling) -> Study {
  // Every plan has an estimate if some day fits, and none has if no day does.
  claim if succeeds {
    is_empty = fitting_days(question, sampling.seed, sampling.day_count).size == 0
    result.estimates.size == if is_empty { 0 } else { question.plans.size }
  }

  // The days that count are exactly those that fit, and so they're the same for every plan.
  claim if succeeds {
    days = fitting_days(question, sampling.seed, sampling.day_count)
    result.estimates.all(estimate => estimate.days() == days)
  }

  // Each estimate comes from its own plan's reruns, and from nothing else.
  claim if succeeds { answer_plans(result.estimates, question) }

  // No outcome is left without a row.
  claim if succeeds {
    every estimate in result.estimates {
      question.outcomes.all(outcome => variables_of(estimate.rows).has(outcome))
    }
  }

  // Two or more plans are compared on every outcome, day by day.
  claim if succeeds {
    compared = result.comparisons.map(comparison => comparison.variable)
    if result.estimates.size > 1 { compared == question.outcomes } else { compared.size == 0 }
  }

  claim if succeeds {
    result.comparisons.all(each => each.covers(question, result.estimates))
  }

  // A day is only dropped for an observation that's false, and never for one that's undefined.
  claim if succeeds {
    every number in 0..sampling.day_count { not is_day_in_doubt(question, sampling.seed, number) }
  }

  claim if succeeds {
    are_fit_counts(result.fit_counts, question, sampling.seed, sampling.day_count)
  }

  var tally = Tally(question, sampling.has_percent)
  var sampler = Sampler(question)
  for number in 0..sampling.day_count {
    invariant sampler.is_for(question) and tally.answers(question)
    invariant are_fit_counts(sampler.fit_counts, question, sampling.seed, number)
    invariant tally.estimates.all(
      each => each.days() == fitting_days(question, sampling.seed, number)
    )
    invariant every done in 0..number { not is_day_in_doubt(question, sampling.seed, done) }

    day = Day { seed: sampling.seed, number }
    prove fitting_days(question, sampling.seed, number + 1)
      == fitting_days(question, sampling.seed, number)
        + if day_fits(question, sampling.seed, number) { [day] } else { [] }
    if sampler.draw(question, day) {
      tally.add_day(question, sampling.example_count, day, sampler.actual)
    }
  }

  fit_counts = sampler.fit_counts
  if tally.estimates[0].day_count == 0 {
    return Study { sampling, fit_counts, estimates: [], comparisons: [] }
  }

  (estimates, comparisons) = tally.finish(question)
  found = Study { sampling, fit_counts, estimates, comparisons }
  found.check_for_overflow(question)
  found
}

// A comparison's `actual` has the numbers of the first plan's row, so it needs no check of its own.
fn Study.check_for_overflow(self, question: Question) {
  for at, estimate in @estimates {
    variable = estimate.rows.first_where(row => row.effect.has_overflowed())?.variable
      else @comparisons.first_where(each => each.plans[at].has_overflowed())?.variable
      else continue
    fail stops.in_scenario(question.plans[at], stops.too_large(question, variable))
  }
}
