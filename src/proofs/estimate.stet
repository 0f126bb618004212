// Why a plan can share the rows of what it doesn't affect.
part of estimate

// For a variable that a plan doesn't affect, the days as they happened can stand for its reruns.
pub proof fn unaffected_row_serves(
  row: Row,
  question: Question,
  plan: Plan,
  estimate: Estimate,
  bases: [List<Value>],
) {
  require estimate.answers(question, plan), row.summarizes(question, bases, estimate.actuals())

  claim if question.is_unaffected(plan, row.variable) {
    row.summarizes(question, bases, estimate.reruns())
  }
}
