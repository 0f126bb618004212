// What one more pair adds to some rows.
part of rows

pub proof fn rows_keep_up(
  older: [Row],
  newer: [Row],
  question: Question,
  bases: [List<Value>],
  runs: [List<Value>],
  base: List<Value>,
  run: List<Value>,
) {
  require all_summarize(older, question, bases, runs), all_gain(newer, older, question, base, run)

  claim all_summarize(newer, question, bases + [base], runs + [run])
  claim variables_of(newer) == variables_of(older)
}
