import ./statements

const equations =
  "random rain ~ bernoulli(0.5)\nwet = rain\na = 1\nb = a\nc = b + wet\nd = a\ne = wet\n"

fn asked(lines: Str) -> Question { Question(statements.parse(equations + lines, 0)) }

fn names(question: Question, indexes: [Size]) -> Text {
  indexes.map(index => question.variables[index].name.text).join(" ")
}

fn refusal(lines: Str) -> Text {
  _ = asked(lines) catch mistake { return mistake.message }
  "accepted"
}

test "a copy is downstream of its original, and not the other way around" {
  question = asked("force b = 5")
  expect names(question, question.downstream(question.plans[0])) == "b c"
}

test "the outcomes are those that are named, or else the final effects" {
  named = asked("force a = 5\nreport e, b\nreport e")
  expect names(named, named.outcomes) == "e b"
  unnamed = asked("force a = 5")
  expect names(unnamed, unnamed.outcomes) == "c d"
}

test "a question that makes no sense is refused" {
  expect refusal("").starts_with("nothing is forced")
  expect refusal("force rain = true").starts_with("`rain` is a random input")
  expect refusal("force wet = 1") == "`wet` is a condition, so force it to true or false"
  expect refusal("force a = true") == "accepted"
  expect refusal("force nothing = 1") == "`nothing` isn't defined"
  expect refusal("force a = 1\nreport nothing") == "`nothing` isn't defined"
  expect refusal("force a = 1\nobserve c") == "`observe` needs a condition, such as `x > 0`"
}

test "scenarios share the final effects of all that any of them forces" {
  question = asked("scenario one: e = true\nscenario two: b = 1, c = 2")
  expect names(question, question.outcomes) == "c e"
  expect question.plans.map(plan => names(question, question.downstream(plan))) == ["e", "b c"]
}

test "each variable that a scenario forces obeys the rules of force" {
  equation = each("rain = true", "wet = 1", "nothing = 1", "b = nothing", "b = true")
  expect refusal("scenario one: a = 1\nscenario two: a = 2, {equation}")
    == refusal("force {equation}")
}
