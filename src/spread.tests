import ./chance { Day }
import ./statements

// Forces x from 0 to 1, which takes a from 1 to 2 and b from 10 to 20, and lists the variables
// that carried the change into y.
fn causes_of(formula: Str) -> Text {
  text = "x = 0\na = 1 + x\nb = 10 + 10 * x\nforce x = 1\ny = {formula}"
  question = Question(statements.parse(text, 0))
  plan = question.plans[0]
  day = Day { seed: 1, number: 0 }
  actual = question.circuit.run_at_once(day)
  unforced = actual[..question.rerun_size]
  var rerun = copy unforced, scratch = Scratch(unforced)
  plan.intervention.rerun(day, actual, edit rerun)
  var spread = Spread(question, plan)
  spread.record(0, plan.intervention, actual, rerun, edit scratch)
  expect scratch == Scratch(unforced)
  carriers = spread.links.filter(link => question.name_of(link.effect) == "y" and link.days.has(0))
  carriers.map(link => question.name_of(link.cause)).join(" ")
}

test "a change spreads through each operand that it alters" {
  expect causes_of("a") == "a"
  expect causes_of("a + b * a") == "a b"
  expect causes_of("x / b") == "x b" and causes_of("b ^ a") == "b a"
  expect causes_of("poisson_at(1 / (1 + a), 50 * b)") == "a b"
  expect causes_of("binomial_at(1 / (1 + a), 50 * b, 0.25 + x / 4)") == "a b x"
}

test "a change doesn't spread through what it can't alter" {
  expect causes_of("a + 0 * b") == "a"
  expect causes_of("a + (b > 5)") == "a"
  expect causes_of("10 * a - b") == ""
  expect causes_of("max(a, b)") == "b"
  expect causes_of("min(a, b)") == "a"
  expect causes_of("(1 - x) * b") == "x"
}

test "a change doesn't spread through an operand that another one makes irrelevant" {
  expect causes_of("(1 - x) / b") == "x"
  expect causes_of("x ^ b") == "x"
  expect causes_of("b ^ (1 - x)") == "x"
  expect causes_of("poisson_at(1 / (1 + a), 50 - 50 * x)") == "x"
  expect causes_of("binomial_at(0.5, b, 0.5 - x / 2)") == "x"
  expect causes_of("binomial_at(1 / (1 + a), b, 1)") == "b"
  expect causes_of("x == 1 or 1 / (a - 2) > 5") == "x"
  expect causes_of("x == 0 and 1 / (a - 2) < 5") == "x"
}

test "a change spreads through a condition that flips, and the branch that the rerun takes" {
  expect causes_of("if x < 5 then a else b") == "a"
  expect causes_of("if x == 0 then a else b") == "x b"
  expect causes_of("if x == 0 then 3 else 1 / (a - 1)") == "x a"
}

test "a change never spreads through the branch that the rerun didn't take" {
  // In each of these, both branches have the same value in the rerun, so no operand matters alone.
  expect causes_of("if x == 0 then a else 2") == "x"
  expect causes_of("if x == 1 then 20 else b") == "x"
  expect causes_of("if x == 0 then 3 * (if x == 0 then a else 2) else 6") == "x"
}

test "causes that are both needed, or that are each enough, share the credit" {
  expect causes_of("a > 1 and b > 10") == "a b"
  expect causes_of("a > 1 or b > 10") == "a b"
}

test "luck gets no credit when no trials and no chance each settle a count" {
  expect causes_of("binomial_at(1 / (2 + x), 80 - 40 * a, 1 - b / 20)") == "a b"
}

test "a change spreads through what made a part defined, if the rerun needs that part" {
  expect causes_of("if x == 0 then 3 else b / (a - 1)") == "x b a"
  expect causes_of("if x == 0 then 3 else 0 * (b / (a - 1))") == "x a"
  expect causes_of("if x == 0 then 3 else (a - 1) ^ (b / 5 - 3)") == "x a"
  expect causes_of("if x == 0 then 3 else (2 * a - 2) ^ (b / 5 - 3)") == "x a b"
  expect causes_of("if x == 0 then 3 else if x == 1 then 1 / x else b / (a - 1)") == "x"
}

// Some of these let a change in `_` through, and some block it.
const surroundings: List<Text> = [
  "_",
  "_ + a",
  "0 * _",
  "min(3, _)",
  "max(3, _)",
  "_ > 5",
  "_ > 15",
  "floor(_ / 100)",
  "_ - _",
  "_ * (2 - a)",
  "_ > 15 or a > 1",
  "if _ > 5 then a else b",
]

test "a part that was undefined passes other changes just as it would if it had been defined" {
  // Each of these is undefined if D is 0.
  var formula: Text =
    each("b / D", "b / D / D", "ln(D) + b", "b * sqrt(2 * D - 1)", "poisson_at(D / 2, b)")
  for _ in 0..2 { formula = each(surroundings).replace("_", "({formula})") }
  guard = each("if x == 0 then -7 else _", "x > 0 and _ < 15", "x == 0 or _ < 15")
  formula = guard.replace("_", "({formula})")

  was_undefined = causes_of(formula.replace("D", "x"))
  was_defined = causes_of(formula.replace("D", "1"))
  for name in ["a", "b"] {
    expect was_undefined.contains(name) == was_defined.contains(name)
  }
}
