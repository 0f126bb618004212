import ./operators { Value }
import ./statements

fn built(text: Str) -> Model { Model(statements.parse(text, 0).definitions) }

fn value_in(text: Str, name: Str, day: Day = Day { seed: 1, number: 1 }) -> Value {
  model = built(text)
  variable = model.variables.first_where(each => each.name.text == name) else panic("no such name")
  model.circuit.run_at_once(day)[variable.slot]
}

fn value_of(formula: Str) -> Value { value_in("x = {formula}", "x") }

fn refusal(text: Str) -> Text {
  _ = built(text) catch mistake { return "{mistake.place?.offset else -1}: {mistake.message}" }
  "accepted"
}

test "each operator and function gives its usual answer" {
  expect value_of("7 - 2 * 3 + -1 / 4") == 0.75
  expect value_of("2 ^ 3 ^ 2") == 512.0
  expect value_of("abs(-2) + sqrt(9) + exp(0) + ln(1)") == 6.0
  expect value_of("exp(1)") == 1.0.exp() and value_of("ln(2)") == 2.0.ln()
  expect value_of("100 * floor(2.7) + 10 * ceil(2.2) + round(4.5)") == 235.0
  expect value_of("round(-2.5)") == -3.0
  expect value_of("10 * min(2, 3) + max(2, 3)") == 23.0
  expect value_of("poisson_at(0.5, 10)") == 10.0 and value_of("binomial_at(0.9, 2, 0.5)") == 2.0
  expect value_of("if 1 > 2 then 1 / 0 else 5") == 5.0
  expect value_of("(true or false) + 2 * (true and false) + 4 * (not false)") == 5.0
}

test "each comparison, of a smaller, an equal and a larger number" {
  (symbol, answers) = each(("<", 100), ("<=", 110), ("==", 10), ("!=", 101), (">=", 11), (">", 1))
  expect value_of("100 * (1 {symbol} 2) + 10 * (2 {symbol} 2) + (3 {symbol} 2)") == F64(answers)
}

test "equations can come in any order" {
  expect value_in("c = b * a\na = 2\nb = a + 1", "c") == 6.0
}

test "other lines don't change a random input's value" (day: Day) {
  alone = value_in("random u ~ normal(0, 1 / 2)", "u", day)
  expect alone is not none
  expect value_in("random t ~ normal(0, 1)\nx = t\nrandom u ~ normal(0, 0.5)", "u", day) == alone
}

test "rounding doesn't decide a comparison" {
  expect value_of("0.1 + 0.2 == 0.3") == 1.0 and value_of("0.1 + 0.2 > 0.3") == 0.0
  expect value_of("0.1 + 0.2 - 0.3 == 0") == 0.0 and value_of("1000000.1 - 1000000 == 0.1") == 0.0
}

test "a very long sum doesn't overflow the stack" {
  expect value_of("1" + " + 1".repeat(49_999)) == 50_000.0
}

test "a model that makes no sense is refused" {
  expect refusal("a = 1\na = 2") == "6: `a` is already defined"
  expect refusal("price = 1\nb = prise") == "14: `prise` isn't defined"
  expect refusal("a = a") == "0: `a` depends on itself: a needs a"
  expect refusal("a = b\nb = c\nc = a") == "0: `a` depends on itself: a needs b needs c needs a"
  expect refusal("a = if 1 then 2 else 3") == "4: `if` needs a condition, such as `x > 0`"
  expect refusal("a = true and 2") == "9: `and` needs a condition, such as `x > 0`"
  expect refusal("a = not if true then false else 2").starts_with("4: `not` needs a condition")
  expect refusal("a = not if true then false else true") == "accepted"
  expect refusal("random a ~ poisson(-1)") == "11: expected poisson(mean), with mean >= 0"
  expect refusal("random a ~ poisson(1 / 0)") == "11: a parameter of this distribution is undefined"
  expect refusal("m = 1\nrandom a ~ poisson(m)").starts_with("25: a random input can't depend on")
}
