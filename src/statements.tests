fn refusal(text: Str) -> Text {
  _ = parse(text, 0) catch mistake { return "{mistake.place?.offset else -1}: {mistake.message}" }
  "accepted"
}

test "every kind of statement is read, and may run over several lines" {
  text = """
    # A comment.
    random luck ~ uniform(0, 1)
    wait = 3
      - luck
    observe wait >   # minutes
      2   # at least

    force wait = 2 * wait
    report wait, luck
    """
  statements = parse(text.replace("\n", each("\n", "\r\n")), 0)
  expect statements.definitions.map(definition => definition.name.text) == ["luck", "wait"]
  expect statements.observations.map(observation => observation.text) == ["wait > 2"]
  expect statements.scenarios is [only]
    and only.forces is [force]
    and force.value.text == "2 * wait"
  expect statements.reported.map(name => name.text) == ["wait", "luck"]
}

test "a mistake says where it is" {
  expect refusal("a = 1 b = 2") == "6: expected an operator or the end of the line"
  expect refusal("observe a = 2") == "10: write `==` to compare"
  expect refusal("a ~ normal(0, 1)") == "0: a random input is written `random a ~ ...`"
  expect refusal("a 1") == "2: expected `=`"
  expect refusal("3 = a") == "0: expected an equation, `random`, `observe`, `force` or `report`"
  expect refusal("random a ~ gauss(0, 1)").starts_with("11: expected a distribution: uniform, ")
  expect refusal("force a = 1\nforce b = 1") == "18: only one variable can be forced"
}

// Writes each scenario as it was read.
fn scenarios_in(statements: Statements) -> List<Text> {
  statements.scenarios.map(scenario => {
    forces = scenario.forces.map(force => "{force.name.text} = {force.value.text}")
    "{scenario.name?.text else "force"}: {forces.join("; ")}"
  })
}

test "a scenario lists its equations, and may run over several lines" {
  text = "scenario none: a = 0\nscenario held:\n  a = min(a, 1),  # capped\n  b = b\nc = 1"
  expect scenarios_in(parse(text, 0)) == ["none: a = 0", "held: a = min(a, 1); b = b"]
}

test "a variable may be called scenario, and a scenario may have a variable's name" {
  statements = parse("scenario = 1\na = scenario\nscenario scenario: scenario = scenario", 0)
  expect statements.definitions.map(definition => definition.name.text) == ["scenario", "a"]
  expect scenarios_in(statements) == ["scenario: scenario = scenario"]
  expect refusal("scenario ~ normal(0, 1)").starts_with("0: a random input is written")
}

test "a scenario that makes no sense is refused" {
  expect refusal("force a = 1\nscenario s: b = 1") == "21: {force_and_scenario}"
  expect refusal("scenario s: b = 1\nforce a = 1") == "24: {force_and_scenario}"
  expect refusal("scenario s: a = 1\nscenario t: a = 1\nscenario s: b = 1")
    == "45: there's already a scenario named `s`"
  expect refusal("scenario actual: a = 1").starts_with("9: a scenario can't be named `actual`")
  expect refusal("scenario s: a = 1, b = 1, a = 1") == "26: `a` is forced twice in scenario `s`"
  expect refusal("scenario if: a = 1") == "9: expected a scenario's name, but `if` is a keyword"
  expect refusal("scenario: a = 1") == "8: expected a scenario's name"
  expect refusal("scenario s a = 1") == "11: expected `:`"
  expect refusal("scenario s:") == "11: expected a name"
  expect refusal("scenario s: a = 1,") == "18: expected a name"
}
