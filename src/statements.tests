fn refusal(text: Str) -> Text {
  _ = parse(text, 0) catch mistake { return "{mistake.place?.offset else -1}: {mistake.message}" }
  "accepted"
}

test "every kind of statement is read, and may run over several lines" {
  text = """
    # A comment.
    random luck ~ uniform(0, 1)
    wait = 3
      - luck
    observe wait >   # minutes
      2   # at least

    force wait = 2 * wait
    report wait, luck
    """
  statements = parse(text.replace("\n", each("\n", "\r\n")), 0)
  expect statements.definitions.map(definition => definition.name.text) == ["luck", "wait"]
  expect statements.observations.map(observation => observation.text) == ["wait > 2"]
  expect statements.scenarios is [only]
    and only.forces is [force]
    and force.value.text == "2 * wait"
  expect statements.reported.map(name => name.text) == ["wait", "luck"]
}

test "a mistake says where it is" {
  expect refusal("a = 1 b = 2") == "6: expected an operator or the end of the line"
  expect refusal("observe a = 2") == "10: write `==` to compare"
  expect refusal("a ~ normal(0, 1)") == "0: a random input is written `random a ~ ...`"
  expect refusal("a 1") == "2: expected `=`"
  expect refusal("3 = a") == "0: expected an equation, `random`, `observe`, `force` or `report`"
  expect refusal("random a ~ gauss(0, 1)").starts_with("11: expected a distribution: uniform, ")
  expect refusal("force a = 1\nforce b = 1") == "18: only one variable can be forced"
}
