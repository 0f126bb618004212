// Slot 3 chooses between two random inputs by the switch in slot 0, and slot 4 adds them.
fn switched_circuit() -> Circuit {
  var circuit = Circuit()
  switch = circuit.add(:constant(1.0))
  left = circuit.add(:random(Input("left", :uniform(0.0, 1.0))))
  right = circuit.add(:random(Input("right", :uniform(5.0, 6.0))))
  _ = circuit.add(:apply(:choose, switch, left, right))
  _ = circuit.add(:apply(:add, left, right, right))
  circuit
}

test "a rerun that takes the other branch meets the same chance events" (day: Day) {
  intervention = Intervention.of(switched_circuit(), 0) else panic("a constant can be forced")
  actual = intervention.circuit.run(day)
  expect actual[3] == actual[1]
  expect intervention.rerun(day, actual, 0.0) == [0.0, actual[1], actual[2], actual[2], actual[4]]
  expect intervention.is_affected == [true, false, false, true, false]
}

test "forcing an effect leaves its causes alone" (day: Day) {
  intervention = Intervention.of(switched_circuit(), 3) else panic("a choice can be forced")
  actual = intervention.circuit.run(day)
  expect intervention.rerun(day, actual, 9.0) == [1.0, actual[1], actual[2], 9.0, actual[4]]
}

test "a random input can't be forced" { expect Intervention.of(switched_circuit(), 1) is none }
