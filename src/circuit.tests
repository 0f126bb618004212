// Slot 3 chooses between two random inputs by the switch in slot 0, and slot 4 adds them.
fn switched_circuit() -> Circuit {
  var circuit = Circuit()
  switch = circuit.add(:constant(1.0))
  left = circuit.add(:random(Input("left", :uniform(0.0, 1.0))))
  right = circuit.add(:random(Input("right", :uniform(5.0, 6.0))))
  _ = circuit.add(:apply(:choose, switch, left, right))
  _ = circuit.add(:apply(:add, left, right, right))
  circuit
}

// Each pair is a target and its source. Slots 5 and 6, past the circuit's end, will hold 0 and 9.
fn forcing(pairs: [(Slot, Slot)]) -> Intervention? {
  forcings = pairs.map(((target, source)) => Forcing { target, source })
  Intervention.of(Frozen.of(switched_circuit()), forcings)
}

fn run_of(day: Day) -> List<Value> {
  var circuit = switched_circuit()
  _ = circuit.add(:constant(0.0))
  _ = circuit.add(:constant(9.0))
  circuit.run_at_once(day)
}

// It also checks that the rerun can be undone.
fn rerun_of(intervention: Intervention, day: Day, actual: [Value]) -> List<Value> {
  var values = copy actual[..5]
  intervention.rerun(day, actual, edit values)
  rerun = values
  intervention.restore(actual, edit values)
  expect values == actual[..5]
  rerun
}

test "a rerun that takes the other branch meets the same chance events" (day: Day) {
  intervention = forcing([(0, 5)]) else panic("a constant can be forced")
  actual = run_of(day)
  expect actual[3] == actual[1]
  expect rerun_of(intervention, day, actual) == [0.0, actual[1], actual[2], actual[2], actual[4]]
  expect intervention.is_affected == [true, false, false, true, false]
}

test "forcing an effect leaves its causes alone" (day: Day) {
  intervention = forcing([(3, 6)]) else panic("a choice can be forced")
  actual = run_of(day)
  expect rerun_of(intervention, day, actual) == [1.0, actual[1], actual[2], 9.0, actual[4]]
}

test "slots that are forced together take their values from the day as it happened" (day: Day) {
  actual = run_of(day)
  swap = forcing([(3, 4), (4, 3)]) else panic("both can be forced")
  expect rerun_of(swap, day, actual) == [1.0, actual[1], actual[2], actual[4], actual[3]]
  hold = forcing([(0, 5), (3, 3)]) else panic("both can be forced")
  expect rerun_of(hold, day, actual) == [0.0, actual[1], actual[2], actual[3], actual[4]]
}

test "a random input can't be forced" {
  expect forcing([(1, 5)]) is none and forcing([(0, 5), (1, 5)]) is none
}

test "a slot can't be forced twice" { expect forcing([(0, 5), (3, 5), (0, 6)]) is none }
