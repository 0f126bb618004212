// These have ties, zeros, and changes that are too small to alter a count.
const tried: List<F64> = [0.0, 0.5, 0.500001, 1.0, 40.0]

// Whether an operand's change alters the result, for some mix of the others' old and new values.
fn can_alter(operator: Operator, slot: Slot, actual: [Value], rerun: [Value]) -> Bool {
  results = List.filled_by(8, mix => {
    values = List.filled_by(3, at => if ((mix >> at) & 1) == 1 { rerun[at] } else { actual[at] })
    operator.apply(values[0], values[1], values[2])
  })

  any mix in 0..8 { results[mix] != results[mix ^ (1 << slot)] }
}

test "whatever the rule, a changed result has a cause, and each cause can alter it" {
  operator = each(Operator.all)
  triples = List<List<Value>>.filled_by(125, n => [tried[n % 5], tried[n / 5 % 5], tried[n / 25]])
  results = triples.map(values => operator.apply(values[0], values[1], values[2]))
  for first, actual in triples {
    for second, rerun in triples {
      if results[first] == results[second] { continue }

      var carries = [false; 3]
      Operation { operator, operands: [0, 1, 2], before: actual, rerun }.mark_causes(edit carries)
      expect carries.has(true)
      for slot in 0..3 {
        if carries[slot] { expect can_alter(operator, slot, actual, rerun) }
      }
    }
  }
}
