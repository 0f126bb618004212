// Tells which of one operator's operands account for a change in its result.
import ./circuit { Slot }
import ./credit { Part, Runs, part_of }
import ./operators { Operator, Value, true_value }

// One operator of a formula, in a rerun and in what that's compared with. `before` is the day as it
// happened, and may have stand-ins.
pub data Operation { operator: Operator, operands: [Slot; 3], before: [Value], rerun: [Value] }

// Marks the operands that account for a changed result. One does if taking back its change would
// alter the rerun's result, which isn't so for the loser of a `max`. If none does alone, as when
// both sides of an `or` became true, they share the credit. A branch that the rerun didn't take
// never gets any.
pub fn Operation.mark_causes(self, edit carries: [Bool]) {
  claim every slot in 0..carries.size {
    carries[slot] == ((old carries)[slot] or @runs().passes(@operator, @operands, slot))
  }

  // Whatever the rule, the credit never goes to what stayed the same, or to a branch that's
  // skipped.
  claim every slot in 0..carries.size {
    if carries[slot] and not (old carries)[slot] {
      [a, b, c] = @operands
      @before[slot] != @rerun[slot]
        and if @operator is :choose and slot != a {
          slot == if @rerun[a] == true_value { b } else { c }
        }
    }
  }

  // Usually just one operand changed, and that needs no list.
  if @only_changed_operand() is some(only) {
    carries[only] = true
    return
  }

  causes = @causes_among_several()
  for at, cause in causes {
    invariant every slot in 0..carries.size {
      carries[slot] == ((old carries)[slot] or causes[..at].has(slot))
    }

    carries[cause] = true
  }
}

fn Operation.only_changed_operand(self) -> Slot? {
  claim every slot: Slot { (result == slot) == @is_only_change(slot) }

  [a, b, c] = @used_operands()
  has_b_changed = b != a and @has_changed(b)
  has_c_changed = c != b and c != a and @has_changed(c)
  if @has_changed(a) {
    if has_b_changed or has_c_changed { none } else { a }
  } else if has_b_changed {
    if has_c_changed { none } else { b }
  } else {
    if has_c_changed { c } else { none }
  }
}

fn Operation.causes_among_several(self) -> List<Slot> {
  proved require every slot: Slot { not @is_only_change(slot) }
  claim every slot: Slot {
    result.has(slot) == @runs().passes(@operator, @operands, slot)
  }

  needed = @needed_operands()
  if needed.is_empty() {
    @changed_operands().filter(slot => not @is_bystander(slot))
  } else {
    needed
  }
}

fn Operation.changed_operands(self) -> List<Slot> {
  claim every slot: Slot {
    result.has(slot) == @runs().could_pass(@operator, @operands, slot)
  }

  @used_operands()[..@operator.arity].filter(slot => @has_changed(slot))
}

// The operands that the rerun used, which leaves out a branch that it didn't take. If there are
// fewer than three, the last is repeated.
fn Operation.used_operands(self) -> [Slot; 3] {
  [a, b, c] = @operands
  match @operator.arity {
    2 => [a, b, b]
    1 => [a, a, a]
    _ if @operator is :choose => if @rerun[a] == true_value { [a, b, b] } else { [a, c, c] }
    else => [a, b, c]
  }
}

fn Operation.has_changed(self, operand: Slot) -> Bool { @before[operand] != @rerun[operand] }

fn Operation.needed_operands(self) -> List<Slot> {
  claim every slot: Slot {
    result.has(slot)
      == (@runs().could_pass(@operator, @operands, slot)
        and @runs().matters(@operator, @operands, slot))
  }

  outcome = @result_with(_ => true)
  @used_operands()[..@operator.arity]
    .filter(slot => @has_changed(slot) and @result_with(each => each != slot) != outcome)
}

// Whether an operand's change isn't enough by itself, while each of the others' is.
fn Operation.is_bystander(self, slot: Slot) -> Bool {
  claim result == @runs().is_bystander(@operator, @operands, slot)

  outcome = @result_with(_ => true)
  @operands.all(alone => {
    is_enough = @result_with(each => each == alone) == outcome
    is_enough == (alone != slot)
  })
}

// The operands that can't be taken back without leaving the result undefined. If those aren't
// enough to define it, as when 0 ^ -1 became 2 ^ 1, they all count.
pub fn Operation.repairs(self) -> List<Slot> {
  claim every slot: Slot { result.has(slot) == @as_part().is_repaired_by(slot) }

  needed = @operands.filter(slot => @result_with(each => each != slot) is none)
  prove every slot in @operands { needed.has(slot) == @as_part().needs(slot) }

  is_defined = @result_with(each => needed.has(each)) is not none
  if is_defined { needed } else { copy @operands[..] }
}

// The result if only some of the operands have their values from the rerun.
pub fn Operation.result_with(self, is_new: fn(Slot) -> Bool) -> Value {
  [a, b, c] = @operands
  @operator.apply(
    if is_new(a) { @rerun[a] } else { @before[a] },
    if is_new(b) { @rerun[b] } else { @before[b] },
    if is_new(c) { @rerun[c] } else { @before[c] },
  )
}

// The rest of this file defines the terms that claims use.

pub spec fn Operation.runs(self) -> Runs { Runs { actual: @before, rerun: @rerun } }

pub spec fn Operation.as_part(self) -> Part { part_of(@operator, @operands, @before, @rerun) }

spec fn Operation.is_only_change(self, slot: Slot) -> Bool {
  @runs().could_pass(@operator, @operands, slot) and every other in @operands {
    other == slot or not @runs().could_pass(@operator, @operands, other)
  }
}
