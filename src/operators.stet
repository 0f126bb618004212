// The language's operators and functions.
import ./quantiles

// A finite number, or none if it's undefined, as 1 / 0 is. True is 1 and false is 0.
pub type Value = F64?

pub type Kind = number | condition

// What `choose` gives also depends on its branches, which model.stet checks.
pub table Operator | symbol: Str   | arity: Size | gives: Kind {
  choose           | "if"          | 3           | :number
  either           | "or"          | 2           | :condition
  both             | "and"         | 2           | :condition
  invert           | "not"         | 1           | :condition
  equal            | "=="          | 2           | :condition
  unequal          | "!="          | 2           | :condition
  at_most          | "<="          | 2           | :condition
  at_least         | ">="          | 2           | :condition
  below            | "<"           | 2           | :condition
  above            | ">"           | 2           | :condition
  add              | "+"           | 2           | :number
  subtract         | "-"           | 2           | :number
  multiply         | "*"           | 2           | :number
  divide           | "/"           | 2           | :number
  negate           | "-"           | 1           | :number
  power            | "^"           | 2           | :number
  abs              | "abs"         | 1           | :number
  sqrt             | "sqrt"        | 1           | :number
  exp              | "exp"         | 1           | :number
  ln               | "ln"          | 1           | :number
  floor            | "floor"       | 1           | :number
  ceil             | "ceil"        | 1           | :number
  round            | "round"       | 1           | :number
  min              | "min"         | 2           | :number
  max              | "max"         | 2           | :number
  poisson_at       | "poisson_at"  | 2           | :number
  binomial_at      | "binomial_at" | 3           | :number
}

pub const true_value = 1.0
pub const false_value = 0.0

fn truth(holds: Bool) -> F64 {
  if holds { true_value } else { false_value }
}

type Order = less | equal | greater

// Numbers that are equal on paper can differ by rounding, so this much of their size is ignored.
const comparison_slack = 1e-12

fn compare(a: F64, b: F64) -> Order {
  is_near = (a - b).abs() <= comparison_slack * max(a.abs(), b.abs())
  if a == b or (is_near and not (is_whole(a) and is_whole(b))) { return :equal }
  if a < b { :less } else { :greater }
}

fn is_whole(number: F64) -> Bool { number == number.floor() }

// Operands past the operator's arity are ignored. An undefined operand makes the result undefined,
// unless it's a branch that isn't taken, or the other side of an `and` or `or` settles the answer.
pub fn Operator.apply(self, a: Value, b: Value, c: Value) -> Value {
  claim if result is some(number) { number.is_finite() }

  // An `if` gives its branch, and one side can settle an `and` or `or`, whatever the rest is.
  claim if self is :choose {
    match if a == true_value { b } else { c } {
      some(taken) => if a is none { result is none } else if taken.is_finite() { result == taken }
      none => result is none
    }
  }

  claim if self is :either and (a == true_value or b == true_value) { result == true_value }
  claim if self is :both and (a == false_value or b == false_value) { result == false_value }

  // If neither side settles it, both have to be defined.
  claim if self is :either and a != true_value and b != true_value and (a is none or b is none) {
    result is none
  }

  claim if self is :both and a != false_value and b != false_value and (a is none or b is none) {
    result is none
  }

  // No other operator hides an undefined operand.
  claim if self is not :choose | :either | :both {
    if a is none or (@arity > 1 and b is none) or (@arity > 2 and c is none) { result is none }
  }

  number = match self {
    :choose => if (try a) == true_value { try b } else { try c }
    :either => if a == true_value or b == true_value { true_value } else { max(try a, try b) }
    :both => if a == false_value or b == false_value { false_value } else { min(try a, try b) }
    :invert => truth((try a) == false_value)
    :equal => truth(compare(try a, try b) is :equal)
    :unequal => truth(compare(try a, try b) is not :equal)
    :at_most => truth(compare(try a, try b) is not :greater)
    :at_least => truth(compare(try a, try b) is not :less)
    :below => truth(compare(try a, try b) is :less)
    :above => truth(compare(try a, try b) is :greater)
    :add => (try a) + (try b)
    :subtract => (try a) - (try b)
    :multiply => (try a) * (try b)
    :divide => (try a) / (try b)
    :negate => -(try a)
    :power => (try a).pow(try b)
    :abs => (try a).abs()
    :sqrt => (try a).sqrt()
    :exp => (try a).exp()
    :ln => (try a).ln()
    :floor => (try a).floor()
    :ceil => (try a).ceil()
    :round => (try a).round()
    :min => min(try a, try b)
    :max => max(try a, try b)
    :poisson_at => try quantiles.poisson(try a, try b)
    :binomial_at => try quantiles.binomial(try a, try b, try c)
  }

  if number.is_finite() { number } else { none }
}

spec fn Operator.holds(self, a: F64, b: F64) -> Bool { @apply(a, b, b) == true_value }

// Rule 10: two numbers are exactly one of less, equal and greater, and all six comparisons agree.
pub proof fn comparisons_agree(a: F64, b: F64) {
  require a.is_finite(), b.is_finite()

  spec is_less = Operator.below.holds(a, b)
  spec is_equal = Operator.equal.holds(a, b)
  spec is_greater = Operator.above.holds(a, b)
  claim Int(is_less) + Int(is_equal) + Int(is_greater) == 1
  claim Operator.at_most.holds(a, b) == (is_less or is_equal)
  claim Operator.at_least.holds(a, b) == (is_greater or is_equal)
  claim Operator.unequal.holds(a, b) == not is_equal

  // One that doesn't hold is false, and not undefined.
  claim every each in [Operator.below, :at_most, :equal, :unequal, :at_least, :above] {
    each.holds(a, b) or each.apply(a, b, b) == false_value
  }

  // Which of the three it is.
  claim if is_less { a < b }
  claim if is_greater { a > b }
  claim is_equal
    == if a == a.floor() and b == b.floor() {
      a == b
    } else {
      (a - b).abs() <= 1e-12 * max(a.abs(), b.abs())
    }
}
