// A slow interpreter, written from README.md and NOTES.md. It keeps formulas as trees, looks
// variables up by name and skips the branches that aren't taken. It shares only the random draws
// and the quantiles of counts with the code.
import ./chance { Day, Distribution, Input }
import ./quantiles

// `operator` is spelled as in a model. "-" has one operand or two.
pub type Tree = number(F64) | truth(Bool) | name(Text) | call(operator: Text, operands: List<Tree>)

pub data Chance { name: Text, written: Text, distribution: Distribution }
pub data Equation { name: Text, formula: Tree }

// The one without a name is a `force`.
pub data Scenario { name: Text?, forces: List<Equation> }

pub fn Scenario.forced(self) -> List<Text> { @forces.map(force => force.name) }

pub data Case {
  chances: List<Chance>,
  equations: List<Equation>,  // Each comes after those that it mentions.
  observations: List<Tree>,
  scenarios: List<Scenario>,
  reported: List<Text>,
}

// A run of a day, with none for a name that's undefined.
pub type Run = Map<Text, F64?>

pub const comparisons: List<Text> = ["==", "!=", "<", "<=", ">", ">="]

pub fn Tree.value(self, run: Run) -> F64? {
  match self {
    :number(number) => number
    :truth(holds) => one_if(holds)
    :name(name) => run[name]
    :call("if", [condition, yes, no]) => if (try condition.value(run)) == 1.0 {
      yes.value(run)
    } else {
      no.value(run)
    }
    :call(operator, operands) => worked_out(operator, operands.map(operand => operand.value(run)))
  }
}

fn one_if(holds: Bool) -> F64 {
  if holds { 1.0 } else { 0.0 }
}

fn are_equal(x: F64, y: F64) -> Bool {
  if x.round() == x and y.round() == y { return x == y }
  [x, y].any(each => (x - y).abs() <= 1e-12 * each.abs())
}

fn worked_out(operator: Str, operands: [F64?]) -> F64? {
  if operator == "or" and operands.has(1.0) { return 1.0 }
  if operator == "and" and operands.has(0.0) { return 0.0 }
  if operands.has(none) { return none }

  number = match (operator, operands.filter_map(operand => operand)[..]) {
    ("or", _) => 0.0
    ("and", _) => 1.0
    ("not", [x]) => 1.0 - x
    ("==", [x, y]) => one_if(are_equal(x, y))
    ("!=", [x, y]) => one_if(not are_equal(x, y))
    ("<", [x, y]) => one_if(x < y and not are_equal(x, y))
    ("<=", [x, y]) => one_if(x < y or are_equal(x, y))
    (">", [x, y]) => one_if(x > y and not are_equal(x, y))
    (">=", [x, y]) => one_if(x > y or are_equal(x, y))
    ("+", [x, y]) => x + y
    ("-", [x, y]) => x - y
    ("*", [x, y]) => x * y
    ("/", [x, y]) => x / y
    ("^", [x, y]) => x.pow(y)
    ("-", [x]) => -x
    ("abs", [x]) => x.abs()
    ("sqrt", [x]) => x.sqrt()
    ("exp", [x]) => x.exp()
    ("ln", [x]) => x.ln()
    ("floor", [x]) => x.floor()
    ("ceil", [x]) => x.ceil()
    ("round", [x]) => x.round()
    ("min", [x, y]) => if x < y { x } else { y }
    ("max", [x, y]) => if x > y { x } else { y }
    ("poisson_at", [luck, mean]) => try quantiles.poisson(luck, mean)
    ("binomial_at", [luck, trials, chance]) => try quantiles.binomial(luck, trials, chance)
    else => panic("the language has no such operator")
  }

  if number.is_finite() { number } else { none }
}

fn Tree.mentions(self, name: Str) -> Bool {
  match self {
    :number(_) | :truth(_) => false
    :name(other) => other == name
    :call(_, operands) => operands.any(operand => operand.mentions(name))
  }
}

pub fn Case.is_condition(self, tree: Tree) -> Bool {
  match tree {
    :number(_) => false
    :truth(_) => true
    :name(name) => match @equations.first_where(equation => equation.name == name) {
      some(equation) => @is_condition(equation.formula)
      none => @chances.any(chance => chance.name == name and chance.distribution is :bernoulli(_))
    }
    :call("if", [_, yes, no]) => @is_condition(yes) and @is_condition(no)
    :call(operator, _) => operator is "and" | "or" | "not" or comparisons.has(operator)
  }
}

// Whether some condition is forced to a number.
pub fn Case.is_mismatched(self) -> Bool {
  forces = @scenarios.flat_map(scenario => scenario.forces)
  forces.any(force => @is_condition(:name(force.name)) and not @is_condition(force.formula))
}

// These names and all that's downstream of them, by the equations as they're written.
pub fn Case.downstream(self, starts: [Text]) -> List<Text> {
  var names = Set.of(starts)
  for equation in @equations {
    if names.any(name => equation.formula.mentions(name)) { names.add(equation.name) }
  }

  names.keys()
}

pub fn Case.outcomes(self) -> List<Text> {
  if not @reported.is_empty() { return @reported }

  @downstream(@scenarios.flat_map(scenario => scenario.forced()))
    .filter(name => not @equations.any(equation => equation.formula.mentions(name)))
}

// With forced values this is a rerun, which draws its random inputs all over again.
fn Case.run(self, day: Day, forced: Run) -> Run {
  var run = Run()
  for chance in @chances {
    run[chance.name] = Input(chance.name, chance.distribution).value_on(day)
  }

  for equation in @equations {
    name = equation.name
    run[name] = if forced.has(name) { forced[name] } else { equation.formula.value(run) }
  }

  run
}

pub data Pair { day: Day, actual: Run, rerun: Run, forced: List<Text> }

// Where a study stops, such as "on day 3", and the scenario that's to blame.
pub data Stop { when: Text, scenario: Text? = none }

// `pairs` has a list for each scenario.
pub data Findings { fit_counts: List<Size>, pairs: List<List<Pair>>, undefined: Stop? = none }

pub fn Case.study(self, seed: u64, day_count: Size) -> Findings {
  var findings = Findings {
    fit_counts: List.filled(@observations.size, 0),
    pairs: List.filled(@scenarios.size, List<Pair>()),
  }

  for number in 0..day_count {
    day = Day { seed, number }
    actual = @run(day, Run())
    fits = @observations.map(observation => observation.value(actual))
    for index, fit in fits {
      if fit == 1.0 { findings.fit_counts[index] += 1 }
    }

    if fits.has(0.0) { continue }
    if fits.has(none) or actual.values().has(none) {
      return Findings { ..findings, undefined: Stop { when: "on day {number + 1}" } }
    }

    for at, scenario in @scenarios {
      forced = Map.of(scenario.forces, force => (force.name, force.formula.value(actual)))
      rerun = @run(day, forced)
      if rerun.values().has(none) {
        when = if forced.values().has(none) { "on" } else { "in the rerun of" }
        stop = Stop { when: "{when} day {number + 1}", scenario: scenario.name }
        return Findings { ..findings, undefined: stop }
      }

      findings.pairs[at].push(Pair { day, actual, rerun, forced: scenario.forced() })
    }
  }

  findings
}

// The mean of the days' percent changes, and its standard error. A day at 0 leaves neither.
pub fn percentages(values: [(F64, F64)]) -> (F64?, F64?) {
  if values.any(((actual, _)) => actual == 0.0) { return (none, none) }

  percents = values.map(((actual, rerun)) => 100.0 * (rerun - actual) / actual.abs())
  count = F64(values.size)
  mean = percents.sum() / count
  if values.size == 1 { return (mean, none) }

  // The deviations are scaled down, so that their squares can't overflow.
  scale = 1.0 + percents.sum(percent => percent.abs())
  variance = percents.sum(percent => ((percent - mean) / scale).powi(2)) / (count - 1.0)
  (mean, scale * (variance / count).sqrt())
}

// The paths that the change traveled to a variable in one pair, written as "a b c".
pub fn Case.paths_to(self, name: Str, pair: Pair) -> List<Text> {
  if pair.actual[name] == pair.rerun[name] { return [] }
  if pair.forced.has(name) { return [name] }

  formula = @formula_of(name)
  causes = Set.of(formula.causes(pair) + formula.repairing_causes(pair)).keys()
  causes.flat_map(cause => @paths_to(cause, pair)).map(path => "{path} {name}")
}

pub fn Case.formula_of(self, name: Str) -> read Tree {
  equation = @equations.first_where(each => each.name == name) else panic("it has an equation")
  equation.formula
}

// The names through which a change passed into this formula's value.
fn Tree.causes(self, pair: Pair) -> List<Text> {
  if @stand_in(pair) == @value(pair.rerun) { return [] }
  if self is :name(name) { return [name] }
  :call(operator, operands) = self else panic("a constant can't change")

  change = Change(operator, operands, pair, operand => operand.stand_in(pair))
  change.credited().flat_map(at => operands[at].causes(pair))
}

// The names through which a change made a part of this formula defined.
fn Tree.repairing_causes(self, pair: Pair) -> List<Text> {
  if @value(pair.actual) == @value(pair.rerun) { return [] }
  :call(operator, operands) = self else return []

  credited = Change(operator, operands, pair, operand => operand.value(pair.actual)).credited()
  deeper = credited.flat_map(at => operands[at].repairing_causes(pair))
  if @value(pair.actual) is not none { return deeper }

  repairs = Change(operator, operands, pair, operand => operand.stand_in(pair)).repairs()
  deeper + credited.filter(at => repairs.has(at)).flat_map(at => operands[at].causes(pair))
}

// The value on the day as it happened, or what stands in for it if only the rerun has one.
fn Tree.stand_in(self, pair: Pair) -> F64? {
  if @value(pair.actual) is not none or @value(pair.rerun) is none { return @value(pair.actual) }
  :call(operator, operands) = self else panic("a pair has no undefined name")

  change = Change(operator, operands, pair, operand => operand.stand_in(pair))
  change.result_with(change.repairs())
}

// One operator, with its operands' values in both runs.
data Change { operator: Text, positions: List<Int>, before: List<F64?>, after: List<F64?> }

fn Change.new(operator: Str, operands: [Tree], pair: Pair, before: fn(Tree) -> F64?) -> Change {
  Change {
    operator,
    positions: List.filled_by(operands.size, at => at),
    before: operands.map(before),
    after: operands.map(operand => operand.value(pair.rerun)),
  }
}

// The result if only the operands at these positions have their new values.
fn Change.result_with(self, new: [Int]) -> F64? {
  operands = @positions.map(at => match if new.has(at) { @after[at] } else { @before[at] } {
    some(number) => Tree.number(number)
    none => Tree.call("ln", [:number(0.0)])
  })

  Tree.call(@operator, operands).value(Run())
}

fn Change.result_without(self, at: Int) -> F64? {
  @result_with(@positions.filter(other => other != at))
}

fn Change.credited(self) -> List<Int> {
  skipped = if @operator != "if" { -1 } else if @after[0] == 1.0 { 2 } else { 1 }
  changed = @positions.filter(at => at != skipped and @before[at] != @after[at])
  needed = changed.filter(at => @result_without(at) != @result_with(@positions))
  enough = changed.filter(at => @result_with([at]) == @result_with(@positions))
  if not needed.is_empty() { needed } else if enough.size > 1 { enough } else { changed }
}

fn Change.repairs(self) -> List<Int> {
  needed = @positions.filter(at => @result_without(at) is none)
  if @result_with(needed) is none { @positions } else { needed }
}

// Whether working out this formula looks a name up.
pub fn Tree.looks_up(self, name: Str, run: Run) -> Bool {
  match self {
    :number(_) | :truth(_) => false
    :name(other) => other == name
    :call("if", [condition, yes, no]) => {
      branch = if condition.value(run) == 1.0 { yes } else { no }
      condition.looks_up(name, run) or branch.looks_up(name, run)
    }
    :call(_, operands) => operands.any(operand => operand.looks_up(name, run))
  }
}
