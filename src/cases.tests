// Makes up models that use the whole language, and writes them out. Their numbers are small and
// often zero, so that ties, blocked changes and undefined values are common.
import random { Rng }
import ./slow { Case, Chance, Equation, Scenario, Tree, comparisons }

const chances: List<Chance> = [
  Chance { name: "heads", written: "bernoulli(0.5)", distribution: :bernoulli(0.5) },
  Chance { name: "tails", written: "bernoulli(3 / 4)", distribution: :bernoulli(0.75) },
  Chance { name: "luck", written: "uniform(0, 1)", distribution: :uniform(0.0, 1.0) },
  Chance { name: "noise", written: "normal(-1, 2)", distribution: :normal(-1.0, 2.0) },
  Chance { name: "gap", written: "exponential(2)", distribution: :exponential(2.0) },
  Chance { name: "calls", written: "poisson(1.5)", distribution: :poisson(1.5) },
  Chance { name: "hits", written: "binomial(3, 0.5)", distribution: :binomial(3.0, 0.5) },
]

type Maker { rng: Rng, case: Case }

// It has a `force`, or else up to four scenarios.
pub fn make(seed: u64, has_scenarios: Bool) -> Case {
  case = Case { chances, equations: [], observations: [], scenarios: [], reported: [] }
  var maker = Maker { rng: random.new(seed), case }
  maker.add_equations()
  maker.add_observations()
  if has_scenarios { maker.add_scenarios() } else { maker.add_force() }
  if not maker.one_in(4) {
    maker.case.reported = maker.case.equations.map(each => each.name) + ["noise"]
  }

  maker.case
}

fn Maker.add_equations(edit self) {
  for index in 0..2 + @rng.below(8) {
    depth = if index == 0 { 0 } else { 1 + @rng.below(3) }
    formula = if @one_in(4) { @condition(depth) } else { @number(depth) }
    @case.equations.push(Equation { name: "v{index}", formula })
  }
}

fn Maker.add_observations(edit self) {
  for _ in 0..@rng.below(4) {
    // Many made-up conditions are never true, so most observations get a second way to hold.
    condition = @condition(1)
    is_eased = not @one_in(4)
    @case.observations.push(
      if is_eased { :call("or", [condition, :name("heads")]) } else { condition }
    )
  }
}

fn Maker.add_force(edit self) {
  force = @force()
  @case.scenarios.push(Scenario { name: none, forces: [force] })
}

// The scenarios share their names with variables.
fn Maker.add_scenarios(edit self) {
  for index in 0..1 + @rng.below(4) {
    var forces = List<Equation>()
    for _ in 0..1 + @rng.below(4) {
      var force = @force()
      if @one_in(4) { force.formula = :name(force.name) }
      if not forces.any(other => other.name == force.name) { forces.push(force) }
    }

    @case.scenarios.push(Scenario { name: "v{index}", forces })
  }
}

fn Maker.force(edit self) -> Equation {
  // Now and then a condition is forced to a number, which has to be refused.
  name = if @one_in(2) { "v{@rng.below(@case.equations.size)}" } else { "v0" }
  depth = @rng.below(2)
  keeps_kind = @case.is_condition(:name(name)) and not @one_in(8)
  Equation { name, formula: if keeps_kind { @condition(depth) } else { @number(depth) } }
}

fn Maker.one_in(edit self, count: Int) -> Bool { @rng.below(count) == 0 }

fn Maker.pick(edit self, words: [Text]) -> Text { words[@rng.below(words.size)] }

fn Maker.name(edit self) -> Tree {
  if @case.equations.is_empty() or @one_in(5) {
    return :name(chances[@rng.below(chances.size)].name)
  }

  :name("v{@rng.below(@case.equations.size)}")
}

fn Maker.number(edit self, depth: Int) -> Tree {
  if depth == 0 {
    return if @one_in(4) { :number([0.0, 0.0, 0.5, 1.0, 2.0, 3.0][@rng.below(6)]) } else { @name() }
  }

  a = @number(@rng.below(depth))
  b = @number(@rng.below(depth))
  match @rng.below(13) {
    0..=3 => :call(@pick(["+", "-", "*", "min", "max"]), [a, b])
    4 | 5 => :call(@pick(["/", "^"]), [a, b])
    6 => :call(@pick(["-", "abs", "sqrt", "exp", "ln", "floor", "ceil", "round"]), [a])
    7 => :call("poisson_at", [@luck(), :call("abs", [a])])
    8 => {
      trials = Tree.call("ceil", [:call("abs", [a])])
      :call("binomial_at", [@luck(), trials, :call("min", [:number(1.0), :call("abs", [b])])])
    }
    9 => {
      // A guarded division, which one run may use though it's undefined in the other.
      inside = Tree.call(@pick(["+", "*", "min", "max"]), [:call("/", [@name(), b]), a])
      :call("if", [:call("!=", [b, :number(0.0)]), inside, @number(0)])
    }
    else => :call("if", [@condition(depth - 1), a, b])
  }
}

// Luck that's been through an equation can differ within a pair.
fn Maker.luck(edit self) -> Tree {
  if not @one_in(3) { return :name("luck") }

  :call("/", [:name("luck"), :call("+", [:number(1.0), :call("abs", [@name()])])])
}

fn Maker.condition(edit self, depth: Int) -> Tree {
  if depth == 0 {
    if @one_in(12) { return :truth(@one_in(2)) }
    name = @name()
    return if @case.is_condition(name) { name } else { @comparison(name, @number(0)) }
  }

  match @rng.below(9) {
    0..=2 => :call(@pick(["and", "or"]), [@condition(depth - 1), @condition(@rng.below(depth))])
    3 => :call("not", [@condition(depth - 1)])
    4 => :call("if", [@condition(depth - 1), @condition(0), @condition(0)])
    5 => {
      middle = @number(depth - 1)
      :call("and", [@comparison(@number(0), middle), @comparison(middle, @number(0))])
    }
    6 => {
      // These are equal on paper, and often differ by rounding.
      number = @number(depth - 1)
      @comparison(number, :call("-", [:call("+", [number, :number(0.1)]), :number(0.1)]))
    }
    else => @comparison(@number(depth), @number(0))
  }
}

fn Maker.comparison(edit self, left: Tree, right: Tree) -> Tree {
  :call(@pick(comparisons), [left, right])
}

// The equations are written last to first, so that they have to be sorted.
pub fn text_of(case: Case) -> Text {
  var lines = case.observations.map(observation => "observe {written(observation)}")
  for scenario in case.scenarios {
    opening = if scenario.name is some(name) { "scenario {name}:" } else { "force" }
    forces = scenario.forces.map(force => "{force.name} = {written(force.formula)}")
    lines.push("{opening} {forces.join(", ")}")
  }

  if not case.reported.is_empty() { lines.push("report {case.reported.join(", ")}") }
  for equation in reverse case.equations {
    lines.push("{equation.name} = {written(equation.formula)}")
  }

  for chance in case.chances { lines.push("random {chance.name} ~ {chance.written}") }
  lines.join("\n")
}

// It has parentheses only if it binds less tightly than `needed`, on README.md's scale from 0 for
// `if` to 8 for `^`.
fn written(tree: Tree, needed: Int = 0) -> Text {
  (level, text): (Int, Text) = match tree {
    :number(number) => (9, "{number}")
    :truth(holds) => (9, "{holds}")
    :name(name) => (9, name)
    :call("if", [a, b, c]) => (0, "if {written(a)} then {written(b)} else {written(c)}")
    :call("or", [a, b]) => (1, "{written(a, 1)} or {written(b, 2)}")
    :call("and", [:call(first, [a, b]), :call(second, [same, c])])
      if comparisons.has(first) and comparisons.has(second) and b == same =>
        (4, "{written(a, 5)} {first} {written(b, 5)} {second} {written(c, 5)}")
    :call("and", [a, b]) => (2, "{written(a, 2)} and {written(b, 3)}")
    :call("not", [a]) => (3, "not {written(a, 3)}")
    :call(symbol, [a, b]) if comparisons.has(symbol) =>
      (4, "{written(a, 5)} {symbol} {written(b, 5)}")
    :call(symbol, [a, b]) if symbol is "+" | "-" => (5, "{written(a, 5)} {symbol} {written(b, 6)}")
    :call(symbol, [a, b]) if symbol is "*" | "/" => (6, "{written(a, 6)} {symbol} {written(b, 7)}")
    :call("-", [a]) => (7, "-{written(a, 7)}")
    :call("^", [a, b]) => (8, "{written(a, 9)} ^ {written(b, 7)}")
    :call(name, operands) => (9, "{name}({operands.map(each => written(each)).join(", ")})")
  }

  if level < needed { "({text})" } else { text }
}
