// Compares whole studies of generated models with a slow interpreter, which looks variables up by
// recursion, skips the branches that aren't taken, and shares only the random draws with the code.
import ./chance { Day, Input }
import ./question { Question }
import ./routes
import ./statements
import ./study { Sampling }

const day_count = 12
const equation_count = 5

type Coin = heads | tails
type Small = Int where 0 <= it <= 2
type Index = Size where it < equation_count

// `earlier(n)` is one of the variables before this one, or 1 if there are none.
type Atom = number(Small) | coin(Coin) | earlier(Index) | previous
type Shape = plus | minus | times | larger | branch
data Equation { shape: Shape, a: Atom, b: Atom, c: Atom }

data Case {
  equations: [Equation; equation_count],
  observed: Index,
  forced: Index,
  to: Small,
  seed: u8,
}

fn Atom.variable(self, owner: Size) -> Size? {
  if owner == 0 { return none }
  match self {
    :earlier(index) => index % owner
    :previous => owner - 1
    :number(_) | :coin(_) => none
  }
}

fn Atom.written(self, owner: Size) -> Text {
  match self {
    :number(number) => "{number}"
    :coin(coin) => coin.name
    :earlier(_) | :previous => if @variable(owner) is some(index) { "v{index}" } else { "1" }
  }
}

// The equations are written last to first, so that they have to be sorted.
fn Case.written(self) -> Text {
  var text = "observe v{@observed} > 0\nforce v{@forced} = {@to}\nreport v0, v1, v2, v3, v4\n"
  for index, equation in reverse @equations {
    a = equation.a.written(index)
    b = equation.b.written(index)
    c = equation.c.written(index)
    formula = match equation.shape {
      :plus => "{a} + {b}"
      :minus => "{a} - {b} - {c}"
      :times => "{a} + {b} * {c}"
      :larger => "max({a}, {b})"
      :branch => "if {a} > 0 then {b} else {c}"
    }

    text += "v{index} = {formula}\n"
  }

  text + "random heads ~ bernoulli(0.5)\nrandom tails ~ bernoulli(0.5)"
}

fn Case.atom_value(self, atom: Atom, owner: Size, day: Day, is_rerun: Bool) -> F64 {
  match atom {
    :number(number) => F64(number)
    :coin(coin) => Input(coin.name, :bernoulli(0.5)).value_on(day) else panic("a coin lands")
    :earlier(_) | :previous => if atom.variable(owner) is some(index) {
      @value(index, day, is_rerun)
    } else {
      1.0
    }
  }
}

fn Case.value(self, index: Size, day: Day, is_rerun: Bool) -> F64 {
  if is_rerun and index == @forced { return F64(@to) }

  equation = @equations[index]
  a = @atom_value(equation.a, index, day, is_rerun)
  if equation.shape is :branch {
    return @atom_value(if a > 0.0 { equation.b } else { equation.c }, index, day, is_rerun)
  }

  b = @atom_value(equation.b, index, day, is_rerun)
  c = @atom_value(equation.c, index, day, is_rerun)
  match equation.shape {
    :plus => a + b
    :minus => a - b - c
    :times => a + b * c
    else => max(a, b)
  }
}

fn Case.changes(self, index: Size, day: Day) -> Bool {
  @value(index, day, false) != @value(index, day, true)
}

// A choice between conditions is a condition, and can't be forced to a number.
fn Case.is_condition(self, index: Size) -> Bool {
  equation = @equations[index]
  equation.shape is :branch and [equation.b, equation.c].all(atom => {
    atom is :coin(_) or (atom.variable(index) is some(other) and @is_condition(other))
  })
}

fn index_of(question: Question, variable: Size) -> Size {
  question.name_of(variable)[1..].to_int() else panic("only v0 to v4 are reported")
}

test "a study agrees with the slow interpreter" (case: Case) {
  question = Question(statements.parse(case.written(), 0)) catch mistake {
    expect case.is_condition(case.forced) and mistake.message.ends_with("to true or false")
    return
  }

  expect not case.is_condition(case.forced)
  seed = u64(case.seed)
  found = study.run(question, Sampling { seed, day_count, example_count: day_count })
  kept = List
    .filled_by(day_count, number => Day { seed, number })
    .filter(day => case.value(case.observed, day, false) > 0.0)
  expect found.fit_counts == [kept.size]
  expect (found.estimate is none) == kept.is_empty()
  estimate = found.estimate else return

  expect estimate.examples.map(example => example.day)
    == kept.flat_map(day => List.filled(equation_count, day))
  for example in estimate.examples {
    index = index_of(question, example.variable)
    expect example.actual == case.value(index, example.day, false)
    expect example.rerun == case.value(index, example.day, true)
  }

  expect estimate.rows.size == equation_count
  for row in estimate.rows {
    index = index_of(question, row.variable)
    total = kept.sum(day => case.value(index, day, true) - case.value(index, day, false))
    expect (row.effect.mean_difference - total / F64(kept.size)).abs() < 1e-6
    expect row.effect.same == kept.count(day => not case.changes(index, day))
    if index == case.forced { continue }

    // Every change is explained by some path, and a path only runs through variables that changed.
    paths = routes.find(estimate.spread.links, question.forced, row.variable, 99).listed
    expect paths.sum(path => path.day_count) >= row.effect.lower + row.effect.higher
    for path in paths {
      stops = path.variables.map(variable => index_of(question, variable))
      expect 0 < path.day_count <= kept.count(day => stops.all(stop => case.changes(stop, day)))
    }
  }
}
