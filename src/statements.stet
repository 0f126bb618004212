// Parses a model's statements.
import ./chance { Family }
import ./formulas { Formula, Name, Parser }
import ./source { Mistake, Place }

pub type Body = equation(Formula) | random(family: Family, parameters: List<Formula>, place: Place)
pub data Definition { name: Name, body: Body }

// `text` is the formula as it was written, for the report.
pub data Quoted { formula: Formula, text: Text, place: Place }
pub data Force { name: Name, value: Quoted }

// Equations that are replaced together. A `force` is a scenario with no name and one of them.
pub data Scenario { name: Name?, forces: List<Force> }

pub data Statements {
  definitions: List<Definition> = [],
  observations: List<Quoted> = [],
  scenarios: List<Scenario> = [],
  scenario_names: Set<Text> = Set(),
  reported: List<Name> = [],
}

// `source` is the index that places in this text will have.
pub fn parse(text: Str, source: Size) -> Statements {
  var parser = Parser(text, source), statements = Statements {}
  while not parser.is_at_end() {
    statements.read_statement(edit parser)
    if not parser.is_at_end() and not parser.is_at_line_start() { fail leftover(edit parser) }
  }

  statements
}

// A statement that can also be given as a command-line option.
pub type Option = observe | force | scenario | report

// Makes way for the options that replace the model's force or scenarios.
pub fn Statements.clear_scenarios(edit self) {
  @scenarios = []
  @scenario_names = Set()
}

// A report replaces the model's own, and the other options add to what's there.
pub fn Statements.apply_option(edit self, option: Option, text: Str, source: Size) {
  var parser = Parser(text, source)
  match option {
    :observe => @observations.push(read_quoted(edit parser))
    :force => @add_force(read_force(edit parser))
    :scenario => @read_scenario(edit parser)
    :report => @reported = read_names(edit parser)
  }

  if not parser.is_at_end() { fail leftover(edit parser) }
}

fn Statements.read_statement(edit self, edit parser: Parser) {
  if parser.eat("random") {
    @definitions.push(read_random(edit parser))
  } else if parser.eat("observe") {
    @observations.push(read_quoted(edit parser))
  } else if parser.eat("force") {
    @add_force(read_force(edit parser))
  } else if parser.eat("report") {
    @reported.append(read_names(edit parser))
  } else {
    name = parser.name("an equation, `random`, `observe`, `force` or `report`")
    if parser.eat("~") {
      message = "a random input is written `random {name.text} ~ ...`"
      fail Mistake { place: name.place, message }
    }

    // `scenario` isn't a keyword, since a variable may have that name.
    if parser.eat("=") {
      @definitions.push(Definition { name, body: :equation(parser.formula()) })
    } else if name.text == "scenario" {
      @read_scenario(edit parser)
    } else {
      fail parser.mistake("expected `=`")
    }
  }
}

const force_and_scenario = "`force` and `scenario` can't be used together"

fn Statements.add_force(edit self, take force: Force) {
  if @scenarios.first() is some(first) {
    message = if first.name is none {
      "only one variable can be forced"
    } else {
      force_and_scenario
    }

    fail Mistake { place: force.name.place, message }
  }

  @scenarios.push(Scenario { name: none, forces: [force] })
}

fn Statements.read_scenario(edit self, edit parser: Parser) {
  name = parser.name("a scenario's name")
  if @scenarios.first() is some(first) and first.name is none {
    fail Mistake { place: name.place, message: force_and_scenario }
  }

  if name.text == "actual" {
    message = "a scenario can't be named `actual`, which means the day as it happened"
    fail Mistake { place: name.place, message }
  }

  if not @scenario_names.add(name.text) {
    fail Mistake { place: name.place, message: "there's already a scenario named `{name.text}`" }
  }

  parser.skip(":")
  var forces = List<Force>(), forced = Set<Text>()
  while forces.is_empty() or parser.eat(",") {
    force = read_force(edit parser)
    if not forced.add(force.name.text) {
      message = "`{force.name.text}` is forced twice in scenario `{name.text}`"
      fail Mistake { place: force.name.place, message }
    }

    forces.push(force)
  }

  @scenarios.push(Scenario { name, forces })
}

fn read_random(edit parser: Parser) -> Definition {
  name = parser.name()
  parser.skip("~")
  family_name = parser.name("a distribution")
  family = Family.from_name(family_name.text) else {
    known = Family.all.map(each => each.name).join(", ")
    fail Mistake { place: family_name.place, message: "expected a distribution: {known}" }
  }

  parser.skip("(")
  var parameters: List<Formula> = [parser.formula()]
  while parser.eat(",") { parameters.push(parser.formula()) }
  parser.skip(")")
  Definition { name, body: :random(family, parameters, family_name.place) }
}

fn read_quoted(edit parser: Parser) -> Quoted {
  place = parser.place()
  formula = parser.formula()
  Quoted { formula, text: parser.text_since(place), place }
}

fn read_force(edit parser: Parser) -> Force {
  name = parser.name()
  parser.skip("=")
  Force { name, value: read_quoted(edit parser) }
}

fn read_names(edit parser: Parser) -> List<Name> {
  var names: List<Name> = [parser.name()]
  while parser.eat(",") { names.push(parser.name()) }
  names
}

// The mistake for text that follows a complete statement on its line.
fn leftover(edit parser: Parser) -> Mistake {
  place = parser.place()
  message = if parser.eat("=") {
    "write `==` to compare"
  } else {
    "expected an operator or the end of the line"
  }

  Mistake { place, message }
}
