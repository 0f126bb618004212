// Parses names and formulas.
import scan
import unicode
import ./chance { Family }
import ./operators { Operator }
import ./source { Mistake, Place }

pub data Name { text: Text, place: Place }

pub type Term =
  | number(F64)
  | truth(Bool)
  | name(Text)
  | apply(Operator, operands: List<Size>)  // The operands are the indexes of earlier nodes.

pub data Node { term: Term, place: Place }

// The last node is the whole formula. It's flat so that a long sum needs no deep recursion.
pub type Formula = List<Node>

const keywords: List<Text> = [
  "random", "observe", "force", "report", "if", "then", "else", "and", "or", "not", "true", "false",
]

const digits = ascii_set("0123456789")

// How tightly an operator binds, from the loosest.
type Level = anything | disjunction | conjunction | negation | comparison | sum | product | sign

// Returns none for an operator that isn't written between its operands.
table infix_level(operator: Operator) -> Level? {
  :either              => :disjunction
  :both                => :conjunction
  :equal or :unequal or :at_most or :at_least or :below or :above => :comparison
  :add or :subtract    => :sum
  :multiply or :divide => :product
  :power               => :sign
  _                    => none
}

pub type Parser { scanner: scan.Scanner, source: Size }

pub fn Parser.new(text: Str, source: Size) -> Parser {
  Parser { scanner: scan.new(text, scan.Comments { line: "#" }), source }
}

// Moves to the next token, and returns where it is.
pub fn Parser.place(edit self) -> Place {
  _ = @scanner.skip_to_token()
  Place { source: @source, offset: @scanner.offset() }
}

pub fn Parser.mistake(edit self, message: Str) -> Mistake { Mistake { place: @place(), message } }

pub fn Parser.is_at_end(edit self) -> Bool { @scanner.skip_to_token() is none }

fn is_name_part(c: Char) -> Bool { c == '_' or c.is_digit() or unicode.is_letter(c) }

fn Parser.word(edit self) -> Text {
  _ = @scanner.skip_to_token()
  @scanner.eat_chars_while(is_name_part)
}

// Consumes punctuation or a whole word, if it comes next.
pub fn Parser.eat(edit self, token: Str) -> Bool {
  if not token[0].is_letter() { return @scanner.eat_token(token) }

  before = @scanner
  if @word() == token { return true }
  @scanner = before
  false
}

pub fn Parser.skip(edit self, token: Str) {
  if not @eat(token) { fail @mistake("expected `{token}`") }
}

pub fn Parser.name(edit self, expected: Str = "a name") -> Name {
  place = @place()
  text = @word()
  if text.is_empty() or text[0].is_digit() {
    fail Mistake { place, message: "expected {expected}" }
  }

  if keywords.has(text) {
    fail Mistake { place, message: "expected {expected}, but `{text}` is a keyword" }
  }

  Name { text, place }
}

pub fn Parser.formula(edit self) -> Formula {
  var nodes = Formula()
  _ = @expression(edit nodes, :anything) catch TooDeep {} {
    fail @mistake("this is nested too deeply; give a part of it a name")
  }

  nodes
}

fn add(edit nodes: Formula, take term: Term, place: Place) -> Size {
  nodes.push(Node { term, place })
  nodes.size - 1
}

// Parses as far as the first operator that binds no tighter than `outer`.
fn Parser.expression(edit self, edit nodes: Formula, outer: Level) -> Size {
  max_depth 1000  // This keeps the stack from overflowing.

  var left = @operand(edit nodes)
  var last_compared: Size? = none
  loop {
    place = @place()
    (operator, level) = @eat_infix(outer) else return left

    // 2 ^ 3 ^ 2 groups from the right.
    right = @expression(edit nodes, if operator is :power { :product } else { level })
    if level is :comparison and last_compared is some(middle) {
      // a < b < c means a < b and b < c.
      comparison = add(edit nodes, :apply(operator, [middle, right]), place)
      left = add(edit nodes, :apply(:both, [left, comparison]), place)
    } else {
      left = add(edit nodes, :apply(operator, [left, right]), place)
    }

    last_compared = if level is :comparison { right } else { none }
  }
}

fn Parser.eat_infix(edit self, outer: Level) -> (Operator, Level)? {
  for operator in Operator.all {
    level = infix_level(operator) else continue
    if Int(level) > Int(outer) and @eat(operator.symbol) { return (operator, level) }
  }

  none
}

fn Parser.operand(edit self, edit nodes: Formula) -> Size {
  place = @place()
  if @eat("(") {
    inner = @expression(edit nodes, :anything)
    @skip(")")
    return inner
  }

  term = @term(edit nodes)
  add(edit nodes, term, place)
}

fn Parser.term(edit self, edit nodes: Formula) -> Term {
  if @scanner.peek_byte() is some('0'..='9' | '.') { return :number(@number()) }
  if @eat("true") { return :truth(true) }
  if @eat("false") { return :truth(false) }
  if @eat("-") { return :apply(:negate, [@expression(edit nodes, :product)]) }
  if @eat("not") { return :apply(:invert, [@expression(edit nodes, :negation)]) }
  if @eat("if") {
    condition = @expression(edit nodes, :anything)
    @skip("then")
    when_true = @expression(edit nodes, :anything)
    @skip("else")
    return :apply(:choose, [condition, when_true, @expression(edit nodes, :anything)])
  }

  name = @name("a number, a name or `(`")
  if not @eat("(") { return :name(name.text) }

  function = function_named(name)
  var arguments: List<Size> = [@expression(edit nodes, :anything)]
  while @eat(",") { arguments.push(@expression(edit nodes, :anything)) }
  @skip(")")
  if arguments.size != function.arity {
    wanted = function.arity.with_noun("argument", "arguments")
    fail Mistake { place: name.place, message: "`{name.text}` takes {wanted}" }
  }

  :apply(function, arguments)
}

fn function_named(name: Name) -> Operator {
  if Operator.all.first_where(each => each.symbol == name.text) is some(found) { return found }

  message = if Family.from_name(name.text) is not none {
    "a chance event needs a name of its own, as in `random luck ~ {name.text}(...)`"
  } else {
    "there's no function named `{name.text}`"
  }

  fail Mistake { place: name.place, message }
}

fn Parser.number(edit self) -> F64 {
  place = @place()
  @scanner.skip_while(digits)
  if @scanner.eat(".") { @scanner.skip_while(digits) }
  if @scanner.eat("e") or @scanner.eat("E") {
    _ = @scanner.eat("-") or @scanner.eat("+")
    @scanner.skip_while(digits)
  }

  @scanner.text_since(place.offset).to_float()
    else fail Mistake { place, message: "this isn't a number, or is too large" }
}

// Whether only blanks come before the next token on its line.
pub fn Parser.is_at_line_start(edit self) -> Bool {
  offset = @place().offset
  @scanner.text.bytes[..offset].last_where(byte => byte != ' ' and byte != '\t') is none
    | some('\n')
}

// What has been parsed since a place, on one line and without comments.
pub fn Parser.text_since(self, start: Place) -> Text {
  lines = @scanner.text_since(start.offset).lines()
  lines.flat_map(line => line.cut('#').0.words().list()).join(" ")
}
