fn node_text(nodes: Formula, at: Size) -> Text {
  match nodes[at].term {
    :number(number) => "{number}"
    :truth(truth) => "{truth}"
    :name(name) => name
    :apply(operator, operands) =>
      "({operator.symbol} {operands.map(operand => node_text(nodes, operand)).join(" ")})"
  }
}

// Shows how a formula groups, or where and why it's refused.
fn parsed(text: Str) -> Text {
  var parser = Parser(text, 0)
  nodes = parser.formula() catch mistake {
    return "{mistake.place?.offset else -1}: {mistake.message}"
  }

  expect parser.is_at_end()
  node_text(nodes, nodes.size - 1)
}

test "operators group as they do in mathematics" {
  expect parsed("a - b - c * d / e") == "(- (- a b) (/ (* c d) e))"
  expect parsed("(a + b) * c") == "(* (+ a b) c)"
  expect parsed("-a ^ 2 * b") == "(* (- (^ a 2)) b)"
  expect parsed("a ^ b ^ -c * d") == "(* (^ a (^ b (- c))) d)"
  expect parsed("a or not b <= 1 and true") == "(or a (and (not (<= b 1)) true))"
  expect parsed("if a then 1 else if b then 2 else 3 + 4") == "(if a 1 (if b 2 (+ 3 4)))"
}

test "comparisons chain, but not through parentheses" {
  expect parsed("1 <= a + 1 < b < 9") == "(and (and (<= 1 (+ a 1)) (< (+ a 1) b)) (< b 9))"
  expect parsed("(a < b) == c") == "(== (< a b) c)"
}

test "numbers, names, calls and comments" {
  expect parsed("max(2.5e-1, .5) # why\n + β_1") == "(+ (max 0.25 0.5) β_1)"
  expect parsed("notice + iffy + orders + min") == "(+ (+ (+ notice iffy) orders) min)"
}

test "a mistake says where it is" {
  expect parsed("1 + ") == "4: expected a number, a name or `(`"
  expect parsed("(1") == "2: expected `)`"
  expect parsed("if a then 1") == "11: expected `else`"
  expect parsed("1 + then") == "4: expected a number, a name or `(`, but `then` is a keyword"
  expect parsed("1e") == "0: this isn't a number, or is too large"
  expect parsed("1e999") == "0: this isn't a number, or is too large"
  expect parsed("min(1)") == "0: `min` takes 2 arguments"
  expect parsed("sine(1)") == "0: there's no function named `sine`"
  expect parsed("2 * normal(0, 1)")
    == "4: a chance event needs a name of its own, as in `random luck ~ normal(...)`"
  expect parsed("(".repeat(100_000)).ends_with("nested too deeply; give a part of it a name")
}

test "a formula can nest 1,000 levels deep, and each `else if` is a level" {
  level = each("-", "if a then 1 else ")
  expect Parser(level.repeat(999) + "1", 0).formula() succeeds
  expect parsed(level.repeat(1000) + "1").ends_with("nested too deeply; give a part of it a name")
}
