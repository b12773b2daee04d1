// Parses Python's expressions, from the loosest binding to the tightest.
import ./fstrings
import ./lines { split_string }
import ./reader { Reader }
import ./syntax { Arguments, Comprehension, Expr, Loop, unsupported }
import ./tokens { Tokens }

const max_nesting = 200  // This is Python's own limit on nested brackets.

// One expression, or a tuple without parentheses.
pub fn expression_list(edit input: Reader) -> Expr {
  first = expression(edit input)
  if input.peek() != "," { return first }
  :sequence(items_after(edit input, first))
}

// Reads the rest of a list with commas, which may end in one.
fn items_after(edit input: Reader, take first: Expr) -> List<Expr> {
  var items: List<Expr> = [first]
  while input.eat(",") and input.peek() is not "" | ")" | "]" | "}" | "=" | ":" {
    items.push(expression(edit input))
  }

  items
}

// What a `for` assigns to. This stops before `in`.
pub fn loop_target(edit input: Reader) -> Expr {
  first = postfix(edit input)
  if input.peek() != "," { return first }
  var targets: List<Expr> = [first]
  while input.eat(",") and input.peek() != "in" { targets.push(postfix(edit input)) }
  :sequence(targets)
}

pub fn expression(edit input: Reader) -> Expr {
  max_depth max_nesting

  if input.eat("lambda") {
    var parameters = List<Text>()
    while not input.eat(":") {
      if not parameters.is_empty() { input.demand(",") }
      parameters.push(input.name())
    }

    return :lambda(parameters, expression(edit input))
  }

  first = logical(edit input)
  if not input.eat("if") { return first }
  test = logical(edit input)
  input.demand("else")
  :conditional(test, [first, expression(edit input)])
}

// `and` and `or` share a level, since any of the operands may be the result.
fn logical(edit input: Reader) -> Expr {
  var operands: List<Expr> = [comparison(edit input)]
  while input.eat("and") or input.eat("or") { operands.push(comparison(edit input)) }
  if operands.size == 1 { operands.remove(0) } else { :either(operands) }
}

fn comparison(edit input: Reader) -> Expr {
  var is_negated = false
  while input.eat("not") { is_negated = true }
  var operands: List<Expr> = [arithmetic(edit input, 1)], is_membership = false
  while comparator(edit input) is some(word) {
    operands.push(arithmetic(edit input, 1))
    is_membership = word == "in"
  }

  if is_membership {
    container = operands.remove(operands.size - 1)
    return :membership(:computed(operands), container)
  }

  if operands.size == 1 and not is_negated { operands.remove(0) } else { :computed(operands) }
}

// Reads one if it's next, and returns it without any `not`.
fn comparator(edit input: Reader) -> Text? {
  if input.eat("is") {
    input.eat("not")
    return "is"
  }

  if input.eat("not") {
    input.demand("in")
    return "in"
  }

  if input.peek() is "<" | ">" | "<=" | ">=" | "==" | "!=" | "in" { input.next() } else { none }
}

// How tightly an operator binds, or 0 if it isn't one.
pub table precedence(operator: Str) -> Int {
  "|"                       => 1
  "^"                       => 2
  "&"                       => 3
  "<<" or ">>"              => 4
  "+" or "-"                => 5
  "*" or "/" or "//" or "%" => 6
  "**"                      => 7
  else                      => 0
}

// `**` groups to the left here, which is harmless, as its result is always a number.
fn arithmetic(edit input: Reader, loosest: Int) -> Expr {
  max_depth 2 * max_nesting  // An operator inside a bracket takes a level of its own.

  var left = signed(edit input)
  while precedence(input.peek()) >= loosest {
    operator = input.next()
    right = arithmetic(edit input, precedence(operator) + 1)
    left = :binary(operator, left, right)
  }

  left
}

fn signed(edit input: Reader) -> Expr {
  var signs = ""
  while input.peek() is "-" | "+" | "~" { signs.add(input.next()) }
  operand = postfix(edit input)
  if operand is :number(digits) { return :number(signs + digits) }
  if signs.is_empty() { operand } else { :computed([operand]) }
}

fn postfix(edit input: Reader) -> Expr {
  max_depth max_nesting

  var value = atom(edit input)
  loop {
    if input.eat(".") {
      value = :attribute(value, input.name())
    } else if input.eat("(") {
      value = :call(value, arguments(edit input))
    } else if input.eat("[") {
      value = subscript(edit input, value)
    } else {
      return value
    }
  }
}

fn arguments(edit input: Reader) -> Arguments {
  var found = Arguments {}
  while input.peek() != ")" {
    if input.peek(1) == "=" {
      name = input.name()
      input.demand("=")
      found.named.push((name, expression(edit input)))
    } else if input.eat("*") {
      found.positional.push(:starred(expression(edit input)))
    } else {
      found.positional.push(expression_or_generator(edit input))
    }

    if not input.eat(",") { break }
  }

  input.demand(")")
  found
}

fn subscript(edit input: Reader, take container: Expr) -> Expr {
  var parts = List<Expr>(), is_slice = false
  loop {
    if input.peek() is not ":" | "]" { parts.push(expression_list(edit input)) }
    if not input.eat(":") { break }
    is_slice = true
  }

  if parts.is_empty() and not is_slice { fail input.unexpected() }
  input.demand("]")
  if is_slice { :slice(container, parts) } else { :index(container, parts.remove(0)) }
}

fn atom(edit input: Reader) -> Expr {
  if input.sees(:string) { return strings(edit input) }
  if input.sees(:number) { return :number(input.next()) }
  if ["True", "False", "None", "..."].any(constant => input.eat(constant)) { return :computed([]) }
  if input.eat("(") { return closed_by(")", parenthesized(edit input), edit input) }
  if input.eat("[") { return closed_by("]", list(edit input), edit input) }
  if input.eat("\{") { return closed_by("}", set_or_dict(edit input), edit input) }
  :name(input.name())
}

fn closed_by(bracket: Str, take inside: Expr, edit input: Reader) -> Expr {
  input.demand(bracket)
  inside
}

fn strings(edit input: Reader) -> Expr {
  var fields = List<Expr>(), text = "", is_plain = true
  while input.sees(:string) {
    literal = input.next()
    for source in fstrings.fields_of(literal) { fields.push(field(source)) }
    (prefix, body) = split_string(literal)
    text.add(body)
    is_plain = is_plain and prefix.is_empty() and not body.contains("\\")
  }

  if fields.is_empty() {
    :string(if is_plain { text } else { none })
  } else {
    :computed(fields)
  }
}

fn field(source: Str) -> Expr {
  tokens = Tokens.of("({source})") catch e { fail unsupported("in an f-string, {e.reason}") }
  var input = Reader(tokens.list)
  value = expression(edit input)
  input.demand("\n")
  value
}

fn parenthesized(edit input: Reader) -> Expr {
  if input.peek() == ")" { return :sequence([]) }
  first = expression_or_generator(edit input)
  if input.peek() == "," { :sequence(items_after(edit input, first)) } else { first }
}

fn expression_or_generator(edit input: Reader) -> Expr {
  first = expression(edit input)
  if input.peek() == "for" { :generator(comprehension(edit input, [first])) } else { first }
}

fn list(edit input: Reader) -> Expr {
  if input.peek() == "]" { return :sequence([]) }
  first = expression(edit input)
  if input.peek() == "for" { return :comprehension(comprehension(edit input, [first])) }
  :sequence(items_after(edit input, first))
}

fn set_or_dict(edit input: Reader) -> Expr {
  var items = List<Expr>(), is_dict = true
  while input.peek() != "}" {
    items.push(expression(edit input))
    if input.eat(":") { items.push(expression(edit input)) } else { is_dict = false }
    if input.peek() == "for" { return :comprehension(comprehension(edit input, items)) }
    if not input.eat(",") { break }
  }

  if not is_dict { return :collection(items) }
  :mapping(List.filled_by(items.size / 2, i => (items[2 * i], items[2 * i + 1])))
}

fn comprehension(edit input: Reader, take results: List<Expr>) -> Comprehension {
  var loops = List<Loop>()
  while input.eat("for") {
    target = loop_target(edit input)
    input.demand("in")
    source = logical(edit input)
    var filters = List<Expr>()
    while input.eat("if") { filters.push(logical(edit input)) }
    loops.push(Loop { target, source, filters })
  }

  Comprehension { results, loops }
}
