// Parses one line as a statement.
import ./expressions { expression, expression_list, loop_target, precedence }
import ./lines { Line }
import ./reader { Reader }
import ./refusal { Refusal }
import ./syntax { Expr, Function, Member, Parameter, Statement, Unsupported, unsupported }

pub fn parse(line: Line) -> Statement {
  whole_line(line) catch e {
    fail match e {
      Unsupported(problem) => Refusal { row: line.row, reason: problem.reason }
      TooDeep(_) => Refusal { row: line.row, reason: "the expression is nested too deeply" }
    }
  }
}

fn whole_line(line: Line) -> Statement {
  if line.tokens[0].text == "match" and line.text.ends_with(":") {
    fail unsupported("a `match` pattern gives values to names only some of the time")
  }

  var input = Reader(line.tokens)
  parsed = statement(edit input)
  if parsed.role() != :simple {
    input.demand(":")
    if not input.is_done() {
      fail unsupported("the code after `:` needs a line of its own")
    }
  }

  if not input.is_done() { fail input.unexpected() }
  parsed
}

fn statement(edit input: Reader) -> Statement {
  if input.eat("if") { return :test(:first_branch, expression(edit input)) }
  if input.eat("elif") { return :test(:next_branch, expression(edit input)) }
  if input.eat("while") { return :test(:repeat, expression(edit input)) }
  if input.eat("else") { return :otherwise }
  if input.eat("for") {
    target = loop_target(edit input)
    input.demand("in")
    return :for_each(target, expression_list(edit input))
  }

  if input.eat("def") { return :define(function(edit input)) }
  if input.eat("pass") { return :evaluate(:computed([])) }
  if input.eat("del") { return :delete(expression(edit input)) }
  if input.eat("break") or input.eat("continue") { return :leave(:iteration, []) }
  if input.eat("return") { return :leave(:function, optional_value(edit input)) }
  if input.eat("raise") or input.eat("assert") { return :leave(:error, optional_value(edit input)) }

  if input.peek() is "import" | "from" { return import_line(edit input) }
  assignment_or_expression(edit input)
}

fn optional_value(edit input: Reader) -> List<Expr> {
  if input.is_done() { [] } else { [expression_list(edit input)] }
}

fn assignment_or_expression(edit input: Reader) -> Statement {
  first = expression_list(edit input)
  if input.peek().strip_suffix("=") is some(operator) and precedence(operator) > 0 {
    return :update(input.next().trim_suffix("="), first, expression_list(edit input))
  }

  var parts: List<Expr> = [first], annotations = List<Expr>()
  if input.eat(":") {
    annotations.push(expression(edit input))
    if input.is_done() { fail unsupported("a name with a type also needs a value") }
  }

  while input.eat("=") { parts.push(expression_list(edit input)) }
  value = parts.remove(parts.size - 1)
  if parts.is_empty() { :evaluate(value) } else { :assign(parts, value, annotations) }
}

fn function(edit input: Reader) -> Function {
  name = input.name()
  var parameters = List<Parameter>()
  input.demand("(")
  while input.peek() != ")" {
    parameters.push(Parameter {
      name: input.name(),
      annotation: expression_after(":", edit input),
      default: expression_after("=", edit input),
    })

    if not input.eat(",") { break }
  }

  input.demand(")")
  Function { name, parameters, result_type: expression_after("->", edit input) }
}

fn expression_after(mark: Str, edit input: Reader) -> Expr? {
  if input.eat(mark) { expression(edit input) } else { none }
}

fn import_line(edit input: Reader) -> Statement {
  if input.eat("import") {
    module = member(edit input)
    if input.peek() == "," {
      fail unsupported("each module needs an import line of its own")
    }

    return :use_module(module.original, module.name)
  }

  input.demand("from")
  module = input.name()
  input.demand("import")
  if input.peek() == "*" {
    fail unsupported("`import *` doesn't say which names it sets")
  }

  var members: List<Member> = [member(edit input)]
  while input.eat(",") { members.push(member(edit input)) }
  :use_members(module, members)
}

fn member(edit input: Reader) -> Member {
  original = input.name()
  Member { original, name: if input.eat("as") { input.name() } else { original } }
}
