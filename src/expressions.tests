import ./lines { lines_of }
import ./syntax { Unsupported }

fn parse(source: Str) -> Expr {
  lines = lines_of(Tokens.of("_ = {source}"))
  var input = Reader(lines[0].tokens[2..])
  parsed = expression_list(edit input)
  if not input.is_done() { fail input.unexpected() }
  parsed
}

const a: Expr = :name("a")
const b: Expr = :name("b")
const c: Expr = :name("c")

test parse {
  "a + b * c"           => :binary("+", a, :binary("*", b, c))
  "a - b - -1"          => :binary("-", :binary("-", a, b), :number("-1"))
  "not a < b is not c"  => :computed([a, b, c])
  "a or b not in c"     => :either([a, :membership(:computed([b]), c)])
  "a in b == c"         => :computed([a, b, c])
  "a if b else c"       => :conditional(b, [a, c])
  "a, (b), (c,),"       => :sequence([a, b, :sequence([c])])
  "\{a: b, 'x' 'y': c}" => :mapping([(a, b), (:string("xy"), c)])
  "\{b'x', '\\n'}"      => :collection([:string(none), :string(none)])
  "a[b][::c]"           => :slice(:index(a, b), [c])
  "lambda a, b: c"      => :lambda(["a", "b"], c)
  "ﬁ"                   => :name("fi")
}

test "an f-string reads its fields, even in another f-string" {
  expect parse(`f"{a:{b}}" "{b}" f"{f'{c}'}"`) == :computed([a, b, :computed([c])])
  expect reason_for(`f"{a $}"`) == "in an f-string, the character `$` can't be read here"
  expect reason_for(`f"{a b}"`) == "`b` isn't understood here"
}

test "calls and comprehensions" {
  given = Arguments { positional: [b, :starred(c)], named: [("end", c)] }
  expect parse("a.show(b, *c, end=c)") == :call(:attribute(a, "show"), given)

  loops: List<Loop> = [Loop { target: :sequence([a, b]), source: c, filters: [b] }]
  expect parse("[a for a, b in c if b]") == :comprehension(Comprehension { results: [a], loops })
  expect parse("(a for a, b in c if b)") == :generator(Comprehension { results: [a], loops })
}

fn reason_for(source: Str) -> Text {
  _ = parse(source) catch Unsupported(e) { return e.reason }
  "accepted"
}

test reason_for {
  "a +"      => "the line ends too soon"
  "a b"      => "`b` isn't understood here"
  "a[]"      => "`]` isn't understood here"
  "(a]"      => "`]` isn't understood here"
  "(a := 1)" => "`:=` hides an assignment in an expression, so give it a line of its own"
  "[*a]"     => "unpacking with `*` or `**` hides which value goes where"
}

test "nesting has Python's limit" {
  expect parse("(".repeat(199) + "a" + ")".repeat(199)) == a
  expect parse("(".repeat(5000) + "a" + ")".repeat(5000)) fails TooDeep {}
  expect parse("[a for a in ".repeat(300) + "a" + "]".repeat(300)) fails TooDeep {}
}
