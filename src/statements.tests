import ./lines { lines_of }
import ./tokens { Tokens }

fn statement_in(source: Str) -> Statement { parse(lines_of(Tokens.of(source))[0]) }

const a: Expr = :name("a")
const b: Expr = :name("b")

test statement_in {
  "a = b = 1"                => :assign([a, b], :number("1"), [])
  "a, b = b, a"              => :assign([:sequence([a, b])], :sequence([b, a]), [])
  "a: b = 1"                 => :assign([a], :number("1"), [b])
  "a //= b"                  => :update("//", a, b)
  "a <= b"                   => :evaluate(:computed([a, b]))
  "del a[b]"                 => :delete(:index(a, b))
  "return"                   => :leave(:function, [])
  "assert a, b"              => :leave(:error, [:sequence([a, b])])
  "elif a:"                  => :test(:next_branch, a)
  "for a, b in b:"           => :for_each(:sequence([a, b]), b)
  "import math as m"         => :use_module("math", "m")
  "from math import pi as p" => :use_members("math", [Member { original: "pi", name: "p" }])
  "match = 1"                => :assign([:name("match")], :number("1"), [])
}

test "a function's header" {
  parameters: List<Parameter> = [
    Parameter { name: "x", annotation: a },
    Parameter { name: "y", default: b },
  ]

  expect statement_in("def f(x: a, y=b) -> b:")
    == :define(Function { name: "f", parameters, result_type: b })
}

fn reason_for(source: Str) -> Text {
  _ = statement_in(source) catch e { return e.reason }
  "accepted"
}

test reason_for {
  "class A:"            => "a class's methods could change anything"
  "try:"                => "after `try`, any line could be the last one that runs"
  "global a"            => "a function that rebinds outer names can't be followed"
  "match a:"            => "a `match` pattern gives values to names only some of the time"
  "if a: b"             => "the code after `:` needs a line of its own"
  "if a"                => "the line ends too soon"
  "a = 1; b = 2"        => "each statement needs a line of its own"
  "a: int"              => "a name with a type also needs a value"
  "def f(*a):"          => "unpacking with `*` or `**` hides which value goes where"
  "import math, random" => "each module needs an import line of its own"
  "from math import *"  => "`import *` doesn't say which names it sets"
}

expect reason_for("[".repeat(300) + "]".repeat(300)) == "the expression is nested too deeply"
