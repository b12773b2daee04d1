import ./helpers { refusal_from }

fn refusal_of(source: Str) -> Text { refusal_from(() => Program.of(source)) }

test refusal_of {
  "# Nothing yet\n"                  => "1: there's no code in the file"
  "a = 1\n\n  b = 2"                 => "3: this line is indented further than the line above it allows"
  "def f():\n  'Only words.'"        => "1: this line needs an indented line of code right below it"
  "a = 1\nelse:\n  b = 2"            => "2: this line has no matching `if` right above it"
  "if a:\n  return"                  => "2: `return` is outside a function"
  "while a:\n  pass\nelse:\n  break" => "4: this line is outside any loop"
  "def f():\n  import math"          => "2: an import has to be outside all blocks"
  "def f():\n  while a:\n    if b:\n      break\n    return" => "accepted"
}

expect refusal_of("def f():\n  def g():\n    pass").starts_with("2: a function inside a block")
