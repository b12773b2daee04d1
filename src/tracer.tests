// Each part of the tracer has its own tests, which share the helpers here.
import ./effects { conflict }
import ./helpers { refusal_from }

fn traced(source: Str) -> Trace {
  program = Program.of(source)
  trace(program, Names.of(program))
}

// Whether the last two lines have to stay in order.
fn are_tied(source: Str) -> Bool {
  effects = traced(source).effects
  conflict(effects[effects.size - 2], effects[effects.size - 1])
}

// Whether the last two lines of the function, which comes first, have to stay in order.
fn ends_tied(function: Str, callers: Str = "") -> Bool {
  effects = traced("{function}\n{callers}").effects
  last = function.lines().size - 1
  conflict(effects[last - 1], effects[last])
}

test "variables tie the lines that change them to the lines that use them" {
  expect not are_tied("a = 1\nb = 2")
  expect not are_tied("a = 1\nb = a\nc = a")
  expect not are_tied("a = 1\nb = a\na += a\nb += 2")
  expect not are_tied("a = [1]\nx = 1\nb = [x for x in a]")
  expect are_tied("a = 1\nb = f'\{a}'")
  expect are_tied("a = 1\nb = a\na = 2")
  expect are_tied("a = 1\na = 2")
  expect are_tied("x = [1]\nb = [x for x in x]")
}

test "only a constant may cross a line that could end the program" {
  expect not are_tied("a = 1\nassert a\nb, c = 0, []")
  expect are_tied("a = 1\nassert a\nb = 1 / a")
  expect are_tied("while 1:\n  break\n  b = 0")
}

fn refusal_of(source: Str) -> Text { refusal_from(() => traced(source)) }

test refusal_of {
  "a = 1\nb = c"                      => "2: `c` is never given a value"
  "a = 1\na.size = 2"                 => "2: the attribute `size` can't be followed"
  "a = []\nb = a.append"              => "2: the attribute `append` can't be followed"
  "a = 1\ndel a"                      => "2: `del` can only remove an item, as in `del items[0]`"
  "1 = 2"                             => "1: only a name or an item can be assigned to"
  "a = (x for x in [])"               => "1: this generator runs later than its line, so use a list"
  "a = lambda: 1"                     => "1: a lambda can only be followed as a sort's `key`"
  "a = open('b')"                     => "1: it isn't known what `open` reads and changes"
  "a = []\na.shake()"                 => "2: it isn't known what the method `shake` reads and changes"
  "import os"                         => "1: it isn't known what the module `os` reads and changes"
  "max = 0\na = max(1, 2)"            => "2: it isn't known which function `max` is"
  "import sys\na = sys.argv"          => "2: it isn't known what `sys.argv` holds"
  "a = map(str.upper, 'b')"           => "accepted"
  "def f():\n  pass\nf(1)"            => "3: the arguments don't match the parameters of `f`"
  "def f():\n  pass\ng = f"           => "3: `f` is used as a value, which hides where it's called"
  "def f(g):\n  g()"                  => "2: it isn't known which function `g` is"
  "def f(n):\n  pass\na = map(f, [])" => "3: map calls `f` later than its line, so use a list"
  "a = (lambda: 1)()"                 => "1: it isn't known which function is called"
  "say = print"                       => "1: `print` is used as a value, which hides where it's called"
  "list.sort([])"                     => "1: `list` is used as a value, which hides where it's called"
  "import math\nm = math"             => "2: `math` is used as a value, which hides where it's called"
  "a = map(print, [1])"               => "1: map calls `print` later than its line, so use a list"
  "a = zip(x for x in [])"            => "1: this generator runs later than its line, so use a list"
  "a = max(*[1, 2])"                  => "1: `*` can only be followed in a call to print"
}

expect refusal_of("a = 1" + " + 1".repeat(600)) == "1: the expression is nested too deeply"
