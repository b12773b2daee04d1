// Each part of the tracer has its own tests, which share the helpers here.
import ./effects { conflict }

fn traced(source: Str) -> Trace {
  program = Program.of(source)
  trace(program, Names.of(program))
}

// Whether the last two lines have to stay in order.
fn are_tied(source: Str) -> Bool {
  effects = traced(source).effects
  conflict(effects[effects.size - 2], effects[effects.size - 1])
}

// Whether the last two lines of the function, which comes first, have to stay in order.
fn ends_tied(function: Str, callers: Str = "") -> Bool {
  effects = traced("{function}\n{callers}").effects
  last = function.lines().size - 1
  conflict(effects[last - 1], effects[last])
}

test "variables tie the lines that change them to the lines that use them" {
  expect not are_tied("a = 1\nb = 2")
  expect not are_tied("a = 1\nb = a\nc = a")
  expect not are_tied("a = 1\nb = a\na += a\nb += 2")
  expect not are_tied("a = [1]\nx = 1\nb = [x for x in a]")
  expect are_tied("a = 1\nb = f'\{a}'")
  expect are_tied("a = 1\nb = a\na = 2")
  expect are_tied("a = 1\na = 2")
  expect are_tied("x = [1]\nb = [x for x in x]")
}

test "only a constant may cross a line that could end the program" {
  expect not are_tied("a = 1\nassert a\nb, c = 0, []")
  expect are_tied("a = 1\nassert a\nb = 1 / a")
  expect are_tied("while 1:\n  break\n  b = 0")
}

const two_updates = "def f(p):\n  x, y = p\n  x += x\n  y *= 2"

test "an update changes its name alone if the calls only put numbers or strings there" {
  callers = each(
    "f((1, 2))",
    "f(input().split())\nf([1.5, 2])",
    "def g(q):\n  h(q)\ndef h(r):\n  f(p=r)\nif 1:\n  g([1, 2])",
    "a = sorted([(1, 2)], key=f)",
    "def g():\n  f('ab')\nf((1, 2))",
  )

  expect not ends_tied(two_updates, callers)
}

test "updates keep their order if any call could pass a list, or the top level makes none" {
  callers = each(
    "",
    "def g():\n  f((1, 2))\n  g()",
    "f((1, 2))\nf([[1]] * 2)",
    "a = [1, 2]\nf(a)\na[0] = a[1] = []\nf(a)",
    "def g():\n  f([[1]] * 2)\nf((1, 2))",
    "def g(q):\n  f(q)\nf((1, 2))",
  )

  expect ends_tied(two_updates, callers)
  expect ends_tied("def f(a=[]):\n  b = a\n  b += b\n  n = len(a)", "f('a')\nf()")
}

fn typed(annotation: Str, item: Str) -> Text {
  "def f(p: {annotation}, k):\n  x = {item}\n  x += k\n  n = str(p)"
}

test "an annotation says what's inside a parameter" {
  flat = each("list[int]", "tuple[int, int]", "tuple[float, ...]", "dict[str, int | None] | None")
  expect not ends_tied(typed(flat, "p[0]"))
  expect not ends_tied(typed("dict[str, list[{flat}]]", "p['a'][0][0]"))
  expect ends_tied(typed("list[{flat}]", "p[0]"))
}

test "an annotation that leaves room for a list shows nothing" {
  vague = each("list", "list[list]", "list[int | set[int]]", "'list[int]'", "list['list']", "[int]")
  expect ends_tied(typed(vague, "p[0]"))
  expect ends_tied(typed("list[int]", "p[0]"), "int = 0")
}

test "a call that passes something else outranks the annotation" {
  function = typed("list[int]", "p[0]")
  expect ends_tied(function, each("f([[1]], [2])", "def g(q: list[list[int]]):\n  f(q, 1)"))
  expect not ends_tied(function, "def g(q):\n  f(q, 1)")
  expect not ends_tied(typed("list[list[int]]", "p[0]"), "f([1], 2)")
}

test "what a number is updated by needs no annotation" {
  operator = each("+", "-", "*", "|")
  start = "def f(p: tuple[int, int], k):\n  x, y = p\n  for _ in p:"
  expect not ends_tied("{start}\n    x {operator}= k\n    y {operator}= k * k")
  expect not ends_tied("def f(a: int, k):\n  b = a\n  a -= k\n  b -= k")
}

test "an update can turn a number or a string into a container" {
  expect ends_tied("def f(a: int, k):\n  a *= k\n  b = a\n  b += k\n  n = len(a)")
  expect ends_tied("def f(a, d):\n  a -= d.keys()\n  b = a\n  b -= b\n  n = len(a)", "f('x', \{})")
}

// It has neither.
expect ends_tied("def f(k):\n  a = 1\n  while 1:\n    b = a\n    a -= k\n    b -= k")

// Whether `x += x` could change something in p.
fn may_share(parameter: Str, setup: Str, callers: Str = "") -> Bool {
  ends_tied("def f({parameter}):\n  {setup}\n  x += x\n  n = str(p)", callers)
}

test "a number beside a list is still a number" {
  (parameter, callers) = each(("p: tuple[int, list[int]]", ""), ("p", "f([1, [2]])"))
  expect not may_share(parameter, each("x, _ = p", "x = p[0]", "x = p[-2]"), callers)
  expect may_share(parameter, each("_, x = p", "x = p[-1]", "x = p[~0]", "x = p[0 + 1]"), callers)
  expect may_share("p: tuple[list[int], ...]", "x = p[1]")
}

test "a dict's keys aren't its values" {
  (parameter, callers) = each(("p: dict[str, list[int]]", ""), ("p", "f(\{c: [] for c in 'a'})"))
  key = each("x, = p", "x = min(p)", "x = sorted(p)[0]", "x = [k for k, _ in p.items()][0]")
  item = each("x = p['a']", "x, = p.values()", "x = p.copy()['a']", "(_, x), = p.items()")
  expect not may_share(parameter, key, callers) and may_share(parameter, item, callers)
  expect not may_share("p: dict[tuple[int, int], int]", "x = p[0, 0]")
}

test "a dict's entries are told apart if its keys are plain strings" {
  expect not may_share("p", each("x = p['a']", "x = p.get(\"a\")"), "f(\{'a': 1, 'b': []})")
  expect may_share("p", "x = p['a']", "f(\{'a': 1, {each("'a'", "'\\x61'", "chr(97)")}: []})")
}

test "enumerate and zip keep their parts apart" {
  pairs = each("enumerate(p)", "zip('a', p, strict=True)")
  expect not may_share("p", "x = next({pairs})[0]", "f([[]])")
  expect may_share("p", "x = next({pairs})[-1]", "f([[]])")
}

test "a list that's stored or moved could be anywhere in its container" {
  change = each("a.reverse()", "del a[0]", "a[0] = a[1]", "a.insert(0, [])", "a = a[::-1]")
  expect may_share("p", "x = p[0]", "a = [1, []]\n{change}\nf(a)")
  expect may_share("p", "x = p[-1]", "a = [[], 1]\na += a[:1]\nf(a)")
  expect may_share("p", "x = p['a']", "a = \{'a': 1}\na.update(a=[])\nf(a)")
}

test "methods and items keep their order whatever the calls pass" {
  change = each("row.append(0)", "row[0] = 0", "row[0] += row[1]", "del row[0]")
  function = "def f(rows):\n  for row in rows:\n    row += row\n    {change}\n    n = len(rows)"
  expect ends_tied(function, "f([])")
}

fn are_items_tied(start: Str, first: Str, second: Str) -> Bool {
  are_tied("{start}\nt[{first}] = 1\nt[{second}] = 2")
}

test "the positions of a list have to be different whole numbers" {
  expect not are_items_tied("t = [0] * 99", "0", each("1", "10", "(2)"))
  other = each("0", "00", "-1", "+1", "0x1", "1_0", "1.0", "True", "'a'", "0 + 1", "1,", "1:2")
  expect are_items_tied("t = [0] * 99", "0", other)
}

test "the keys of a dict have to be different plain strings or whole numbers" {
  expect not are_items_tied("t = \{}", "'1'", each("1", "'01'", "''", "'1' '1'"))
  expect are_items_tied("t = \{}", "'1'", each(`"1"`, "'' '1'", "'\\x62'", "r'b'", "f'b'", "-1"))
}

test "a list has to be one that the solution makes" {
  made = each("[0] * p", "list(p)", "p[:]", "sorted(p)", "[x for x in p]", "list(p).copy()")
  expect not ends_tied("def f(p):\n  t = {made}\n  t[0] = 1\n  t[1] = 2")
  given = each("p", "p[0]", "p.copy()", "p or [0, 0]")
  expect ends_tied("def f(p: list):\n  t = {given}\n  t[0] = 1\n  t[1] = 2", "f([0, 0])")
}

test "a dict has to be written in braces, for names alone" {
  start = each(
    "t = dict()",
    "t = \{}\nif 1:\n  t = [0, 0]",
    "t = \{}\nt |= \{}",
    "u = \{}\nt = u",
    "u = [0]\nt = u[0] = \{}",
    "t = u = \{}\nprint(u)",
    "for t in [\{}]:\n  pass",
  )

  expect are_items_tied(start, "0", "1")
  expect ends_tied("def f(t=\{}):\n  if 1:\n    t = \{}\n  t[0] = 1\n  t[1] = 2")
}

test "a dict may only be used by key, even in a function" {
  by_key = each("t[5]", "t.get(5, 0)", "not 5 in t", "1 < 5 not in t", "len(t)", "[t for t in '']")
  other =
    each("t", "not t", "t in []", "5 in t == t", "t.pop(5)", "max([5], key=t.get)", "5 in [t]")
  expect not are_items_tied("t = \{}\ndef f():\n  return {by_key}", "0", "1")
  expect are_items_tied("t = \{}\ndef f():\n  return {other}", "0", "1")
}

expect are_items_tied("def len(d):\n  print(d)\nt = \{}\nlen(t)", "0", "1")

test "two items may share nothing but their container, which neither value reads" {
  start = "t, a, b = [0, 0], [1], [2]\nu, it = t, iter(t)\nrows = [t]\nt += [a, b]\n"
    + "def f():\n  return len(t)\ndef g(n):\n  assert n\n"
  expect not are_tied("{start}t[0] = a.pop()\nt[1] = {each("b.pop()", "input()", "iter(b)")}")
  expect not are_tied("{start}t[0] = iter(a)\nt[1] = iter(b)")
  expect are_tied("{start}t[0] = a.pop()\nt[1] = len(a)")
  expect are_tied("{start}t[0] = input()\nt[1] = input()")
  value = each("len(t)", "u[0]", "next(it)", "str(rows)", "f()", "g(1)")
  expect are_tied("{start}t[0] = 1\nt[1] = {value}") and are_tied("{start}t[1] = {value}\nt[0] = 1")
}

test "any other use of the container keeps its order with an item" {
  other = each(
    "t[1] += 1",
    "del t[1]",
    "a = t[1]",
    "t[1] = t[2] = 0",
    "t[1], a = 0, 0",
    "u[1] = 0",
    "f()",
  )
  expect are_tied("t = u = [0] * 3\ndef f():\n  t[1] = 0\nt[0] = 1\n{other}")
}

const checked = "def f(n):\n  assert n\n  return n\ndef g(n):\n  return f(n)\nn, t = 1, [0]\n"

test "a called function's check doesn't tie two assignments to names" {
  other = each("b = f(2)", "b = g(n)", "b = 1 / n", "b, c = d = n, f(n)", "b: int = t.pop()")
  expect not are_tied("{checked}a = g(1)\n{other}") and not are_tied("{checked}{other}\na = g(1)")
  expect not ends_tied("def h(n):\n  a = f(n)\n  b = f(n)", checked)
}

test "a check ties an assignment to every other kind of line" {
  other = each("f(2)", "n += 1", "t[0] = 1", "b, t[0] = 1, 1", "b = input()", "assert n", "pass")
  expect are_tied("{checked}a = f(1)\n{other}") and are_tied("{checked}{other}\na = f(1)")
  expect are_tied("{checked}a = f(1)\nb = f(a)")
}

test "a call that exits, or that prints as well as checks, still ties assignments together" {
  body = each("exit()", "f(exit())", "print(f(1))", "f(input())")
  expect are_tied("{checked}def h():\n  {body}\na = h()\nb = 1 / n")
}

fn refusal_of(source: Str) -> Text {
  _ = traced(source) catch e { return "{e.row}: {e.reason}" }
  "accepted"
}

test refusal_of {
  "a = 1\nb = c"                      => "2: `c` is never given a value"
  "a = 1\na.size = 2"                 => "2: the attribute `size` can't be followed"
  "a = []\nb = a.append"              => "2: the attribute `append` can't be followed"
  "a = 1\ndel a"                      => "2: `del` can only remove an item, as in `del items[0]`"
  "1 = 2"                             => "1: only a name or an item can be assigned to"
  "a = (x for x in [])"               => "1: this generator runs later than its line, so use a list"
  "a = lambda: 1"                     => "1: a lambda can only be followed as a sort's `key`"
  "a = open('b')"                     => "1: it isn't known what `open` reads and changes"
  "a = []\na.shake()"                 => "2: it isn't known what the method `shake` reads and changes"
  "import os"                         => "1: it isn't known what the module `os` reads and changes"
  "max = 0\na = max(1, 2)"            => "2: it isn't known which function `max` is"
  "import sys\na = sys.argv"          => "2: it isn't known what `sys.argv` holds"
  "a = map(str.upper, 'b')"           => "accepted"
  "def f():\n  pass\nf(1)"            => "3: the arguments don't match the parameters of `f`"
  "def f():\n  pass\ng = f"           => "3: `f` is used as a value, which hides where it's called"
  "def f(g):\n  g()"                  => "2: it isn't known which function `g` is"
  "def f(n):\n  pass\na = map(f, [])" => "3: map calls `f` later than its line, so use a list"
  "a = (lambda: 1)()"                 => "1: it isn't known which function is called"
  "say = print"                       => "1: `print` is used as a value, which hides where it's called"
  "list.sort([])"                     => "1: `list` is used as a value, which hides where it's called"
  "import math\nm = math"             => "2: `math` is used as a value, which hides where it's called"
  "a = map(print, [1])"               => "1: map calls `print` later than its line, so use a list"
  "a = zip(x for x in [])"            => "1: this generator runs later than its line, so use a list"
  "a = max(*[1, 2])"                  => "1: `*` can only be followed in a call to print"
}

expect refusal_of("a = 1" + " + 1".repeat(600)) == "1: the expression is nested too deeply"
