const two_updates = "def f(p):\n  x, y = p\n  x += x\n  y *= 2"

test "an update changes its name alone if the calls only put numbers or strings there" {
  callers = each(
    "f((1, 2))",
    "f(input().split())\nf([1.5, 2])",
    "def g(q):\n  h(q)\ndef h(r):\n  f(p=r)\nif 1:\n  g([1, 2])",
    "a = sorted([(1, 2)], key=f)",
    "def g():\n  f('ab')\nf((1, 2))",
  )

  expect not ends_tied(two_updates, callers)
}

test "updates keep their order if any call could pass a list, or the top level makes none" {
  callers = each(
    "",
    "def g():\n  f((1, 2))\n  g()",
    "f((1, 2))\nf([[1]] * 2)",
    "a = [1, 2]\nf(a)\na[0] = a[1] = []\nf(a)",
    "def g():\n  f([[1]] * 2)\nf((1, 2))",
    "def g(q):\n  f(q)\nf((1, 2))",
  )

  expect ends_tied(two_updates, callers)
  expect ends_tied("def f(a=[]):\n  b = a\n  b += b\n  n = len(a)", "f('a')\nf()")
}

fn typed(annotation: Str, item: Str) -> Text {
  "def f(p: {annotation}, k):\n  x = {item}\n  x += k\n  n = str(p)"
}

test "an annotation says what's inside a parameter" {
  flat = each("list[int]", "tuple[int, int]", "tuple[float, ...]", "dict[str, int | None] | None")
  expect not ends_tied(typed(flat, "p[0]"))
  expect not ends_tied(typed("dict[str, list[{flat}]]", "p['a'][0][0]"))
  expect ends_tied(typed("list[{flat}]", "p[0]"))
}

test "an annotation that leaves room for a list shows nothing" {
  vague = each("list", "list[list]", "list[int | set[int]]", "'list[int]'", "list['list']", "[int]")
  expect ends_tied(typed(vague, "p[0]"))
  expect ends_tied(typed("list[int]", "p[0]"), "int = 0")
}

test "a call that passes something else outranks the annotation" {
  function = typed("list[int]", "p[0]")
  expect ends_tied(function, each("f([[1]], [2])", "def g(q: list[list[int]]):\n  f(q, 1)"))
  expect not ends_tied(function, "def g(q):\n  f(q, 1)")
  expect not ends_tied(typed("list[list[int]]", "p[0]"), "f([1], 2)")
}

test "what a number is updated by needs no annotation" {
  operator = each("+", "-", "*", "|")
  start = "def f(p: tuple[int, int], k):\n  x, y = p\n  for _ in p:"
  expect not ends_tied("{start}\n    x {operator}= k\n    y {operator}= k * k")
  expect not ends_tied("def f(a: int, k):\n  b = a\n  a -= k\n  b -= k")
}

test "an update can turn a number or a string into a container" {
  expect ends_tied("def f(a: int, k):\n  a *= k\n  b = a\n  b += k\n  n = len(a)")
  expect ends_tied("def f(a, d):\n  a -= d.keys()\n  b = a\n  b -= b\n  n = len(a)", "f('x', \{})")
}

// It has neither.
expect ends_tied("def f(k):\n  a = 1\n  while 1:\n    b = a\n    a -= k\n    b -= k")

// Whether `x += x` could change something in p.
fn may_share(parameter: Str, setup: Str, callers: Str = "") -> Bool {
  ends_tied("def f({parameter}):\n  {setup}\n  x += x\n  n = str(p)", callers)
}

test "a number beside a list is still a number" {
  (parameter, callers) = each(("p: tuple[int, list[int]]", ""), ("p", "f([1, [2]])"))
  expect not may_share(parameter, each("x, _ = p", "x = p[0]", "x = p[-2]"), callers)
  expect may_share(parameter, each("_, x = p", "x = p[-1]", "x = p[~0]", "x = p[0 + 1]"), callers)
  expect may_share("p: tuple[list[int], ...]", "x = p[1]")
}

test "a dict's keys aren't its values" {
  (parameter, callers) = each(("p: dict[str, list[int]]", ""), ("p", "f(\{c: [] for c in 'a'})"))
  key = each("x, = p", "x = min(p)", "x = sorted(p)[0]", "x = [k for k, _ in p.items()][0]")
  item = each("x = p['a']", "x, = p.values()", "x = p.copy()['a']", "(_, x), = p.items()")
  expect not may_share(parameter, key, callers) and may_share(parameter, item, callers)
  expect not may_share("p: dict[tuple[int, int], int]", "x = p[0, 0]")
}

test "a dict's entries are told apart if its keys are plain strings" {
  expect not may_share("p", each("x = p['a']", "x = p.get(\"a\")"), "f(\{'a': 1, 'b': []})")
  expect may_share("p", "x = p['a']", "f(\{'a': 1, {each("'a'", "'\\x61'", "chr(97)")}: []})")
}

test "enumerate and zip keep their parts apart" {
  pairs = each("enumerate(p)", "zip('a', p, strict=True)")
  expect not may_share("p", "x = next({pairs})[0]", "f([[]])")
  expect may_share("p", "x = next({pairs})[-1]", "f([[]])")
}

test "a list that's stored or moved could be anywhere in its container" {
  change = each("a.reverse()", "del a[0]", "a[0] = a[1]", "a.insert(0, [])", "a = a[::-1]")
  expect may_share("p", "x = p[0]", "a = [1, []]\n{change}\nf(a)")
  expect may_share("p", "x = p[-1]", "a = [[], 1]\na += a[:1]\nf(a)")
  expect may_share("p", "x = p['a']", "a = \{'a': 1}\na.update(a=[])\nf(a)")
}

test "methods and items keep their order whatever the calls pass" {
  change = each("row.append(0)", "row[0] = 0", "row[0] += row[1]", "del row[0]")
  function = "def f(rows):\n  for row in rows:\n    row += row\n    {change}\n    n = len(rows)"
  expect ends_tied(function, "f([])")
}
