test "the library's functions pass objects along" {
  sharing = each(
    "b = list([a])[0]",
    "b = sorted([a], key=len).copy().pop()",
    "b = max([a])",
    "b = min(a, [2])",
    "b = max([], default=a)",
    "b = sum([], a)",
    "b = sum([[a]], start=[])[0]",
    "b = dict(k=a).get('k')",
    "b = dict([(0, a)])[0]",
    "b = \{}.get(0, a)",
    "b = \{}.setdefault(0, a)",
    "c = []\nc.append(a)\nb = c[0]",
    "c = []\nc.extend(x for x in [a])\nb = c[0]",
    "c = \{}\nc.update(k=a)\nb = c['k']",
    "b = next(reversed([a]))",
    "_, b = next(enumerate([a]))",
    "_, b = list(\{0: a}.items())[0]",
    "import random\nb = random.choice(seq=[a])",
  )

  expect are_tied("a = [1]\n{sharing}\nb.append(2)\nd = a[0]")
}

test "methods and functions that change their argument" {
  change = each("a.sort()", "b = a.pop()", "a.extend('x')", "shuffle(a)", "b = max([0], key=a.pop)")
  expect are_tied("from random import shuffle\na = [1]\n{change}\nc = len(a)")
  expect not are_tied("a = [1]\nb = sorted(a, key=lambda x: -x)\nc = a.count(1)")
  expect not are_tied("a, b = [], []\nn = [1]\na.append(n)\nb.append(n)")
}

test "a view sees changes, and using an iterator uses it up" {
  expect are_tied("d = \{}\nkeys = d.keys()\nd[1] = 2\nn = len(keys)")
  expect are_tied("pairs = zip('ab', 'cd')\na = list(pairs)\nb = list(pairs)")
  expect are_tied("c = iter('12')\nd = map(int, c)\na = next(c)\nb = sum(d)")
  expect not are_tied("a, b = map(int, input().split())\nc = a + b\nd = a * b")
}

test "a parameter that's given to next is an iterator, even if nothing calls the function" {
  later = each("next(p)", "list(p)", "g(p)")
  expect ends_tied("def f(p):\n  a = next(p)\n  b = {later}", "def g(q):\n  return sum(q)")
  expect ends_tied("def f(p):\n  a = g(p)\n  b = g(p)", "def g(q):\n  return next(q, 0)")
  expect ends_tied("def f(p):\n  a = next(p[0])\n  b = next(p[0])")
  expect not ends_tied("def f(p, q):\n  a = next(p)\n  b = next(q)")
  expect not ends_tied("def f(p):\n  a = next(iter(p))\n  b = len(p)")
}

test "printing, input and seeded draws keep their order" {
  expect are_tied("print(1)\nprint(*[2])")
  expect are_tied("a = input()\nb = input()")
  expect are_tied("import sys\na = 1\nsys.exit()\nb = 1 / a")
  expect are_tied("import math as m\na = m.pi")
  draws = "a = random.random()\nb = random.randint(1, 6)"
  expect are_tied("import random\nrandom.seed(1)\n{draws}")
  expect not are_tied("import random\n{draws}")
}

test "a variable may take the name of a built-in function or type" {
  expect are_tied("sum = 0\na = sum")
  expect are_tied("a: list[int] = []\nlist = 1")
  expect not are_tied("a: list[int] | None = []\nb = isinstance(1, (list, int))")
}
