test "a call does whatever its function does" {
  expect are_tied("def f():\n  print(1)\ndef g():\n  f()\ng()\nprint(2)")
  expect are_tied("def f():\n  return g()\ndef g():\n  return rate\nrate = 1\na = f()")
  expect are_tied("log = []\ndef f():\n  log.append(1)\nf()\nn = len(log)")
  expect are_tied("def f(xs):\n  xs[0].pop()\na = [1]\nf(xs=[a])\nn = len(a)")
  expect are_tied("def f(xs):\n  return xs\na = [1]\nf(a).pop()\nn = len(a)")
  expect are_tied("def f(seen=[]):\n  seen.append(1)\n  return len(seen)\na = f()\nb = f()")
  expect are_tied("def f(n):\n  assert n\nn = 1\nf(n)\nb = 1 / n")
  expect are_tied("def f(n):\n  print(n)\na = sorted([1], key=f)\nprint(2)")
}

test "a function's own variables and objects are no concern of its callers" {
  builder = "def f(n):\n  xs = []\n  xs.append(n)\n  return xs\n"
  expect not are_tied("{builder}a = f(1)\nb = f(2)")
  expect not are_tied("{builder}xs = 1\nb = f(2)")
  expect not are_tied("def f(xs):\n  xs.pop()\na, b = [1], [2]\nf(a)\nf(b)")
  expect not are_tied("def f(n, k):\n  n += k\n  return n\na = f(1, 2)\nb = f(a, 3)\nc = a")
}

test "a parameter may be a list, unless its annotation says otherwise" {
  expect are_tied("def f(grid):\n  row = grid[0][0]\n  row.pop()\n  n = str(grid)")
  expect are_tied("def f(a, k):\n  b = a\n  a += k\n  b -= k")
  expect not are_tied("def f(a: int, k):\n  b = a\n  a += k\n  b -= k")
}

test "parameters are separate objects, unless the solution passes one twice" {
  function = "def f(a, b):\n  a.append(1)\n  b.append(2)"
  expect not are_tied(function)
  expect are_tied("def g(xs):\n  f(xs, xs)\n{function}")
}
