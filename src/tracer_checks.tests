const checked = "def f(n):\n  assert n\n  return n\ndef g(n):\n  return f(n)\nn, t = 1, [0]\n"

test "a called function's check doesn't tie two assignments to names" {
  other = each("b = f(2)", "b = g(n)", "b = 1 / n", "b, c = d = n, f(n)", "b: int = t.pop()")
  expect not are_tied("{checked}a = g(1)\n{other}") and not are_tied("{checked}{other}\na = g(1)")
  expect not ends_tied("def h(n):\n  a = f(n)\n  b = f(n)", checked)
}

test "a check ties an assignment to every other kind of line" {
  other = each("f(2)", "n += 1", "t[0] = 1", "b, t[0] = 1, 1", "b = input()", "assert n", "pass")
  expect are_tied("{checked}a = f(1)\n{other}") and are_tied("{checked}{other}\na = f(1)")
  expect are_tied("{checked}a = f(1)\nb = f(a)")
}

test "a call that exits, or that prints as well as checks, still ties assignments together" {
  body = each("exit()", "f(exit())", "print(f(1))", "f(input())")
  expect are_tied("{checked}def h():\n  {body}\na = h()\nb = 1 / n")
}
