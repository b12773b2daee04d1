fn are_items_tied(start: Str, first: Str, second: Str) -> Bool {
  are_tied("{start}\nt[{first}] = 1\nt[{second}] = 2")
}

test "the positions of a list have to be different whole numbers" {
  expect not are_items_tied("t = [0] * 99", "0", each("1", "10", "(2)"))
  other = each("0", "00", "-1", "+1", "0x1", "1_0", "1.0", "True", "'a'", "0 + 1", "1,", "1:2")
  expect are_items_tied("t = [0] * 99", "0", other)
}

test "the keys of a dict have to be different plain strings or whole numbers" {
  expect not are_items_tied("t = \{}", "'1'", each("1", "'01'", "''", "'1' '1'"))
  expect are_items_tied("t = \{}", "'1'", each(`"1"`, "'' '1'", "'\\x62'", "r'b'", "f'b'", "-1"))
}

test "a list has to be one that the solution makes" {
  made = each("[0] * p", "list(p)", "p[:]", "sorted(p)", "[x for x in p]", "list(p).copy()")
  expect not ends_tied("def f(p):\n  t = {made}\n  t[0] = 1\n  t[1] = 2")
  given = each("p", "p[0]", "p.copy()", "p or [0, 0]")
  expect ends_tied("def f(p: list):\n  t = {given}\n  t[0] = 1\n  t[1] = 2", "f([0, 0])")
}

test "a dict has to be written in braces, for names alone" {
  start = each(
    "t = dict()",
    "t = \{}\nif 1:\n  t = [0, 0]",
    "t = \{}\nt |= \{}",
    "u = \{}\nt = u",
    "u = [0]\nt = u[0] = \{}",
    "t = u = \{}\nprint(u)",
    "for t in [\{}]:\n  pass",
  )

  expect are_items_tied(start, "0", "1")
  expect ends_tied("def f(t=\{}):\n  if 1:\n    t = \{}\n  t[0] = 1\n  t[1] = 2")
}

test "a dict may only be used by key, even in a function" {
  by_key = each("t[5]", "t.get(5, 0)", "not 5 in t", "1 < 5 not in t", "len(t)", "[t for t in '']")
  other =
    each("t", "not t", "t in []", "5 in t == t", "t.pop(5)", "max([5], key=t.get)", "5 in [t]")
  expect not are_items_tied("t = \{}\ndef f():\n  return {by_key}", "0", "1")
  expect are_items_tied("t = \{}\ndef f():\n  return {other}", "0", "1")
}

expect are_items_tied("def len(d):\n  print(d)\nt = \{}\nlen(t)", "0", "1")

test "two items may share nothing but their container, which neither value reads" {
  start = "t, a, b = [0, 0], [1], [2]\nu, it = t, iter(t)\nrows = [t]\nt += [a, b]\n"
    + "def f():\n  return len(t)\ndef g(n):\n  assert n\n"
  expect not are_tied("{start}t[0] = a.pop()\nt[1] = {each("b.pop()", "input()", "iter(b)")}")
  expect not are_tied("{start}t[0] = iter(a)\nt[1] = iter(b)")
  expect are_tied("{start}t[0] = a.pop()\nt[1] = len(a)")
  expect are_tied("{start}t[0] = input()\nt[1] = input()")
  value = each("len(t)", "u[0]", "next(it)", "str(rows)", "f()", "g(1)")
  expect are_tied("{start}t[0] = 1\nt[1] = {value}") and are_tied("{start}t[1] = {value}\nt[0] = 1")
}

test "any other use of the container keeps its order with an item" {
  other = each(
    "t[1] += 1",
    "del t[1]",
    "a = t[1]",
    "t[1] = t[2] = 0",
    "t[1], a = 0, 0",
    "u[1] = 0",
    "f()",
  )
  expect are_tied("t = u = [0] * 3\ndef f():\n  t[1] = 0\nt[0] = 1\n{other}")
}
