import ./helpers { refusal_from }
import ./ordering { must_stay_in_order }

// Whether the statements that begin at these lines have to stay in order.
fn are_tied(source: Str, first: Size, second: Size) -> Bool {
  steps = Solution.of(source).steps
  must_stay_in_order(steps[first], steps[second])
}

test "a statement does all that its branches do" {
  source = "a = 1\nif a:\n  pass\nelse:\n  b = 2\nb = 3\nc = 4"
  expect are_tied(source, 0, 1) and are_tied(source, 1, 5) and not are_tied(source, 1, 6)
}

test "defining a function doesn't run it" {
  source = "def f():\n  print(a)\na = 1\nf()"
  expect not are_tied(source, 0, 2) and are_tied(source, 0, 3) and are_tied(source, 2, 3)
}

test "a break only ties the lines of its own loop" {
  source = "for a in 'xy':\n  if a:\n    break\n  b = 1\nc = 2"
  expect are_tied(source, 1, 3) and not are_tied(source, 0, 4)

  in_else = "while 1:\n  for a in '':\n    pass\n  else:\n    break\n  b = 1"
  expect are_tied(in_else, 1, 5)
}

test "a return ties the lines that it guards" {
  source = "def f(xs):\n  if not xs:\n    return 0\n  total = 0\n  first = xs[0]"
  expect not are_tied(source, 1, 3) and are_tied(source, 1, 4)
}

test "a statement with a block keeps its order with an item of the same list" {
  source = "t = [0, 0]\nif 1:\n  t[0] = 1\n  t[1] = 1\nt[2] = 1"
  expect are_tied(source, 1, 4) and not are_tied(source, 2, 3)
}

test "a check inside a block ties the whole statement to an assignment" {
  source = "def f():\n  assert 0\nif 1:\n  a = f()\n  b = f()\nc = 1 / 0"
  expect are_tied(source, 2, 5) and not are_tied(source, 3, 4)
}

fn refusal_of(source: Str) -> Text { refusal_from(() => Solution.of(source)) }

test refusal_of {
  "print(a)\na = 1"                                        => "1: `a` is used before it has a value"
  "for n in [1]:\n  a += n\n  a += 1"                      => "2: `a` is used before it has a value"
  "a = 1\ndef f():\n  a += 1"                              => "3: `a` is used before it has a value"
  "def f():\n  return a\nf()\na = 1"                       => "3: `a` is used before it has a value"
  "f()\ndef f():\n  pass"                                  => "1: `f` is used before it has a value"
  "for n in [0, 1]:\n  if n:\n    print(last)\n  last = n" => "accepted"
}

test "a solution that Python wouldn't start is refused" {
  line = each(`print("C:\Users", a)`, `print(sep="", a)`, `print(f"{a!z}")`, "assert", "  'Note.'")
  expect refusal_of("a = 1\n{line}\nprint(a)").starts_with("2: ")
}

test "a refusal gives Python's reason, and a mere warning isn't one" {
  expect refusal_of("\u{feff}a = 1\r\rprint(end='', a)")
    == "3: Python can't compile this: positional argument follows keyword argument"
  expect refusal_of("a = 1\n# \x00\nprint(a)") == "2: Python can't compile this: it has a null byte"
  expect refusal_of("a = '\\d'\nprint(a is 1)") == "accepted"
}

fn task_of(start: Str) -> Text { Solution.of(start + "\na = 1").task }

test task_of {
  "# Week 1\nr'''\n  Add them.\n  Print it.\n'''\n'no'" => "Add them.\nPrint it."
  "b = 1\n'too late'" => ""
  "''"                => ""
  "'Add ' 'them.'"    => "Add them."
  `'\ud800'`          => "?"
}
