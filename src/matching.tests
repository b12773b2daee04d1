fn accepts(source: Str, take lines: List<Size>) -> Bool {
  works(Solution.of(source), Order.of(lines) else panic("each line is used once"))
}

test "copies of a line may trade places" {
  expect accepts("print('-')\nprint(1)\nprint( '-' )", [2, 1, 0])
  expect not accepts("print('-')\nprint(1)\nprint('-')", [2, 0, 1])
}

test "copies may trade blocks" {
  source = "def f():\n  n = 1\n  return n\ndef g():\n  n = 2\n  return n"
  expect accepts(source, [0, 1, 5, 3, 4, 2]) and accepts(source, [3, 4, 2, 0, 1, 5])
  expect not accepts(source, [0, 4, 2, 3, 1, 5])
}

test "blocks with the same header are told apart by what they hold" {
  source = "a = 1\nif a:\n  b = 1\nif a:\n  c = 1"
  expect accepts(source, [0, 1, 4, 3, 2]) and accepts(source, [0, 3, 4, 1, 2])
  expect not accepts(source, [0, 1, 2, 4, 3])
}

test "an else stays with its if, and branches stay in order" {
  source = "a = 1\nif a:\n  b = 1\nelse:\n  b = 2\nif not a:\n  c = 1"
  expect accepts(source, [0, 5, 6, 1, 2, 3, 4]) and not accepts(source, [0, 1, 2, 5, 6, 3, 4])

  chain = "if 0:\n  a = 0\nelif 1:\n  a = 1\nelif 2:\n  a = 2"
  expect not accepts(chain, [0, 1, 4, 5, 2, 3])
}
