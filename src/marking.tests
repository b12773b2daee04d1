import random
import ./helpers { key_of, prints, puzzle_of }
import ./lists { range_of }

// Marks an order of a solution's lines, counted from 0. The hint names them in the same way.
fn hint_for(source: Str, lines: [Size]) -> Text {
  puzzle = puzzle_of(source)
  key = key_of(puzzle)
  :wrong(hint) = mark(puzzle, lines.map(line => key[line]).join(" ")) else return "correct"

  hint.words()
    .map(word => {
      letter = word.trim_chars(ascii_set(".,:"))
      line = key.find_where(known => known == letter)
      if line is some(number) { word.replace(letter, "{number}") } else { Text(word) }
    })
    .join(" ")
}

const sum = "scores = [1]\ntotal = 0\nfor n in scores:\n  total += n\nprint(total)\nprint('Bye')"

fn sum_hint(lines: [Size]) -> Text { hint_for(sum, lines) }

test sum_hint {
  [0, 1, 2, 3, 4, 5] => "correct"
  [1, 0, 2, 3, 4, 5] => "correct"
  [0, 2, 3, 1, 4, 5] => "total is used before it has a value. Look at line 3."
  [0, 1, 4, 2, 3, 5] => "Line 4 uses total before line 3 has changed it."
  [0, 1, 2, 3, 5, 4] => "Lines 5 and 4 print or ask for input in the wrong order."
  [0, 1, 3, 2, 4, 5] => "Line 3 is indented further than the line above it allows."
  [0, 1, 2, 4, 3, 5] => "Line 2 needs an indented line of code right below it."
}

test "hints about values" {
  expect hint_for("a = 1\nb = a\na = 2", [0, 2, 1])
    == "Line 2 changes a while line 1 still needs its old value."
  expect hint_for("a = 1\na = 2\nprint(a)", [1, 0, 2])
    == "Line 0 overwrites a after line 1 has set it."
  expect hint_for("a = []\nb = a\nb.append(1)\nprint(a)", [0, 1, 3, 2])
    == "Line 3 uses what's in b before line 2 has changed it."
  expect hint_for("def f():\n  print(rate)\nrate = 2\nf()", [0, 1, 3, 2])
    == "rate is used before it has a value. Look at line 3."
  expect hint_for("import random\nrandom.seed(1)\na = random.random()", [0, 2, 1])
    == "Lines 2 and 1 use the random generator in the wrong order."
}

test "a hint doesn't blame the list that two items are in" {
  expect hint_for("t = [0, 0]\nt[0] = input()\nt[1] = input()", [0, 2, 1])
    == "Lines 2 and 1 print or ask for input in the wrong order."
}

test "a line that may rely on a check can't fail ahead of what's printed before that" {
  source = "def f(n):\n  assert n\nn = 0\nprint(1)\na = f(n)\nprint(2)\nb = 1 / n\nc = 0"
  expect hint_for(source, [0, 1, 2, 3, 6, 4, 5, 7]) == "correct"
  expect hint_for(source, [7, 0, 1, 2, 3, 4, 5, 6]) == "correct"
  expect hint_for(source, [0, 1, 2, 6, 3, 4, 5, 7])
    == "Line 6 could fail before line 3 has printed or asked for input."
}

test "arithmetic that can't fail isn't held below what's printed before a check" {
  source = "def f(n):\n  assert n\nw = int(input())\nh = input()\na = f(w)\nedge = 4 * w"
  expect hint_for(source, [0, 1, 2, 5, 3, 4]) == "correct"
}

test "arithmetic is held there unless its names are sure to hold whole numbers" {
  (start, value) = each(
    ("w = 1\nw = None\npass", "4 * w"),
    ("w = 1\nif w:\n  w = None", "4 * w"),
    ("pass\nif 0:\n  w = 1", "w"),
    ("def len(s):\n  pass\nw = len('')", "w + 1"),
    ("pass\npass\nw = int(input())", each("4 // w", "w * 1.5")),
  )

  source = "{start}\ndef f(n):\n  assert n\nprint(1)\na = f(0)\nb = {value}"
  expect hint_for(source, [0, 1, 2, 3, 4, 7, 5, 6])
    == "Line 7 could fail before line 5 has printed or asked for input."
}

test "a value from the loop's last round isn't called missing" {
  source = "for n in [0, 1]:\n  if n:\n    print(last)\n  last = n"
  expect hint_for(source, [0, 3, 1, 2])
    == "Line 3 changes last while line 2 still needs its old value."
}

test "hints about blocks and exits" {
  branches = "if 1:\n  print(1)\nelif 2:\n  print(2)\nelif 3:\n  print(3)"
  expect hint_for(branches, [0, 3, 2, 1, 4, 5]) == "Line 1 is in the wrong block."
  expect hint_for(branches, [0, 1, 4, 5, 2, 3]) == "Line 2 follows the wrong branch."
  expect hint_for(branches, [2, 3, 0, 1, 4, 5]) == "Line 2 has no matching `if` right above it."

  guarded = "def f(n):\n  print(n)\n  if n == 0:\n    return\n  half = 1 / n"
  expect hint_for(guarded, [0, 1, 4, 2, 3]) == "Line 4 runs too early: line 3 may have to skip it."
  expect hint_for(guarded, [0, 2, 3, 1, 4]) == "Line 3 could skip line 1, which has to run first."
}

test "a variable isn't called missing when another function's line gives it a value" {
  source = "def f():\n  total = 0\n  return total\ndef g():\n  total = 1\n  return total"
  expect hint_for(source, [0, 4, 2, 3, 1, 5]) == "Line 1 is in the wrong block."
}

test "the break of an inner loop isn't blamed for skipping a line outside it" {
  source = "while 1:\n  for n in [1]:\n    break\n  else:\n    continue\n  print(1)"
  expect hint_for(source, [0, 5, 1, 2, 3, 4])
    == "Line 5 runs too early: line 4 may have to skip it."
}

test "a block that's right isn't blamed for a mistake under a copy of its header" {
  source = "if 1:\n  a = 1\n  b = 1\nif 1:\n  c = 1\n  d = 1\nif 2:\n  e = 1"
  expect hint_for(source, [3, 4, 0, 1, 2, 6, 7, 5]) == "Line 5 is in the wrong block."
}

// This is handed out backwards, as that's its only wrong order.
fn mark_of(answer: Str) -> Mark { mark(puzzle_of("a = 1\nprint(a)"), answer) }

test mark_of {
  "B A"    => :correct
  " b,a "  => :correct
  "BA"     => :correct
  "B -> A" => :correct
  "B → A"  => :correct
  "B => A" => :correct
  "B A."   => :correct
  ""       => :wrong("There's no answer.")
  "B"      => :wrong("Line A is left out.")
  "B A B"  => :wrong("Line B is used more than once.")
  "B A C"  => :wrong("There's no line C.")
  "2 1"    => :wrong("There's no line 2.")
}

test "labels of two letters" { expect hint_for(prints(30), range_of(30)) == "correct" }

test "letters may be run together only while there are 26 lines or fewer" {
  (size, separator) = (each(2, 26, 27, 53), each("", " ", ", ", ";", "-", " -> ", "\t", "\n"))
  puzzle = puzzle_of(prints(size))
  answer = key_of(puzzle).join(separator)
  expected: Mark = if size > 26 and separator.is_empty() {
    :wrong("There's no line {answer}.")
  } else {
    :correct
  }

  expect mark(puzzle, answer) == expected and mark(puzzle, answer.lower_ascii()) == expected
}

test "no punctuation or symbol between the letters changes a mark" {
  size = each(3, 27)
  puzzle = puzzle_of(prints(size))
  right = key_of(puzzle)
  wrong = mark(puzzle, right.reversed().join(" "))
  for code in 0..0x2_0000 {
    char = Char.of(u32(code)) else continue
    if unicode.category(char).label[0] is not 'P' | 'S' | 'Z' or "<←⇐⟵⬅".contains("{char}") {
      continue
    }

    // A phone puts U+FE0F after an arrow, to draw it in color.
    expect mark(puzzle, right.join("{char}\u{fe0f}")) == :correct
    expect mark(puzzle, right.reversed().join("{char}")) == wrong
  }
}

test "an arrow that points back could mean either order, so it earns nothing" {
  expect mark_of("B {each("<-", "<=", "←", "⇐", "⟵", "⬅")} A") is :wrong(_)
}

table Line | text: Str {
  set      | "a = 1"
  copy_it  | "b = a"
  show     | "print(a)"
  alias    | "ys = xs"
  grow     | "xs.append(a)"
  guard    | "assert a"
  branches | "if a:\n  a = 2\nelse:\n  print(a)"
  counting | "for x in xs:\n  if x:\n    break\n  a += x"
}

test "every order gets a mark, and the handout is wrong" (lines: List<Line>, seed: u32) {
  source = "a = 0\nxs = []\nprint(xs)\n" + lines.first_items(6).map(line => line.text).join("\n")
  puzzle = puzzle_of(source, seed)
  var letters = List.filled_by(puzzle.handout.lines.size, label), rng = random.new(seed)
  expect mark(puzzle, letters.join(" ")) is :wrong(_)

  // Orders that are nearly right reach the most kinds of hint.
  letters = key_of(puzzle)
  expect mark(puzzle, letters.join(" ")) == :correct
  for _ in 0..8 {
    moved = letters.remove(rng.below(letters.size))
    letters.insert(rng.below(letters.size + 1), moved)
    if mark(puzzle, letters.join(" ")) is :wrong(hint) { expect hint.ends_with(".") }
  }
}
