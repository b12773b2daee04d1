import ./effects { conflict }

test "a line meets every assignment that could be the last to run" {
  sharing = each(
    "b = a\nif a:\n  b = []",
    "b = []\nif a:\n  b = a\nelse:\n  b = []",
    "b = a\nfor b in []:\n  pass",
    "b = a\nb += [2]",
    "b = []\nwhile 1:\n  b = a\n  if a:\n    break\n  b = []",
    "c = []\nfor _ in 'ab':\n  b = c\n  c = a\n  if a:\n    continue\n  c = []",
    "c, d = [], []\nwhile d.append(c) or len(d) < 2:\n  c = a\nb = d[-1]",
    "c = a\nc, b = [], c",
    "c = []\nc, c[0] = [0], a\nb = c[0]",
    "b = a\na = []\na = b",
    "def f():\n  return c\nc = a\nb = f()\nc = []",
    "def f():\n  return g()\ndef g():\n  return c\nc = []\nf()\nc = a\nb = f()",
  )

  expect are_tied("a = [1]\n{sharing}\nb.append(2)\nn = len(a)")
}

test "a function meets the top level's values as they are at a call, or at the end" {
  function = "def f():\n  a.append(1)\n  n = len(b)"
  expect ends_tied(function, each("a = b = []\nf()\nb = []", "a, b = [], []\nf()\nb = a"))
  expect not ends_tied(function, "a = b = []\nb = []\nf()")
  expect not are_tied("def f():\n  return a\na = []\nb = f()\na = []\na.append(1)\nn = len(b)")
}

// In these lines, NEW is the name that's given a new value. `old` may share `given`'s lists.
table Renewal | text: Str {
  listed      | "NEW = list(old)"
  sorted      | "NEW = sorted(old)"
  filtered    | "NEW = [x for x in old if x]"
  fresh       | "NEW = [0, 0]"
  braces      | "NEW = \{}"
  item        | "NEW = max(old)"
  lazy        | "NEW = iter(old)"
  paired      | "NEW, kept = list(old), old"
}

table Later  | text: Str {
  low        | "low = min(NEW)"
  size       | "size = len(NEW)"
  pop        | "NEW.pop()"
  pop_inner  | "NEW[0].pop()"
  first      | "NEW[0] = 1"
  second     | "NEW[1] = 2"
  extend     | "NEW += NEW"
  again      | "NEW = NEW[:]"
  read_kept  | "shown = str(kept)"
  pop_kept   | "kept.pop()"
  read_given | "count = len(given)"
  call       | "last = drop(NEW)"
  branch     | "if 1:\n  low = min(NEW)\n  high = max(NEW)"
  repeat     | "while 1:\n  high = max(NEW)\n  NEW.pop()"
}

fn indented(block: Str) -> Text { block.lines().map(line => "  {line}\n").join("") }

// The pairs of lines that have to stay in order, from the line `first` on.
fn ties_from(source: Str, first: Size) -> List<(Int, Int)> {
  effects = traced(source).effects
  var ties = List<(Int, Int)>()
  for a in first..effects.size {
    for b in a + 1..effects.size {
      if conflict(effects[a], effects[b]) { ties.push((a, b)) }
    }
  }

  ties
}

test "later lines are tied alike whether a name is reused or new" (
  renewal: Renewal,
  later: List<Later>,
) {
  origin = each("given", "given[0]", "map(str, given)", "dict(given)")
  (header, ending) = each(
    ("", ""),
    ("", "def f():\n  a = min(NEW)\n  b = max(NEW)\nc = f()\nd = len(NEW)"),
    ("if 1:\n", ""),
    ("for _ in 'ab':\n", ""),
    ("def f(given):\n", "a = f(given)\nb = str(given)"),
  )

  start = "def drop(xs):\n  return xs.pop()\ngiven = [[1], [2]]\n{header}"
  block = "old = {origin}\nkept = old\n{renewal.text}\n"
    + later.first_items(6).map(line => "{line.text}\n").join("")
  source = start + (if header.is_empty() { block } else { indented(block) }) + ending
  first = start.lines().size + 3
  expect ties_from(source.replace("NEW", "old"), first)
    == ties_from(source.replace("NEW", "new"), first)
}
