import ./effects { conflict }

fn traced(source: Str) -> Trace {
  program = Program.of(source)
  trace(program, Names.of(program))
}

// Whether the last two lines have to stay in order.
fn are_tied(source: Str) -> Bool {
  effects = traced(source).effects
  conflict(effects[effects.size - 2], effects[effects.size - 1])
}

test "variables tie the lines that change them to the lines that use them" {
  expect not are_tied("a = 1\nb = 2")
  expect not are_tied("a = 1\nb = a\nc = a")
  expect not are_tied("a = 1\nb = a\na += a\nb += 2")
  expect not are_tied("a = [1]\nx = 1\nb = [x for x in a]")
  expect are_tied("a = 1\nb = f'\{a}'")
  expect are_tied("a = 1\nb = a\na = 2")
  expect are_tied("a = 1\na = 2")
  expect are_tied("x = [1]\nb = [x for x in x]")
}

test "a change through one name is seen through another" {
  sharing = each(
    "b = a",
    "b = [a][0]",
    "b, c = a, 1",
    "c = b = a",
    "c = 1, a\n_, b = c",
    "b = 0 or a",
    "b = a if a else []",
    "b = ([] + [a])[:][0]",
    "b = (2 * [a])[0]",
    "c = \{}\nc[0] = a\nb = c[0]",
    "c = []\nc += [a]\nb = c[0]",
    "c = []\nc[:] = [a]\nb = c[0]",
    "c = \{}\nc |= [(0, a)]\nb = c[0]",
    "b = [x for x in [a]][0]",
    "c = []\nfor x in [1, 2]:\n  b = c\n  c = a",
  )

  change = each("b[0] = 2", "del b[0]", "b += [1]", "b *= 2", "b[0] += 1")
  expect are_tied("a = [1]\n{sharing}\n{change}\nd = a[0]")
}

test "separate objects stay apart" {
  separate = each("b = [1]", "b = a[:]", "b = a + a", "b = [x for x in a]", "b, a = [1], [2]")
  expect not are_tied("a = [1]\n{separate}\nb[0] = 2\nd = a[0]")
}

expect are_tied("row = [1]\ngrid = [[row]]\nrow[0] = 2\nshown = f'\{grid}'")

test "only a constant may cross a line that could end the program" {
  expect not are_tied("a = 1\nassert a\nb, c = 0, []")
  expect are_tied("a = 1\nassert a\nb = 1 / a")
  expect are_tied("while 1:\n  break\n  b = 0")
}

fn refusal_of(source: Str) -> Text {
  _ = traced(source) catch e { return "{e.row}: {e.reason}" }
  "accepted"
}

test refusal_of {
  "a = 1\nb = c"         => "2: `c` is never given a value"
  "a = 1\na.size = 2"    => "2: the attribute `size` can't be followed"
  "a = []\nb = a.append" => "2: the attribute `append` can't be followed"
  "a = 1\ndel a"         => "2: `del` can only remove an item, as in `del items[0]`"
  "1 = 2"                => "1: only a name or an item can be assigned to"
  "a = (x for x in [])"  => "1: this generator runs later than its line, so use a list"
  "a = lambda: 1"        => "1: a lambda can only be followed as a sort's `key`"
}

expect refusal_of("a = 1" + " + 1".repeat(600)) == "1: the expression is nested too deeply"
