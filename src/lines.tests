fn listing(source: Str) -> List<Line> { lines_of(Tokens.of(source)) }

fn shown(source: Str) -> Text {
  found = listing(source) catch e { return "{e.row}: {e.reason}" }
  found.map(line => line.indented()).join("|")
}

test shown {
  "if a:\n  if b:\n     c\n  d\ne"              => "if a:|    if b:|        c|    d|e"
  "if a:\n\tb\nif c:\n  d"                      => "if a:|    b|if c:|    d"
  "# note\n\na =  1  # one\n      # odd\nb"     => "a =  1|b"
  "a = [\n  1,  # one\n  2\n]\nb = 1 + \\\n  2" => "a = [1, 2]|b = 1 + 2"
  "def f():\n  '''Two\n  rows.'''\n  f'\{a}'"   => "def f():|    f'\{a}'"
  "if a:\n\tb\n        c"                       => "3: the indentation mixes tabs and spaces"
  "a\n\\\n  b"                                  => "3: only spaces and tabs can indent a line"
  "a\nb = '''c\nd'''"                           => "2: a string that spans lines can't be one puzzle line"
}

expect shown("a = [\n  1,\n  '\x1b',\n]")
  == "1: the character U+001B on line 3 can't be printed, so write an escape, such as `\\t` for a tab"

test "a key ignores spacing, and not depth" {
  keys = listing("a=1\na = 1\nif b:\n  a = 1").map(line => line.key())
  expect keys[0] == keys[1] and keys[0] != keys[3]
}
