// These tests call the real Python, apart from those that set its answer.
import ./helpers { refusal_from }
import ./tokenizer { Scan }

fn code_in(source: Str) -> List<Text> {
  Tokens.of(source).list.filter(token => token.kind is not :layout | :line_end).map(t => t.text)
}

test "columns that count characters become offsets that count bytes" {
  tokens = Tokens.of("é = '🐍' + x")
  expect tokens.list[4] == Token { kind: :word, text: "x", row: 1, start: 14, end: 15 }
}

test "any line ending, a byte-order mark and a continued line are read" {
  expect code_in("\u{feff}a\r\nb\rc + \\\n  d") == ["a", "b", "c", "+", "d"]
  expect code_in("if a:\n\tb # \u{2028}\x0c\n\x0c\n  ") == ["if", "a", ":", "b", "# \u{2028}\x0c"]
  expect code_in("'''é\né''' x") == ["'''é\né'''", "x"]
  expect code_in("") == []
}

fn refusal_of(source: Str) -> Text { refusal_from(() => Tokens.of(source)) }

test refusal_of {
  "a\nb = 'c\n"         => "2: a string is never closed"
  "a\nb = '''c\nd\n"    => "2: a string is never closed"
  "a\nb = $c\n"         => "2: the character `$` can't be read here"
  "a\nb = (c,\nd\n"     => "2: a bracket is never closed"
  "a\nb = c)\nd\n"      => "2: `)` has nothing to close"
  "a\nb = \\\n"         => "2: the file ends in the middle of a line"
  "if a:\n    b\n  c\n" => "3: the indentation matches no block above it"
}

fn raw(text: Str, from: Int, to: Int, row: Int = 1) -> RawToken {
  start = Position { row, column: from }
  RawToken { kind: :word, text, start, end: Position { row, column: to } }
}

test "tokens that are altered, moved, repeated or left out are refused" {
  (a, b, end) = (raw("a", 0, 1), raw("b", 2, 3), raw("\n", 3, 4))
  Tokenizer.scan.answer_next(Scan { tokens: [a, b, end], problem: none })
  expect refusal_of("a b\n") == "accepted"

  wrong: List<List<RawToken>> = [
    [a, raw("c", 2, 3), end],
    [a, raw("b", 1, 2), end],
    [a, raw("b", 2, 9), end],
    [a, raw("b", -1, 3), end],
    [b, a, end],
    [a, a, b, end],
    [a, end],
    [a, b],
    [],
  ]

  Tokenizer.scan.answer_next(Scan { tokens: wrong[each(0..wrong.size)], problem: none })
  expect refusal_of("a b\n") == "1: Python's tokens don't match the source here"
}

table Fragment | text: Str {
  name         | "é"
  space        | " "
  tab          | "\t"
  form_feed    | "\x0c"
  newline      | "\n"
  return_key   | "\r"
  backslash    | "\\"
  quote        | "'"
  long_quote   | "'''"
  hash         | "#"
  open         | "("
  close        | ")"
}

test "the real Python's positions always match" (fragments: List<Fragment>) {
  expect not refusal_of(fragments.map(part => part.text).join("")).contains("don't match")
}
