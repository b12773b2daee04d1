// A source's tokens, as Python found them and as checked against the source.
import unicode
import ./refusal { Refusal }
import ./tokenizer { Kind, Position, Problem, RawToken, Tokenizer }

// `start` and `end` are byte offsets in the source, and `row` is the line that it starts on.
pub data Token { kind: Kind, text: Text, row: Int, start: Size, end: Size }

pub type Tokens { pub readonly source: Text, pub readonly list: List<Token> }
  // Each token is what the source has at its position, and no code lies between or after them.
  claim every i in 0..@list.size { is_in_place(@source.bytes, end_of(@list, i), @list[i]) }
  claim is_spacing_between(@source.bytes, end_of(@list, @list.size), @source.size)

// Where the first `count` tokens end.
fn end_of(tokens: [Token], count: Size) -> Size {
  if count == 0 { 0 } else { tokens[count - 1].end }
}

fn is_in_place(source: [u8], previous_end: Size, token: Token) -> Bool {
  token.start <= token.end <= source.size
    and source[token.start..token.end] == token.text.bytes
    and is_spacing_between(source, previous_end, token.start)
}

// Spacing is blanks, and line breaks that follow a backslash.
fn is_spacing_between(source: [u8], from: Size, to: Size) -> Bool {
  if not (from <= to <= source.size) { return false }
  for at in from..to {
    is_spacing = match source[at] {
      ' ' | '\t' | '\x0c' => true
      '\\' => at + 1 < to and source[at + 1] == '\n'
      '\n' => at > from and source[at - 1] == '\\'
      else => false
    }

    if not is_spacing { return false }
  }

  true
}

// The source that's kept has no byte-order mark, and each of its lines ends with LF.
pub fn Tokens.of(text: Str) -> Tokens {
  var source = text.trim_prefix("\u{feff}").replace("\r\n", "\n").replace("\r", "\n")
  if not source.ends_with("\n") { source.push('\n') }

  scan = Tokenizer.scan(source)
  refuse_strays(scan.tokens)
  if scan.problem is some(problem) { fail explain(problem, scan.tokens) }

  offsets = offsets_by_row(source)
  list = scan.tokens.map(raw => Token {
    kind: raw.kind,
    text: raw.text,
    row: raw.start.row,
    start: offset_of(offsets, raw.start) else fail misplaced(raw.start.row),
    end: offset_of(offsets, raw.end) else fail misplaced(raw.start.row),
  })

  Tokens.checked(source, list)
}

fn Tokens.checked(take source: Text, take list: List<Token>) -> Tokens {
  for i, token in list {
    if not is_in_place(source.bytes, end_of(list, i), token) { fail misplaced(token.row) }
  }

  if not is_spacing_between(source.bytes, end_of(list, list.size), source.size) {
    fail misplaced(list.last()?.row else 1)
  }

  Tokens { source, list }
}

fn misplaced(row: Int) -> Refusal {
  Refusal { row, reason: "Python's tokens don't match the source here" }
}

// For each row, the byte offset of each of its characters, and of its end.
fn offsets_by_row(source: Str) -> List<List<Size>> {
  var rows = List<List<Size>>(), row = List<Size>()
  for (offset, char) in unicode.char_indices(source) {
    row.push(offset)
    if char == '\n' { rows.push(replace(edit row, []) + [offset + 1]) }
  }

  rows + [row + [source.size]]
}

fn offset_of(offsets: [List<Size>], position: Position) -> Size? {
  if position.row < 1 { return none }
  row = try offsets.get(position.row - 1)
  row.get(position.column)
}

fn refuse_strays(tokens: [RawToken]) {
  // tokenize also reports the spaces before a stray character.
  stray =
    tokens.first_where(token => token.kind == :stray and not token.text.is_blank()) else return
  reason = if stray.text.contains("\"") or stray.text.contains("'") {
    "a string is never closed"
  } else {
    "the character `{stray.text}` can't be read here"
  }

  fail Refusal { row: stray.start.row, reason }
}

fn explain(problem: Problem, tokens: [RawToken]) -> Refusal {
  match problem {
    :unfinished_string(row) => Refusal { row, reason: "a string is never closed" }
    :bad_dedent(row) => Refusal { row, reason: "the indentation matches no block above it" }
    :unfinished_statement => explain_unfinished(tokens)
  }
}

// tokenize only notices at the end of the file, so this looks for the bracket that's to blame.
fn explain_unfinished(tokens: [RawToken]) -> Refusal {
  var open_rows = List<Int>()
  for token in tokens {
    if token.text is "(" | "[" | "\{" { open_rows.push(token.start.row) }
    if token.text is ")" | "]" | "}" and open_rows.pop() is none {
      return Refusal { row: token.start.row, reason: "`{token.text}` has nothing to close" }
    }
  }

  if open_rows.first() is some(row) { return Refusal { row, reason: "a bracket is never closed" } }
  Refusal { row: tokens.last()?.end.row else 1, reason: "the file ends in the middle of a line" }
}
