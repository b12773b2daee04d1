// Groups tokens into the lines that students will rearrange. Comments, blank lines and docstrings
// are left out, and a statement that's spread over several rows becomes one line.
import ./refusal { Refusal }
import ./tokens { Token, Tokens }

pub data Line {
  row: Int,     // where it starts in the file
  depth: Size,  // how many blocks it's inside
  text: Text,   // without its indentation
  tokens: List<Token>,
}

pub fn lines_of(tokens: Tokens) -> List<Line> {
  var lines = List<Line>()
  var indents: List<Text> = [""], pending = List<Token>(), row_start: Size = 0
  for token in tokens.list {
    if token.kind is not :layout | :comment | :line_end { pending.push(token) }
    if token.kind == :line_end and pending.first() is some(first) {
      depth = enter(edit indents, tokens.source[row_start..first.start], first.row)
      if not pending.all(is_plain_string) {
        lines.push(Line {
          row: first.row,
          depth,
          text: spell(pending, tokens.source),
          tokens: pending,
        })
      }

      pending.clear()
    }

    if pending.is_empty() and token.text.ends_with("\n") { row_start = token.end }
  }

  lines
}

// Returns a line's depth, and updates the indentation of each block that's open.
fn enter(edit indents: List<Text>, indent: Str, row: Int) -> Size {
  if not indent.bytes.all(byte => byte is ' ' | '\t') {
    fail Refusal { row, reason: "only spaces and tabs can indent a line" }
  }

  if indents.find_where(open => open == indent) is some(depth) {
    indents.truncate(depth + 1)
    return depth
  }

  if not indent.starts_with(indents[indents.size - 1]) {
    fail Refusal { row, reason: "the indentation mixes tabs and spaces" }
  }

  indents.push(indent)
  indents.size - 1
}

// Joins tokens with the teacher's own spacing, apart from line breaks.
fn spell(tokens: [Token], source: Str) -> Text {
  var text = ""
  for i, token in tokens {
    if token.text.contains("\n") {
      fail Refusal { row: token.row, reason: "a string that spans lines can't be one puzzle line" }
    }

    if token.text.char_list().first_where(is_replaced_in_print) is some(char) {
      fail unprintable(char, token.row, first_row: tokens[0].row)
    }

    if i > 0 {
      before = tokens[i - 1]
      if before.row == token.row {
        text.add(source[before.end..token.start].replace("\t", " ").replace("\x0c", " "))
      } else if before.text is not "(" | "[" | "\{" and token.text is not ")" | "]" | "}" {
        text.push(' ')
      }
    }

    text.add(token.text)
  }

  text
}

// A table prints these as U+FFFD. It just leaves out the three invisible marks of direction.
fn is_replaced_in_print(char: Char) -> Bool {
  char.is_unsafe_to_print() and char is not '\u{61c}' | '\u{200e}' | '\u{200f}'
}

// The teacher can't see the character, so this gives its row too if the statement has several.
fn unprintable(char: Char, row: Int, first_row: Int) -> Refusal {
  place = if row == first_row { "" } else { " on line {row}" }
  reason = "the character U+{Int(char).hex(4).upper_ascii()}{place} can't be printed, "
    + "so write an escape, such as `\\t` for a tab"
  Refusal { row: first_row, reason }
}

// A string's prefix in lower case, such as "rf", and what's between its quotes.
pub fn split_string(literal: Str) -> (Text, Str) {
  opening = literal.find_in(ascii_set("'\"")) else panic("a string token has a quote")
  quoted = literal[opening..]
  quotes = if quoted.starts_with("'''") or quoted.starts_with("\"\"\"") { 3 } else { 1 }
  (literal[..opening].lower_ascii(), quoted[quotes..quoted.size - quotes])
}

fn is_plain_string(token: Token) -> Bool {
  token.kind == :string and not split_string(token.text).0.contains("f")
}

// Lines with the same key are the same code, even if they're spaced differently.
pub fn Line.key(self) -> Text { "{@depth} {@words().join(" ")}" }

pub fn Line.words(self) -> List<Text> { @tokens.map(token => token.text) }

pub spec fn Line.has_tokens_of(self, other: Line) -> Bool {
  @tokens.map(token => token.text) == other.tokens.map(token => token.text)
}

pub fn Line.indented(self) -> Text { "    ".repeat(@depth) + @text }
