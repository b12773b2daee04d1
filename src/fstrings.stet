// Python 3.11 makes one token of a whole f-string, so the names that it reads are found here.
import ./lines { split_string }
import ./syntax { Unsupported, unsupported }

// The source of each expression in a string token, including those in a format such as `{x:{w}}`.
pub fn fields_of(literal: Str) -> List<Text> {
  (prefix, body) = split_string(literal)
  var fields = List<Text>(), at: Size = 0
  if not prefix.contains("f") { return fields }

  var open_fields = 0  // Inside a field's format, a doubled brace isn't an escape.
  while at < body.size {
    rest = body.bytes[at..]
    if open_fields == 0 and (rest.starts_with("\{\{") or rest.starts_with("}}")) {
      at += 2
    } else if rest.starts_with("\\\\") {
      at += 2
    } else if rest.starts_with("\\N\{") and not prefix.contains("r") {
      at += 1 + (rest.find('}') else fail unbalanced())  // It's a character's name.
    } else if rest[0] == '{' {
      end = end_of_expression(body.bytes, at + 1) else fail unbalanced()
      fields.push(body[at + 1..end])
      open_fields += 1
      at = end
    } else {
      if rest[0] == '}' { open_fields -= 1 }
      if open_fields < 0 { fail unbalanced() }
      at += 1
    }
  }

  if open_fields > 0 { fail unbalanced() }
  fields
}

fn unbalanced() -> Unsupported { unsupported("an f-string's braces don't match") }

// An expression ends at a `}`, `:`, `!` or `=` that's outside brackets, strings and comparisons.
fn end_of_expression(body: [u8], start: Size) -> Size? {
  var at = start, brackets = 0
  while at < body.size {
    rest = body[at..]
    if rest[0] is '\'' | '"' {
      quote = if rest.starts_with([rest[0]; 3]) { rest[..3] } else { rest[..1] }
      at += 2 * quote.size + try rest[quote.size..].find_bytes(quote)
    } else if rest[0] is '=' | '!' | '<' | '>' and rest.get(1) == '=' {
      at += 2
    } else if brackets == 0 and rest[0] is '}' | ':' | '!' | '=' {
      return at
    } else {
      if rest[0] is '(' | '[' | '{' { brackets += 1 }
      if rest[0] is ')' | ']' | '}' { brackets -= 1 }
      at += 1
    }
  }

  none
}
