// A position in one line's tokens, for the parsers.
import unicode
import ./syntax { Unsupported, unsupported }
import ./tokenizer { Kind }
import ./tokens { Token }

pub type Reader { tokens: [Token], at: Size = 0 }

pub fn Reader.new(tokens: [Token]) -> Reader { Reader { tokens } }

// The text of a token that hasn't been read, or "" past the end.
pub fn Reader.peek(self, ahead: Size = 0) -> Str {
  if @tokens.get(@at + ahead) is some(token) { token.text } else { "" }
}

pub fn Reader.sees(self, kind: Kind) -> Bool { @tokens.get(@at)?.kind == kind }

pub fn Reader.is_done(self) -> Bool { @at >= @tokens.size }

pub fn Reader.next(edit self) -> Text {
  token = @tokens.get(@at) else fail @unexpected()
  @at += 1
  token.text
}

pub fn Reader.eat(edit self, text: Str) -> ignorable Bool {
  if @peek() != text { return false }
  @at += 1
  true
}

pub fn Reader.demand(edit self, text: Str) {
  if not @eat(text) { fail @unexpected() }
}

// Python treats names with the same NFKC form as one name.
pub fn Reader.name(edit self) -> Text {
  if not @sees(:word) or keywords.has(@peek()) { fail @unexpected() }
  unicode.nfkc(@next())
}

const keywords = Set.of(
  """
    False None True and as assert async await break class continue def del elif else except finally
    for from global if import in is lambda nonlocal not or pass raise return try while with yield
    """.words()
    .map(word => Text(word))
)

pub fn Reader.unexpected(self) -> Unsupported {
  if @is_done() { return unsupported("the line ends too soon") }
  unsupported(why_not(@peek()) else "`{@peek()}` isn't understood here")
}

table why_not(token: Str) -> Text? {
  "class"                        => "a class's methods could change anything"
  "try" or "except" or "finally" => "after `try`, any line could be the last one that runs"
  "with"                         => "`with` runs code that isn't in the solution"
  "global" or "nonlocal"         => "a function that rebinds outer names can't be followed"
  "yield" or "async" or "await"  => "a function that pauses doesn't run in the order it's written"
  "@"                            => "a decorator or `@` runs code that can't be followed"
  ":="                           => "`:=` hides an assignment in an expression, so give it a line of its own"
  ";"                            => "each statement needs a line of its own"
  "*" or "**"                    => "unpacking with `*` or `**` hides which value goes where"
  else                           => none
}
