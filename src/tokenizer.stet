// Asks Python about a source, without running it. tokenizer.py answers the port. No token is
// believed until tokens.stet has compared it with the source.

pub type Kind =
  | word  // a name or a keyword
  | number
  | string
  | operator
  | comment
  | line_end  // the end of a statement's line
  | layout    // indentation, a line break that ends no statement, or the end of the file
  | stray     // a character that begins no token

// Rows count from 1. Columns count from 0, in characters and not in bytes.
pub data Position { row: Int, column: Int }

pub data RawToken { kind: Kind, text: Text, start: Position, end: Position }

// If tokenize gave up, `problem` says why, and `tokens` has what came before.
pub data Scan { tokens: List<RawToken>, problem: Problem? }

pub type Problem = unfinished_string(row: Int) | unfinished_statement | bad_dedent(row: Int)

pub data CompileError { row: Int, message: Text }

pub type Compiled = valid(docstring: Text) | invalid(CompileError)

pub port Tokenizer {
  scan(source: Str) readonly -> Scan
  try_compiling(source: Str) readonly -> Compiled
}
