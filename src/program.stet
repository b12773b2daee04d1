// A solution's lines, parsed, with a layout that Python would accept.
import ./lines { Line, lines_of }
import ./outline { Shape }
import ./refusal { Refusal }
import ./statements
import ./syntax { Statement }
import ./tokenizer { Tokenizer }
import ./tokens { Tokens }

pub type Program {
  source: Text,
  pub readonly lines: List<Line>,
  pub readonly statements: List<Statement>,
  pub readonly shapes: List<Shape>,
}
  claim @lines.size > 0, @lines.size == @statements.size == @shapes.size
  claim every line, shape in @shapes { shape.depth == @lines[line].depth }
  claim outline.is_laid_out(@shapes)

pub fn Program.of(source: Str) -> Program {
  tokens = Tokens.of(source)
  lines = lines_of(tokens)
  if lines.is_empty() {
    fail Refusal { row: 1, reason: "there's no code in the file" }
  }

  parsed = lines.map(line => statements.parse(line))
  shapes = List.filled_by(lines.size, i => Shape { depth: lines[i].depth, role: parsed[i].role() })
  if outline.first_flaw(shapes) is some(flaw) {
    fail Refusal { row: lines[flaw.line].row, reason: "this line {flaw.kind.complaint}" }
  }

  program = Program { source: tokens.source, lines, statements: parsed, shapes }
  for line in 0..program.lines.size {
    if program.why_out_of_place(line) is some(reason) { fail program.refusal(line, reason) }
  }

  program
}

pub fn Program.refusal(self, line: Size, reason: Str) -> Refusal {
  Refusal { row: @lines[line].row, reason }
}

// Refuses a file that Python can't compile. Our parser lets through what makes no difference to the
// analysis, such as a bad escape.
pub fn Program.docstring_if_it_compiles(self) -> Text {
  match Tokenizer.try_compiling(@source) {
    :valid(docstring) => docstring
    :invalid(error) => fail Refusal {
      row: error.row,
      reason: "Python can't compile this: {error.message}",
    }
  }
}

fn Program.why_out_of_place(self, line: Size) -> Str? {
  is_nested = @shapes[line].depth > 0
  match @statements[line] {
    :define(_) if is_nested => "a function inside a block could mean different things at each call"
    :use_module(_, _) | :use_members(_, _) if is_nested => "an import has to be outside all blocks"
    :leave(:function, _) if @function_around(line) is none => "`return` is outside a function"
    :leave(:iteration, _) if @loops_around(line).is_empty() => "this line is outside any loop"
    else => none
  }
}

pub fn Program.function_around(self, line: Size) -> Text? {
  outermost = try outline.headers_around(@shapes, line).last()
  if @statements[outermost] is :define(function) { function.name } else { none }
}

pub fn Program.loops_around(self, line: Size) -> List<Size> { outline.loops_around(@shapes, line) }
