// Works out the blocks that lines form, in the teacher's order or in a student's.
import ./syntax { Role }

pub data Shape { depth: Size, role: Role }

// `elif` and `else` continue a statement. Every other line begins one.
pub fn Shape.continues(self) -> Bool { @role is :next_branch | :last_branch }

// Whether `above` is far enough left to be the line that this one hangs from.
pub fn Shape.can_hang_from(self, above: Shape) -> Bool {
  above.depth < @depth or (@continues() and above.depth == @depth)
}

// The line that this one hangs from: the header of its block or, for `elif` and `else`, the branch
// before. Two orders in which every line has the same anchor have the same blocks.
pub fn anchor(shapes: [Shape], line: Size) -> Size? {
  require line < shapes.size

  claim result == anchor_of(shapes, line)

  shape = shapes[line]
  if shape.depth == 0 and not shape.continues() { return none }
  shapes[..line].find_last_where(above => shape.can_hang_from(above))
}

pub spec fn anchor_of(shapes: [Shape], line: Int) -> Int? {
  shapes[..line].find_last_where(above => shapes[line].can_hang_from(above))
}

// Whether each line is at the top level, one level inside a header, or level with the branch
// before.
pub spec fn is_laid_out(shapes: [Shape]) -> Bool {
  every line in 0..shapes.size { is_in_place(shapes, line) }
}

spec fn is_in_place(shapes: [Shape], line: Int) -> Bool {
  shape = shapes[line]
  above = anchor_of(shapes, line) else return shape.depth == 0 and not shape.continues()
  shapes[above].role != :simple
    and shape.depth == shapes[above].depth + if shape.continues() { 0 } else { 1 }
}

// The first line after this one and the block that it opens.
pub fn block_end(shapes: [Shape], line: Size) -> Size {
  require line < shapes.size

  claim line < result <= shapes.size
  claim every inner in line + 1..result { shapes[inner].depth > shapes[line].depth }
  claim result == shapes.size or shapes[result].depth <= shapes[line].depth

  var end = line + 1
  while end < shapes.size and shapes[end].depth > shapes[line].depth { end += 1 }
  end
}

// The first line after the statement that begins here, with all of its branches.
pub fn statement_end(shapes: [Shape], line: Size) -> Size {
  require line < shapes.size

  claim result == end_of_statement(shapes, line)

  var end = block_end(shapes, line)
  while shapes.get(end) is some(next) and next.continues() and next.depth == shapes[line].depth {
    end = block_end(shapes, end)
  }

  end
}

pub spec fn end_of_statement(shapes: [Shape], line: Int) -> Int {
  require 0 <= line < shapes.size

  claim line < result <= shapes.size
  claim every inner in line + 1..result { shapes[inner].can_hang_from(shapes[line]) }
  claim result == shapes.size or not shapes[result].can_hang_from(shapes[line])

  rest = shapes[line + 1..]
  line + 1 + (rest.find_where(below => not below.can_hang_from(shapes[line])) else rest.size)
}

// The headers whose blocks hold this line, innermost first.
pub fn headers_around(shapes: [Shape], line: Size) -> List<Size> {
  var headers = List<Size>(), depth = shapes[line].depth
  for above in reverse 0..line {
    if depth == 0 { break }
    if shapes[above].depth < depth {
      headers.push(above)
      depth = shapes[above].depth
    }
  }

  headers
}

// The headers of the loops that repeat this line, innermost first.
pub fn loops_around(shapes: [Shape], line: Size) -> List<Size> {
  headers_around(shapes, line).filter(header => shapes[header].role == :repeat)
}

pub fn definition_around(shapes: [Shape], line: Size) -> Size? {
  headers_around(shapes, line).first_where(header => shapes[header].role == :definition)
}

pub table FlawKind | complaint: Str {
  stray_indent     | "is indented further than the line above it allows"
  empty_block      | "needs an indented line of code right below it"
  stray_branch     | "has no matching `if` right above it"
}

pub data Flaw { line: Size, kind: FlawKind }

// The first line that skips a level of indentation, or for which Python would reject this layout.
pub fn first_flaw(shapes: [Shape]) -> Flaw? {
  claim if result is none { is_laid_out(shapes) }

  var deepest = 0
  for line, shape in shapes {
    invariant deepest == if line == 0 { 0 } else { room_below(shapes[line - 1]) }
    invariant line == 0 or shapes[0].depth == 0
    invariant every done in 1..line { shapes[done].depth <= room_below(shapes[done - 1]) }

    if shape.depth > deepest { return Flaw { line, kind: :stray_indent } }
    if shape.continues() and not has_branch_before(shapes, line) {
      return Flaw { line, kind: :stray_branch }
    }

    deepest = room_below(shape)
    has_block = block_end(shapes, line) > line + 1
    if shape.role != :simple and not has_block { return Flaw { line, kind: :empty_block } }
  }

  none
}

// How deep the line after this one may be.
fn room_below(shape: Shape) -> Int {
  if shape.role == :simple { shape.depth } else { shape.depth + 1 }
}

fn has_branch_before(shapes: [Shape], line: Size) -> Bool {
  before = shapes[anchor(shapes, line) else return false]
  before.depth == shapes[line].depth and can_follow(before.role, shapes[line].role)
}

table can_follow(before: Role, after: Role) -> Bool {
  :first_branch or :next_branch | _            => true
  :repeat                       | :last_branch => true
  _                             | _            => false
}
