// A sketch has a word for each line, with a dot in front for each level of indentation.
fn shapes_of(sketch: Str) -> List<Shape> {
  sketch.words().map(word => Shape { depth: word.count("."), role: role_of(word.trim_chars(".")) })
}

table role_of(word: Str) -> Role {
  "if"   => :first_branch
  "elif" => :next_branch
  "else" => :last_branch
  "for"  => :repeat
  else   => :simple
}

test "anchors, ends and headers" {
  shapes = shapes_of("for .if ..a .elif ..b ..c .else ..d .e f")
  anchors = List.filled_by(shapes.size, line => anchor(shapes, line))
  expect anchors == [none, 0, 1, 1, 3, 3, 3, 6, 0, none]
  expect block_end(shapes, 1) == 3 and statement_end(shapes, 1) == 8
  expect statement_end(shapes, 0) == 9 and statement_end(shapes, 7) == 8
  expect headers_around(shapes, 5) == [3, 0] and headers_around(shapes, 6) == [0]
  expect headers_around(shapes, 9) == []
}

fn flaw_in(sketch: Str) -> Text {
  flaw = first_flaw(shapes_of(sketch)) else return "none"
  "{flaw.kind.name} {flaw.line}"
}

test flaw_in {
  "for .if ..a .elif ..b else .c d" => "none"
  ".a b"                            => "stray_indent 0"
  "a .b"                            => "stray_indent 1"
  "if ..a"                          => "stray_indent 1"
  "if a"                            => "empty_block 0"
  "a for"                           => "empty_block 1"
  "else .a"                         => "stray_branch 0"
  "if .a b else .c"                 => "stray_branch 3"
  "for .a elif .b"                  => "stray_branch 2"
  "if .else ..a"                    => "stray_branch 1"
  "if .a else .b else .c"           => "stray_branch 4"
}
