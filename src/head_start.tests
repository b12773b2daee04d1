import ./helpers { Part, grown, key_of, puzzle_of }
import ./marking { mark }
import ./puzzle { label }

// The longest head start that any of several shuffles allows.
fn most_given(source: Str) -> Size? {
  List.filled_by(40, seed => letters(puzzle_of(source, u32(seed)), Int.max_value()).size).max()
}

test most_given {
  "a = 1\nprint(a)"                            => 0
  "a = 1\nprint(a)\nprint(2)"                  => 1
  "a = 1\nprint(a)\nb = 2\nc = 3"              => 0
  "print(0)\nprint(1)\nprint(2)\nb = 2\nc = 3" => 1
  "print(0)\nprint(1)\nprint(2)\nprint(2)"     => 1
  "print(0)\nprint(1)\nprint(2)\nprint(1)"     => 2
  "a = 1\nif a:\n  b = 2\n  c = 3"             => 1
  "a = 1\nif a:\n  b = 2\n  c = 3\nd = 4"      => 3
}

// Whether these letters, and then the others in printed order, are marked correct.
fn can_be_copied(puzzle: Puzzle, start: [Text]) -> Bool {
  printed = List.filled_by(puzzle.solution.lines.size, label)
  mark(puzzle, (start + printed.filter(other => not start.has(other))).join(" ")) == :correct
}

test "letters are held back only when they would solve the puzzle" (parts: List<Part>, seed: u32) {
  source = grown("a = 0\nprint(a)\n", parts, max_lines: 12)
  puzzle = puzzle_of(source, seed)
  key = key_of(puzzle)
  expect mark(puzzle, key.join(" ")) == :correct

  var most = 0
  for wanted in 0..key.size + 2 {
    if wanted <= key.size and not can_be_copied(puzzle, key[..wanted]) { most = wanted }
    expect letters(puzzle, wanted) == key[..most]
    expect not can_be_copied(puzzle, key[..most])
  }
}
