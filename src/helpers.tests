// What the tests of several modules share. No spec function or slow model belongs here.
import ./exercise { Exercise }
import ./puzzle { Puzzle }
import ./refusal { Refusal }
import ./solution { Solution }

pub fn puzzle_of(source: Str, seed: u32 = 0) -> Puzzle { Puzzle.of(Solution.of(source), seed) }

pub fn exercise_of(source: Str, file: Str = "p.py") -> Exercise {
  Exercise { file, puzzle: puzzle_of(source) }
}

// The letters of the teacher's own order.
pub fn key_of(puzzle: Puzzle) -> List<Text> {
  List.filled_by(puzzle.solution.lines.size, line => puzzle.label_of(line))
}

// A solution of this many lines, which work in only one order.
pub fn prints(count: Size) -> Text { List.filled_by(count, i => "print({i})\n").join("") }

// Each function has 10 orders, and the calls in the defaults keep the functions in order.
pub fn ten_thousand_answers() -> Text {
  body = "  a = 0\n" + "  print(1)\n".repeat(9)
  List.filled_by(4, i => "def f{i}(x=input()):\n{body}").join("")
}

// A statement for a generated solution, which has to set `a` first.
pub table Part | text: Str {
  set_a        | "a = 1"
  set_b        | "b = 2"
  copy_a       | "b = a"
  show         | "print(1)"
  show_a       | "print(a)"
  nothing      | "pass"
  guard        | "assert a"
  idle_if      | "if 1:\n  pass"
  if_a         | "if 1:\n  a = 1"
  if_both      | "if 1:\n  a = 1\n  b = 2"
  if_else      | "if 1:\n  pass\nelse:\n  b = 2"
  nested       | "for c in '':\n  if 1:\n    pass"
}

// `start`, followed by each part that still fits.
pub fn grown(start: Str, parts: [Part], max_lines: Size) -> Text {
  var source = Text(start)
  for part in parts {
    if source.lines().size + part.text.lines().size <= max_lines { source.add("{part.text}\n") }
  }

  source
}

// Every order of this many lines.
pub fn permutations(size: Size) -> List<List<Size>> {
  if size == 0 { return [[]] }
  permutations(size - 1).flat_map(rest => List.filled_by(size, at => {
    var longer = copy rest
    longer.insert(at, size - 1)
    longer
  }))
}

// Runs a stage of the analysis, and gives its refusal's row and reason, or else "accepted".
pub fn refusal_from<T>(stage: fn() -> T fails Refusal) -> Text {
  _ = stage() catch e { return "{e.row}: {e.reason}" }
  "accepted"
}
