// What the tests of several modules share. No spec function or slow model belongs here.
import ./puzzle { Puzzle }
import ./reports { Exercise }
import ./solution { Solution }

pub fn puzzle_of(source: Str, seed: u32 = 0) -> Puzzle { Puzzle.of(Solution.of(source), seed) }

pub fn exercise_of(source: Str, file: Str = "p.py") -> Exercise {
  Exercise { file, puzzle: puzzle_of(source) }
}

// The letters of the teacher's own order.
pub fn key_of(puzzle: Puzzle) -> List<Text> {
  List.filled_by(puzzle.solution.lines.size, line => puzzle.label_of(line))
}

// A solution of this many lines, which work in only one order.
pub fn prints(count: Size) -> Text { List.filled_by(count, i => "print({i})\n").join("") }

// Each function has 10 orders, and the calls in the defaults keep the functions in order.
pub fn ten_thousand_answers() -> Text {
  body = "  a = 0\n" + "  print(1)\n".repeat(9)
  List.filled_by(4, i => "def f{i}(x=input()):\n{body}").join("")
}
