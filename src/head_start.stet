// The first letters of an answer, which a worksheet can give away.
import ./matching { range_of, works }
import ./ordering { Order, must_stay_in_order }
import ./puzzle { Puzzle }
import ./solution { Solution }

pub type LetterCount = Int where it >= 0

// The first `wanted` letters of the key's order, or fewer if that many would solve the puzzle.
pub fn letters(puzzle: Puzzle, wanted: LetterCount) -> List<Text> {
  if wanted == 0 { return [] }
  List.filled_by(min(wanted, longest(puzzle.solution)), line => puzzle.label_of(line))
}

// The most lines that can be given while some order of the rest is still wrong. If the lines after
// one work in any order, the only mistake left is to put that one too late, so this tries it last.
fn longest(solution: Solution) -> Size {
  size = solution.lines.size
  for line in reverse 1..size {
    if is_held_back(solution, line) and not works(solution, with_line_last(size, line)) {
      return line
    }
  }

  0
}

// Whether a later line could keep this one from going last. It's much quicker than marking.
fn is_held_back(solution: Solution, line: Size) -> Bool {
  step = solution.steps[line]
  for later in line + 1..solution.steps.size {
    if solution.wordings[later] == solution.wordings[line] { continue }
    other = solution.steps[later]
    if other.anchor != step.anchor or must_stay_in_order(step, other) { return true }
  }

  false
}

// The teacher's order, with one line moved to the end.
fn with_line_last(size: Size, line: Size) -> Order {
  require line < size

  var lines = range_of(size)
  lines.push(lines.remove(line))
  Order.of(lines) else panic("a move keeps each line")
}
