// The first letters of an answer, which a worksheet can give away.
import ./matching { is_owed_credit, range_of, works }
import ./ordering { Order, must_stay_in_order }
import ./puzzle { Puzzle, is_label }
import ./solution { Solution }

pub type LetterCount = Int where it >= 0

// The first `wanted` letters of the key's order, or fewer if that many would solve the puzzle.
pub fn letters(puzzle: Puzzle, wanted: LetterCount) -> List<Text> {
  claim result.size <= wanted

  // They begin the teacher's own order, and `marking.mark` claims to give that full credit.
  claim every order: Order {
    if order.lines == range_list(0, puzzle.solution.lines.size) {
      begins(puzzle, result, order) and is_owed_credit(puzzle.solution, order)
    }
  }

  // They don't solve the puzzle: a student who uses them, and copies the other lines down the page,
  // goes wrong. With no letters, that's the handout, which `Puzzle.of` claims to be wrong.
  claim result.is_empty() or any order: Order {
    begins(puzzle, result, order)
      and goes_down_the_page(puzzle, order.lines[result.size..])
      and not works(puzzle.solution, order)
  }

  if wanted == 0 { return [] }
  List.filled_by(min(wanted, longest(puzzle.solution)), line => puzzle.label_of(line))
}

// Whether these are the labels that the worksheet has for the first lines of `order`.
spec fn begins(puzzle: Puzzle, labels: [Text], order: Order) -> Bool {
  labels.size <= order.lines.size == puzzle.handout.lines.size and every at, label in labels {
    is_label(label.bytes, puzzle.handout.positions[order.lines[at]])
  }
}

spec fn goes_down_the_page(puzzle: Puzzle, lines: [Size]) -> Bool {
  every later in 0..lines.size {
    every earlier in 0..later {
      puzzle.handout.positions[lines[earlier]] < puzzle.handout.positions[lines[later]]
    }
  }
}

// The most lines that can be given while some order of the rest is still wrong. If the lines after
// one work in any order, the only mistake left is to put that one too late, so this tries it last.
fn longest(solution: Solution) -> Size {
  claim result == 0 or any order: Order {
    leaves_in_place(order, solution.lines.size, result) and not works(solution, order)
  }

  size = solution.lines.size
  for line in reverse 1..size {
    if is_held_back(solution, line) and not works(solution, with_line_last(size, line)) {
      return line
    }
  }

  0
}

// Whether a later line could keep this one from going last. It's much quicker than marking.
fn is_held_back(solution: Solution, line: Size) -> Bool {
  step = solution.steps[line]
  for later in line + 1..solution.steps.size {
    if solution.wordings[later] == solution.wordings[line] { continue }
    other = solution.steps[later]
    if other.anchor != step.anchor or must_stay_in_order(step, other) { return true }
  }

  false
}

// The teacher's order, with one line moved to the end.
fn with_line_last(size: Size, line: Size) -> Order {
  require line < size

  claim leaves_in_place(result, size, line)

  var lines = range_of(size)
  lines.push(lines.remove(line))
  Order.of(lines) else panic("a move keeps each line")
}

// Whether it's an order of `size` lines, whose first `count` are where the teacher has them.
spec fn leaves_in_place(order: Order, size: Int, count: Int) -> Bool {
  count <= order.lines.size == size and every line in 0..count { order.lines[line] == line }
}
