// The first letters of an answer, which a worksheet can give away.
import ./lists { range_of }
import ./matching { is_owed_credit, works }
import ./ordering { Order, must_stay_in_order }
import ./puzzle { Puzzle, is_label }
import ./solution { Solution }

pub type LetterCount = Int where it >= 0

// The most letters of the key's order, up to `wanted`, that don't solve the puzzle.
pub fn letters(puzzle: Puzzle, wanted: LetterCount) -> List<Text> {
  claim result.size <= wanted

  // They begin the teacher's own order, and `marking.mark` claims to give that full credit.
  claim every order: Order {
    if order.lines == range_list(0, puzzle.solution.lines.size) {
      begins(puzzle, result, order) and is_owed_credit(puzzle.solution, order)
    }
  }

  // They don't solve the puzzle: a student who uses them, and copies the other lines down the page,
  // goes wrong. With no letters, that's the handout, which `Puzzle.of` claims to be wrong.
  claim result.is_empty() or any order: Order {
    begins(puzzle, result, order)
      and goes_down_the_page(puzzle, order.lines[result.size..])
      and not works(puzzle.solution, order)
  }

  most = min(wanted, puzzle.solution.lines.size)
  List.filled_by(longest(puzzle, most), line => puzzle.label_of(line))
}

// Whether these are the labels that the worksheet has for the first lines of `order`.
spec fn begins(puzzle: Puzzle, labels: [Text], order: Order) -> Bool {
  labels.size <= order.lines.size == puzzle.handout.lines.size and every at, label in labels {
    is_label(label.bytes, puzzle.handout.positions[order.lines[at]])
  }
}

spec fn goes_down_the_page(puzzle: Puzzle, lines: [Size]) -> Bool {
  every later in 0..lines.size {
    every earlier in 0..later {
      puzzle.handout.positions[lines[earlier]] < puzzle.handout.positions[lines[later]]
    }
  }
}

// The most lines, up to `most`, that can be given without the rest being right as they're printed.
// Giving fewer can solve a puzzle that more don't, so this counts down.
fn longest(puzzle: Puzzle, most: Size) -> Size {
  require most <= puzzle.solution.lines.size

  claim result <= most
  claim result == 0 or any order: Order {
    is_copied(puzzle, order, result) and not works(puzzle.solution, order)
  }

  for count in reverse 1..most + 1 {
    // One more line solved it, and so does this if that line may go anywhere among the rest.
    if count < most and not is_held_back(puzzle.solution, count) { continue }
    if not works(puzzle.solution, copied(puzzle, count)) { return count }
  }

  0
}

// Whether a later line could keep this one from going last. It's much quicker than marking.
fn is_held_back(solution: Solution, line: Size) -> Bool {
  step = solution.steps[line]
  for later in line + 1..solution.steps.size {
    // The line never has to cross a copy of itself, even one that it's tied to. It can stop there,
    // and the copy can go on in its place, which makes the same program.
    if solution.wordings[later] == solution.wordings[line] { continue }
    other = solution.steps[later]
    if other.anchor != step.anchor or must_stay_in_order(step, other) { return true }
  }

  false
}

// The answer of a student who's given `count` lines, and copies the others down the page.
fn copied(puzzle: Puzzle, count: Size) -> Order {
  require count <= puzzle.solution.lines.size

  claim is_copied(puzzle, result, count)

  others = puzzle.handout.lines.filter(line => line >= count)
  Order.of(range_of(count) + others) else panic("each line is either given or copied")
}

spec fn is_copied(puzzle: Puzzle, order: Order, count: Int) -> Bool {
  0 <= count <= order.lines.size == puzzle.solution.lines.size
    and every line in 0..count { order.lines[line] == line }
    and goes_down_the_page(puzzle, order.lines[count..])
}
