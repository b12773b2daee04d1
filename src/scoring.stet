// Works out the points that one answer earns.
import ./marking { Mark }
import ./nearest { RightOrders }
import ./puzzle { Puzzle }

// A puzzle, ready to give points for any number of answers.
pub type Scheme { pub readonly puzzle: Puzzle, right_orders: RightOrders? }

pub fn Scheme.of(take puzzle: Puzzle) -> Scheme {
  right_orders = RightOrders.of(puzzle.solution)
  Scheme { puzzle, right_orders }
}

pub fn Scheme.worth(self) -> Size { @puzzle.solution.lines.size }

pub fn Scheme.is_all_or_nothing(self) -> Bool { @right_orders is none }

pub data Score { mark: Mark, points: Size }

pub fn Scheme.score(self, answer: Str) -> Score {
  // An answer earns all of the points if `mark` calls it correct, and never otherwise.
  claim result.mark == marking.mark(@puzzle, answer)
  claim (result.points == @puzzle.solution.lines.size) == (result.mark is :correct)
  claim result.points <= @puzzle.solution.lines.size

  mark = marking.mark(@puzzle, answer)
  if mark is :correct { return Score { mark, points: @worth() } }
  right_orders = @right_orders else return Score { mark, points: 0 }

  // The search's memory grows with the answer, and one this long has no points left anyway.
  written = marking.lines_in(@puzzle, answer)
  if written.size > 2 * @worth() { return Score { mark, points: 0 } }
  Score { mark, points: part_marks(@worth(), written.size, right_orders.most_kept(written)) }
}

// What a wrong answer earns, if it has `written` letters and `kept` of them are in a right order.
fn part_marks(lines: Size, written: Size, kept: Size) -> Size {
  // It always loses something.
  claim result == 0 or result <= lines - 2

  // One line moved, mistyped, left out or added costs two points at most.
  claim if (written <= lines and kept >= lines - 1) or (written == lines + 1 and kept == lines) {
    result >= lines - 2
  }

  slips = max(max(lines, written) - kept, 1)
  max(lines - 2 * slips, 0)
}
