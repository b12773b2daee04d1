// A solution's lines, scrambled. The same solution and seed always give the same puzzle, so nothing
// has to be saved between printing a worksheet and marking it.
import codec
import random
import sha256
import ./lists { range_of }
import ./matching { is_owed_credit, works }
import ./ordering { Order }
import ./refusal { Refusal }
import ./solution { Solution }

pub type Puzzle { pub readonly solution: Solution, pub readonly handout: Order }
  claim @handout.lines.size == @solution.lines.size
  // Whatever the marking does, the handout isn't the teacher's program, even with a free swap.
  claim not is_owed_credit(@solution, @handout)

// If any order is wrong then at least half of them are, so this many shuffles won't all miss.
const shuffles = 100

pub fn Puzzle.of(take solution: Solution, seed: u32) -> Puzzle {
  // No puzzle is handed out already solved.
  claim if succeeds { not works(result.solution, result.handout) }

  keys = solution.lines.map(line => line.key())
  var rng = random.stream(sha256.sha256(keys.join("\n")).load_le64(0), seed)
  for _ in 0..shuffles {
    var lines = range_of(keys.size)
    rng.shuffle(edit lines)
    handout = Order.of(lines) else panic("a shuffle keeps each line")
    if not works(solution, handout) { return Puzzle { solution, handout } }
  }

  reason = "every order of the lines works, so there's nothing to solve"
  fail Refusal { row: solution.lines[0].row, reason }
}

// Six hex digits that change with the code and the shuffle. An answer quotes them, so that it isn't
// marked against a solution that has been edited since, or with another seed.
pub fn Puzzle.fingerprint(self) -> Text { codec.hex(sha256.sha256(@identity())[..3]) }

// Puzzles with the same identity have the same lines under the same letters.
pub fn Puzzle.identity(self) -> Text {
  keys = @solution.lines.map(line => line.key())
  "{keys.join("\n")}\n{@handout.lines}"
}

// The letter that a line of the solution has on the worksheet.
pub fn Puzzle.label_of(self, line: Size) -> Text { label(@handout.positions[line]) }

// A to Z, and then AA, AB and so on, as for a spreadsheet's columns.
pub fn label(position: Size) -> Text {
  claim is_label(result.bytes, position)

  var letters = if position < 26 { "" } else { label(position / 26 - 1) }
  letters.push('A' + u8(position % 26))
  letters
}

pub spec fn is_label(letters: [u8], position: Int) -> Bool { letters == letters_at(position) }

spec fn letters_at(position: Int) -> [u8] {
  // No two positions have the same label.
  claim position < 0 or position_of(result) == position

  if position < 0 { return [] }
  letters_at(position / 26 - 1) + ['A' + u8(position % 26)]
}

spec fn position_of(letters: [u8]) -> Int {
  last = letters.last() else return -1
  26 * (position_of(letters[..letters.size - 1]) + 1) + Int(last) - Int('A')
}
