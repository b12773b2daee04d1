// Marks one student's answer to one puzzle.
import unicode
import ./hints { Attempt }
import ./matching { best_match, is_owed_credit, is_right, works }
import ./ordering { Order, first_mistake }
import ./puzzle { Puzzle, is_label, label }

pub type Mark = correct | wrong(hint: Text)

// `answer` is the worksheet's letters in the student's order, such as "C A B", "c,a,b" or "CAB".
pub fn mark(puzzle: Puzzle, answer: Str) -> Mark {
  // Full credit goes to the answers that name each line once, in an order that works.
  claim (result is :correct) == any given: Order {
    spells(puzzle, labels_in(puzzle, answer), given) and works(puzzle.solution, given)
  }

  // Whatever the matching does, the program that the student wrote keeps blocks and dependencies.
  claim if result is :correct {
    any given: Order {
      spells(puzzle, labels_in(puzzle, answer), given) and is_right(puzzle.solution, given)
    }
  }

  // The teacher's own program gets full credit, and so does a swap of two independent lines.
  claim every given: Order {
    if spells(puzzle, labels_in(puzzle, answer), given) and is_owed_credit(puzzle.solution, given) {
      result is :correct
    }
  }

  given = read_order(puzzle, labels_in(puzzle, answer)) catch e { return :wrong(e.hint) }
  mark_order(puzzle, given)
}

// Whether these are the labels that the worksheet has for the lines of `order`, one by one.
spec fn spells(puzzle: Puzzle, labels: [Text], order: Order) -> Bool {
  labels.size == order.lines.size == puzzle.handout.lines.size
    and every at, line in order.lines { is_label(labels[at].bytes, puzzle.handout.positions[line]) }
}

fn mark_order(puzzle: Puzzle, given: Order) -> Mark {
  claim (result is :correct) == works(puzzle.solution, given)
  claim if result is :correct { is_right(puzzle.solution, given) }
  claim if is_owed_credit(puzzle.solution, given) { result is :correct }

  order = best_match(puzzle.solution, given)
  mistake = first_mistake(puzzle.solution.steps, order) else return :correct
  labels = order.positions.map(position => puzzle.label_of(given.lines[position]))
  :wrong(Attempt { solution: puzzle.solution, order, labels }.hint(mistake))
}

type NotAnOrder { hint: Text }

fn read_order(puzzle: Puzzle, labels: [Text]) -> Order {
  // The order is the one that the student wrote, and any order can be written.
  claim if succeeds { spells(puzzle, labels, result) }
  claim every order: Order {
    if spells(puzzle, labels, order) { succeeds and result == order }
  }

  by_label = lines_by_label(puzzle)
  prove every order: Order {
    if spells(puzzle, labels, order) {
      every at, line in order.lines { by_label.get(labels[at]) == line }
    }
  }

  var used = Set<Size>()
  for at, written in labels {
    invariant used.size == at
    invariant every i in 0..at { by_label.get(labels[i]) == used.keys()[i] }

    line = by_label.get(written) else fail NotAnOrder { hint: "There's no line {written}." }
    if not used.add(line) {
      fail NotAnOrder { hint: "Line {written} is used more than once." }
    }
  }

  if used.is_empty() { fail NotAnOrder { hint: "There's no answer." } }
  if puzzle.handout.lines.first_where(line => not used.has(line)) is some(line) {
    prove every order: Order {
      if spells(puzzle, labels, order) { used.keys()[order.positions[line]] == line }
    }

    fail NotAnOrder { hint: "Line {puzzle.label_of(line)} is left out." }
  }

  spec size = puzzle.handout.lines.size
  prove every line in 0..size { used.keys().has(line) }
  proof pigeonhole_in_range(used.keys(), line => line, 0, size)
  Order.of(used.keys()) else panic("each line is used once")
}

// The line that each of an answer's letters stands for, or none for an invented one.
pub fn lines_in(puzzle: Puzzle, answer: Str) -> List<Size?> {
  by_label = lines_by_label(puzzle)
  labels_in(puzzle, answer).map(written => by_label.get(written))
}

fn lines_by_label(puzzle: Puzzle) -> Map<Text, Size> {
  claim every name, line in result {
    line < puzzle.handout.lines.size and is_label(name.bytes, puzzle.handout.positions[line])
  }

  claim every line, position in puzzle.handout.positions {
    every name: Text {
      if is_label(name.bytes, position) { result.get(name) == line }
    }
  }

  var found = Map<Text, Size>()
  for position, line in puzzle.handout.lines {
    invariant every done in 0..position {
      every name: Text {
        if is_label(name.bytes, done) { found.get(name) == puzzle.handout.lines[done] }
      }
    }

    found[label(position)] = line
  }

  found
}

pub fn labels_in(puzzle: Puzzle, answer: Str) -> List<Text> {
  capitals = answer.upper_ascii()
  words = unicode.split_where(capitals, is_separator).filter(word => not word.is_empty())
  has_long_labels = puzzle.handout.lines.size > 26
  if has_long_labels { return words.map(word => Text(word)) }
  words.flat_map(word => word.char_list().map(char => "{char}"))
}

// An arrow that points back isn't one, since the student could mean either order by it.
fn is_separator(char: Char) -> Bool {
  if char is '<' | '←' | '⇐' | '⟵' | '⬅' { return false }
  char.is_space() or unicode.is_punctuation_or_symbol(char) or unicode.is_default_ignorable(char)
}
