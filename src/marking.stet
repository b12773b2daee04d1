// Marks one student's answer to one puzzle.
import unicode
import ./hints { Attempt }
import ./matching { best_match, works }
import ./ordering { Order, first_mistake }
import ./puzzle { Puzzle, label }

pub type Mark = correct | wrong(hint: Text)

// `answer` is the worksheet's letters in the student's order, such as "C A B", "c,a,b" or "CAB".
pub fn mark(puzzle: Puzzle, answer: Str) -> Mark {
  given = read_order(puzzle, answer) catch e { return :wrong(e.hint) }
  mark_order(puzzle, given)
}

fn mark_order(puzzle: Puzzle, given: Order) -> Mark {
  claim (result is :correct) == works(puzzle.solution, given)

  order = best_match(puzzle.solution, given)
  mistake = first_mistake(puzzle.solution.steps, order) else return :correct
  labels = order.positions.map(position => puzzle.label_of(given.lines[position]))
  :wrong(Attempt { solution: puzzle.solution, order, labels }.hint(mistake))
}

type NotAnOrder { hint: Text }

fn read_order(puzzle: Puzzle, answer: Str) -> Order {
  var lines_by_label = Map<Text, Size>()
  for position, line in puzzle.handout.lines { lines_by_label[label(position)] = line }

  var used = Set<Size>()
  for written in labels_in(answer, has_long_labels: lines_by_label.has("AA")) {
    line = lines_by_label.get(written) else fail NotAnOrder { hint: "There's no line {written}." }
    if not used.add(line) {
      fail NotAnOrder { hint: "Line {written} is used more than once." }
    }
  }

  if used.is_empty() { fail NotAnOrder { hint: "There's no answer." } }
  for name, line in lines_by_label {
    if not used.has(line) { fail NotAnOrder { hint: "Line {name} is left out." } }
  }

  Order.of(used.keys()) else panic("each line is used once")
}

fn labels_in(answer: Str, has_long_labels: Bool) -> List<Text> {
  capitals = answer.upper_ascii()
  words = unicode
    .split_where(capitals, char => char.is_space() or char is ',' | ';' | '-' | '>')
    .filter(word => not word.is_empty())
  if has_long_labels { return words.map(word => Text(word)) }
  words.flat_map(word => word.char_list().map(char => "{char}"))
}
