// Marks a class's answers, which come in and go out as CSV.
import csv
import printf
import unicode
import ./marking
import ./puzzle { Puzzle }
import ./reports { Exercise }

data Answer { student: Text, puzzle: Text, order: Text }
Answer is csv.Csv

// An answer that quotes a code that no puzzle has, or that different ones share. `row` is a line of
// the file.
pub data Unmatched { row: Int, code: Text, is_shared: Bool }

pub data Marks { table: Text, unmatched: List<Unmatched> }

pub data NoHeading { name: Text }

pub NoHeading is Shown {
  fn text(self) -> Text { "the first row has no heading `{@name}`" }
}

pub fn mark_all(text: Str, exercises: [Exercise]) -> Marks {
  by_code = puzzles_by_code(exercises)
  var output = csv.Writer.for_people(',', line_ending: :lf), unmatched = List<Unmatched>()
  output.write_row(["student", "puzzle", "mark", "hint"])

  var input = csv.named_reader(text, ',')
  input.rename_columns(loosely)
  while input.next() {
    if input.row.all(cell => cell.is_blank()) { continue }  // Spreadsheets leave such rows.
    answer = input.decode<Answer>()
    puzzles: [Puzzle] = by_code.get(loosely(answer.puzzle)) else []
    mark = if puzzles is [puzzle] { marking.mark(puzzle, answer.order) } else { none }
    if mark is none {
      unmatched.push(Unmatched {
        row: input.line,
        code: answer.puzzle,
        is_shared: puzzles.size > 1,
      })
    }

    (word, hint): (Str, Str) = match mark {
      some(:correct) => ("correct", "")
      some(:wrong(advice)) => ("wrong", advice)
      none => ("unmarked", "")
    }

    for cell in [answer.student[..], answer.puzzle, word, hint] {
      output.write_cell(printf.replace_control_chars(cell))
    }

    output.end_row()
  }

  // Decoding a row checks the headings too, but the first row may be the only one, and an answer.
  missing = csv.column_names<Answer>().filter(name => not input.names.has(name))
  if missing is [name, ..] and not input.names.is_empty() { fail NoHeading { name } }

  Marks { table: output.take_text(), unmatched }
}

// Files of the same name in two folders may happen to get one code. A file that's given twice is
// still one puzzle.
fn puzzles_by_code(exercises: [Exercise]) -> Map<Text, List<Puzzle>> {
  var by_code = Map<Text, List<Puzzle>>()
  for exercise in exercises {
    edit puzzles = by_code.get_or_insert(loosely(exercise.code()), [])
    is_new = puzzles.all(puzzle => puzzle.identity() != exercise.puzzle.identity())
    if is_new { puzzles.push(exercise.puzzle) }
  }

  by_code
}

// Codes and headings are typed by hand.
fn loosely(typed: Str) -> Text { unicode.lower(unicode.nfc(unicode.trim(typed))) }
