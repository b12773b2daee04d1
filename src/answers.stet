// Marks a class's answers, which come in and go out as CSV.
import csv
import printf
import unicode
import ./marking
import ./reports { Exercise }

data Answer { student: Text, puzzle: Text, order: Text }
Answer is csv.Csv

// An answer that quotes a code that none of the puzzles has. `row` is a line of the file.
pub data Unmatched { row: Int, code: Text }

pub data Marks { table: Text, unmatched: List<Unmatched> }

pub fn mark_all(text: Str, exercises: [Exercise]) -> Marks {
  by_code = Map.of(exercises, exercise => (loosely(exercise.code()), exercise.puzzle))
  var output = csv.Writer.for_people(',', line_ending: :lf), unmatched = List<Unmatched>()
  output.write_row(["student", "puzzle", "mark", "hint"])

  var input = csv.named_reader(text, ',')
  input.rename_columns(loosely)
  while input.next() {
    if input.row.all(cell => cell.is_blank()) { continue }  // Spreadsheets leave such rows.
    answer = input.decode<Answer>()
    mark = by_code.get(loosely(answer.puzzle)).map(puzzle => marking.mark(puzzle, answer.order))
    if mark is none {
      unmatched.push(Unmatched { row: input.line, code: answer.puzzle })
    }

    (word, hint): (Str, Str) = match mark {
      some(:correct) => ("correct", "")
      some(:wrong(advice)) => ("wrong", advice)
      none => ("unmarked", "")
    }

    for cell in [answer.student[..], answer.puzzle, word, hint] {
      output.write_cell(printf.replace_control_chars(cell))
    }

    output.end_row()
  }

  Marks { table: output.take_text(), unmatched }
}

// Codes and headings are typed by hand.
fn loosely(typed: Str) -> Text { unicode.lower(unicode.nfc(unicode.trim(typed))) }
