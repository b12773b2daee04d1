// Marks a class's answers, which come in and go out as CSV.
import csv
import printf
import unicode
import ./marking { Mark }
import ./puzzle { Puzzle }
import ./reports { Exercise }

// Why an answer has no mark.
pub type Obstacle = unknown_code(Text) | shared_code(Text) | too_few_cells | too_many_cells

// `row` is a line of the file.
pub data Unmarked { row: Int, obstacle: Obstacle }

pub data Marks { table: Text, unmarked: List<Unmarked> }

pub data NoHeading { name: Text }

pub NoHeading is Shown {
  fn text(self) -> Text { "the first row has no heading `{@name}`" }
}

// Where a row has each part of an answer, and how many cells it should have.
type Columns { student: Size, puzzle: Size, order: Size, count: Size }

pub fn mark_all(text: Str, exercises: [Exercise]) -> Marks {
  by_code = puzzles_by_code(exercises)
  var output = csv.Writer.for_people(',', line_ending: :lf), unmarked = List<Unmarked>()
  output.write_row(["student", "puzzle", "mark", "hint"])

  var input = csv.reader(text, ',')
  if not next_row(edit input) { return Marks { table: output.take_text(), unmarked } }
  columns = Columns.of(input.row, input.line)
  while next_row(edit input) {
    mark: Mark? = mark_row(input.row, columns, by_code) catch obstacle {
      unmarked.push(Unmarked { row: input.line, obstacle })
      none
    }

    (word, hint): (Str, Str) = match mark {
      some(:correct) => ("correct", "")
      some(:wrong(advice)) => ("wrong", advice)
      none => ("unmarked", "")
    }

    student: Str = input.row.get(columns.student) else ""
    code: Str = input.row.get(columns.puzzle) else ""
    for cell in [student, code, word, hint] {
      output.write_cell(printf.replace_control_chars(cell))
    }

    output.end_row()
  }

  Marks { table: output.take_text(), unmarked }
}

// Skips the rows of blank cells that spreadsheets leave.
fn next_row(edit input: csv.Reader) -> Bool {
  while input.next() {
    if not input.row.all(cell => cell.is_blank()) { return true }
  }

  false
}

fn Columns.of(headings: [Text], line: Size) -> Columns {
  names = headings.map(heading => loosely(heading))
  written = names.filter(name => not name.is_empty())
  if Set.of(written).size < written.size { fail csv.ParseError { line, kind: :duplicate_column } }
  (student, puzzle) = (column_of(names, "student"), column_of(names, "puzzle"))
  order = column_of(names, "order")

  // A spreadsheet with a letter in each cell saves a blank heading for each letter after the first.
  is_order_last = names[order + 1..].all(name => name.is_blank())
  Columns { student, puzzle, order, count: if is_order_last { order + 1 } else { names.size } }
}

fn column_of(names: [Text], name: Str) -> Size {
  names.find_where(heading => heading == name) else fail NoHeading { name }
}

fn mark_row(cells: [Text], columns: Columns, by_code: Map<Text, List<Puzzle>>) -> Mark {
  extra = cells.size - columns.count
  if extra < 0 { fail Obstacle.too_few_cells }
  if extra > 0 and columns.order != columns.count - 1 { fail Obstacle.too_many_cells }

  code = cells[columns.puzzle]
  puzzles = by_code.get(loosely(code)) else fail Obstacle.unknown_code(code)
  [puzzle] = puzzles else fail Obstacle.shared_code(code)
  marking.mark(puzzle, cells[columns.order..columns.order + 1 + extra].join(","))
}

// Files of the same name in two folders may happen to get one code. A file that's given twice is
// still one puzzle.
fn puzzles_by_code(exercises: [Exercise]) -> Map<Text, List<Puzzle>> {
  var by_code = Map<Text, List<Puzzle>>()
  for exercise in exercises {
    edit puzzles = by_code.get_or_insert(loosely(exercise.code()), [])
    is_new = puzzles.all(puzzle => puzzle.identity() != exercise.puzzle.identity())
    if is_new { puzzles.push(exercise.puzzle) }
  }

  by_code
}

// Codes and headings are typed by hand.
fn loosely(typed: Str) -> Text { unicode.lower(unicode.nfc(unicode.trim(typed))) }
