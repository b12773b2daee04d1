// Reads a class's answers from a CSV file.
import csv
import unicode
import ./exercise { Exercise }
import ./marking
import ./puzzle { Puzzle }

// Why an answer has no mark.
pub type Obstacle =
  | unknown_code(Text)
  | shared_code(Text)
  | too_few_cells
  | too_many_cells
  | unclear_order

// `puzzle` is a position among the sheet's exercises.
pub type Content = answer(puzzle: Size, order: Text) | unmarked(Obstacle)

// `line` is a line of the file. The name and the code are as they were written.
pub data Row { line: Size, student: Text, code: Text, content: Content }

// `exercises` has each one that can be marked, once, in the order in which they were given.
pub data Sheet { exercises: List<Exercise>, rows: List<Row> }

pub data NoHeading { name: Text }

pub NoHeading is Shown {
  fn text(self) -> Text { "the first row has no heading `{@name}`" }
}

// Where a row has each part of an answer. `order` is the first of the order's cells.
type Columns { student: Size, puzzle: Size, order: Size, order_end: OrderEnd }

type OrderEnd =
  | end_of_row  // No heading follows, so a row may have any number of cells for its order.
  | next_heading(column: Size, row_size: Size)

pub fn Sheet.of(text: Str, given: [Exercise]) -> Sheet {
  var exercises = List<Exercise>(), by_code = Map<Text, Size?>()
  for code, sharers in exercises_by_code(given) {
    by_code[code] = if sharers.size == 1 { exercises.size } else { none }
    if sharers is [exercise] { exercises.push(exercise) }
  }

  var input = csv.reader(text, ','), rows = List<Row>()
  if not next_row(edit input) { return Sheet { exercises, rows } }
  columns = Columns.of(input.row, input.line)
  while next_row(edit input) {
    student: Str = input.row.get(columns.student) else ""
    code: Str = input.row.get(columns.puzzle) else ""
    content = content_of(input.row, columns, by_code, exercises)
    rows.push(Row { line: input.line, student, code, content })
  }

  Sheet { exercises, rows }
}

// Skips the rows of blank cells that spreadsheets leave.
fn next_row(edit input: csv.Reader) -> Bool {
  while input.next() {
    if not input.row.all(cell => cell.is_blank()) { return true }
  }

  false
}

fn Columns.of(headings: [Text], line: Size) -> Columns {
  names = headings.map(heading => loosely(heading))
  written = names.filter(name => not name.is_empty())
  if Set.of(written).size < written.size { fail csv.ParseError { line, kind: :duplicate_column } }
  (student, puzzle) = (column_of(names, "student"), column_of(names, "puzzle"))
  order = column_of(names, "order")

  // A spreadsheet with a letter in each cell saves a blank heading for each letter after the first.
  order_end: OrderEnd = match names[order + 1..].find_where(name => not name.is_blank()) {
    some(blanks) => :next_heading(order + 1 + blanks, names.size)
    none => :end_of_row
  }

  Columns { student, puzzle, order, order_end }
}

fn column_of(names: [Text], name: Str) -> Size {
  names.find_where(heading => heading == name) else fail NoHeading { name }
}

// `by_code` has none for a code that different puzzles share.
fn content_of(
  cells: [Text],
  columns: Columns,
  by_code: Map<Text, Size?>,
  exercises: [Exercise],
) -> Content {
  (fewest_cells, most_cells, order_end) = match columns.order_end {
    :end_of_row => (columns.order + 1, cells.size, cells.size)
    :next_heading(column, row_size) => (row_size, row_size, column)
  }

  if cells.size < fewest_cells { return :unmarked(:too_few_cells) }
  if cells.size > most_cells { return :unmarked(:too_many_cells) }

  code = cells[columns.puzzle]
  known = by_code.get(loosely(code)) else return :unmarked(:unknown_code(code))
  puzzle = known else return :unmarked(:shared_code(code))
  parts = cells[columns.order..order_end]
  order = order_in(parts, exercises[puzzle].puzzle) else return :unmarked(:unclear_order)
  :answer(puzzle, order)
}

// Several cells are plainly one order if each has a letter at most, or if they make a right answer.
// Otherwise one of them could be a note, or the rest of a name such as `Lee, Bo`.
fn order_in(cells: [Text], puzzle: Puzzle) -> Text? {
  order = cells.join(",")
  is_plain = cells.count(cell => not cell.is_blank()) <= 1
    or cells.all(cell => marking.labels_in(puzzle, cell).size <= 1)
  if is_plain or marking.mark(puzzle, order) is :correct { order } else { none }
}

// Files of the same name in two folders may happen to get one code. A file that's given twice is
// still one puzzle.
fn exercises_by_code(exercises: [Exercise]) -> Map<Text, List<Exercise>> {
  var by_code = Map<Text, List<Exercise>>()
  for exercise in exercises {
    edit sharers = by_code.get_or_insert(loosely(exercise.code()), [])
    is_new = sharers.all(known => known.puzzle.identity() != exercise.puzzle.identity())
    if is_new { sharers.push(exercise) }
  }

  by_code
}

// Codes and headings are typed by hand.
fn loosely(typed: Str) -> Text { unicode.lower(unicode.nfc(unicode.trim(typed))) }
