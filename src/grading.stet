// Lists a class's marks, and gives points to each answer.
import ./answers { Sheet }
import ./csv_table { Table, cell_for }
import ./marking { Mark }
import ./scoring { Scheme, Score }

// A puzzle that can be marked.
pub data Column { code: Text, scheme: Scheme }

// `puzzle` is a position among the columns.
pub data Grade { puzzle: Size, score: Score }

// A row of the answers. It has no grade if it's unmarked.
pub data Entry { line: Size, student: Text, code: Text, grade: Grade? }

pub data Grades { columns: List<Column>, entries: List<Entry> }

pub fn Grades.of(sheet: Sheet) -> Grades {
  claim result.columns.size == sheet.exercises.size and result.entries.size == sheet.rows.size
  claim every at, column in result.columns {
    identical(column.scheme.puzzle, sheet.exercises[at].puzzle)
  }

  // Each row's grade comes from that row and its puzzle alone.
  claim every at, row in sheet.rows {
    entry = result.entries[at]
    entry.student == row.student and match row.content {
      :answer(puzzle, order) => entry.grade
        == Grade { puzzle, score: result.columns[puzzle].scheme.score(order) }
      :unmarked(_) => entry.grade is none
    }
  }

  columns = sheet.exercises.map(exercise => {
    Column { code: exercise.code(), scheme: Scheme.of(exercise.puzzle) }
  })

  entries = sheet.rows.map(row => {
    grade: Grade? = match row.content {
      :answer(puzzle, order) => Grade { puzzle, score: columns[puzzle].scheme.score(order) }
      :unmarked(_) => none
    }

    Entry { line: row.line, student: row.student, code: row.code, grade }
  })

  Grades { columns, entries }
}

// This needs no `Grades`, which take far longer to work out.
pub fn list_marks(sheet: Sheet) -> Text {
  var table = Table(["student", "puzzle", "mark", "hint"])
  for row in sheet.rows {
    mark: Mark? = match row.content {
      :answer(puzzle, order) => marking.mark(sheet.exercises[puzzle].puzzle, order)
      :unmarked(_) => none
    }

    (word, hint) = describe(mark)
    table.add([row.student, row.code, word, hint])
  }

  table.take_text()
}

pub fn list_points(grades: Grades) -> Text {
  var table = Table(["student", "puzzle", "mark", "points", "out_of", "hint"])
  for entry in grades.entries {
    (word, hint) = describe(entry.grade?.score.mark)
    points = entry.grade?.score.points
    out_of = entry.grade.map(grade => grades.columns[grade.puzzle].scheme.worth())
    table.add([entry.student, entry.code, word, cell_for(points), cell_for(out_of), hint])
  }

  table.take_text()
}

// The cells for a mark and its hint.
fn describe(mark: Mark?) -> (Text, Text) {
  match mark {
    some(:correct) => ("correct", "")
    some(:wrong(hint)) => ("wrong", hint)
    none => ("unmarked", "")
  }
}
