// Gives points to each of a class's answers.
import ./answers { Sheet, Table }
import ./scoring { Scheme, Score }

// A puzzle that can be marked.
pub data Column { code: Text, scheme: Scheme }

// `puzzle` is a position among the columns.
pub data Grade { puzzle: Size, score: Score }

// A row of the answers. It has no grade if it's unmarked.
pub data Entry { line: Size, student: Text, code: Text, grade: Grade? }

pub data Grades { columns: List<Column>, entries: List<Entry> }

pub fn Grades.of(sheet: Sheet) -> Grades {
  claim result.columns.size == sheet.exercises.size and result.entries.size == sheet.rows.size
  claim every at, column in result.columns {
    identical(column.scheme.puzzle, sheet.exercises[at].puzzle)
  }

  // Each row's grade comes from that row and its puzzle alone.
  claim every at, row in sheet.rows {
    entry = result.entries[at]
    entry.student == row.student and match row.content {
      :answer(puzzle, order) => entry.grade
        == Grade { puzzle, score: result.columns[puzzle].scheme.score(order) }
      :unmarked(_) => entry.grade is none
    }
  }

  columns = sheet.exercises.map(exercise => {
    Column { code: exercise.code(), scheme: Scheme.of(exercise.puzzle) }
  })

  entries = sheet.rows.map(row => {
    grade: Grade? = match row.content {
      :answer(puzzle, order) => Grade { puzzle, score: columns[puzzle].scheme.score(order) }
      :unmarked(_) => none
    }

    Entry { line: row.line, student: row.student, code: row.code, grade }
  })

  Grades { columns, entries }
}

pub fn list_points(grades: Grades) -> Text {
  var table = Table(["student", "puzzle", "mark", "points", "out_of", "hint"])
  for entry in grades.entries {
    (word, hint) = answers.describe(entry.grade?.score.mark)
    points = entry.grade?.score.points
    out_of = entry.grade.map(grade => grades.columns[grade.puzzle].scheme.worth())
    table.add([entry.student, entry.code, word, cell_for(points), cell_for(out_of), hint])
  }

  table.take_text()
}

pub fn cell_for(number: Size?) -> Text {
  if number is some(known) { "{known}" } else { "" }
}
