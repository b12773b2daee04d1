// Gathers each student's points, and adds them up.
import unicode
import ./answers { Table }
import ./grading { Entry, Grades, cell_for }
import ./scoring { Score }

// The answer that counts for a student and a puzzle, and its line in the file.
pub data Counted { line: Size, score: Score }

// `counted` is by the puzzle's column.
pub data Student { name: Text, counted: Map<Size, Counted> = Map(), has_unmarked: Bool = false }

pub fn is_nameless(student: Str) -> Bool { student.is_blank() }

// The students in order of first appearance, each by what the spellings of their name share.
pub fn students_in(entries: [Entry]) -> Map<Text, Student> {
  var students = Map<Text, Student>()
  for entry in entries {
    if is_nameless(entry.student) { continue }
    name = unicode.trim(entry.student)
    edit student = students.get_or_insert(unicode.name_key(name), Student { name })
    match entry.grade {
      some(grade) => student.counted[grade.puzzle] = Counted {
        line: entry.line,
        score: grade.score,
      }
      none => student.has_unmarked = true
    }
  }

  students
}

// A student's points for each puzzle, and their total unless that could be too low.
data Standing { points: List<Size?>, total: Size? }

fn Student.standing(self, puzzles: Size) -> Standing {
  points = List.filled_by(puzzles, puzzle => @counted.get(puzzle)?.score.points)
  Standing { points, total: if @has_unmarked { none } else { points.sum(cell => cell else 0) } }
}

pub fn list_students(grades: Grades) -> Text {
  codes = grades.columns.map(column => column.code)
  out_of = grades.columns.sum(column => column.scheme.worth())
  var table = Table(["student"] + codes + ["total", "out_of"])
  for _, student in students_in(grades.entries) {
    standing = student.standing(codes.size)
    total = if standing.total is some(sum) { "{sum}" } else { "unmarked" }
    table.add([student.name] + standing.points.map(cell_for) + [total, "{out_of}"])
  }

  table.take_text()
}
