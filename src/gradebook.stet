// Gathers each student's points, and adds them up.
import unicode
import ./csv_table { Table, cell_for }
import ./grading { Entry, Grades }
import ./scoring { Score }

// The answer that counts for a student and a puzzle, and its line in the file.
pub data Counted { line: Size, score: Score }

// `counted` is by the puzzle's column.
pub data Student { name: Text, counted: Map<Size, Counted> = Map(), has_unmarked: Bool = false }

pub fn is_nameless(student: Str) -> Bool { student.is_blank() }

// The students in order of first appearance, each by what the spellings of their name share.
pub fn students_in(entries: [Entry]) -> Map<Text, Student> {
  // Everyone who's named is listed, with what their own rows say and nothing from anyone else's.
  claim every entry in entries {
    entry.student.is_blank() or result.has(unicode.name_key(entry.student))
  }

  claim every key, student in result { follows_from(student, key, entries) }

  var students = Map<Text, Student>()
  for at, entry in entries {
    invariant every done in entries[..at] {
      done.student.is_blank() or students.has(unicode.name_key(done.student))
    }

    invariant every key, student in students { follows_from(student, key, entries[..at]) }

    if is_nameless(entry.student) { continue }
    name = unicode.trim(entry.student)
    edit student = students.get_or_insert(unicode.name_key(entry.student), Student { name })
    match entry.grade {
      some(grade) => student.counted[grade.puzzle] = Counted {
        line: entry.line,
        score: grade.score,
      }
      none => student.has_unmarked = true
    }
  }

  students
}

spec fn is_by(entry: Entry, key: Str) -> Bool {
  not entry.student.is_blank() and unicode.name_key(entry.student) == key
}

// Whether this has the last marked answer to each puzzle, of those that have this student's name.
spec fn follows_from(student: Student, key: Str, entries: [Entry]) -> Bool {
  student.has_unmarked == entries.any(entry => is_by(entry, key) and entry.grade is none)
    and every puzzle: Size {
      last = entries.last_where(entry => is_by(entry, key) and entry.grade?.puzzle == puzzle)
      student.counted.get(puzzle)?.score == last?.grade?.score
    }
}

// A student's points for each puzzle, and their total unless that could be too low.
data Standing { points: List<Size?>, total: Size? }

fn Student.standing(self, puzzles: Size) -> Standing {
  claim result.points.size == puzzles
  claim every puzzle, cell in result.points { cell == @counted.get(puzzle)?.score.points }

  // A total is the sum of its row, and there's none if a row of theirs is unmarked.
  claim (result.total is none) == @has_unmarked
  claim if result.total is some(total) { total == result.points.sum(cell => cell else 0) }

  points = List.filled_by(puzzles, puzzle => @counted.get(puzzle)?.score.points)
  Standing { points, total: if @has_unmarked { none } else { points.sum(cell => cell else 0) } }
}

pub fn list_students(grades: Grades) -> Text {
  codes = grades.columns.map(column => column.code)
  out_of = grades.columns.sum(column => column.scheme.worth())
  var table = Table(["student"] + codes + ["total", "out_of"])
  for _, student in students_in(grades.entries) {
    standing = student.standing(codes.size)
    total = if standing.total is some(sum) { "{sum}" } else { "unmarked" }
    table.add([student.name] + standing.points.map(cell_for) + [total, "{out_of}"])
  }

  table.take_text()
}
