// Sums up how the class did on each puzzle, from the answers that count in the gradebook.
import ./csv_table { Table }
import ./gradebook { Counted }
import ./grading { Grades }

pub fn list_puzzles(grades: Grades) -> Text {
  students = gradebook.students_in(grades.entries).values()
  var table = Table(["puzzle", "students", "correct", "average", "out_of", "hint", "times"])
  for puzzle, column in grades.columns {
    counted = students.filter_map(student => student.counted.get(puzzle))
    correct = counted.count(answer => answer.score.mark is :correct)
    mean = average(counted.map(answer => answer.score.points))?.text() else ""
    (hint, times) = if commonest_hint(counted) is some((text, count)) {
      (text, "{count}")
    } else {
      ("", "")
    }

    out_of = column.scheme.worth()
    table.add([column.code, "{counted.size}", "{correct}", mean, "{out_of}", hint, times])
  }

  table.take_text()
}

type Tenths = Decimal(1)

// Returns none if there are no points.
fn average(points: [Size]) -> Tenths? { Tenths.from_ratio(points.sum(), points.size, :half_up) }

// The hint, and how many got it. A tie goes to the one that comes first in the file.
fn commonest_hint(counted: [Counted]) -> (Text, Int)? {
  var times = Map<Text, Int>()
  for answer in counted.sorted_by(answer => answer.line) {
    if answer.score.mark is :wrong(hint) { times.increment(hint) }
  }

  commonest = try times.entry_list().max_by(entry => entry.value)
  (commonest.key, commonest.value)
}
