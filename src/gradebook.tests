import csv
import ./answers { Sheet }
import ./exercise { Exercise }
import ./helpers { exercise_of, key_of, prints }

// What's written, how it's shown, and who it is.
table Name | written: Str | shown: Str | person: Int {
  ana      | "Ana"        | "Ana"      | 1
  loud_ana | " ANA\t"     | "ANA"      | 1
  anna     | "An a"       | "An a"     | 2
  zoe      | "Zoë\u{a0}"  | "Zoë"      | 3
  loud_zoe | "ZOË"        | "ZOË"      | 3
  empty    | ""           | ""         | 0
  spaces   | " \u{a0}"    | ""         | 0
}

type Task = first | second
type Reply = right | one_slip | blank | unknown_code | cut

fn row_for(name: Name, exercise: Exercise, reply: Reply) -> Text {
  key = key_of(exercise.puzzle)
  "{name.written}," + match reply {
    :right => "{exercise.code()},{key.join(" ")}\n"
    :one_slip => "{exercise.code()},{key[1..].join(" ")}\n"
    :blank => "{exercise.code()},\n"
    :unknown_code => "p,A\n"
    :cut => "{exercise.code()}\n"
  }
}

test "each student's row follows from their own answers" (rows: List<(Name, Task, Reply)>) {
  worth = [3, 5]
  exercises = worth.map(lines => exercise_of(prints(lines), "p{lines}.py"))
  text = rows.map(((name, task, reply)) => row_for(name, exercises[Int(task)], reply)).join("")
  listed = list_students(Grades.of(Sheet.of("student,puzzle,order\n" + text, exercises)))

  var expected = List<List<Text>>()
  for at, (name, _, _) in rows {
    if name.person == 0 or rows[..at].any(row => row.0.person == name.person) { continue }
    own = rows.filter(row => row.0.person == name.person)
    marked = own.filter(row => row.2 is :right | :one_slip | :blank)
    cells = Task.all.map(task => match marked.last_where(row => row.1 == task) {
      some((_, _, :right)) => "{worth[Int(task)]}"
      some((_, _, :one_slip)) => "{worth[Int(task)] - 2}"
      some(_) => "0"
      none => ""
    })

    total = if marked == own { "{cells.sum(cell => cell.to_int() else 0)}" } else { "unmarked" }
    expected.push([name.shown, cells[0], cells[1], total, "8"])
  }

  expect csv.rows(listed, ',')[1..] == expected
}
