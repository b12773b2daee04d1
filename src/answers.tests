import ./grading { list_marks }
import ./helpers { exercise_of, key_of }

test "each answer gets a row, or the whole file is refused" {
  exercise = exercise_of("a = 1\nprint(a)")
  proper = "student,puzzle,order\n"
  headings = each(proper, "", "\n", ",,\n", "name,code,answer\n", "student,puzzle,\n")
  (code, count) = (each(exercise.code(), "unknown"), each(0..=3))
  text = headings + "Ana,{code},B A\n".repeat(count) + each("", "\n", ",,\n")
  sheet = Sheet.of(text, [exercise]) catch _ {
    expect headings != proper
    return
  }

  expect list_marks(sheet).count("Ana,") == count
}

test "blank rows above the headings are skipped too" {
  expect Sheet.of(",,\n \nstudent,puzzle,order\nAna,p,A\n", []).rows
    == [Row { line: 4, student: "Ana", code: "p", content: :unmarked(:unknown_code("p")) }]
}

// An answer, before its row is damaged. Only the right order has a comma.
table Kind | order: Str | has_code: Bool | mark: Str {
  right    | "B,A"      | true           | "correct"
  wrong    | "A B"      | true           | "wrong"
  unknown  | "B A"      | false          | "unmarked"
}

type Damage = intact | unquoted | cut(Few) | padded(Few) | blank(Few)
type Few = Int where 1 <= it <= 5

test "each row's mark depends on that row alone" (rows: List<(Kind, Damage)>) {
  exercise = exercise_of("a = 1\nprint(a)")
  headings = each("student,puzzle,order", "note,puzzle,student,order", "student,puzzle,order,note")
  names = headings.split(',').map(name => Text(name))
  var text = "{headings}\n", expected = List<List<Text>>()
  for at, (kind, damage) in rows {
    if damage is :blank(count) {
      text.add(" " + ",".repeat(count - 1) + "\n")
      continue
    }

    var cells = names.map(name => match name {
      "student" => "s{at}"
      "puzzle" => if kind.has_code { exercise.code() } else { "p" }
      "order" => if damage == :unquoted { Text(kind.order) } else { "\"{kind.order}\"" }
      else => "late"
    })

    if damage is :cut(count) { cells.truncate(max(names.size - count, 1)) }
    if damage is :padded(count) { cells.grow_by(count, "") }
    text.add(cells.join(",") + "\n")

    is_long = damage is :padded(_) or (damage == :unquoted and kind == :right)
    is_unmarked = damage is :cut(_) or (is_long and not headings.ends_with("order"))
    shown = ["student", "puzzle"].map(name => {
      Text(cells.get(names.find_where(heading => heading == name) else panic("it's one")) else "")
    })

    expected.push(shown + [if is_unmarked { "unmarked" } else { Text(kind.mark) }])
  }

  sheet = Sheet.of(text, [exercise])
  listed = csv.rows(list_marks(sheet), ',')[1..]
  expect listed.map(row => copy row[..3]) == expected
  expect listed.all(row => row[3].is_empty() == (row[2] != "wrong"))
  expect sheet.rows.count(row => row.content is :unmarked(_))
    == expected.count(row => row[2] == "unmarked")
}

type Heading = student | puzzle | order | notes
type Letter = a | b | c

fn three_lines() -> Exercise { exercise_of("a = 1\nb = 2\nprint(a, b)") }

// Each heading once, beginning with these.
fn all_headings(first: [Heading]) -> List<Heading> {
  var headings = Set.of(first)
  headings.extend(Heading.all)
  headings.keys()
}

test "a letter in each cell is marked as in one cell" (first: List<Heading>, order: List<Letter>) {
  exercise = three_lines()
  letters = order.map(letter => Text(letter.name))
  var headings = List<Text>(), cells = List<Text>()
  for heading in all_headings(first) {
    var under: List<Text> = match heading {
      :student => ["Ana"]
      :puzzle => [exercise.code()]
      :order => copy letters
      :notes => [each("", "b", "came late")]
    }

    if heading == :order { under.grow_by(each(0, 2), "") }
    under.grow_to(max(under.size, 1), "")
    headings.push(heading.name)
    headings.grow_by(under.size - 1, "")
    cells += under
  }

  plain = "student,puzzle,order\nAna,{exercise.code()},{letters.join(" ")}"
  expect list_marks(Sheet.of("{headings.join(",")}\n{cells.join(",")}", [exercise]))
    == list_marks(Sheet.of(plain, [exercise]))
}

// What may turn up under the order's headings.
table Cell | text: Str | letters: Int {
  empty    | ""        | 0
  spaces   | "  "      | 0
  dash     | "-"       | 0
  a        | "A"       | 1
  b        | " b. "    | 1
  c        | "C"       | 1
  accented | "É"       | 1
  pair     | "A C"     | 2
  joined   | "BC"      | 2
  name     | " Bo"     | 2
  note     | "late"    | 4
}

fn marks_in(text: Str, exercise: Exercise) -> List<Text> {
  csv.rows(list_marks(Sheet.of(text, [exercise])), ',')[1..].map(row => Text(row[2]))
}

test "only an order in one cell, or with a letter in each, is ever wrong" (more: List<Cell>) {
  exercise = three_lines()
  cells = [each(Cell.all)] + more.first_items(each(1..=4))
  order = cells.map(cell => Text(cell.text)).join(",")
  is_sure =
    cells.count(cell => cell is not :empty | :spaces) < 2 or cells.all(cell => cell.letters < 2)
  expected = match marking.mark(exercise.puzzle, order) {
    :correct => "correct"
    :wrong(_) => if is_sure { "wrong" } else { "unmarked" }
  }

  (later_headings, later_cells) = each(("", ""), (",".repeat(cells.size) + "notes", ",late"))
  text = "puzzle,student,order{later_headings}\n{exercise.code()},Lee,{order}{later_cells}"
  expect marks_in(text, exercise) == [expected]
}

test "a stray comma in a name or a note never makes a right answer wrong" (first: List<Heading>) {
  exercise = three_lines()
  headings = all_headings(first)
  key = key_of(exercise.puzzle).join(each(" ", "", ","))
  cells = headings.map(heading => match heading {
    :student => Text(each("Lee", "Lee, Bo", "Lee, Bo, Jr."))
    :puzzle => exercise.code()
    :order => key
    :notes => Text(each("late", "late, again"))
  })

  names = headings.map(heading => Text(heading.name))
  text = "{names.join(",")}\n{cells.join(",")}{each("", ",no heading")}"
  expect marks_in(text, exercise) is ["correct" | "unmarked"]
}
