// The pages that the teacher reads and prints.
import printf
import unicode
import ./counting { Count, count_answers }
import ./difficulty
import ./effects { Effects, Place }
import ./exercise { Exercise }
import ./head_start { LetterCount }
import ./puzzle { label }
import ./solution { Solution }

const many_answers = 20

fn is_many(count: Count) -> Bool { count is not :exactly(answers) or answers >= many_answers }

pub fn overview(exercises: [Exercise]) -> Text {
  var rows: List<List<Text>> = [["Solution", "Lines", "Answers", "Difficulty"]]
  for exercise in exercises {
    solution = exercise.puzzle.solution
    answers = count_answers(solution)
    var row: List<Text> = [
      exercise.file,
      "{solution.lines.size}",
      answers.text(),
      difficulty.rate(solution).name,
    ]

    if is_many(answers) { row.push("many answers") }
    rows.push(row)
  }

  unicode.format_table(rows, [:left, :right, :right])
}

const instructions = """
  Name: ______________________________

  Put each program's lines back in order, and write their letters in that order.
  Use every line once. The indentation is already right. More than one order may work.

  """

pub fn worksheet(exercises: [Exercise], start: LetterCount, edit warnings: List<Text>) -> Text {
  if exercises.is_empty() { return "" }
  var page = Text(instructions)
  if start > 0 {
    page.add("Letters that are already filled in are part of your answer.\n")
  }

  for exercise in exercises {
    puzzle = exercise.puzzle
    page.add("\n{heading(exercise)}\n")
    for line in puzzle.solution.task.lines() { page.add("{printf.replace_control_chars(line)}\n") }

    var rows = List<List<Text>>()
    for position, line in puzzle.handout.lines {
      rows.push(["  {label(position)} |", puzzle.solution.lines[line].indented()])
    }

    given = head_start.letters(puzzle, start)
    if given.size < start {
      warnings.push(
        "`{exercise.code()}` gets a head start of {given.size}, since more would solve it"
      )
    }

    order = List.filled_by(rows.size, at => given.get(at) else "___")
    page.add("\n{unicode.format_table(rows, [:right])}\nOrder: {order.join(" ")}\n")
  }

  page
}

fn heading(exercise: Exercise) -> Text {
  "Puzzle {exercise.code()} ({difficulty.rate(exercise.puzzle.solution).name})"
}

// The teacher's own order, and what the analysis found, which shows why two lines can't swap.
pub fn answer_key(exercises: [Exercise]) -> Text {
  exercises
    .map(exercise => {
      solution = exercise.puzzle.solution
      var rows: List<List<Text>> = [["", "Line", "Reads", "Changes"]], labels = List<Text>()
      for line, usage in solution.usage {
        labels.push(exercise.puzzle.label_of(line))
        effects = usage.effects
        reads = effects.reads.filter(
          place => place is not :reached(_) and item_name(effects, place) is none
        )
        rows.push([
          labels[line],
          solution.lines[line].indented(),
          describe(solution, effects, reads),
          describe(solution, effects, effects.changes.filter(place => place is not :output_of(_))),
        ])
      }

      answers = count_answers(solution).text()
      "{heading(exercise)}\nOrder: {labels.join(" ")}\nOrders that work: {answers}\n\n"
        + unicode.format_table(rows, [])
    })
    .join("\n")
}

fn describe(solution: Solution, effects: Effects, places: Set<Place>) -> Text {
  names =
    places.filter_map(place => item_name(effects, place) else place_name(solution, effects, place))
  Set.of(names).keys().join(", ")
}

// Such as `prime[0]`, if that's all that the line changes in this place.
fn item_name(effects: Effects, place: Place) -> Text? {
  (some(:to_item(item)), :object(object)) = (effects.assignment, place) else return none
  if item.used.has(object) or not effects.changes.has(place) { return none }
  "{item.container.name}[{item.key}]"
}

// An object that nothing changes has no name, and ties no lines together.
fn place_name(solution: Solution, effects: Effects, place: Place) -> Text? {
  match place {
    :variable(variable) => variable.name
    :object(object) => "{try solution.object_names.get(object)}[...]"
    :console => "(the screen)"
    :chance => "(random numbers)"
    :output_of(_) => "(earlier output)"
    :reached(:error) if effects.assignment == :quiet => "(may raise an error)"
    :reached(_) => "(what runs next)"
  }
}
