// The pages that the teacher reads and prints.
import unicode
import ./counting { Count, count_answers }
import ./difficulty
import ./puzzle { Puzzle }

// A puzzle, and the path of the file that it was made from.
pub data Exercise { file: Text, puzzle: Puzzle }

const many_answers = 20

fn is_many(count: Count) -> Bool { count is not :exactly(answers) or answers >= many_answers }

pub fn overview(exercises: [Exercise]) -> Text {
  var rows: List<List<Text>> = [["Solution", "Lines", "Answers", "Difficulty"]]
  for exercise in exercises {
    solution = exercise.puzzle.solution
    answers = count_answers(solution)
    var row: List<Text> = [
      exercise.file,
      "{solution.lines.size}",
      answers.text(),
      difficulty.rate(solution).name,
    ]

    if is_many(answers) { row.push("many answers") }
    rows.push(row)
  }

  unicode.format_table(rows, [:left, :right, :right])
}
