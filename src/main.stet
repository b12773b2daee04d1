// Turns short Python solutions into scrambled-line puzzles. This module reads the files and prints.
import cli
import io
import system
import ./answers { Obstacle, Sheet }
import ./counting
import ./exercise { Exercise }
import ./gradebook
import ./grading { Grades }
import ./head_start { LetterCount }
import ./puzzle { Puzzle }
import ./refusal { Refusal }
import ./reports
import ./solution { Solution }
import ./summary

// Makes scrambled-line puzzles from Python solutions, and marks the answers.
data Options {
  seed: u32 = 0,           // choose another shuffle
  start: LetterCount = 0,  // fill in the first N letters of each order on the worksheet
  command: Command,
}

type Command =
  | check(solutions: Files)  // count each puzzle's answers, and rate it
  | worksheet(solutions: Files)  // print the puzzles for students
  | key(solutions: Files)  // print an answer to each, and what its lines read and change
  | mark(answers: cli.File, solutions: Files)  // mark a CSV file of student,puzzle,order
  | points(answers: cli.File, solutions: Files)  // mark it, with part marks
  | gradebook(answers: cli.File, solutions: Files)  // list each student's points and total
  | summary(answers: cli.File, solutions: Files)  // show how the class did on each puzzle

type Files = List<cli.File> where it.size > 0

Options is cli.Cli {
  seed as "--seed N", start as "--start N", command as "COMMAND"
}

// `problems` are the inputs that were left out of `text`, each with its place and the reason.
// `warnings` don't change the exit code.
type Outcome { text: Text, problems: List<Text>, warnings: List<Text> }

type Unreadable { message: Text }

fn run(options: Options) -> Outcome {
  var problems = List<Text>(), warnings = List<Text>()
  text = match options.command {
    :check(files) => reports.overview(load(files, options.seed, edit problems))
    :worksheet(files) =>
      reports.worksheet(load(files, options.seed, edit problems), options.start, edit warnings)
    :key(files) => reports.answer_key(load(files, options.seed, edit problems))
    :mark(file, files) => grading.list_marks(read_sheet(file, files, options.seed, edit problems))
    :points(file, files) => {
      sheet = read_sheet(file, files, options.seed, edit problems)
      grading.list_points(grade(sheet, edit warnings))
    }
    :gradebook(file, files) => {
      sheet = read_sheet(file, files, options.seed, edit problems, needs_names: true)
      gradebook.list_students(grade(sheet, edit warnings))
    }
    :summary(file, files) => {
      sheet = read_sheet(file, files, options.seed, edit problems, needs_names: true)
      summary.list_puzzles(grade(sheet, edit warnings))
    }
  }

  Outcome { text, problems, warnings }
}

fn load(files: [cli.File], seed: u32, edit problems: List<Text>) -> List<Exercise> {
  var exercises = List<Exercise>()
  for file in files {
    bytes = io.read(file.path()) catch e { fail Unreadable { message: "{e}" } }
    puzzle = Puzzle.of(Solution.of(decode(bytes)), seed) catch refusal {
      problems.push("{file.text()}, line {refusal.row}: {refusal.reason}")
      continue
    }

    exercises.push(Exercise { file: file.text(), puzzle })
  }

  exercises
}

fn read_sheet(
  file: cli.File,
  solutions: [cli.File],
  seed: u32,
  edit problems: List<Text>,
  needs_names: Bool = false,
) -> Sheet {
  exercises = load(solutions, seed, edit problems)
  text = io.read_text(file.path()) catch e { fail Unreadable { message: "{e}" } }
  sheet = Sheet.of(text, exercises) catch e { fail Unreadable { message: "{file.text()}: {e}" } }
  for row in sheet.rows {
    if row.content is :unmarked(obstacle) {
      problems.push("{file.text()}, line {row.line}: {explain(obstacle)}")
    }

    if needs_names and gradebook.is_nameless(row.student) {
      problems.push("{file.text()}, line {row.line}: the name is blank, so the row is left out")
    }
  }

  sheet
}

fn explain(obstacle: Obstacle) -> Text {
  match obstacle {
    :unknown_code(code) =>
      "no puzzle has the code `{code}`. Is it mistyped, or has the solution or the seed changed?"
    :shared_code(code) =>
      "different puzzles have the code `{code}`. Mark each one's answers separately."
    :too_few_cells => "the row has too few cells"
    :too_many_cells => "the row has too many cells. Does one with a comma need quotes?"
    :unclear_order =>
      "the order's cells may hold something else too. Does a name need quotes, or a note a heading?"
  }
}

fn grade(sheet: Sheet, edit warnings: List<Text>) -> Grades {
  grades = Grades.of(sheet)
  for column in grades.columns {
    if column.scheme.is_all_or_nothing() {
      limit = counting.cap.with_commas()
      warnings.push("`{column.code}` has over {limit} answers, so it earns all or nothing")
    }
  }

  grades
}

fn decode(bytes: [u8]) -> Str {
  bytes.utf8() else {
    damaged = bytes.split('\n').list().find_where(line => line.utf8() is none)
      else panic("no character spans two lines")
    fail Refusal { row: damaged + 1, reason: "the text isn't UTF-8" }
  }
}

fn complain(exit_code: u8, message: Str) -> u8 {
  io.report(exit_code, "puzzles: {system.unquoted_line(message)}")
}

fn main() -> u8 {
  options = cli.read<Options>("puzzles") catch e { return cli.report(e) }
  outcome = run(options) catch e { return complain(2, e.message) }

  for warning in outcome.warnings { _ = complain(0, warning) }
  var exit_code: u8 = 0
  for problem in outcome.problems { exit_code = complain(1, problem) }
  io.with_stdout(add => add(outcome.text)) catch e {
    return complain(3, "the output is incomplete: {e}")
  }

  exit_code
}
