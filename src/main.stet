// Turns short Python solutions into scrambled-line puzzles. This module reads the files and prints.
import cli
import io
import system
import ./answers
import ./puzzle { Puzzle }
import ./refusal { Refusal }
import ./reports { Exercise }
import ./solution { Solution }

// Makes scrambled-line puzzles from Python solutions, and marks the answers.
data Options {
  seed: u32 = 0,  // choose another shuffle
  command: Command,
}

type Command =
  | check(solutions: Files)  // count each puzzle's answers, and rate it
  | worksheet(solutions: Files)  // print the puzzles for students
  | key(solutions: Files)  // print an answer to each, and what its lines read and change
  | mark(answers: cli.File, solutions: Files)  // mark a CSV file of student,puzzle,order

type Files = List<cli.File> where it.size > 0

Options is cli.Cli { seed as "--seed N", command as "COMMAND" }

// `problems` are the inputs that were left out of `text`, each with its place and the reason.
type Outcome { text: Text, problems: List<Text> }

type Unreadable { message: Text }

fn run(options: Options) -> Outcome {
  var problems = List<Text>()
  text = match options.command {
    :check(files) => reports.overview(load(files, options.seed, edit problems))
    :worksheet(files) => reports.worksheet(load(files, options.seed, edit problems))
    :key(files) => reports.answer_key(load(files, options.seed, edit problems))
    :mark(sheet, files) => mark(sheet, load(files, options.seed, edit problems), edit problems)
  }

  Outcome { text, problems }
}

fn load(files: [cli.File], seed: u32, edit problems: List<Text>) -> List<Exercise> {
  var exercises = List<Exercise>()
  for file in files {
    bytes = io.read(file.path()) catch e { fail Unreadable { message: "{e}" } }
    puzzle = Puzzle.of(Solution.of(decode(bytes)), seed) catch refusal {
      problems.push("{file.text()}, line {refusal.row}: {refusal.reason}")
      continue
    }

    exercises.push(Exercise { file: file.text(), puzzle })
  }

  exercises
}

fn mark(sheet: cli.File, exercises: [Exercise], edit problems: List<Text>) -> Text {
  text = io.read_text(sheet.path()) catch e { fail Unreadable { message: "{e}" } }
  marks = answers.mark_all(text, exercises) catch e {
    fail Unreadable { message: "{sheet.text()}: {e}" }
  }

  for answer in marks.unmarked {
    reason = match answer.obstacle {
      :unknown_code(code) =>
        "no puzzle has the code `{code}`. Is it mistyped, or has the solution or the seed changed?"
      :shared_code(code) =>
        "different puzzles have the code `{code}`. Mark each one's answers separately."
      :too_few_cells => "the row has too few cells"
      :too_many_cells => "the row has too many cells. Does one with a comma need quotes?"
    }

    problems.push("{sheet.text()}, line {answer.row}: {reason}")
  }

  marks.table
}

fn decode(bytes: [u8]) -> Str {
  bytes.utf8() else {
    damaged = bytes.split('\n').list().find_where(line => line.utf8() is none)
      else panic("no character spans two lines")
    fail Refusal { row: damaged + 1, reason: "the text isn't UTF-8" }
  }
}

fn complain(exit_code: u8, message: Str) -> u8 {
  io.report(exit_code, "puzzles: {system.unquoted_line(message)}")
}

fn main() -> u8 {
  options = cli.read<Options>("puzzles") catch e { return cli.report(e) }
  outcome = run(options) catch e { return complain(2, e.message) }

  var exit_code: u8 = 0
  for problem in outcome.problems { exit_code = complain(1, problem) }
  io.with_stdout(add => add(outcome.text)) catch e {
    return complain(3, "the output is incomplete: {e}")
  }

  exit_code
}
