// A puzzle as the teacher and the students know it, by its file and its code.
import printf
import ./puzzle { Puzzle }

// `file` is the path of the solution that the puzzle was made from.
pub data Exercise { file: Text, puzzle: Puzzle }

// What a student writes down to say which puzzle an answer is for, such as average-3fa91c.
pub fn Exercise.code(self) -> Text {
  (before, after) = @file.cut_last('/')
  name = (after else before).trim_suffix(".py")
  "{printf.replace_control_chars(name)}-{@puzzle.fingerprint()}"
}
