// Why a solution can't become a puzzle, in words for the teacher. `row` is a line of the file.
pub data Refusal { row: Int, reason: Text }
