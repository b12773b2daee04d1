# Notes

## Open questions
- **Should calls and annotations free a read of part of a parameter, as they do an update?** In
  `def show(record):`, after `name, marks = record`, `name.upper()` still keeps its order with
  `marks.pop()`, even if every call passes a string first. The owner's rule is that a method that
  changes a list keeps its order whatever the calls pass, and no ticket has lifted it.

## Rules that must always hold
1. An order that reads a variable too early, changes which value a line sees, or changes what's
   printed, when the solution runs as written, is never accepted.
2. A student who swaps two independent assignments gets full credit. So does one who swaps two
   updates of different names that share nothing, wherever calls or annotations show that they hold
   numbers or strings. So does a swap that README.md allows of two assignments to different items,
   or of two that only share a called function's `assert` or `raise`. Reusing a name for a new value
   makes no difference to the later lines of that block, or of the blocks inside them. Within
   README.md's limits, a number or a string that came with a list isn't taken for the list, at the
   top level or in a function, whether a line reads it or updates it.
3. No puzzle is handed out already solved, in the teacher's order or in any other that works. Nor
   does a head start solve it: copying the remaining letters down the page never gets full credit.
4. The count that the teacher sees is the number of different programs that get full credit.
5. When a solution uses something that the analysis can't follow, the teacher is told which line and
   why, and no puzzle is made from it.
6. A solution is never run, and no token is used unless the source has it at that position.
7. An answer is never marked against a puzzle other than the one that the student was given.
8. Each answer in the file gets one row from `mark` and from `points`, and an uneven row never
   changes another row's mark. An order that's spread over several cells, one of which holds more
   than one letter, is never marked wrong.
9. An answer earns all of its puzzle's points if `mark` calls it correct, and never otherwise.
10. In a puzzle with up to 10,000 answers, one slip from any right answer costs two points at most.
11. A total is the sum of its row, and no student's rows change another's points.
12. The letters that are filled in are always the start of an order that gets full credit.
13. A head start never changes a puzzle's code, a line's letter, or any answer's mark or points.

## Other rules that a user would notice
- An answer that repeats, omits or invents a letter is wrong, and its hint says which.
- Slips are counted in the letters as `mark` reads them. So a `<` is an invented letter, and with 26
  lines or fewer, `10` is two.
- The headings are the first row that isn't blank. A heading that's repeated stops the marking.
- A blank heading that isn't one of those straight after `order` is a column, which is ignored.
- An uneven row goes to the name that `mark` lists for it. If `student` comes after the cell that's
  split or missing, that may be a letter of the order, or blank, and for an unquoted `Lee, Bo` it's
  `Lee`. Then the real student's total isn't `unmarked`, and only the line on standard error shows
  that it may be low.
- A cell of an order that has only punctuation, such as `-`, isn't blank, and holds no letter.
- `Weiß` and `Weiss` are one student, since both are `WEISS` in capitals. So are two names that
  differ only in whether an accent was typed as a character of its own.
- A puzzle with over 10,000 answers gets its warning even if nobody answered it, unless its code is
  shared.
- `points` lists a row with a blank name, as `mark` does. `gradebook` and `summary` report such a
  row twice if it's also unmarked, once for each reason.
- A student whose total is `unmarked` still counts in `summary`, with the answers that were marked.
- A hint names one mistake: a layout that Python would reject or that skips a level of indentation,
  or else a variable with no value yet, or else a line in the wrong block, or else a pair of lines.
- A hint says that a variable has no value yet if no line above sets it, even where a condition
  guards the read. It never does once a line has moved into or out of a function.
- An answer's letters may be in either case, with any spaces, punctuation or symbols around them,
  apart from `<` and the common arrows that point left. With 26 lines or fewer, they need nothing
  between them.
- An order that only happens to behave the same is wrong, as when two updates of one total, or two
  `elif` branches that exclude each other, are swapped.
- Two assignments to one variable keep their order, even if nothing reads the first.
- `total += area(1)` is an update, and not an assignment to a plain name, so an `assert` in `area`
  ties it to other lines.
- For a swap of items, a dict comprehension counts as written in braces. After `a = b = {}`, the
  uses of both names count. A name still counts as a list if it can also hold something whose items
  can't be assigned to, such as None or a string.
- A function that the top level never calls could be passed anything that its annotations allow, and
  its own calls pass that on. An unannotated value that it passes on as it is doesn't outrank the
  other function's annotation.
- Two lists in one container are told apart just as a number is from a list, by unpacking, a written
  position or a plain string key.
- A bare `list`, `tuple`, `set` or `dict`, or an annotation in quotes, says nothing about what's
  inside. `int | None` counts as a number.
- `n *= k` makes a list if `k` is one. Unless calls or annotations rule that out, the updates of
  `n`, and of any name that's given its value, count as changing that one list.
- Calls to `input` keep their order with each other and with `print`.
- Random draws keep their order only if the solution calls `random.seed`.
- A line that only gives names constant values, such as `total = 0`, may cross a `return`, a `raise`
  or an `assert`. No other line may, apart from README.md's rule for calls that check their
  arguments, and nothing may cross a `break` or a `continue` in its loop.
- A solution is refused if every order of it works, or if it plainly uses a name before that has a
  value.
- Each statement needs a line of its own, so `a; b` and `if a: b` are refused. One that spans rows
  is joined into one puzzle line, unless a string spans them. A refusal names its first row.
- Solutions are UTF-8, and are handed out with four spaces for each level of indentation. A tab
  between two tokens is handed out as a space.
- The invisible marks of direction U+200E, U+200F and U+061C are left out of a printed line, and the
  solution isn't refused.
- The task is the docstring as Python's `help` shows it, so it keeps its layout, and `\n` in it is a
  line break unless the string is raw.
- Brackets may nest 200 deep, and a chain of operators may be about 300 long.
- A puzzle's code is its file's name and six hex digits of a hash. Editing comments, spacing or the
  docstring keeps it. Any other edit has about one chance in 16 million of keeping it.
- If different puzzles that are marked together happen to have one code, its answers are unmarked.
- A puzzle's shuffle is the first that its seed draws that isn't a right answer. So when more orders
  come to be accepted, it keeps its shuffle and its code, unless that shuffle is one of them.
- A puzzle whose head start is cut short at one N may get all N letters at a larger one.
- With `--start` above 0, the instructions have their extra line even if no puzzle gets a letter.
- A `--start` of 2^63 or more is a wrong command line.
