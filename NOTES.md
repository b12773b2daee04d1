# Notes

## Open questions
There are none.

## Rules that must always hold
1. An order that reads a variable too early, changes which value a line sees, or changes what's
   printed, when the solution runs as written, is never accepted.
2. A student who swaps two independent assignments gets full credit. So does one who swaps two
   updates of different names that share nothing, wherever calls or annotations show that they hold
   numbers or strings, or makes any other swap that README.md allows. Within README.md's limits, a
   name that's reused, or a number or a string that came with a list, costs no credit.
3. No puzzle is handed out already solved, in the teacher's order or in any other that works.
4. A head start is always the start of an order that gets full credit, and copying the remaining
   letters down the page never finishes one. It changes no code, letter, mark or points.
5. The count that the teacher sees is the number of different programs that get full credit.
6. When a solution uses something that the analysis can't follow, the teacher is told which line and
   why, and no puzzle is made from it.
7. A solution is never run, and no token is used unless the source has it at that position.
8. An answer is never marked against a puzzle other than the one that the student was given.
9. Each answer in the file gets one row from `mark` and from `points`. No row, even an uneven one,
   changes another row's mark, and no student's rows change another's points. A total is the sum of
   its row. README.md has the limits on telling rows and students apart.
10. An order that's spread over several cells, one of which holds more than one letter, is never
    marked wrong.
11. An answer earns all of its puzzle's points if `mark` calls it correct, and never otherwise. In a
    puzzle with up to 10,000 answers, one slip from any right answer costs two points at most.

## Other rules that a user would notice

### Solutions
- A solution is refused if every order of it works, or if it plainly uses a name before that has a
  value.
- Each statement needs a line of its own, so `a; b` and `if a: b` are refused. One that spans rows
  is joined into one puzzle line, unless a string spans them. A refusal names its first row.
- Brackets may nest 200 deep, and a chain of operators may be about 300 long.
- Solutions are UTF-8, and are handed out with four spaces for each level of indentation. A tab
  between two tokens is handed out as a space.
- The marks of direction that a printed line leaves out are U+200E, U+200F and U+061C.
- The task is the docstring as Python's `help` shows it, apart from those marks. So it keeps its
  layout, and `\n` in it is a line break unless the string is raw.

### Which orders work
- An order that only happens to behave the same is wrong. So these keep their order: two updates of
  one total, two `elif` branches that exclude each other, and two assignments to one variable, even
  if nothing reads the first.
- Calls to `input` keep their order with each other and with `print`. Random draws keep theirs only
  if the solution calls `random.seed`.
- A line that only gives names constant values, such as `total = 0`, may cross a `return`, a `raise`
  or an `assert`. No other line may, apart from README.md's rule for calls that check their
  arguments, which doesn't cover an update such as `total += area(1)`. Nothing may cross a `break`
  or a `continue` in its loop.
- For a swap of items, a dict comprehension counts as written in braces. After `a = b = {}`, the
  uses of both names count. A name still counts as a list if it can also hold something whose items
  can't be assigned to, such as None or a string.
- Two lists in one container are told apart just as a number is from a list, by unpacking, a written
  position or a plain string key.
- A function that the top level never calls could be passed anything that its annotations allow, and
  its own calls pass that on. An unannotated value that it passes on as it is doesn't outrank the
  other function's annotation.
- A bare `list`, `tuple`, `set` or `dict`, or an annotation in quotes, says nothing about what's
  inside. `int | None` counts as a number.
- `n *= k` makes a list if `k` is one. Unless calls or annotations rule that out, the updates of
  `n`, and of any name that's given its value, count as changing that one list.

### Worksheets
- A puzzle's code is its file's name and six hex digits of a hash. Editing comments, spacing or the
  docstring keeps it. Any other edit has about one chance in 16 million of keeping it. If different
  puzzles that are marked together happen to have one code, its answers are unmarked.
- A puzzle's shuffle is the first that its seed draws that isn't a right answer.
- A puzzle whose head start is cut short at one N may get all N letters at a larger one. With any N
  above 0, the instructions have their extra line even if no puzzle gets a letter. An N of 2^63 or
  more is a wrong command line.

### The file of answers
- The headings are the first row that isn't blank. A heading that's repeated stops the marking. A
  blank one that isn't among those straight after `order` is a column, which is ignored.
- An uneven row goes to the name that `mark` lists for it. If `student` comes after the cell that's
  split or missing, that may be a letter of the order, or blank, and for an unquoted `Lee, Bo` it's
  `Lee`. Then the real student's total isn't `unmarked`, and only the line on standard error shows
  that it may be low.
- An answer's letters may be in either case, with any spaces, punctuation or symbols around them,
  apart from `<` and the common arrows that point left, which are invented letters. With 26 lines or
  fewer, they need nothing between them, so `10` is two. Slips are counted in these same letters. A
  cell of an order that has only punctuation, such as `-`, isn't blank, and holds no letter.

### Hints and points
- A hint names one mistake: a letter that's repeated, left out or invented, or else a layout that
  Python would reject or that skips a level of indentation, or else a variable with no value yet, or
  else a line in the wrong block, or else a pair of lines.
- A hint says that a variable has no value yet if no line above sets it, even where a condition
  guards the read. It never does once a line has moved into or out of a function.
- A puzzle with over 10,000 answers gets its warning even if nobody answered it, unless its code is
  shared.
- `Weiß` and `Weiss` are one student, and so are two names that differ only in whether an accent was
  typed as a character of its own.
- `mark` and `points` list a row with a blank name. `gradebook` and `summary` report such a row
  twice if it's also unmarked, once for each reason.
- A student whose total is `unmarked` still counts in `summary`, with the answers that were marked.
