# Notes

## Open questions
- **May an assignment that follows a checked call move above an earlier `print`?** Take
  `print("Hi")`, `a = checked(n)` and `b = 10 / n`. If the check fails, the solution prints "Hi",
  but with `b` first it fails before it prints. That breaks rule 1, so the order stays wrong. It's
  accepted only where `b` plainly can't fail: it's a constant, or the arithmetic on whole numbers
  that README.md describes.
- **Is `total += area(1)` an assignment to a plain name?** It's taken to be an update, as elsewhere,
  so the `assert` in `area` still ties it to other lines.
- **Is a parameter a list that the solution makes, if each call passes one?** It's taken not to be,
  since a caller from outside could pass a dict. So assignments to its items keep their order.
- **Is `order` the last heading if blank ones follow it?** A spreadsheet may save
  `student,puzzle,order,,`. A column with no name could hold notes, so it counts as a column, and
  its cells are never part of the order.
- **Should the three invisible marks of direction be refused too?** The worksheet leaves U+200E,
  U+200F and U+061C out of a line, and doesn't replace them. Hebrew and Arabic strings often have
  them, and they don't show on paper, so such a solution is still accepted.

## Rules that must always hold
1. An order that reads a variable too early, changes which value a line sees, or changes what's
   printed, when the solution runs as written, is never accepted.
2. A student who swaps two independent assignments gets full credit. So does one who swaps two
   updates of different names that share nothing, wherever calls or annotations show that they hold
   numbers or strings. So does a swap that README.md allows of two assignments to different items,
   or of two that only share a called function's `assert` or `raise`.
3. No puzzle is handed out already solved, in the teacher's order or in any other that works.
4. The count that the teacher sees is the number of different programs that get full credit.
5. When a solution uses something that the analysis can't follow, the teacher is told which line and
   why, and no puzzle is made from it.
6. A solution is never run, and no token is used unless the source has it at that position.
7. An answer is never marked against a puzzle other than the one that the student was given.
8. Each answer in the file gets one row of marks, and an uneven row never changes another row's
   mark.

## Other rules that a user would notice
- Marks are all or nothing. An answer that repeats, omits or invents a letter is wrong, and its hint
  says which.
- The headings are the first row that isn't blank. A heading that's repeated stops the marking.
- A hint names one mistake: a layout that Python would reject or that skips a level of indentation,
  or else a variable with no value yet, or else a line in the wrong block, or else a pair of lines.
- A hint says that a variable has no value yet if no line above sets it, even where a condition
  guards the read. It never does once a line has moved into or out of a function.
- An answer's letters may be in either case, with any spaces, punctuation or symbols around them,
  apart from `<` and the common arrows that point left. With 26 lines or fewer, they need nothing
  between them.
- An order that only happens to behave the same is wrong, as when two updates of one total, or two
  `elif` branches that exclude each other, are swapped.
- Two assignments to one variable keep their order, even if nothing reads the first.
- For a swap of items, a dict comprehension counts as written in braces. After `a = b = {}`, the
  uses of both names count. A name still counts as a list if it can also hold something whose items
  can't be assigned to, such as None or a string.
- A function that the top level never calls could be passed anything that its annotations allow, and
  its own calls pass that on. An unannotated value that it passes on as it is doesn't outrank the
  other function's annotation.
- A bare `list`, `tuple`, `set` or `dict`, or an annotation in quotes, says nothing about what's
  inside. `int | None` counts as a number.
- `n *= k` makes a list if `k` is one. Unless calls or annotations rule that out, the updates of
  `n`, and of any name that's given its value, count as changing that one list.
- Calls to `input` keep their order with each other and with `print`.
- Random draws keep their order only if the solution calls `random.seed`.
- A line that only gives names constant values, such as `total = 0`, may cross a `return`, a `raise`
  or an `assert`. No other line may, apart from README.md's rule for calls that check their
  arguments, and nothing may cross a `break` or a `continue` in its loop.
- A solution is refused if every order of it works, or if it plainly uses a name before that has a
  value.
- Each statement needs a line of its own, so `a; b` and `if a: b` are refused. One that spans rows
  is joined into one puzzle line, unless a string spans them. A refusal names its first row.
- Solutions are UTF-8, and are handed out with four spaces for each level of indentation. A tab
  between two tokens is handed out as a space.
- The task is the docstring as Python's `help` shows it, so it keeps its layout, and `\n` in it is a
  line break unless the string is raw.
- Brackets may nest 200 deep, and a chain of operators may be about 300 long.
- A puzzle's code is its file's name and six hex digits of a hash. Editing comments, spacing or the
  docstring keeps it. Any other edit has about one chance in 16 million of keeping it.
- If different puzzles that are marked together happen to have one code, its answers are unmarked.
- A puzzle's shuffle is the first that its seed draws that isn't a right answer. So when more orders
  come to be accepted, it keeps its shuffle and its code, unless that shuffle is one of them.
