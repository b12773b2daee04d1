# Reviews

## 2027-01-07, at 0ad3bfa

**Tried,** with the built tool:
- 26 classroom solutions, such as sorts, searches, recursion, shared lists, iterators and seeded
  draws. 3,632 of their orders were marked, and the 230 that got full credit were run in Python. All
  behaved as the solution does, apart from the hang under "For the owner to decide".
- Answer files with a byte-order mark, other line ends, separators and encodings, stray quotes,
  uneven rows, formulas, odd names and repeated headings, and ones that were empty, cut short or
  piped.
- Solutions with tabs, CR LF, emoji and right-to-left text, one given twice or through a link, and
  ones named like Python's own modules, none of which was run. The edges of `--start` and `--seed`.
- 300 answers each to puzzles of 56 to 901 lines, some just under the counting cap. The slowest
  command took 11 s.

### Bugs, worst first

**1. With a letter in each cell, a headed column of notes gives everyone 0, with no warning.**
README.md allows a letter in each cell, and then says that "a column of notes needs a heading".
Follow both, and run `points a.csv examples/average.py`:

    student,puzzle,order,,,,,notes
    Ana,average-42bf64,E,A,C,B,D,late
    Ben,average-42bf64,A,E,C,B,D,

- *Right:* both orders work, so both earn 5 of 5. At the least, the rows should be `unmarked`.
  NOTES.md says that these blank headings count as columns, but no owner would want those marks.
- *Seen:* both are `wrong`, with 0 of 5, and the hints "Line A is left out." and "Line B is left
  out." Standard error is empty, and the exit code is 0. `gradebook` gives both a total of 0. The
  headings `puzzle,order,,,,,student` do the same.

**2. Swapping two independent assignments loses credit if the solution reuses a name for a new
list.** With this as spread.py, answer `spread-84fc10` with `E C D A B`, which swaps `low` and `high`:

    nums = map(int, input().split())
    nums = list(nums)
    low = min(nums)
    high = max(nums)
    print(high - low)

- *Right:* `correct`, 5 of 5, and 2 answers, by SPEC.md and by rule 2 of NOTES.md. The two lines only
  read a list, and no two names share one, so none of README.md's limits applies.
- *Seen:* `wrong`, 3 of 5, and "Line D uses what's in nums before line A has changed it.", though
  `min` changes nothing. `key` says that 1 order works. `worksheet --seed 324` hands the puzzle out
  in that very order, so it's already solved, against rule 3.

The usual way to work on a copy does the same. With this as drop.py, `F H C G E D A B` for
`drop-c827a6` swaps `best` and `count`. It earns 6 of 8, though `marks` never changes. README.md's
limit on names that may share a list could be stretched to cover this one.

    def drop_lowest(scores):
        scores = sorted(scores)
        scores.pop(0)
        return scores
    marks = [70, 90, 80]
    best = drop_lowest(marks)
    count = len(marks)
    print(best, count)

Both swaps get full credit once the new list has a name of its own.

**3. A Turkish name in capitals is a second student.** Run `gradebook a.csv examples/average.py`:

    student,puzzle,order
    Yılmaz,average-42bf64,A
    YILMAZ,average-42bf64,E A C B D

- *Right:* one row, `Yılmaz,5,5,5`. README.md says that names that differ only in case are one
  student, and NOTES.md joins `Weiß` and `Weiss` because they're alike in capitals, as these are.
- *Seen:* `Yılmaz,0,0,5` and `YILMAZ,5,5,5`, with exit code 0. `summary` counts two students.
  `İpek` and `ipek` are split too.

**4. A mark of direction in the task is printed as `�`.** Run `worksheet` on a solution whose
docstring is `שלום`, then the character U+200F, then ` world`.

- *Right:* the task, with nothing visible added. NOTES.md says that it's the docstring as `help`
  shows it, and that these marks are left out of a printed line, as they are in the code.
- *Seen:* U+FFFD in the mark's place, on the students' sheet, with no warning.

### For the owner to decide

The documents name or imply each of these. Each was tried, and could hurt someone.

- **An order that the analysis can't show to work counts as wrong, even in the handout.** Take
  `def move(p, dx, dy):`, with `p[0] += dx` and `p[1] += dy` as its body. `--seed 1` prints it as a
  working function, with just the updates swapped, and a student who copies that is marked wrong.
  `--start 1` leaves only those two lines, so the student has to guess.
- **A swap past a check can turn an error into a hang.** `end = collatz(k)` gets full credit above
  `ok = positive(k)`, which asserts `k > 0`. For 0, the solution stops, and the student's never does.
- **A note with no heading becomes part of the order.** `E,A,C,B,D,late` earns 0 of 5, with exit
  code 0.
- **Two stray quotes swallow the rows between them.** If Ana's order begins with `"`, and Cy's ends
  with one two rows down, Ana is marked wrong, and Ben and Cy get no row. The exit code is 0.
- **An unquoted `Lee, Bo` makes another student's total `unmarked`,** if one is called `Lee`, and Bo
  gets no row in the gradebook. Standard error does give the line.
- **Over 10,000 answers, one slip costs every point.** Eight independent assignments are enough.
- **A head start can leave the rest in a right order as printed,** as NOTES.md's open question says.
- **Lines that differ only by a mark of direction look like copies, and aren't.** Two such lines
  both print as `print("a")`, and only one of their orders is correct.
