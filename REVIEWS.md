# Reviews

## 2027-01-07, at 0ad3bfa

**Tried,** with the built tool:
- 26 classroom solutions, such as sorts, searches, recursion, shared lists, iterators and seeded
  draws. 3,632 of their orders were marked, and the 230 that got full credit were run in Python. All
  behaved as the solution does, apart from the hang under "For the owner to decide".
- Answer files with a byte-order mark, other line ends, separators and encodings, stray quotes,
  uneven rows, formulas, odd names and repeated headings, and ones that were empty, cut short or
  piped.
- Solutions with tabs, CR LF, emoji and right-to-left text, one given twice or through a link, and
  ones named like Python's own modules, none of which was run. The edges of `--start` and `--seed`.
- 300 answers each to puzzles of 56 to 901 lines, some just under the counting cap. The slowest
  command took 11 s.

### Bugs, worst first

**1. With a letter in each cell, a headed column of notes gives everyone 0, with no warning.**
README.md allows a letter in each cell, and then says that "a column of notes needs a heading".
Follow both, and run `points a.csv examples/average.py`:

    student,puzzle,order,,,,,notes
    Ana,average-42bf64,E,A,C,B,D,late
    Ben,average-42bf64,A,E,C,B,D,

- *Right:* both orders work, so both earn 5 of 5. At the least, the rows should be `unmarked`.
  NOTES.md says that these blank headings count as columns, but no owner would want those marks.
- *Seen:* both are `wrong`, with 0 of 5, and the hints "Line A is left out." and "Line B is left
  out." Standard error is empty, and the exit code is 0. `gradebook` gives both a total of 0. The
  headings `puzzle,order,,,,,student` do the same.

**2. Swapping two independent assignments loses credit if the solution reuses a name for a new
list.** With this as spread.py, answer `spread-84fc10` with `E C D A B`, which swaps `low` and `high`:

    nums = map(int, input().split())
    nums = list(nums)
    low = min(nums)
    high = max(nums)
    print(high - low)

- *Right:* `correct`, 5 of 5, and 2 answers, by SPEC.md and by rule 2 of NOTES.md. The two lines only
  read a list, and no two names share one, so none of README.md's limits applies.
- *Seen:* `wrong`, 3 of 5, and "Line D uses what's in nums before line A has changed it.", though
  `min` changes nothing. `key` says that 1 order works. `worksheet --seed 324` hands the puzzle out
  in that very order, so it's already solved, against rule 3.

The usual way to work on a copy does the same. With this as drop.py, `F H C G E D A B` for
`drop-c827a6` swaps `best` and `count`. It earns 6 of 8, though `marks` never changes. README.md's
limit on names that may share a list could be stretched to cover this one.

    def drop_lowest(scores):
        scores = sorted(scores)
        scores.pop(0)
        return scores
    marks = [70, 90, 80]
    best = drop_lowest(marks)
    count = len(marks)
    print(best, count)

Both swaps get full credit once the new list has a name of its own.

**3. A Turkish name in capitals is a second student.** Run `gradebook a.csv examples/average.py`:

    student,puzzle,order
    Yılmaz,average-42bf64,A
    YILMAZ,average-42bf64,E A C B D

- *Right:* one row, `Yılmaz,5,5,5`. README.md says that names that differ only in case are one
  student, and NOTES.md joins `Weiß` and `Weiss` because they're alike in capitals, as these are.
- *Seen:* `Yılmaz,0,0,5` and `YILMAZ,5,5,5`, with exit code 0. `summary` counts two students.
  `İpek` and `ipek` are split too.

**4. A mark of direction in the task is printed as `�`.** Run `worksheet` on a solution whose
docstring is `שלום`, then the character U+200F, then ` world`.

- *Right:* the task, with nothing visible added. NOTES.md says that it's the docstring as `help`
  shows it, and that these marks are left out of a printed line, as they are in the code.
- *Seen:* U+FFFD in the mark's place, on the students' sheet, with no warning.

### For the owner to decide

The documents name or imply each of these. Each was tried, and could hurt someone.

- **An order that the analysis can't show to work counts as wrong, even in the handout.** Take
  `def move(p, dx, dy):`, with `p[0] += dx` and `p[1] += dy` as its body. `--seed 1` prints it as a
  working function, with just the updates swapped, and a student who copies that is marked wrong.
  `--start 1` leaves only those two lines, so the student has to guess.
- **A swap past a check can turn an error into a hang.** `end = collatz(k)` gets full credit above
  `ok = positive(k)`, which asserts `k > 0`. For 0, the solution stops, and the student's never does.
- **A note with no heading becomes part of the order.** `E,A,C,B,D,late` earns 0 of 5, with exit
  code 0.
- **Two stray quotes swallow the rows between them.** If Ana's order begins with `"`, and Cy's ends
  with one two rows down, Ana is marked wrong, and Ben and Cy get no row. The exit code is 0.
- **An unquoted `Lee, Bo` makes another student's total `unmarked`,** if one is called `Lee`, and Bo
  gets no row in the gradebook. Standard error does give the line.
- **Over 10,000 answers, one slip costs every point.** Eight independent assignments are enough.
- **A head start can leave the rest in a right order as printed,** as NOTES.md's open question says.
- **Lines that differ only by a mark of direction look like copies, and aren't.** Two such lines
  both print as `print("a")`, and only one of their orders is correct.

## 2027-01-07, second review, at e05fe6f

The code is the same as at the review above, so its bugs stand, and aren't repeated here.

**Tried,** with the built tool:
- 70 solutions, most with `enumerate`, `zip`, `items`, records that mix numbers with lists,
  annotations or helpers that return a list. 4,855 of their orders were marked, and the 239 that got
  full credit were run in Python. All behaved as the solution does.
- Every order of 150 short programs with copies of lines, assignments to items and checks, 198,474
  in all. The counts, the longest head starts and a sample of the points agreed with brute force.
- Some 50 odd or broken solutions, for the reasons in their refusals. None caused a panic.
- Solutions with a table of up to 3,000 records on one line. The slowest took 2.4 s and 730 MB.
- Answer files with other orders of columns, blank orders and look-alike names and letters. Running
  through a link, with a wrong `PYTHONHOME`, without main.foreign, and onto a full disk.

### Bugs, worst first

**1. Two independent assignments are tied, though the parameter is annotated as `str`.** With this
as report.py, answer `report-7e96db` with `D E A F B C`, which swaps `title` and `last`:

    def report(name: str, marks: list[int]):
        title = name.upper()
        last = marks.pop()
        print(title, last)
    for name, marks in {"Ana": [70, 90]}.items():
        report(name, marks)

- *Right:* `correct`, 6 of 6, and 2 answers, by SPEC.md and rule 2 of NOTES.md. README.md says that
  annotating a parameter as `str` rules out its sharing a list, and the call does pass a string.
- *Seen:* `wrong`, 4 of 6, and "Line E changes what's in marks while line A still needs its old
  value.", though line A never reads `marks`. `key` says that 1 order works, and
  `worksheet --seed 488` hands the puzzle out in the swapped order, so it's already solved.

The swap gets full credit if the loop is replaced by `report("Ana", [70, 90])`. It's lost in the
same way when an `int` parameter is given the counter of `enumerate` over a list of lists.

**2. At the top level, two updates of different numbers are tied if they came with a list.** With
this as game.py, answer `game-b036e4` with `B D E A F G C`, which swaps the two updates:

    def new_game() -> tuple[int, int, list[str]]:
        return 100, 0, []
    health, score, items = new_game()
    damage = int(input())
    health -= damage
    score += damage
    print(health, score, items)

- *Right:* `correct`, 7 of 7. Rule 2 of NOTES.md owes credit "wherever calls or annotations show that
  they hold numbers", and here both do. The same five lines get it inside a `def main():`. README.md
  promises this only for functions, so if that's all that is meant, rule 2 says too much.
- *Seen:* `wrong`, 5 of 7, and "Line F uses what's in health before line G has changed it.", though
  line F is `score += damage`. `x += dx` and `y += dy` are tied too, once they've been read from
  `{"x": 0, "y": 0, "trail": []}`. Annotating the names themselves as `int` doesn't help.

**3. A hint names the wrong list.** With this as best.py, answer `best-aa0680` with `F B D G A E C`,
which prints before `marks` is sorted:

    def parse(line):
        return [int(word) for word in line.split()]
    ages = parse("12 11")
    ages.sort()
    marks = parse("90 70")
    marks.sort()
    print(ages, marks)

- *Right:* `wrong`, with a hint about `marks`. README.md's limit on the calls of one function says
  that lines keep their order, and not that a real mistake is blamed on another variable.
- *Seen:* "Line E uses what's in ages before line C has changed it." Line C is `marks.sort()`, and
  the student has `ages` right. `key` also shows `marks.sort()` as changing `ages[...]`.

**4. A refusal gives a reason that isn't true.** Run `check` on a solution with a line such as
`raise SystemExit` or `raise NotImplementedError`.

- *Right:* it may be refused, but SPEC.md says that the teacher is told why. For
  `raise AssertionError("a")`, the reason is that it isn't known what that reads and changes.
- *Seen:* "`SystemExit` is never given a value", as if the teacher had mistyped a name.

### For the owner to decide

The documents name or imply each of these. Each was tried, and could hurt someone.

- **With `student` just before `order`, an unquoted `Lee, Bo` replaces another student's points.**
  Under the headings `puzzle,student,order`, Bo's row is marked as a wrong answer of `Lee`, whose 5
  becomes 1. Bo gets no row. Unlike the case above, there's no warning, and the exit code is 0.
- **A row with a blank order counts as an answer.** It replaces the student's earlier 5 with 0, and
  `summary` counts it among those who answered, which lowers the average.
- **Joining two classes' files costs a student their points,** if the first has no final line break.
  The second's headings become part of the last order, which earns 0, with exit code 0.
- **With `student` last, a split order leaves a total that's too low, and isn't `unmarked`.** The
  gradebook also gains a student called `A`. Standard error does give the line.
- **A name's spelling splits or joins students, with no warning.** `O'Neil` and `O’Neil` are two, as
  are `Ana Lee` with one space and with two. A `Weiss` replaces the points of a `Weiß`.
- **A right order in look-alike letters earns 0,** as in the Cyrillic `Е А С В` or the full-width
  `ＥＡＣＢＤ`. The hint is "There's no line Е.", though the sheet plainly has an E.
- **A loop's counter may be taken for its row.** Under `for i, row in enumerate(grid):`,
  `row[0] = i` and `row[1] = i + 1` are tied, though they fit README.md's rule for a list's items.
- **The throwaway name `_` ties two assignments.** `first, _ = ...` and `_, last = ...` can't be
  swapped. With just a `print` below them, three of the first twelve seeds hand out that order.
- **Some valid solutions are refused.** One has a variable named in Hindi, such as `कुल`. Another has
  `best = i if i == 0 else max(best, i)` in a loop, and is told that `best` has no value yet.
