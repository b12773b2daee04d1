#!/usr/bin/env python3
"""Checks points against a plain version, which tries every right answer that rules.py lists.

The programs are those of against_rules.py. An argument chooses another seed.
"""
import csv
import io
import random
import sys

import against_rules
import classroom
from rules import Rules

PROGRAMS = 120
INVENTED = "9"


def longest_in_both(a, b):
    row = [0] * (len(b) + 1)
    for item in a:
        above, row = row, [0]
        for at, other in enumerate(b):
            row.append(above[at] + 1 if item == other else max(above[at + 1], row[at]))
    return row[-1]


def points_for(puzzle, right, letters):
    size, lines = len(puzzle.key), tuple(map(puzzle.printed.get, letters))
    if sorted(letters) == sorted(puzzle.key) and lines in right:
        return size
    kept = max(longest_in_both(lines, program) for program in right)
    return max(size - 2 * max(max(size, len(letters)) - kept, 1), 0)


def slip(rng, puzzle, letters):
    """Returns the letters with one of them moved, left out, added or mistyped."""
    letters, typed = list(letters), rng.choice(puzzle.key + [INVENTED])
    kind = rng.choice(["moved", "moved", "left out", "added", "mistyped"])
    at = rng.randrange(len(letters))
    if kind == "mistyped":
        letters[at] = typed
    elif kind == "left out":
        del letters[at]
    else:
        letter = letters.pop(at) if kind == "moved" else typed
        letters.insert(rng.randint(0, len(letters)), letter)
    return letters


def make_programs(rng):
    makers = [against_rules.make_program] * 3
    makers += [against_rules.make_lookalikes, against_rules.make_checked]
    while True:
        lines = rng.choice(makers)(rng)
        try:
            yield lines, Rules(lines).answers()
        except OverflowError:
            pass


def results(puzzles, answers):
    """Returns each answer's row, once it has seen that its mark and hint are those of `mark`."""
    rows = "".join(f"x,{puzzle.code},{' '.join(letters)}\n" for puzzle, letters in answers)
    solutions, sheet = [puzzle.solution for puzzle in puzzles], "student,puzzle,order\n" + rows
    marks, points = (
        list(csv.DictReader(io.StringIO(classroom.run(command, solutions, sheet))))
        for command in ("mark", "points")
    )
    assert all(mark.items() <= row.items() for mark, row in zip(marks, points, strict=True))
    return points


def main():
    rng = random.Random(int(sys.argv[1]) if sys.argv[1:] else 1)
    programs = [program for program, _ in zip(make_programs(rng), range(PROGRAMS))]
    puzzles = classroom.hand_out([lines for lines, _ in programs])

    answers, allowed = [], []
    for puzzle, (_, right) in zip(puzzles, programs):
        size, listed = len(puzzle.key), sorted(right)
        for _ in range(100):
            letters = list(against_rules.letters_for(rng, puzzle, rng.choice(listed)))
            answers.append((puzzle, slip(rng, puzzle, letters)))
            allowed.append({size, size - 2})
        for slips in 0, 1, 2, 2, 3, 3, 4, 5:
            letters = list(against_rules.letters_for(rng, puzzle, rng.choice(listed)))
            for _ in range(min(slips, size - 1)):
                letters = slip(rng, puzzle, letters)
            answers.append((puzzle, letters))
            allowed.append({points_for(puzzle, right, letters)})

    rows, losses = results(puzzles, answers), set()
    for (puzzle, letters), points, row in zip(answers, allowed, rows, strict=True):
        size, earned = len(puzzle.key), int(row["points"])
        written = [f"{letter:2} | {puzzle.printed.get(letter)}" for letter in letters]
        report = "\n".join(["", *puzzle.solution, f"--- {row}, and not {points} ---", *written])
        assert earned in points and int(row["out_of"]) == size, report
        assert (earned == size) == (row["mark"] == "correct"), report
        losses.add(size - earned)

    print(f"the points of {len(answers)} answers agree")
    assert losses >= {0, 2, 4, 6, 8, 10}


main()
