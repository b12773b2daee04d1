#!/usr/bin/env python3
"""Checks that the marks and the counts are exactly those of the plain version in rules.py.

The programs are full of copies of lines and of whole statements, and each answer picks among the
copies at random. Each hint has to be true of its answer. An argument chooses another seed.
"""
import random
import re
import sys

import classroom
import drawing
import hints
from drawing import indented
from rules import Rules

PROGRAMS, LOOKALIKES, CHECKED = 700, 150, 50

# In a template, N is a number that the line's function or the top level owns, and R is any number.
SIMPLE = [
    "N = 0", "N = R + 1", "N += R", "N, N = 1, 2", "c = R * 2", "c = 'x'", "e = f'{R}'", "e = {R}",
    "N = len(xs)", "N = int(input())", "N = random.randint(1, 6)", "random.seed(1)", "xs.append(R)",
    "xs[0] = R", "xs[1] = R", "xs[2] = 0", "xs[1] = xs[0]", "xs[-1] = R", "e = xs[:]", "print(R)",
    "print('-')", "print(xs)", "assert R", "pass",
]
HEADERS = ["if R:", "if R:", "while R:", "for N in range(2):"]


class Block(drawing.Block):
    def statement(self):
        rng = self.rng
        if self.drawn and rng.random() < 0.15:
            return rng.choice(self.drawn)
        if self.depth < 2 and rng.random() < 0.3:
            header = rng.choice(HEADERS)
            is_loop = not header.startswith("if")
            lines = self.under(header, self.exits + ["break", "continue"] * is_loop)
            while not is_loop and rng.random() < 0.2:
                lines += self.under("elif R:")
            return lines + self.maybe_else()
        return [rng.choice(self.exits if self.depth and rng.random() < 0.15 else self.simple)]


def named(rng, lines, own, visible):
    return [drawing.named(rng, line, {"N": own, "R": visible}) for line in lines]


def make_program(rng):
    lines, simple = ["import random", "a, b, xs = 1, 2, [0]"], rng.sample(SIMPLE, rng.randint(2, 5))
    stop = ["raise ValueError(R)"]
    for name in "fg"[:rng.choice([0, 0, 1, 2])]:
        body = Block(rng, simple, stop + ["return R"], depth=1).lines(2) + ["return R"]
        body = [re.sub(r"\b[ce] =", "k =", line) for line in named(rng, body, "mn", "mna")]
        lines += [f"def {name}(m: int, n: int):"] + indented(body)
        simple += [f"c = {name}(R, 1)", f"e = {name}(2, R)", f"{name}(1, R)"]
    top = Block(rng, simple, stop).lines(rng.randint(2, 5)) + ["print(R)"]
    return lines + named(rng, top, *rng.choice([("a", "a"), ("a", "b"), ("ab", "ab")]))


def make_lookalikes(rng):
    """Returns a program with a header twice, a loop in a loop, or one local in two functions."""
    lines, simple = ["a = 1"], ["k = R", "k += R", "print(R)", "assert R"]
    if rng.random() < 0.33:
        for names in "bc", "de", "gh":
            lines += [rng.choice(["if a:", "if a:", "if 1:"])] + [f"    {n} = a" for n in names]
        return lines

    if rng.random() < 0.5:
        inner = ["for k in range(2):", "    if R:", "        break", "else:", "    continue"]
        body = rng.sample([inner, Block(rng, simple, ["break"], depth=1).lines(2)], 2)
        body = named(rng, body[0] + body[1], "k", "a")
        return lines + ["k = 0", "while a:"] + indented(body)

    for start, name in enumerate("fg"):
        body = [f"k = {start}", *Block(rng, simple, ["return R"], depth=1).lines(1), "return k"]
        lines += [f"def {name}(m: int):"] + indented(named(rng, body, "k", "kma"))
    return lines + ["print(f(a), g(a))"]


def make_checked(rng):
    """Returns a program in which assignments call a function that checks its argument."""
    simple = ["c = f(R)", "e = f(R)", "k = 1 // R", "h = R + 1", "print(R)"] * 3 + SIMPLE[:3]
    start = rng.choice([["print(0)"], ["print(0)"], ["a = int(input())", "print(0)"]])
    top = start + Block(rng, simple + ["f(R)", "a = f(R)"], ["k = f(R)"]).lines(4)
    return ["def f(m: int):", "    assert m", "a, b = 1, 2"] + named(rng, top, "b", "a")


def near_misses(rng, lines):
    """Yields orders that move one run of lines, or swap two lines."""
    for _ in range(20):
        start, to = rng.randrange(len(lines)), rng.randrange(len(lines))
        end = start + rng.randint(1, 4)
        rest = lines[:start] + lines[end:]
        yield rest[:to] + lines[start:end] + rest[to:]
        swapped = list(lines)
        swapped[start], swapped[to] = lines[to], lines[start]
        yield tuple(swapped)


def letters_for(rng, puzzle, lines):
    unused = rng.sample(puzzle.key, len(puzzle.key))
    for line in lines:
        letter = next(letter for letter in unused if puzzle.printed[letter] == line)
        unused.remove(letter)
        yield letter


def check_hints(puzzles, answers, given):
    rules = {puzzle.code: Rules(puzzle.solution) for puzzle in puzzles}
    for (puzzle, letters), hint in zip(answers, given, strict=True):
        lines = [puzzle.printed[letter] for letter in letters]
        assert not hint or hints.is_true(hint, rules[puzzle.code], letters, lines), "\n".join(
            ["", *puzzle.solution, f"--- {hint} ---", *map("{:2} | {}".format, letters, lines)]
        )
    unseen = set(hints.FORMS) - {hints.read(hint)[0] for hint in set(given) if hint}
    assert not unseen, unseen


def main():
    rng = random.Random(int(sys.argv[1]) if sys.argv[1:] else 1)
    programs = []
    makers = [make_program] * (PROGRAMS - LOOKALIKES - CHECKED)
    makers += [make_lookalikes] * LOOKALIKES + [make_checked] * CHECKED
    while len(programs) < PROGRAMS:
        lines = makers[len(programs)](rng)
        try:
            programs.append((lines, Rules(lines).answers()))
        except OverflowError:
            pass

    solutions = [lines for lines, _ in programs]
    rows = classroom.run("check", solutions).splitlines()[1:]
    for row, (lines, right) in zip(rows, programs, strict=True):
        assert row.split()[2] == f"{len(right):,}", "\n".join([f"not {len(right)}: {row}", *lines])

    puzzles, answers, expected = classroom.hand_out(solutions), [], []
    for puzzle, (_, right) in zip(puzzles, programs):
        assert tuple(puzzle.printed.values()) not in right, f"already solved: {puzzle.printed}"
        chosen = rng.sample(sorted(right), min(len(right), 30))
        for lines in chosen + [miss for start in chosen[:2] for miss in near_misses(rng, start)]:
            answers.append((puzzle, list(letters_for(rng, puzzle, lines))))
            expected.append(lines in right)

    given_hints = classroom.hints_for(puzzles, answers)
    marks = [not hint for hint in given_hints]
    for (puzzle, letters), is_right, is_correct in zip(answers, expected, marks, strict=True):
        verdict = f"--- was marked {'correct' if is_correct else 'wrong'} as ---"
        rearranged = [puzzle.printed[letter] for letter in letters]
        assert is_correct == is_right, "\n".join(["", *puzzle.solution, verdict, *rearranged])

    check_hints(puzzles, answers, given_hints)
    print(f"{PROGRAMS} counts and {len(marks)} marks agree, and {sum(marks)} marks were correct")
    assert PROGRAMS * 10 < sum(marks) < len(marks) - PROGRAMS * 10


if __name__ == "__main__":
    main()
