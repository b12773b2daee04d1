#!/usr/bin/env python3
"""Checks the marks against what Python really does.

The modules in CHECKS make up small programs. This rearranges each in many ways, and has $PROGRAM
mark the orders. Each accepted order is then put together from the worksheet's lines, and run by
running.py: every line has to see the same values as in the original, and the output and the final
variables have to be the same. If it stops on purpose, it has to stop with the same error, apart
from what `is_faithful` allows. Swaps of two independent assignments have to be accepted. An
argument chooses another seed.
"""
import ast
import concurrent.futures
import functools
import random
import re
import sys

import checks
import classroom
import items
import library_calls
import records
import reuse
import sharing
import updates
import variety
from one_line import indent_of, names_in, parse
from running import behavior, is_faithful, names_read


def rearrangements(rng, lines):
    """Yields orders that move one statement anywhere, and then a few that move several."""
    def moved(order, start, to):
        end = start + 1
        while end < len(order) and indent_of(lines[order[end]]) > indent_of(lines[order[start]]):
            end += 1
        rest = order[:start] + order[end:]
        return rest[:to] + order[start:end] + rest[to:]

    original = list(range(len(lines)))
    for start in original:
        for to in range(max(start - 6, 0), min(start + 7, len(lines))):
            yield moved(original, start, to)
    for _ in range(50):
        order = original
        for _ in range(3):
            start = rng.randrange(len(lines))
            order = moved(order, start, max(start + rng.randint(-2, 2), 0))
        yield order


@functools.cache
def names_set(line):
    """Returns the names that a line assigns to, or nothing if it could do anything besides."""
    statement = parse(line)
    if not isinstance(statement, ast.Assign):
        return set()
    is_plain = not any(names_in(target, ast.Load) for target in statement.targets)
    has_effect = re.search(r"= .*\b(input|random|it|pop|setdefault|[fg](?=\())\b", line)
    return names_in(statement, ast.Store) if is_plain and not has_effect else set()


def independent_pairs(lines):
    """Yields the first of each two neighboring assignments that don't use each other's names."""
    def leaves_alone(line, other):
        changed = names_set(line)
        return changed and changed.isdisjoint([*names_set(other), *names_read(other)])

    for at, (first, second) in enumerate(zip(lines, lines[1:])):
        if indent_of(first) == indent_of(second):
            if leaves_alone(first, second) and leaves_alone(second, first):
                yield at


def drawn(make, count, least_known_swaps, rng):
    """Returns programs from `make` that run, each with the pairs of lines that may be swapped."""
    programs, known_swaps = [], 0
    while len(programs) < count:
        program = make(rng)
        if behavior(program).is_intended:
            pairs = [*program.free_pairs, *independent_pairs(program.lines)]
            programs.append(program._replace(free_pairs=pairs))
            known_swaps += len(program.free_pairs)
    assert known_swaps >= least_known_swaps
    return programs


def check(source, least_accepted, least_swaps):
    rng = random.Random(int(sys.argv[1]) if sys.argv[1:] else 1)
    programs = source(rng)
    puzzles = classroom.hand_out([program.lines for program in programs])
    answers, cases = [], []
    for puzzle, program in zip(puzzles, programs):
        lines, pairs, expected = program.lines, program.free_pairs, behavior(program)
        assert expected.is_intended, "it doesn't run:\n" + "\n".join(lines)
        required = {(*range(at), at + 1, at, *range(at + 2, len(lines))) for at in pairs}
        for order in sorted(required | {tuple(order) for order in rearrangements(rng, lines)}):
            answers.append((puzzle, [puzzle.key[line] for line in order]))
            cases.append((program, expected, order in required))

    marks = classroom.mark(puzzles, answers)
    for answer, case, is_correct in zip(answers, cases, marks, strict=True):
        (puzzle, letters), (program, expected, is_required) = answer, case
        rearranged = [puzzle.printed[letter] for letter in letters]
        both = "\n".join(puzzle.solution + ["--- became ---"] + rearranged)
        if is_correct:
            run = behavior(program._replace(lines=rearranged))
            assert is_faithful(run, expected), f"accepted, but it differs:\n{both}"
        else:
            assert not is_required, f"an independent swap was refused:\n{both}"

    accepted = sum(marks)
    swaps = sum(is_required for *_, is_required in cases)
    print(f"{accepted} of {len(cases)} orders were accepted, with {swaps} independent swaps")
    assert accepted > least_accepted and swaps >= least_swaps


CHECKS = [
    # The programs, and the fewest accepted orders and independent swaps that they have to give.
    (functools.partial(drawn, sharing.make_program, 250, 0), 5000, 1500),
    (functools.partial(drawn, updates.make_program, 1200, 450), 3000, 1300),
    (functools.partial(drawn, variety.make_program, 250, 0), 5000, 800),
    (functools.partial(drawn, items.make_program, 1800, 200), 3000, 200),
    (functools.partial(drawn, checks.make_program, 500, 500), 3000, 500),
    (functools.partial(drawn, checks.make_arithmetic, 200, 200), 1000, 200),
    (functools.partial(drawn, reuse.make_program, 800, 0), 20_000, 2000),
    (functools.partial(drawn, records.make_program, 1000, 300), 3000, 1000),
    (library_calls.make_programs, 5000, 0),
]

if __name__ == "__main__":
    with concurrent.futures.ProcessPoolExecutor(len(CHECKS)) as pool:
        list(pool.map(check, *zip(*CHECKS)))
