#!/usr/bin/env python3
"""Checks the marks against what Python really does.

This makes up small programs, rearranges each in many ways, and has $PROGRAM mark the orders. Each
accepted order is then put together from the worksheet's lines, and run here: every line has to see
the same values as in the original, and the output and the final variables have to be the same. If
it stops on purpose, it has to stop with the same error, apart from what `is_faithful` allows. Swaps
of two independent assignments have to be accepted. An argument chooses another seed.
"""
import ast
import concurrent.futures
import contextlib
import functools
import io
import random
import re
import sys
import traceback
from collections import Counter
from typing import NamedTuple

import checks
import classroom
import drawing
import items
import library_calls
import records
import reuse
import updates
import variety
from drawing import Program, indented, named

SETUP = [
    "a = 1", "b = 2", "xs = [1, 2]", "ys = [3]", "rows = [[0], [5]]", "d = {0: [7]}",
    "it = iter([[4], [6]])",
]

# In a template, N is a variable that holds a number, and L one that holds a list of numbers.
ARITHMETIC = ["N = 3", "N = N + 1", "c = N * N", "e = N - 4"]
SIMPLE = ARITHMETIC + [
    "N += N", "N, N = N, N", "N = len(L)", "N = sum(L)", "N = int(input())", "N = L[-1]",
    "L = L", "L = L[:]", "L = L + L[:1]", "L = [N]", "L = L or L", "L = L if N % 2 else L",
    "L = max(L, L)", "L = min(rows, key=lambda r: r[0] * N)", "L = rows[0]", "L = rows[-1]",
    "L = d[0]", "L = d.get(N, L)", "L = d.setdefault(N, L)", "L = next(it, L)", "L = sum([], L)",
    "L = [r for r in rows][0]", "L = list(d.values())[-1]", "L, L = L, [N]", "L = sorted(L)",
    "L.append(N)", "L += [N]", "L.extend(n + N for n in [1])", "L[0] = N", "L[-1] += 1",
    "L.sort()", "L.reverse()", "rows.append(L)", "rows[0] = L", "rows[0].append(N)",
    "rows += [L]", "rows = rows[::-1]", "rows = [L, L]", "rows[:1] = [L]", "d[0] = L",
    "d[0].append(N)", "d.update([(0, L)])", "d = dict(d)", "d |= {0: L}", "it = iter(rows)",
    "it = reversed([L, L])", "N = len(list(it))", "print(N)", "print(L)", "print(rows, d)",
    "print(f'{N:{len(L)}}')", "assert N",
]
HEADERS = ["if N % 2:", "if len(L) > 2:", "for N in range(2):", "for L in rows[:2]:"]


class Block(drawing.Block):
    most_inside = 3

    def statement(self):
        rng = self.rng
        if self.depth < 2 and rng.random() < 0.15:
            header = rng.choice(HEADERS)
            exits = ["break", "continue"] if header.startswith("for") else self.exits
            return self.under(header, exits) + self.maybe_else(size=2)
        if self.exits and rng.random() < 0.15:
            return ["if N % 2:", "    " + rng.choice(self.exits)]
        return rng.sample(ARITHMETIC, 2) if rng.random() < 0.1 else [rng.choice(self.simple)]


def make_program(rng):
    # With few kinds of line in each program, rare pairs of them meet more often.
    lines, simple = list(SETUP), rng.sample(SIMPLE, rng.choice([4, 8, 30]))
    if rng.random() < 0.5:
        # The function has its own numbers and lists, and shares `rows`, `d` and `it`.
        local = [line for line in simple if not re.match(r"(rows|d|it) [+|]?=", line)]
        body = ["b = 0", *Block(rng, local * 4 + ["return L"], depth=1).lines(4), "return L"]
        lines += ["def f(a, xs, ys=[9]):"] + indented(body)
        simple += ["L = f(N, L)", "L = f(N, L, L)", "f(N, [N], ys=L)"]
    lines += Block(rng, simple).lines(8)
    return Program([named(rng, line, {"N": ["a", "b"], "L": ["xs", "ys"]}) for line in lines])


def parse(line):
    """Parses one line by itself. It has no names if it's an `else` or a `def`."""
    text = re.sub("^elif", "if", line.strip())
    if text == "else:" or text.startswith("def "):
        return ast.Pass()
    return ast.parse(text + " pass" * text.endswith(":")).body[0]


def names_in(tree, context):
    names = [node for node in ast.walk(tree) if isinstance(node, ast.Name)]
    return {name.id for name in names if isinstance(name.ctx, context)}


@functools.cache
def names_read(line):
    statement = parse(line)
    match statement:
        # Assigning to an item doesn't look at the others, so items.py's two lines may swap.
        case ast.Assign([ast.Subscript(ast.Name("book"), key)], value):
            return sorted(names_in(key, ast.Load) | names_in(value, ast.Load))
        # In `xs, xs[0] = ys, 5`, the name already has its new value when the item is assigned to.
        case ast.Assign([ast.Tuple([ast.Name(name), ast.Subscript() as item])], value):
            return sorted(names_in(item, ast.Load) - {name} | names_in(value, ast.Load))
    is_update = isinstance(statement, ast.AugAssign)
    loops = [node.target for node in ast.walk(statement) if isinstance(node, ast.comprehension)]
    own = {name for target in loops for name in names_in(target, ast.Store)}
    return sorted(names_in(statement, (ast.Load, ast.Store) if is_update else ast.Load) - own)


def without_addresses(text):
    return re.sub(r" at 0x\w+", "", text)


@functools.cache
def assigns_names(line):
    statement = parse(line)
    return isinstance(statement, (ast.Assign, ast.AnnAssign)) and not any(
        isinstance(node, ast.Subscript) and isinstance(node.ctx, ast.Store)
        for node in ast.walk(statement)
    )


class Run(NamedTuple):
    seen: Counter  # each line, name and value, and whether an assignment to names was under way
    output: str
    ending: object  # the error that stopped it, or else the variables
    is_intended: bool  # whether any error was an `assert`, an `exit` or a plain Exception
    fails_in_assignment: bool


def is_faithful(run, original):
    """If a call fails a check, assignments around it may run or not, and another may fail first."""
    if not original.fails_in_assignment:
        return run == original
    by_other_lines = Counter({sight: count for sight, count in run.seen.items() if not sight[-1]})
    is_subset = by_other_lines <= original.seen
    return run.fails_in_assignment and run.output == original.output and is_subset


def behavior(lines, outside):
    """Runs a program, and returns what its lines saw, what it printed and how it ended."""
    def is_assigning(stack):
        rows = [row for frame, row in stack if frame.f_code.co_filename == "puzzle"]
        return any(assigns_names(lines[row - 1]) for row in rows)

    def show(name, value):
        is_unordered = name in items.UNORDERED and isinstance(value, dict)
        text = repr(sorted(map(repr, value.items())) if is_unordered else value)
        if len(text) > 10_000 or len(seen) > 10_000:
            raise OverflowError("it looks as if a loop never ends")
        return without_addresses(text)

    def watch(frame, event, _):
        name = frame.f_code.co_name
        if frame.f_code.co_filename != "puzzle" or name not in ("<module>", "f", "g"):
            return None
        if event == "line":
            line, known = lines[frame.f_lineno - 1], frame.f_globals | frame.f_locals
            is_inside = is_assigning(traceback.walk_stack(frame))
            for name in names_read(line):
                seen.append((line, name, show(name, known.get(name)), is_inside))
        return watch

    seen, output, typed, stop = [], io.StringIO(), iter(range(10, 10_000)), None
    variables = {"input": lambda: next(typed), "exit": sys.exit}
    is_intended, fails_in_assignment = True, False
    random.seed("not the program's seed")
    try:
        code = compile("\n".join(lines), "puzzle", "exec")
        with contextlib.redirect_stdout(output):
            sys.settrace(watch)
            exec(code, variables)
            exec(outside, variables)
    except (Exception, SystemExit) as error:
        is_intended = type(error) in (AssertionError, Exception, SystemExit)
        is_exit = isinstance(error, SystemExit)
        fails_in_assignment = not is_exit and is_assigning(traceback.walk_tb(error.__traceback__))
        stop = repr(error)
    finally:
        sys.settrace(None)

    # After a stop, nothing can tell whether a line such as `total = 0` had run.
    for name in "__builtins__", "__annotations__":
        variables.pop(name, None)
    ending = stop or {name: show(name, value) for name, value in variables.items()}
    printed = without_addresses(output.getvalue())
    return Run(Counter(seen), printed, ending, is_intended, fails_in_assignment)


def indent_of(line):
    return len(line) - len(line.lstrip())


def rearrangements(rng, lines):
    """Yields orders that move one statement anywhere, and then a few that move several."""
    def moved(order, start, to):
        end = start + 1
        while end < len(order) and indent_of(lines[order[end]]) > indent_of(lines[order[start]]):
            end += 1
        rest = order[:start] + order[end:]
        return rest[:to] + order[start:end] + rest[to:]

    original = list(range(len(lines)))
    for start in original:
        for to in range(max(start - 6, 0), min(start + 7, len(lines))):
            yield moved(original, start, to)
    for _ in range(50):
        order = original
        for _ in range(3):
            start = rng.randrange(len(lines))
            order = moved(order, start, max(start + rng.randint(-2, 2), 0))
        yield order


@functools.cache
def names_set(line):
    """Returns the names that a line assigns to, or nothing if it could do anything besides."""
    statement = parse(line)
    if not isinstance(statement, ast.Assign):
        return set()
    is_plain = not any(names_in(target, ast.Load) for target in statement.targets)
    has_effect = re.search(r"= .*\b(input|random|it|pop|setdefault|[fg](?=\())\b", line)
    return names_in(statement, ast.Store) if is_plain and not has_effect else set()


def independent_pairs(lines):
    """Yields the first of each two neighboring assignments that don't use each other's names."""
    def leaves_alone(line, other):
        changed = names_set(line)
        return changed and changed.isdisjoint([*names_set(other), *names_read(other)])

    for at, (first, second) in enumerate(zip(lines, lines[1:])):
        if indent_of(first) == indent_of(second):
            if leaves_alone(first, second) and leaves_alone(second, first):
                yield at


def drawn(make, count, least_known_swaps, rng):
    """Returns programs from `make` that run, each with the pairs of lines that may be swapped."""
    programs, known_swaps = [], 0
    while len(programs) < count:
        lines, outside, pairs = make(rng)
        if behavior(lines, outside).is_intended:
            programs.append((lines, outside, [*pairs, *independent_pairs(lines)]))
            known_swaps += len(pairs)
    assert known_swaps >= least_known_swaps
    return programs


def check(source, least_accepted, least_swaps):
    rng = random.Random(int(sys.argv[1]) if sys.argv[1:] else 1)
    programs = source(rng)
    puzzles = classroom.hand_out([lines for lines, *_ in programs])
    answers, cases = [], []
    for puzzle, (lines, outside, pairs) in zip(puzzles, programs):
        expected = behavior(lines, outside)
        assert expected.is_intended, "it doesn't run:\n" + "\n".join(lines)
        required = {(*range(at), at + 1, at, *range(at + 2, len(lines))) for at in pairs}
        for order in sorted(required | {tuple(order) for order in rearrangements(rng, lines)}):
            answers.append((puzzle, [puzzle.key[line] for line in order]))
            cases.append((outside, expected, order in required))

    marks = classroom.mark(puzzles, answers)
    for answer, case, is_correct in zip(answers, cases, marks, strict=True):
        (puzzle, letters), (outside, expected, is_required) = answer, case
        rearranged = [puzzle.printed[letter] for letter in letters]
        both = "\n".join(puzzle.solution + ["--- became ---"] + rearranged)
        if is_correct:
            run = behavior(rearranged, outside)
            assert is_faithful(run, expected), f"accepted, but it differs:\n{both}"
        else:
            assert not is_required, f"an independent swap was refused:\n{both}"

    accepted = sum(marks)
    swaps = sum(is_required for *_, is_required in cases)
    print(f"{accepted} of {len(cases)} orders were accepted, with {swaps} independent swaps")
    assert accepted > least_accepted and swaps >= least_swaps


CHECKS = [
    # The programs, and the fewest accepted orders and independent swaps that they have to give.
    (functools.partial(drawn, make_program, 250, 0), 5000, 1500),
    (functools.partial(drawn, updates.make_program, 1200, 450), 3000, 1300),
    (functools.partial(drawn, variety.make_program, 250, 0), 5000, 800),
    (functools.partial(drawn, items.make_program, 1800, 200), 3000, 200),
    (functools.partial(drawn, checks.make_program, 500, 500), 3000, 500),
    (functools.partial(drawn, checks.make_arithmetic, 200, 200), 1000, 200),
    (functools.partial(drawn, reuse.make_program, 800, 0), 20_000, 2000),
    (functools.partial(drawn, records.make_program, 1000, 300), 3000, 1000),
    (library_calls.make_programs, 5000, 0),
]

if __name__ == "__main__":
    with concurrent.futures.ProcessPoolExecutor(len(CHECKS)) as pool:
        list(pool.map(check, *zip(*CHECKS)))
