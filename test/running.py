"""Runs a program in Python, and compares what two orders of its lines do."""
import ast
import contextlib
import functools
import io
import random
import re
import sys
import traceback
from collections import Counter
from typing import NamedTuple

from one_line import names_in, parse


@functools.cache
def names_read(line, unordered=frozenset()):
    statement = parse(line)
    match statement:
        # Assigning to an item doesn't look at the others, so two such lines may swap.
        case ast.Assign([ast.Subscript(ast.Name(name), key)], value) if name in unordered:
            return sorted(names_in(key, ast.Load) | names_in(value, ast.Load))
        # In `xs, xs[0] = ys, 5`, the name already has its new value when the item is assigned to.
        case ast.Assign([ast.Tuple([ast.Name(name), ast.Subscript() as item])], value):
            return sorted(names_in(item, ast.Load) - {name} | names_in(value, ast.Load))
    is_update = isinstance(statement, ast.AugAssign)
    loops = [node.target for node in ast.walk(statement) if isinstance(node, ast.comprehension)]
    own = {name for target in loops for name in names_in(target, ast.Store)}
    return sorted(names_in(statement, (ast.Load, ast.Store) if is_update else ast.Load) - own)


def without_addresses(text):
    return re.sub(r" at 0x\w+", "", text)


@functools.cache
def assigns_names(line):
    statement = parse(line)
    return isinstance(statement, (ast.Assign, ast.AnnAssign)) and not any(
        isinstance(node, ast.Subscript) and isinstance(node.ctx, ast.Store)
        for node in ast.walk(statement)
    )


class Run(NamedTuple):
    seen: Counter  # each line, name and value, and whether an assignment to names was under way
    output: str
    ending: object  # the error that stopped it, or else the variables
    is_intended: bool  # whether any error was an `assert`, an `exit` or a plain Exception
    fails_in_assignment: bool


def is_faithful(run, original):
    """If a call fails a check, assignments around it may run or not, and another may fail first."""
    if not original.fails_in_assignment:
        return run == original
    by_other_lines = Counter({sight: count for sight, count in run.seen.items() if not sight[-1]})
    is_subset = by_other_lines <= original.seen
    return run.fails_in_assignment and run.output == original.output and is_subset


def behavior(program):
    """Runs a program, and returns what its lines saw, what it printed and how it ended."""
    lines = program.lines

    def is_assigning(stack):
        rows = [row for frame, row in stack if frame.f_code.co_filename == "puzzle"]
        return any(assigns_names(lines[row - 1]) for row in rows)

    def show(name, value):
        is_unordered = name in program.unordered and isinstance(value, dict)
        text = repr(sorted(map(repr, value.items())) if is_unordered else value)
        if len(text) > 10_000 or len(seen) > 10_000:
            raise OverflowError("it looks as if a loop never ends")
        return without_addresses(text)

    def watch(frame, event, _):
        name = frame.f_code.co_name
        if frame.f_code.co_filename != "puzzle" or name not in ("<module>", "f", "g"):
            return None
        if event == "line":
            line, known = lines[frame.f_lineno - 1], frame.f_globals | frame.f_locals
            is_inside = is_assigning(traceback.walk_stack(frame))
            for name in names_read(line, program.unordered):
                seen.append((line, name, show(name, known.get(name)), is_inside))
        return watch

    seen, output, typed, stop = [], io.StringIO(), iter(range(10, 10_000)), None
    variables = {"input": lambda: next(typed), "exit": sys.exit}
    is_intended, fails_in_assignment = True, False
    random.seed("not the program's seed")
    try:
        code = compile("\n".join(lines), "puzzle", "exec")
        with contextlib.redirect_stdout(output):
            sys.settrace(watch)
            exec(code, variables)
            exec(program.outside, variables)
    except (Exception, SystemExit) as error:
        is_intended = type(error) in (AssertionError, Exception, SystemExit)
        is_exit = isinstance(error, SystemExit)
        fails_in_assignment = not is_exit and is_assigning(traceback.walk_tb(error.__traceback__))
        stop = repr(error)
    finally:
        sys.settrace(None)

    # After a stop, nothing can tell whether a line such as `total = 0` had run.
    for name in "__builtins__", "__annotations__":
        variables.pop(name, None)
    ending = stop or {name: show(name, value) for name, value in variables.items()}
    printed = without_addresses(output.getvalue())
    return Run(Counter(seen), printed, ending, is_intended, fails_in_assignment)
