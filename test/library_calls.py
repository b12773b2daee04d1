"""Makes a program around each function and method that $PROGRAM knows, to check src/library.stet.

The names come from Python, and the arguments are found by trying, so a name that's added to the
library is covered with no change here.
"""
import builtins
import collections.abc
import contextlib
import io
import itertools
import math
import random

import classroom
from drawing import Program

# The containers hold the list `a` at different depths, which shows where a call passes it on to.
VALUES = [
    "0", "1", "'k'", "'{}'", "[2, 1]", "{1, 2}", "[]", "a", "[a]", "[[a]]", "(a, a)",
    "{0: a}", "[(0, a)]", "iter([a])",
]
RECEIVERS = {"1.5": float, "'k'": str, "[2, 1]": list, "[a]": list, "{0: a}": dict, "{1, 2}": set}
CHANGES = {list: "x.append(9)", dict: "x[0] = 9"}
START = ["import math", "import random", "random.seed(1)", "a = [1]"]


def known_callees():
    """Returns each callee that a solution may use, with the values that `x` could have."""
    callees = [(name, VALUES) for name in dir(builtins)]
    for module in math, random:
        callees += [(f"{module.__name__}.{name}", VALUES) for name in dir(module)]
    for receiver, kind in RECEIVERS.items():
        callees += [(f"x.{name}", [receiver]) for name in dir(kind)]
    probes = [[*START, "x = a", f"r = {callee}()"] for callee, _ in callees]
    return itertools.compress(callees, classroom.are_accepted(probes))


def paths_to(wanted, value, path, depth=3):
    """Yields expressions that take `wanted` out of `value`, whose own expression is `path`."""
    if value is wanted:
        yield path
    elif depth and isinstance(value, dict):
        yield from paths_to(wanted, list(value.values()), f"{path}.values()", depth)
    elif depth and isinstance(value, collections.abc.Iterable) and not isinstance(value, str):
        for at, item in enumerate(value):
            if at > 100:
                raise OverflowError("`iter(int, 1)` never ends")
            yield from paths_to(wanted, item, f"list({path})[{at}]", depth - 1)


def outcome(x, y, call):
    """Makes a call, and says what it changed and how its result leads to `a`, unless it fails."""
    known = {"math": math, "random": random, "input": str, "a": [1]}
    known["x"], known["y"] = eval(x, known), eval(y, known)
    before = [repr(known[name]) for name in "axy"]
    random.seed(1)
    try:
        with contextlib.redirect_stdout(io.StringIO()):
            result = eval(call, known)
        changed = tuple(repr(known[name]) != text for name, text in zip("axy", before))
        is_lazy = isinstance(result, collections.abc.Iterator)
        path = next(paths_to(known["a"], result, "r"), None)
        is_dict = isinstance(result, dict)
        return changed, is_lazy, is_dict, path, CHANGES.get(type(known["x"]), "pass")
    except Exception:
        return None


def programs_for(callee, firsts):
    """Yields a solution for each different thing that the callee was seen to do."""
    is_method = callee.startswith("x.")
    lists = ["", "y", "0, y", "y, y"] if is_method else ["", "x", "x, y", "int, x", "x, int"]
    examples = {}
    for x, y, arguments in itertools.product(firsts, VALUES, lists):
        if found := outcome(x, y, f"{callee}({arguments})"):
            examples.setdefault(found, (x, y, arguments))

    for (_, is_lazy, is_dict, path, change), (x, y, arguments) in examples.items():
        lines = [*START, f"x = {x}", f"y = {y}", "b = random.random()", "print(0)"]
        lines += ["c = str(x)", "d = str(y)", f"r = {callee}({arguments})"]
        if is_dict:
            yield lines + ["r[5] = 0", "r[6] = 0", "e = str(r)"]
        if path:
            yield lines + [f"z = {path}", "z.append(2)", "e = str(a)"]
        else:
            yield lines + [change, "e = list(r)" if is_lazy else "e = str(r)"]


def make_programs(_rng):
    # Here `exit` and `quit` would close standard input. variety.py draws `exit`.
    callees = [each for each in known_callees() if each[0] not in ("exit", "quit")]
    programs = [lines for each in callees for lines in programs_for(*each)]
    accepted = list(itertools.compress(programs, classroom.are_accepted(programs)))
    assert len(callees) > 150 and len(accepted) > 0.95 * len(programs)
    return [Program(lines) for lines in accepted]
