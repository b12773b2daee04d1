#!/usr/bin/env python3
"""Checks that each form in Python's grammar is either followed or refused.

The names that the key says a line reads and sets have to be those in Python's own symbol table. A
form that can't be followed has to be refused with its line and the reason, wherever it's hidden,
and so does a slip that Python can't compile. The lines are never run, so their types needn't fit.
An argument chooses another seed.
"""
import ast
import random
import re
import symtable
import sys
import warnings

import classroom

PROGRAMS = 3000
NAMES = "a b c d e g h k".split()
SETUP = [" = ".join(NAMES) + " = 0", "print(a)"]

# In a template, E is an expression, T something to assign to, N a name and O an operator.
OPERATORS = "+ - * / // % ** << >> & | ^".split()
TESTS = ["<", ">", "<=", ">=", "==", "!=", "in", "not in", "is", "is not", "and", "or"]
TARGETS = ["N", "(T, T)", "[T]", "(T,)", "N[E]", "N[E][E]", "N[E:E]"]
EXPRESSIONS = [f"E {test} E" for test in TESTS] + ["E O E"] * 6 + [
    "1", "2.5e3", "None", "'a'", "'{a}' 'b'", "()", "[]", "{}", "(E)", "-E", "+E", "~E", "not E",
    "E if E else E", "(E,)", "(E, E)", "[E, E,]", "{E, E}", "{E: E, E: E}", "E[E]", "E[E, E]",
    "E[E:]", "E[:E]", "E[E:E:E]", "E[::E]", "E.count(E)", "E.get(E, E)", "len(E)",
    "round(E, ndigits=E)", "print(*E, sep=E)", "isinstance(E, (int, E))", "map(str, E)",
    "sorted(E, key=lambda N: E, reverse=E)", "max(E, key=(E).count)", "sum(E for N in E if E)",
    "[E for N in E]", "{E for N, N in E if E if E}", "{E: E for N in E for _ in E}",
    "f'{E}'", 'f"{E!r:{E}.{E}} {{a}}"', "f'{E = }' '{a}' f'{(E)}'", r'rf"\{E}"',
]
STATEMENTS = [
    "(E, E)", "T = E", "T = T = E", "T, T = E, E", "N: E = E", "N O= E", "N[E] O= E", "del N[E]",
    "del N[E:E]", "assert E, E", "raise ValueError(E)", "import math as m",
    "from math import pi, tau as t", "if E:", "while E:", "for T in E:", "for T, T in E, E:",
    "def f(N: E, z=E) -> E:",
]

# Each form that has to be refused, with part of the reason. In a statement, `#!` marks the line.
REFUSED_EXPRESSIONS = {
    "(a := 1)": "`:=` hides", "(yield)": "pauses", "(yield from a)": "pauses",
    "(await a)": "pauses", "(a @ b)": "`@` runs", "[*a]": "unpacking", "({**a})": "unpacking",
    "dict(**a)": "unpacking", "max(*a)": "`*` can only", "(lambda: a)": "a lambda can only",
    "[(n for n in a)]": "runs later", "a.real": "attribute `real`", "a.shake()": "method `shake`",
    "open(a)": "what `open`", "eval(a)": "what `eval`", "globals()": "what `globals`",
    "a()": "which function `a`", "len": "used as a value", "map(print, a)": "calls `print` later",
    "missing": "`missing` is never given",
}
REFUSED_STATEMENTS = {
    "class C: #!\n    pass": "a class's", "with a: #!\n    pass": "`with` runs",
    "try: #!\n    pass\nfinally:\n    pass": "after `try`",
    "try: #!\n    pass\nexcept* a:\n    pass": "after `try`",
    "match a: #!\n    case 0:\n        pass": "`match` pattern",
    "async def q(): #!\n    pass": "pauses", "async for q in a: #!\n    pass": "pauses",
    "async with a: #!\n    pass": "pauses", "@a #!\ndef q():\n    pass": "a decorator",
    "if a:\n    def q(): #!\n        pass": "a function inside",
    "if a:\n    import math #!": "outside all blocks", "global q #!": "rebinds outer",
    "nonlocal q #!": "rebinds outer", "del a #!": "`del` can only", "q, *r = a #!": "unpacking",
    "a.size = 1 #!": "attribute `size`", "q = 1; r = 2 #!": "line of its own",
    "if a: pass #!": "line of its own",
}
# Rows that make no puzzle line of their own, and so could throw the line's number off.
PADDING = ["", "# note", '"""Two\nrows"""', "print(\n    a,\n)", "b = \\\n    1"]
HEADERS = ["if a:", "while a:", "for n in a:"]
SLIPS = ["", "", " ", ",", ":", "=", "!", "*", "a", "b", "0", "'", "{", "}", r"\U", "\0", "a=a, "]


def expand(rng, template, depth):
    def fill(hole):
        if hole[0] == "O":
            return rng.choice(OPERATORS)
        if hole[0] == "N" or depth == 0 or rng.random() < 0.4:
            return rng.choice(NAMES)
        return expand(rng, rng.choice(EXPRESSIONS if hole[0] == "E" else TARGETS), depth - 1)

    return re.sub(r"\b[ETNO]\b", fill, template)


def draw_statement(rng):
    """Returns the lines of a statement that Python can parse."""
    while True:
        line = expand(rng, rng.choice(STATEMENTS), rng.randint(1, 3))
        lines = [line] + ["    pass"] * line.endswith(":")
        try:
            ast.parse("\n".join(lines))
            return lines
        except SyntaxError:
            pass


def globals_read(table):
    symbols = [each for each in table.get_symbols() if each.is_global() and each.is_referenced()]
    return {each.get_name() for each in symbols}.union(*map(globals_read, table.get_children()))


def names_by_python(lines):
    """Returns the variables that a statement reads, and those that it sets."""
    source = "\n".join(lines)
    table = symtable.symtable(source, "puzzle", "exec")
    changes = {each.get_name() for each in table.get_symbols() if each.is_local()}
    is_update = isinstance(ast.parse(source).body[0], ast.AugAssign)
    return globals_read(table) & set(NAMES) | (changes if is_update else set()), changes


def names_by_key(page):
    """Returns the same from one puzzle's page of the key, for the line after the setup."""
    heading, *rows = page.split("\n\n")[1].splitlines()
    row, reads_at, changes_at = rows[len(SETUP)], heading.index("Reads"), heading.index("Changes")
    cells = row[reads_at:changes_at], row[changes_at:]
    return tuple(set(filter(str.isidentifier, cell.strip().split(", "))) for cell in cells)


def check_names(statements):
    pages = classroom.run("key", [SETUP + lines for lines in statements]).split("\nPuzzle ")
    for lines, page in zip(statements, pages, strict=True):
        expected = names_by_python(lines)
        assert names_by_key(page) == expected, f"Python finds {expected} in:\n{page}"


def hide(rng, expression):
    """Returns a statement that has this expression in place of one of the names that it reads."""
    while True:
        first, *rest = draw_statement(rng)
        names = [
            node for node in ast.walk(ast.parse("\n".join([first, *rest])))
            if isinstance(node, ast.Name) and isinstance(node.ctx, ast.Load) and node.id in NAMES
        ]
        if names:
            at = rng.choice(names).col_offset
            return "\n".join([f"{first[:at]}{expression}{first[at + 1:]} #!", *rest])


def bury(rng, statement):
    """Returns the rows of a solution that has this statement below padding, and inside blocks."""
    lines = statement.split("\n")
    for header in rng.sample(HEADERS, rng.randint(0, 2)) + ["def outer():"] * rng.randint(0, 1):
        if not statement.startswith("def "):
            lines = [header] + ["    " + line for line in lines]
    return "\n".join(SETUP + rng.choices(PADDING, k=3) + lines + ["print(b)"]).split("\n")


def check_refusals(rng):
    cases = list(REFUSED_STATEMENTS.items()) * 10
    cases += [(hide(rng, form), why) for form, why in list(REFUSED_EXPRESSIONS.items()) * 50]
    solutions = [bury(rng, statement) for statement, _ in cases]
    refusals = classroom.refusals(solutions)
    for rows, (_, why), (row, reason) in zip(solutions, cases, refusals, strict=True):
        is_marked = rows[row - 1].endswith("#!")
        assert is_marked and why in reason, "\n".join([f"{row}: {reason}", *rows])


def python_error(rows):
    """Returns why Python can't compile a solution, or None if it can."""
    try:
        with warnings.catch_warnings(action="ignore"):
            compile("\n".join(rows), "puzzle", "exec")
    except (SyntaxError, ValueError) as error:
        return error


def check_slips(rng, statements):
    """Adds, drops or changes a character or so, and keeps the solutions that this breaks."""
    broken = []
    for first, *rest in statements:
        at = rng.randint(0, len(first))
        slipped = first[:at] + rng.choice(SLIPS) + first[at + rng.randint(0, 1):]
        if python_error(rows := SETUP + [slipped, *rest]):
            broken.append(rows)

    assert len(broken) > len(statements) / 3
    accepted = [rows for rows, is_in in zip(broken, classroom.are_accepted(broken)) if is_in]
    assert not accepted, f"{len(accepted)} puzzles don't compile, such as {accepted[0]}"
    for rows, (row, reason) in zip(broken, classroom.refusals(broken), strict=True):
        assert row > len(SETUP), "\n".join([f"{row}: {reason}", *rows])


def check_every_form_is_tried(statements):
    sources = [*map("\n".join, statements), *REFUSED_STATEMENTS, *REFUSED_EXPRESSIONS]
    tried = {type(node) for source in sources for node in ast.walk(ast.parse(source))}
    kinds = ast.stmt, ast.expr, ast.operator, ast.unaryop, ast.cmpop, ast.boolop
    left = {form for kind in kinds for form in kind.__subclasses__()} - tried
    assert left == {ast.Return, ast.Break, ast.Continue}, left  # against_rules.py draws these.


def main():
    rng = random.Random(int(sys.argv[1]) if sys.argv[1:] else 1)
    statements = [draw_statement(rng) for _ in range(PROGRAMS)]
    check_every_form_is_tried(statements)
    check_names(statements)
    check_refusals(rng)
    check_slips(rng, statements)


main()
