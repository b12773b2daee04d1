#!/usr/bin/env python3
"""Checks the names that the key says a line reads and changes against Python's own symbol table.

The lines nest the supported forms in each other. They are never run, so their types need not fit.
An argument chooses another seed.
"""
import ast
import random
import re
import symtable
import sys

import classroom

PROGRAMS = 3000
NAMES = "a b c d e g h k".split()
SETUP = [" = ".join(NAMES) + " = 0", "print(a)"]

# In a template, E is an expression, T something to assign to, N a name and O an operator.
OPERATORS = "+ - * / // % ** << >> & | ^".split()
TESTS = ["<", ">", "<=", ">=", "==", "!=", "in", "not in", "is", "is not", "and", "or"]
TARGETS = ["N", "(T, T)", "[T]", "(T,)", "N[E]", "N[E][E]", "N[E:E]"]
EXPRESSIONS = [f"E {test} E" for test in TESTS] + ["E O E"] * 6 + [
    "1", "2.5e3", "None", "'a'", "'{a}' 'b'", "()", "[]", "{}", "(E)", "-E", "+E", "~E", "not E",
    "E if E else E", "(E,)", "(E, E)", "[E, E,]", "{E, E}", "{E: E, E: E}", "E[E]", "E[E, E]",
    "E[E:]", "E[:E]", "E[E:E:E]", "E[::E]", "E.count(E)", "E.get(E, E)", "len(E)",
    "round(E, ndigits=E)", "print(*E, sep=E)", "isinstance(E, (int, E))", "map(str, E)",
    "sorted(E, key=lambda N: E, reverse=E)", "max(E, key=(E).count)", "sum(E for N in E if E)",
    "[E for N in E]", "{E for N, N in E if E if E}", "{E: E for N in E for _ in E}",
    "f'{E}'", 'f"{E!r:{E}.{E}} {{a}}"', "f'{E = }' '{a}' f'{(E)}'", r'rf"\{E}"',
]
STATEMENTS = [
    "(E, E)", "T = E", "T = T = E", "T, T = E, E", "N: E = E", "N O= E", "N[E] O= E", "del N[E]",
    "del N[E:E]", "assert E, E", "raise ValueError(E)", "import math as m",
    "from math import pi, tau as t", "if E:", "while E:", "for T in E:", "for T, T in E, E:",
    "def f(N: E, z=E) -> E:",
]


def expand(rng, template, depth):
    def fill(hole):
        if hole[0] == "O":
            return rng.choice(OPERATORS)
        if hole[0] == "N" or depth == 0 or rng.random() < 0.4:
            return rng.choice(NAMES)
        return expand(rng, rng.choice(EXPRESSIONS if hole[0] == "E" else TARGETS), depth - 1)

    return re.sub(r"\b[ETNO]\b", fill, template)


def draw_statement(rng):
    """Returns the lines of a statement that Python can parse."""
    while True:
        line = expand(rng, rng.choice(STATEMENTS), rng.randint(1, 3))
        lines = [line] + ["    pass"] * line.endswith(":")
        try:
            ast.parse("\n".join(lines))
            return lines
        except SyntaxError:
            pass


def globals_read(table):
    symbols = [each for each in table.get_symbols() if each.is_global() and each.is_referenced()]
    return {each.get_name() for each in symbols}.union(*map(globals_read, table.get_children()))


def names_by_python(lines):
    """Returns the variables that a statement reads, and those that it sets."""
    source = "\n".join(lines)
    table = symtable.symtable(source, "puzzle", "exec")
    changes = {each.get_name() for each in table.get_symbols() if each.is_local()}
    is_update = isinstance(ast.parse(source).body[0], ast.AugAssign)
    return globals_read(table) & set(NAMES) | (changes if is_update else set()), changes


def names_by_key(page):
    """Returns the same from one puzzle's page of the key, for the line after the setup."""
    heading, *rows = page.split("\n\n")[1].splitlines()
    row, reads_at, changes_at = rows[len(SETUP)], heading.index("Reads"), heading.index("Changes")
    cells = row[reads_at:changes_at], row[changes_at:]
    return tuple(set(filter(str.isidentifier, cell.strip().split(", "))) for cell in cells)


def check_names(rng):
    statements = [draw_statement(rng) for _ in range(PROGRAMS)]
    pages = classroom.run("key", [SETUP + lines for lines in statements]).split("\nPuzzle ")
    for lines, page in zip(statements, pages, strict=True):
        expected = names_by_python(lines)
        assert names_by_key(page) == expected, f"Python finds {expected} in:\n{page}"


def main():
    rng = random.Random(int(sys.argv[1]) if sys.argv[1:] else 1)
    check_names(rng)


main()
