"""Reads one line of a program by itself, with Python's own parser."""
import ast
import re


def parse(line):
    """An `elif` or an `else` is parsed as an `if`."""
    text = re.sub("^elif|^else", lambda found: "if 1" if found[0] == "else" else "if", line.strip())
    return ast.parse(text + " pass" * text.endswith(":")).body[0]


def names_in(tree, context):
    names = [node for node in ast.walk(tree) if isinstance(node, ast.Name)]
    return {name.id for name in names if isinstance(name.ctx, context)}


def indent_of(line):
    return len(line) - len(line.lstrip())
