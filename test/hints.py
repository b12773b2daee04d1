"""Says whether a hint is true of the program that the student wrote, by the rules in rules.py."""
import ast
import functools
import re

from one_line import indent_of, parse
from rules import CHANCE, END, ROUND, SCREEN

LAYOUT = r"Line \w+ (is indented further|needs an indented|has no matching).*"
NO_VALUE = r"(?P<name>\w+) is used before it has a value\. Look at line UPPER"
BLOCK = r"Line UPPER (is in the wrong block|follows the wrong branch)"
CUTS_OFF = "Line UPPER could fail before line LOWER has printed or asked for input"

# Each hint about two lines, with what the upper and the lower one must do, and to which places. If
# none are listed, the hint names one.
READS, CHANGES = 0, 1
NAME = r"(what's in )?(?P<name>\w+)"
PAIRS = {
    f"Line UPPER uses {NAME} before line LOWER has changed it": (READS, CHANGES),
    f"Line UPPER changes {NAME} while line LOWER still needs its old value": (CHANGES, READS),
    f"Line LOWER overwrites {NAME} after line UPPER has set it": (CHANGES, CHANGES),
    "Lines UPPER and LOWER print or ask for input in the wrong order": (CHANGES, CHANGES, SCREEN),
    "Lines UPPER and LOWER use the random generator in the wrong order": (CHANGES, CHANGES, CHANCE),
    "Line UPPER runs too early: line LOWER may have to skip it": (READS, CHANGES, END, ROUND),
    "Line UPPER could skip line LOWER, which has to run first": (CHANGES, READS, END, ROUND),
}
FORMS = [LAYOUT, NO_VALUE, BLOCK, CUTS_OFF, *PAIRS]


def read(hint):
    """Returns a hint's form, and the letters and the name that it has."""
    for form in FORMS:
        if found := re.fullmatch(re.sub("UPPER|LOWER", r"(?P<\g<0>>[A-Z]+)", form) + r"\.", hint):
            return form, found.groupdict()
    raise ValueError(f"an unknown hint: {hint}")


def effects(rules, line):
    statement = parse(line)
    reads, changes = rules.effects(statement)
    return reads | changes if isinstance(statement, ast.AugAssign) else reads, changes


def names_set(line):
    for node in ast.walk(parse(line)):
        match node:
            case ast.Name(name, ast.Store()) | ast.alias(name) | ast.FunctionDef(name):
                yield name


def is_laid_out(lines):
    """Whether Python accepts the layout, and no line skips a level of indentation."""
    try:
        ast.parse("\n".join(lines))
    except SyntaxError:
        return False
    indents = [indent_of(line) for line in lines]
    return all(below <= above + 4 for above, below in zip(indents, indents[1:]))


@functools.lru_cache
def bodies_in(source, kinds):
    nodes = [node for node in ast.walk(ast.parse(source)) if isinstance(node, kinds)]
    return [range(node.lineno, node.body[-1].end_lineno) for node in nodes]


def around(lines, at, kinds):
    """Returns the positions of the lines in the body of the innermost such statement, if any."""
    bodies = bodies_in("\n".join(lines), kinds)
    return min((body for body in bodies if at in body), key=len, default=range(0))


def has_value(name, lines, at):
    """Whether anything could have set the variable that this name means on this line."""
    def is_set_in(positions):
        return any(name in names_set(lines[position]) for position in positions)

    top = [each for each in range(len(lines)) if not around(lines, each, ast.FunctionDef)]
    if at in top:
        return is_set_in(top[:top.index(at)])
    body = around(lines, at, ast.FunctionDef)
    if any(each.arg == name for each in parse(lines[body.start - 1]).args.args):
        return True
    return is_set_in(range(body.start, at) if is_set_in(body) else top)


def statements_in(lines):
    """Returns the lines of each statement at the top level, by its range of positions."""
    ranges = [range(s.lineno - 1, s.end_lineno) for s in ast.parse("\n".join(lines)).body]
    return {each: list(lines[each.start:each.stop]) for each in ranges}


def is_in_right_statement(rules, lines, at):
    """Whether the whole statement around this line is the teacher's, and not a copy too many."""
    given, wanted = statements_in(lines), list(statements_in(rules.lines).values())
    [statement] = [text for positions, text in given.items() if at in positions]
    return list(given.values()).count(statement) <= wanted.count(statement)


def is_true(hint, rules, letters, lines):
    """`letters` and `lines` are in the student's order."""
    form, parts = read(hint)
    if (form == LAYOUT) == is_laid_out(lines):
        return False
    if form == LAYOUT:
        return True

    upper, name = letters.index(parts["UPPER"]), parts.get("name")
    if form == BLOCK:
        return not is_in_right_statement(rules, lines, upper)
    if form == NO_VALUE:
        return name in effects(rules, lines[upper])[READS] and not has_value(name, lines, upper)

    lower = letters.index(parts["LOWER"])
    if form == CUTS_OFF:
        may_fail = END in effects(rules, lines[upper])[READS]
        return upper < lower and may_fail and SCREEN in effects(rules, lines[lower])[CHANGES]

    upper_does, lower_does, *places = PAIRS[form]
    contested = effects(rules, lines[upper])[upper_does] & effects(rules, lines[lower])[lower_does]
    for jump, skipped in (upper, lower), (lower, upper):
        is_jump = lines[jump].strip() in ("break", "continue")
        if is_jump and skipped not in around(lines, jump, (ast.For, ast.While)):
            return False
    return upper < lower and not contested.isdisjoint(places or [name])
