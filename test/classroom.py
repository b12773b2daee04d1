"""Uses $PROGRAM as a teacher does: prints the worksheet and the key, and has answers marked."""
import csv
import io
import os
import re
import subprocess
import tempfile
from typing import NamedTuple


class Puzzle(NamedTuple):
    solution: list[str]
    code: str
    printed: dict[str, str]  # each letter's line, in the worksheet's order
    key: list[str]  # the letter of each line of the solution


def attempt(command, solutions, answers=None):
    with tempfile.TemporaryDirectory() as folder:
        files = {} if answers is None else {"answers.csv": answers}
        files |= {f"p{at}.py": "\n".join(lines) for at, lines in enumerate(solutions)}
        for name, text in files.items():
            with open(os.path.join(folder, name), "w") as file:
                file.write(text)
        arguments = [os.environ["PROGRAM"], command, *files]
        return subprocess.run(arguments, cwd=folder, capture_output=True, text=True)


def run(command, solutions, answers=None, exit_code=0):
    done = attempt(command, solutions, answers)
    assert done.returncode == exit_code, done.stderr
    return done.stdout


def are_accepted(solutions):
    """Returns whether each solution makes a puzzle. At least one has to be refused."""
    listed = set(re.findall(r"^p(\d+)", run("check", solutions, exit_code=1), re.MULTILINE))
    return [str(at) in listed for at in range(len(solutions))]


def refusals(solutions):
    """Returns the line and the reason of each solution's refusal. None may make a puzzle."""
    done = attempt("worksheet", solutions)
    assert (done.returncode, done.stdout) == (1, ""), done.stdout or done.stderr
    found = re.findall(r"^puzzles: p\d+\.py, line (\d+): (.+)", done.stderr, re.MULTILINE)
    return [(int(row), reason) for row, reason in found]


def hand_out(solutions):
    """Returns each solution's puzzle, once it has seen that the worksheet is fit to hand out."""
    sheets = run("worksheet", solutions).split("\nPuzzle ")[1:]
    keys = re.findall(r"Puzzle (\S+) .*\nOrder: (.*)", run("key", solutions))
    puzzles = []
    for lines, sheet, (code, key) in zip(solutions, sheets, keys, strict=True):
        printed = dict(re.findall(r"^ +([A-Z]+) \|  (.*)", sheet, re.MULTILINE))
        assert sheet.startswith(f"{code} ") and sorted(printed) == sorted(key.split()), sheet
        assert [printed[letter] for letter in key.split()] == lines, f"the lines changed:\n{sheet}"
        puzzles.append(Puzzle(lines, code, printed, key.split()))

    as_printed = [(puzzle, list(puzzle.printed)) for puzzle in puzzles]
    for puzzle, is_correct in zip(puzzles, mark(puzzles, as_printed), strict=True):
        assert not is_correct, f"handed out already solved: {puzzle.printed}"
    return puzzles


def mark(puzzles, answers):
    """Returns whether each answer, which is a puzzle and a list of letters, gets full credit."""
    return [not hint for hint in hints_for(puzzles, answers)]


def hints_for(puzzles, answers):
    """Returns each answer's hint, once it has seen that only the correct ones have none."""
    rows = "".join(f"x,{puzzle.code},{' '.join(letters)}\n" for puzzle, letters in answers)
    table = run("mark", [puzzle.solution for puzzle in puzzles], "student,puzzle,order\n" + rows)
    marks = list(csv.DictReader(io.StringIO(table)))
    assert all(row["mark"] == ("wrong" if row["hint"] else "correct") for row in marks)
    return [row["hint"] for row in marks]
