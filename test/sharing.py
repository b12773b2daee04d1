"""Makes up programs in which lists are shared between names, containers and a function."""
import re

import drawing
from drawing import Program, indented, named

SETUP = [
    "a = 1", "b = 2", "xs = [1, 2]", "ys = [3]", "rows = [[0], [5]]", "d = {0: [7]}",
    "it = iter([[4], [6]])",
]

# In a template, N is a variable that holds a number, and L one that holds a list of numbers.
ARITHMETIC = ["N = 3", "N = N + 1", "c = N * N", "e = N - 4"]
SIMPLE = ARITHMETIC + [
    "N += N", "N, N = N, N", "N = len(L)", "N = sum(L)", "N = int(input())", "N = L[-1]",
    "L = L", "L = L[:]", "L = L + L[:1]", "L = [N]", "L = L or L", "L = L if N % 2 else L",
    "L = max(L, L)", "L = min(rows, key=lambda r: r[0] * N)", "L = rows[0]", "L = rows[-1]",
    "L = d[0]", "L = d.get(N, L)", "L = d.setdefault(N, L)", "L = next(it, L)", "L = sum([], L)",
    "L = [r for r in rows][0]", "L = list(d.values())[-1]", "L, L = L, [N]", "L = sorted(L)",
    "L.append(N)", "L += [N]", "L.extend(n + N for n in [1])", "L[0] = N", "L[-1] += 1",
    "L.sort()", "L.reverse()", "rows.append(L)", "rows[0] = L", "rows[0].append(N)",
    "rows += [L]", "rows = rows[::-1]", "rows = [L, L]", "rows[:1] = [L]", "d[0] = L",
    "d[0].append(N)", "d.update([(0, L)])", "d = dict(d)", "d |= {0: L}", "it = iter(rows)",
    "it = reversed([L, L])", "N = len(list(it))", "print(N)", "print(L)", "print(rows, d)",
    "print(f'{N:{len(L)}}')", "assert N",
]
HEADERS = ["if N % 2:", "if len(L) > 2:", "for N in range(2):", "for L in rows[:2]:"]


class Block(drawing.Block):
    most_inside = 3

    def statement(self):
        rng = self.rng
        if self.depth < 2 and rng.random() < 0.15:
            header = rng.choice(HEADERS)
            exits = ["break", "continue"] if header.startswith("for") else self.exits
            return self.under(header, exits) + self.maybe_else(size=2)
        if self.exits and rng.random() < 0.15:
            return ["if N % 2:", "    " + rng.choice(self.exits)]
        return rng.sample(ARITHMETIC, 2) if rng.random() < 0.1 else [rng.choice(self.simple)]


def make_program(rng):
    # With few kinds of line in each program, rare pairs of them meet more often.
    lines, simple = list(SETUP), rng.sample(SIMPLE, rng.choice([4, 8, 30]))
    if rng.random() < 0.5:
        # The function has its own numbers and lists, and shares `rows`, `d` and `it`.
        local = [line for line in simple if not re.match(r"(rows|d|it) [+|]?=", line)]
        body = ["b = 0", *Block(rng, local * 4 + ["return L"], depth=1).lines(4), "return L"]
        lines += ["def f(a, xs, ys=[9]):"] + indented(body)
        simple += ["L = f(N, L)", "L = f(N, L, L)", "f(N, [N], ys=L)"]
    lines += Block(rng, simple).lines(8)
    return Program([named(rng, line, {"N": ["a", "b"], "L": ["xs", "ys"]}) for line in lines])
