"""Makes up programs that keep giving two names other lists, and then use both.

Branches, loops and jumps decide which assignment a line meets. An analysis that forgets one of them
lets a change cross a read of the same list, which running the order then shows.
"""
import re

SETUP = ["xs = [1, 2]", "ys = [3]", "rows = [[4], [5, 6]]", "a = b = 0"]

# L is either name, and `a` counts the loops' rounds.
ASSIGNMENTS = [
    "xs = ys", "ys = xs", "L = [7]", "L = [7]", "L = sorted(L)", "L = rows[0]", "L += [8]",
    "xs, ys = ys, xs", "xs, ys = [9], xs", "ys, xs = [9], ys", "xs = ys = [0]",
    "L, L[0] = L, 5", "L = rows[0] = L[:]",
]
CHANGES = ["L.append(a)", "L[0] += 1", "L += [1]", "rows[0].append(2)", "L[0] = 11"]
READS = ["b = sum(L)", "c = str(L)", "e = str(rows)", "c = [sum(x) for x in [L] for _ in 'ab']"]
BRANCHES = ["if a % 2:", "if a == 0:", "if a > 9:"]
LOOPS = ["for _ in 'abc':", "for L in rows[:2]:", "for L in []:", "while a < 3 and L:"]


def block(rng, depth, calls, jumps):
    def under(header, jumps, *more):
        return [header] + ["    " + line for line in [*block(rng, depth + 1, calls, jumps), *more]]

    lines = []
    for _ in range(rng.randint(1, 3) if depth else 4):
        kind = rng.random() if depth < 2 else rng.uniform(0.3, 1)
        if kind < 0.15:
            lines += under(rng.choice(BRANCHES), jumps, *jumps[:rng.randint(0, 1)])
        elif kind < 0.3:
            header = rng.choice(LOOPS)
            jump = "break" if header.startswith("while") else rng.choice(["break", "continue"])
            lines += under(header, [jump], "a += 1")
        elif kind < 0.7:
            lines.append(rng.choice(ASSIGNMENTS))
        else:
            lines += rng.sample([rng.choice(CHANGES + calls), rng.choice(READS)], 2)
        if kind < 0.3 and rng.random() < 0.3:
            lines += under("else:", jumps)
    return lines


def make_program(rng):
    """Returns a solution, a call from outside it, and no updates that have to be free to swap."""
    uses = ["    " + line for line in rng.sample([rng.choice(CHANGES[:2]), rng.choice(READS)], 2)]
    own = ["    " + line for line in block(rng, 1, [], ["return xs"])]
    functions, calls, outside = rng.choice([
        ([], [], ""),
        (["def f():", *uses], ["f()"] * 3, "f()"),
        (["def g():", "    return L", "def f():", "    g().append(3)"], ["f()", "L = g()"], ""),
        (["def f(xs, ys, a):", *own, *uses, "    return L"], ["L = f(L, L, a)"] * 3, ""),
    ])
    lines = SETUP + functions + block(rng, 0, calls, []) + [rng.choice(CHANGES), rng.choice(READS)]
    lines = [re.sub(r"\bL\b", lambda _: rng.choice(["xs", "ys"]), line) for line in lines]
    return lines, outside, []
