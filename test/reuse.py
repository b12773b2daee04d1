"""Makes up programs that keep giving two names other lists, and then use both.

Branches, loops and jumps decide which assignment a line meets. An analysis that forgets one of them
lets a change cross a read of the same list, which running the order then shows.
"""
import drawing
from drawing import Program, indented, named

SETUP = ["xs = [1, 2]", "ys = [3]", "rows = [[4], [5, 6]]", "a = b = 0"]

# L is either name, and `a` counts the loops' rounds.
ASSIGNMENTS = [
    "xs = ys", "ys = xs", "L = [7]", "L = [7]", "L = sorted(L)", "L = rows[0]", "L += [8]",
    "xs, ys = ys, xs", "xs, ys = [9], xs", "ys, xs = [9], ys", "xs = ys = [0]",
    "L, L[0] = L, 5", "L = rows[0] = L[:]",
]
CHANGES = ["L.append(a)", "L[0] += 1", "L += [1]", "rows[0].append(2)", "L[0] = 11"]
READS = ["b = sum(L)", "c = str(L)", "e = str(rows)", "c = [sum(x) for x in [L] for _ in 'ab']"]
BRANCHES = ["if a % 2:", "if a == 0:", "if a > 9:"]
LOOPS = ["for _ in 'abc':", "for L in rows[:2]:", "for L in []:", "while a < 3 and L:"]


class Block(drawing.Block):
    """Its simple lines are the calls that it may make."""
    most_inside = 3

    def statement(self):
        rng = self.rng
        kind = rng.random() if self.depth < 2 else rng.uniform(0.3, 1)
        if kind < 0.15:
            header = rng.choice(BRANCHES)
            return self.under(header, last=self.exits[:rng.randint(0, 1)]) + self.maybe_else()
        if kind < 0.3:
            header = rng.choice(LOOPS)
            jump = "break" if header.startswith("while") else rng.choice(["break", "continue"])
            return self.under(header, [jump], last=["a += 1"]) + self.maybe_else()
        if kind < 0.7:
            return [rng.choice(ASSIGNMENTS)]
        return rng.sample([rng.choice(CHANGES + self.simple), rng.choice(READS)], 2)


def make_program(rng):
    uses = indented(rng.sample([rng.choice(CHANGES[:2]), rng.choice(READS)], 2))
    own = indented(Block(rng, [], ["return xs"], depth=1).lines())
    functions, calls, outside = rng.choice([
        ([], [], ""),
        (["def f():", *uses], ["f()"] * 3, "f()"),
        (["def g():", "    return L", "def f():", "    g().append(3)"], ["f()", "L = g()"], ""),
        (["def f(xs, ys, a):", *own, *uses, "    return L"], ["L = f(L, L, a)"] * 3, ""),
    ])
    lines = SETUP + functions + Block(rng, calls).lines(4)
    lines += [rng.choice(CHANGES), rng.choice(READS)]
    return Program([named(rng, line, {"L": ["xs", "ys"]}) for line in lines], outside)
