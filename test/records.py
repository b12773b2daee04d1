"""Makes up programs that take a value out of a container that also holds the list `bag`.

They use shapes.py's shapes. The leaves are numbers, strings or `bag` itself, so it's known here
whether a line that reads or updates the value has to be free to swap with one that changes `bag`.
"""
from drawing import Program
from shapes import LEAVES, SCALARS, draw_spoiler, draw_update, literal, make_shape, nested, take_out

READS = ["shown = str(x)", "twice = x * 2", "shown = describe(x)"]
CHANGES = ["bag.append(k)", "last = bag.pop()", "bag += [k]", "bag[0] = k"]
HELPER = ["def describe(q):", "    return str(q)"]


def make_program(rng):
    shape = make_shape(rng, rng.randint(1, 3))
    leaf = rng.choice([LEAVES[kind] for kind in SCALARS] + ["bag"])
    is_spoiled = rng.random() < 0.4

    body = ["k = 2", "bag = [8, 9]", f"p = {literal(shape, leaf, decoy='bag')}"]
    body += [draw_spoiler(rng, shared="bag")] * is_spoiled
    body += take_out(rng, shape, "x", is_spoiled)
    use = rng.choice(READS + [draw_update(rng, "x")] * 2)
    body += rng.sample([use, rng.choice(CHANGES)], 2) + ["print(x, p)"]

    lines, outside = rng.choice([
        ([*HELPER, *nested(body, depth=0)], ""),
        ([*HELPER, "def f():", *nested(body, depth=1)], "f()"),
    ])
    is_free = not is_spoiled and leaf != "bag"
    return Program(lines, outside, [len(lines) - 3] * is_free)
