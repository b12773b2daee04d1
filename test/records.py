"""Makes up programs that take a value out of a container that also holds the list `bag`.

They use updates.py's shapes. The leaves are numbers, strings or `bag` itself, so it's known here
whether a line that reads or updates the value has to be free to swap with one that changes `bag`.
"""
import updates
from drawing import Program

READS = ["shown = str(x)", "twice = x * 2", "shown = describe(x)"]
CHANGES = ["bag.append(k)", "last = bag.pop()", "bag += [k]", "bag[0] = k"]
HELPER = ["def describe(q):", "    return str(q)"]


def make_program(rng):
    shape = updates.make_shape(rng, rng.randint(1, 3))
    kind, is_spoiled = rng.choice(updates.SCALARS + ["list[int]"]), rng.random() < 0.4
    value = updates.literal(shape, kind).replace("[9]", "bag").replace("[1]", "bag")

    body = ["k = 2", "bag = [8, 9]", f"p = {value}"]
    body += [rng.choice(updates.SPOILERS + ["pass"] * 3).replace("[1]]", "bag]")] * is_spoiled
    body += updates.take_out(rng, shape, "x", is_spoiled)
    use = rng.choice(READS + [rng.choice(updates.UPDATES).replace("V", "x")] * 2)
    pair = rng.sample([use, rng.choice(CHANGES)], 2)
    inside = list(updates.nested(body + pair + ["print(x, p)"]))

    lines, outside = rng.choice([
        (HELPER + [line.removeprefix("    ") for line in inside], ""),
        (HELPER + ["def f():"] + inside, "f()"),
    ])
    is_free = not is_spoiled and kind in updates.SCALARS
    return Program(lines, outside, [len(lines) - 3] * is_free)
