"""Makes up functions that take two values out of a parameter and update them.

A shape is "leaf", or a pair of a container and its two items' shapes, one of which may be "decoy",
a list. Each call fills the leaves with its own kind of value, so it's known here, without any
analysis, what the two names hold.
"""
from drawing import Program

LEAVES = {"int": "3", "float": "1.5", "str": "'s'", "list[int]": "[1]", "set[int]": "{2}"}
SCALARS = ["int", "float", "str"]
UPDATES = ["V += V", "V *= k", "V += k", "V -= k", "V |= V", "V -= V", "V += k * V"]

# Ways to take T out of S.
ANY_ITEM = [
    "T = S[0]", "T = S[-1]", "T = S[1:][0]", "T = max(S, key=str)", "T, _ = S", "for T in S:",
    "for _, T in enumerate(S):", "for T, _ in zip(S, 'ab'):", "T = [item for item in S][0]",
]
STEPS = {
    "list": ANY_ITEM,
    "tuple": ANY_ITEM,
    "dict": ["T = S['a']", "T = S.get('b')", "for T in S.values():", "for _, T in S.items():"],
}

# Ways to take out just the first item, or just the second.
BY_POSITION = [["T = S[0]", "T = S[-2]", "T, _ = S"], ["T = S[1]", "T = S[-1]", "_, T = S"]]
BY_KEY = [["T = S['a']", "T = S.get('a')"], ['T = S["b"]', "T = S.get('b', 0)"]]
KEYS = ["for T in S:", "for T in S.keys():", "for T, _ in S.items():", "T = sorted(S)[0]"]

# Lines that may put a list where a call passed something else.
SPOILERS = [
    "p[0] = [1]", "p[-1] = p[0] = [1]", "p.insert(0, [1])", "p[:] = [[1]] * 2", "p[0] *= [1]",
    "p['a'] = p['b'] = [1]", "p.update(a=[1])", "p |= {'b': [1]}", "p = [[1]] * 2",
    "p.reverse()", "p.append(p[0])", "p += p[:1]", "p *= 2", "p.sort(key=str)", "p = p[::-1]",
    "p[0], p[1] = p[1], p[0]", "p['a'], p['b'] = p['b'], p['a']", "p = p.copy()", "p = dict(p)",
]


def make_shape(rng, depth):
    if depth == 0:
        return "leaf"
    item = make_shape(rng, depth - 1)
    return rng.choice(list(STEPS)), rng.sample([item, rng.choice([item, "decoy"])], 2)


def needs_calls(shape):
    """Whether it mixes items in a list or a dict, where no annotation can say which is which."""
    if isinstance(shape, str):
        return False
    return (shape[0] != "tuple" and "decoy" in shape[1]) or any(map(needs_calls, shape[1]))


def literal(shape, kind):
    if isinstance(shape, str):
        return LEAVES[kind] if shape == "leaf" else "[9]"
    forms = {"list": "[%s, %s]", "tuple": "(%s, %s)", "dict": "{'a': %s, 'b': %s}"}
    return forms[shape[0]] % tuple(literal(item, kind) for item in shape[1])


def annotation(rng, shape, kind):
    if isinstance(shape, str):
        return kind if shape == "leaf" else "list[int]"
    first, second = (annotation(rng, item, kind) for item in shape[1])
    is_mixed = "decoy" in shape[1]
    either = f"{first} | {second}" if is_mixed else first
    return rng.choice({
        "list": [f"list[{either}]", f"list[{either}] | None"],
        "tuple": [f"tuple[{first}, {second}]"] + [f"tuple[{first}, ...]"] * (not is_mixed),
        "dict": [f"dict[str, {either}]"],
    }[shape[0]])


def take_out(rng, shape, name, is_spoiled):
    """Returns lines that put one of p's leaves or keys in `name`, or if spoiled, maybe a decoy."""
    lines, source = [], "p"
    while not isinstance(shape, str):
        container, items = shape
        at = rng.choice([at for at in (0, 1) if is_spoiled or items[at] != "decoy"])
        steps, shape = (BY_KEY if container == "dict" else BY_POSITION)[at], items[at]
        if container == "dict" and rng.random() < 0.2:
            steps, shape = KEYS, "leaf"
        elif is_spoiled or "decoy" not in items:
            steps = steps + STEPS[container]
        target = f"{name}{len(lines)}"
        lines.append(rng.choice(steps).replace("T", target).replace("S", source))
        source = target
    return lines + [f"{name} = {source}"]


def nested(lines):
    """Indents a function's lines, so that each loop covers all the rest."""
    depth = 1
    for line in lines:
        yield "    " * depth + line
        depth += line.endswith(":")


def make_program(rng):
    shape = make_shape(rng, rng.randint(0, 3))
    declared, passed, other = (rng.choice(SCALARS + list(LEAVES)) for _ in range(3))
    call, other_call = (f"f({literal(shape, kind)}, 2)" for kind in (passed, other))
    honest_call = f"f({literal(shape, declared)}, 2)"
    is_annotated, is_spoiled = rng.random() < 0.5, rng.random() < 0.4

    # Each way to call f, with the kinds that it shows the leaves to be.
    uncalled = [declared if is_annotated and not needs_calls(shape) else "unknown"]
    callers, outside, shown = rng.choice([
        ([f"print({call})"], "", [passed]),
        ([f"print({call}, {other_call})"], "", [passed, other]),
        (["def g(q):", "    return f(k=2, p=q)", f"g({literal(shape, passed)})"], "", [passed]),
        (["def g(q):", "    return f(q, 2)", f"sorted([{literal(shape, passed)}], key=g)"], "",
         [passed]),
        (["def g():", f"    return {other_call}", call], "g()", [passed, other]),
        (["def g():", f"    return {other_call}"], "g()", uncalled + [other]),
        (["def g(q):", "    return f(q, 2)", call], f"g({literal(shape, declared)})",
         uncalled + [passed]),
        ([], honest_call, uncalled),
        ([], honest_call, uncalled),
    ])

    parameters = f"p: {annotation(rng, shape, declared)}, k: int" if is_annotated else "p, k"
    body = [rng.choice(SPOILERS + ["pass"] * 3)] * is_spoiled
    body += take_out(rng, shape, "x", is_spoiled) + take_out(rng, shape, "y", is_spoiled)
    updates = [rng.choice(UPDATES).replace("V", name) for name in "xy"]
    lines = [f"def f({parameters}):", *nested(body + updates + ["whole = str(p)", "print(x, y)"])]
    is_free = not is_spoiled and all(kind in SCALARS for kind in shown)
    return Program(lines + callers, outside, [len(body) + 1] * is_free)
