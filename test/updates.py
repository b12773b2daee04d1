"""Makes up functions that take two values out of a parameter and update them.

A shape is "leaf" or a pair of a container and its items' shapes. Each call fills the leaves with
its own kind of value, so it's known here, without any analysis, what the two names hold.
"""
LEAVES = {"int": "3", "float": "1.5", "str": "'s'", "list[int]": "[1]", "set[int]": "{2}"}
SCALARS = ["int", "float", "str"]
UPDATES = ["V += V", "V *= k", "V += k", "V -= k", "V |= V", "V -= V", "V += k * V"]

# Ways to take T out of S.
ANY_ITEM = [
    "T = S[0]", "T = S[-1]", "T = S[1:][0]", "T = max(S, key=str)", "T, _ = S", "for T in S:",
    "for _, T in enumerate(S):", "for T, _ in zip(S, 'ab'):", "T = [item for item in S][0]",
]
STEPS = {
    "list": ANY_ITEM,
    "tuple": ANY_ITEM,
    "dict": ["T = S['a']", "T = S.get('b')", "for T in S.values():", "for _, T in S.items():"],
}

# Lines that may put a list where a call passed something else.
SPOILERS = [
    "p[0] = [1]", "p[-1] = p[0] = [1]", "p.insert(0, [1])", "p[:] = [[1]] * 2", "p[0] *= [1]",
    "p['a'] = p['b'] = [1]", "p.update(a=[1])", "p |= {'b': [1]}", "p = [[1]] * 2",
]


def make_shape(rng, depth):
    if depth == 0:
        return "leaf"
    return rng.choice(list(STEPS)), [make_shape(rng, depth - 1)] * 2


def literal(shape, kind):
    if shape == "leaf":
        return LEAVES[kind]
    forms = {"list": "[%s, %s]", "tuple": "(%s, %s)", "dict": "{'a': %s, 'b': %s}"}
    return forms[shape[0]] % tuple(literal(item, kind) for item in shape[1])


def annotation(rng, shape, kind):
    if shape == "leaf":
        return kind
    first, second = (annotation(rng, item, kind) for item in shape[1])
    return rng.choice({
        "list": [f"list[{first}]", f"list[{first}] | None"],
        "tuple": [f"tuple[{first}, {second}]", f"tuple[{first}, ...]"],
        "dict": [f"dict[str, {first}]"],
    }[shape[0]])


def take_out(rng, shape, name):
    """Returns lines that put one of p's leaves in `name`."""
    lines, source = [], "p"
    while shape != "leaf":
        target = f"{name}{len(lines)}"
        lines.append(rng.choice(STEPS[shape[0]]).replace("T", target).replace("S", source))
        shape, source = shape[1][0], target
    return lines + [f"{name} = {source}"]


def nested(lines):
    """Indents a function's lines, so that each loop covers all the rest."""
    depth = 1
    for line in lines:
        yield "    " * depth + line
        depth += line.endswith(":")


def make_program(rng):
    """Returns a solution, a call from outside it, and where two lines have to be free to swap."""
    shape = make_shape(rng, rng.randint(0, 3))
    declared, passed, other = (rng.choice(SCALARS + list(LEAVES)) for _ in range(3))
    call, other_call = (f"f({literal(shape, kind)}, 2)" for kind in (passed, other))
    honest_call = f"f({literal(shape, declared)}, 2)"
    is_annotated, is_spoiled = rng.random() < 0.5, rng.random() < 0.25

    # Each way to call f, with the kinds that it shows the leaves to be.
    uncalled = [declared if is_annotated else "unknown"]
    callers, outside, shown = rng.choice([
        ([f"print({call})"], "", [passed]),
        ([f"print({call}, {other_call})"], "", [passed, other]),
        (["def g(q):", "    return f(k=2, p=q)", f"g({literal(shape, passed)})"], "", [passed]),
        (["def g(q):", "    return f(q, 2)", f"sorted([{literal(shape, passed)}], key=g)"], "",
         [passed]),
        (["def g():", f"    return {other_call}", call], "g()", [passed, other]),
        (["def g():", f"    return {other_call}"], "g()", uncalled + [other]),
        (["def g(q):", "    return f(q, 2)", call], f"g({literal(shape, declared)})",
         uncalled + [passed]),
        ([], honest_call, uncalled),
        ([], honest_call, uncalled),
    ])

    parameters = f"p: {annotation(rng, shape, declared)}, k: int" if is_annotated else "p, k"
    body = [rng.choice(SPOILERS)] * is_spoiled + take_out(rng, shape, "x") + take_out(rng, shape, "y")
    updates = [rng.choice(UPDATES).replace("V", name) for name in "xy"]
    lines = [f"def f({parameters}):", *nested(body + updates + ["whole = str(p)", "print(x, y)"])]
    is_free = not is_spoiled and all(kind in SCALARS for kind in shown)
    return lines + callers, outside, [len(body) + 1] * is_free
