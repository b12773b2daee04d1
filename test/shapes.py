"""Makes up nested containers, and lines that take a value out of one and update it.

A shape is "leaf", or a pair of a container and its two items' shapes, one of which may be "decoy",
a list. The container is always called `p`.
"""
LEAVES = {"int": "3", "float": "1.5", "str": "'s'", "list[int]": "[1]", "set[int]": "{2}"}
SCALARS = ["int", "float", "str"]
UPDATES = ["V += V", "V *= k", "V += k", "V -= k", "V |= V", "V -= V", "V += k * V"]

# Ways to take T out of S.
ANY_ITEM = [
    "T = S[0]", "T = S[-1]", "T = S[1:][0]", "T = max(S, key=str)", "T, _ = S", "for T in S:",
    "for _, T in enumerate(S):", "for T, _ in zip(S, 'ab'):", "T = [item for item in S][0]",
]
STEPS = {
    "list": ANY_ITEM,
    "tuple": ANY_ITEM,
    "dict": ["T = S['a']", "T = S.get('b')", "for T in S.values():", "for _, T in S.items():"],
}

# Ways to take out just the first item, or just the second.
BY_POSITION = [["T = S[0]", "T = S[-2]", "T, _ = S"], ["T = S[1]", "T = S[-1]", "_, T = S"]]
BY_KEY = [["T = S['a']", "T = S.get('a')"], ['T = S["b"]', "T = S.get('b', 0)"]]
KEYS = ["for T in S:", "for T in S.keys():", "for T, _ in S.items():", "T = sorted(S)[0]"]


def draw_spoiler(rng, shared="[1]"):
    """Returns a line that may put a list where p had something else. Some put `shared` twice."""
    return rng.choice([
        "p[0] = [1]", "p[-1] = p[0] = [1]", "p.insert(0, [1])", f"p[:] = [{shared}] * 2",
        "p[0] *= [1]", "p['a'] = p['b'] = [1]", "p.update(a=[1])", "p |= {'b': [1]}",
        f"p = [{shared}] * 2", "p.reverse()", "p.append(p[0])", "p += p[:1]", "p *= 2",
        "p.sort(key=str)", "p = p[::-1]", "p[0], p[1] = p[1], p[0]",
        "p['a'], p['b'] = p['b'], p['a']", "p = p.copy()", "p = dict(p)", "pass", "pass", "pass",
    ])


def draw_update(rng, name):
    return rng.choice(UPDATES).replace("V", name)


def make_shape(rng, depth):
    if depth == 0:
        return "leaf"
    item = make_shape(rng, depth - 1)
    return rng.choice(list(STEPS)), rng.sample([item, rng.choice([item, "decoy"])], 2)


def literal(shape, leaf, decoy="[9]"):
    """Writes the container out, with these expressions in it."""
    if isinstance(shape, str):
        return leaf if shape == "leaf" else decoy
    forms = {"list": "[%s, %s]", "tuple": "(%s, %s)", "dict": "{'a': %s, 'b': %s}"}
    return forms[shape[0]] % tuple(literal(item, leaf, decoy) for item in shape[1])


def take_out(rng, shape, name, is_spoiled):
    """Returns lines that put one of p's leaves or keys in `name`, or if spoiled, maybe a decoy."""
    lines, source = [], "p"
    while not isinstance(shape, str):
        container, items = shape
        at = rng.choice([at for at in (0, 1) if is_spoiled or items[at] != "decoy"])
        steps, shape = (BY_KEY if container == "dict" else BY_POSITION)[at], items[at]
        if container == "dict" and rng.random() < 0.2:
            steps, shape = KEYS, "leaf"
        elif is_spoiled or "decoy" not in items:
            steps = steps + STEPS[container]
        target = f"{name}{len(lines)}"
        lines.append(rng.choice(steps).replace("T", target).replace("S", source))
        source = target
    return lines + [f"{name} = {source}"]


def nested(lines, depth):
    """Indents the lines, so that each loop covers all the rest."""
    for line in lines:
        yield "    " * depth + line
        depth += line.endswith(":")
