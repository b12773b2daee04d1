"""Makes up functions that take two values out of a parameter and update them.

The parameter has one of shapes.py's shapes. Each call fills the leaves with its own kind of value,
so it's known here, without any analysis, what the two names hold.
"""
from drawing import Program
from shapes import LEAVES, SCALARS, draw_spoiler, draw_update, literal, make_shape, nested, take_out


def needs_calls(shape):
    """Whether it mixes items in a list or a dict, where no annotation can say which is which."""
    if isinstance(shape, str):
        return False
    return (shape[0] != "tuple" and "decoy" in shape[1]) or any(map(needs_calls, shape[1]))


def annotation(rng, shape, kind):
    if isinstance(shape, str):
        return kind if shape == "leaf" else "list[int]"
    first, second = (annotation(rng, item, kind) for item in shape[1])
    is_mixed = "decoy" in shape[1]
    either = f"{first} | {second}" if is_mixed else first
    return rng.choice({
        "list": [f"list[{either}]", f"list[{either}] | None"],
        "tuple": [f"tuple[{first}, {second}]"] + [f"tuple[{first}, ...]"] * (not is_mixed),
        "dict": [f"dict[str, {either}]"],
    }[shape[0]])


def make_program(rng):
    shape = make_shape(rng, rng.randint(0, 3))
    declared, passed, other = (rng.choice(SCALARS + list(LEAVES)) for _ in range(3))
    declared_value, value, other_value = (
        literal(shape, LEAVES[kind]) for kind in (declared, passed, other)
    )
    call, other_call, honest_call = (f"f({p}, 2)" for p in (value, other_value, declared_value))
    is_annotated, is_spoiled = rng.random() < 0.5, rng.random() < 0.4

    # Each way to call f, with the kinds that it shows the leaves to be.
    uncalled = [declared if is_annotated and not needs_calls(shape) else "unknown"]
    callers, outside, shown = rng.choice([
        ([f"print({call})"], "", [passed]),
        ([f"print({call}, {other_call})"], "", [passed, other]),
        (["def g(q):", "    return f(k=2, p=q)", f"g({value})"], "", [passed]),
        (["def g(q):", "    return f(q, 2)", f"sorted([{value}], key=g)"], "", [passed]),
        (["def g():", f"    return {other_call}", call], "g()", [passed, other]),
        (["def g():", f"    return {other_call}"], "g()", uncalled + [other]),
        (["def g(q):", "    return f(q, 2)", call], f"g({declared_value})", uncalled + [passed]),
        ([], honest_call, uncalled),
        ([], honest_call, uncalled),
    ])

    parameters = f"p: {annotation(rng, shape, declared)}, k: int" if is_annotated else "p, k"
    body = [draw_spoiler(rng)] * is_spoiled
    body += take_out(rng, shape, "x", is_spoiled) + take_out(rng, shape, "y", is_spoiled)
    ending = [draw_update(rng, name) for name in "xy"] + ["whole = str(p)", "print(x, y)"]
    lines = [f"def f({parameters}):", *nested(body + ending, depth=1)]
    is_free = not is_spoiled and all(kind in SCALARS for kind in shown)
    return Program(lines + callers, outside, [len(body) + 1] * is_free)
