"""Makes up programs that call a function which checks its argument, and may well fail the check.

Other lines rely on that check, as `10 // n` does. In a template, V is a name of the line's own.
"""
from drawing import Program, indented

CHECKS = [["assert n"], ["if not n:", "    raise Exception('zero')"], ["assert n > 0, n"]]
LOUD = [["if not n:", "    exit(1)"], ["print('checking')", "assert n"], ["assert n", "input()"]]

CALLS = ["V = f(n)", "V = f(1)", "V = f(n - 1)", "V, _V = f(n), 1", "V = _V = [f(k) for k in [n]]"]
PLAIN = ["V = 10 // n", "V = 'a'[1 - n]", "V = n + 1", "V = 0", "V: int = len(str(n))"]
OTHERS = [
    ["print('V')"], ["print(n)"], ["V = input()"], ["f(n)"], ["assert n"], ["total += f(n)"],
    ["total += 10 // n"], ["xs[0] = f(n)"], ["xs[1] = 10 // n"], ["if n < 2:", "    V = f(n)"],
    ["if n < 2:", "    print('V')", "    V = f(n)"], ["for _V in 'ab':", "    print(_V)"],
]

# Ways to give w a value, with some of which the arithmetic fails if n is 0.
SOURCES = [
    ["w = 2"], ["w = int(input())"], ["w = len('ab')"], ["u = 2", "w = u * u"], ["w = n or None"],
    ["w = n or 'a'"], ["u, w = 1, n or None"], ["if n:", "    w = 2"], ["w = int(10 ** 400)"],
    ["if not n:", "    w = None"], ["for w in [n or None]:", "    u = 2"],
]
ARITHMETIC = ["V = 4 * w", "V = w + 1", "V = (1 - w) * w", "V = w", "V = w * 1.5", "V = w // n"]


def make_arithmetic(rng):
    """Like make_program, but only arithmetic that may or may not fail follows the check."""
    lines = ["def f(n):", "    assert n", f"n = {rng.choice([0, 0, 1])}"]
    lines += [line for source in rng.sample(SOURCES, rng.randint(1, 2)) for line in source]
    lines += ["print('start')", "a = f(n)"]
    ending = [line.replace("V", f"v{at}") for at, line in enumerate(rng.sample(ARITHMETIC, 2))]
    return Program(lines + ending, free_pairs=[len(lines) - 1])


def make_program(rng):
    check = rng.choice(CHECKS * 3 + LOUD)
    lines = ["def f(n):"] + indented(check + ["return n"])
    quiet = PLAIN + CALLS * (check in CHECKS)
    number = rng.choice([0, 0, 1])
    header, indent, end, outside = rng.choice([
        ([f"n = {number}"], "", [], ""),
        (["def g(n):"], "    ", ["print('start')", f"e = g({number})", "h = 10 // 1"], ""),
        (["def g(n):"], "    ", [], f"g({number})"),
    ])
    lines += header + [indent + "total, xs = 0, [0, 0]"]

    pairs, was_quiet = [], False
    for at in range(5):
        statement = rng.choice([[rng.choice(CALLS)], [rng.choice(PLAIN)], rng.choice(OTHERS)])
        is_quiet = statement[0] in quiet
        pairs += [len(lines) - 1] * (was_quiet and is_quiet)
        lines += [indent + line.replace("V", f"v{at}") for line in statement]
        was_quiet = is_quiet
    return Program(lines + end, outside, pairs)
