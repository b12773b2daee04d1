"""Makes up programs that assign to two items of the container `book`, and then use it.

Each is put together from parts whose kind is known here, without any analysis, so it's known
whether README.md lets the two assignments swap.
"""
from drawing import Program, indented

# A dict under one of these names may get its keys in another order. Each use that could show the
# order prints it, or puts it under another name.
UNORDERED = frozenset({"book", "twin"})

SETUP = ["row = [7, 8, 9]", "def g(q):", "    return q"]

# Ways to give book a value. `n` is a number, which in a function could be anything.
LISTS = [
    "book = [0, 0, 0]", "book = [0] * n", "book = n * [None]", "book = [i for i in range(n)]",
    "book = list(range(n))", "book = row", "book = row[:]", "book = row.copy()", "book = row + [n]",
    "book = sorted(row)", "book = 'a b c'.split()", "book, twin = [1, 2, 3], {}",
    "book = twin = [0, 0, 0]", "book = [[0, 0, 0], row][n % 2]", "book = {'a': row}['a']",
]
BRACES = [
    "book = {}", "book = {5: 0}", "book: dict = {'z': row}", "book = {i: 0 for i in row}",
    "book, twin = {}, []", "book = twin = {}", "book = {} if n else {5: 0}",
]
OTHERS = [
    "book = dict()", "book = {5: 0}.copy()", "book = {} | {}", "book = g({})", "book = [{}][0]",
    "book = row[0] = {}", "book = g({}) if n else [0, 0, 0]", "book = max({}, {}, key=len)",
]

# Keys as they're written, each with what it stands for if it's plain.
POSITIONS = {"0": 0, "00": 0, "1": 1, "(1)": 1, "2": 2}
STRINGS = {"'a'": "a", '"a"': "a", "'b'": "b", "'a' 'b'": "ab", "'ab'": "ab", "'1'": "1"}
UNCLEAR = ["-1", "-3", "+1", "0x1", "0_0", "1.0", "True", "n - 2", "'\\x61'", "r'a'", "f'a'"]

VALUES = ["1", "2", "n", "[n]", "n + 1", "'s'", "g(n)", "iter('ab')"]
READING = [
    "len(book)", "str(book)", "book[0]", "book.get('a')", "1 in book", "len(twin)", "sum(row)",
]

BY_KEY = [
    "print(len(book))", "print(1 in book, 'a' not in book)", "print(book.get(1), book.get('a', 0))",
    "print(f'{book[1]}')", "book[2] = 5", "book[1] += 1", "del book[1]", "pass",
    "print([book for book in 'ab'])",
]
IN_ORDER = [
    "print(book)", "print(*book)", "print(f'{book}')", "e = list(book)", "e = str([book])",
    "print([k for k in book])", "print(g(book))", "print(book.items())", "print(book or 0)",
    "print(1 in book, book)", "print(row.count(book), max(book))", "print(twin)", "print(row)",
    "e = book", "print({0: book}.get(0))", "print(book.get(9, book))",
]


def make_program(rng):
    makers = rng.choice([LISTS, LISTS, BRACES, BRACES, OTHERS, LISTS + BRACES + OTHERS])
    starts = rng.sample(makers, rng.choice([1, 1, 2]))
    plain = POSITIONS if makers is LISTS else POSITIONS | STRINGS
    keys = [rng.choice(UNCLEAR if rng.random() < 0.1 else list(plain)) for _ in range(2)]
    values = [rng.choice(READING if rng.random() < 0.1 else VALUES) for _ in range(2)]
    uses = [rng.choice(rng.choice([BY_KEY, BY_KEY, IN_ORDER])) for _ in range(2)]
    body = starts + [f"book[{key}] = {value}" for key, value in zip(keys, values)] + uses

    is_free = (
        len({plain[key] for key in keys if key in plain}) == 2
        and set(values) <= set(VALUES)
        and (makers is LISTS or (makers is BRACES and set(uses) <= set(BY_KEY)))
    )
    inside = indented(body)
    header, lines, outside, is_own = rng.choice([
        (["n = 3"], body, "", True),
        (["def f(n):"], inside + ["f(3)"], "", True),
        (["def f(n):"], inside, "f(3)", True),
        (["def f(n, book):"], inside[len(starts):], "d = {}; f(3, d)", False),
        (["def f(n, p):", "    book = p.copy()"], inside[len(starts):], "f(3, {})", False),
    ])
    first = len(SETUP + header + starts)
    return Program(SETUP + header + lines, outside, [first] * (is_free and is_own), UNORDERED)
