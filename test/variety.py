"""Makes up programs that mix all the kinds of statement and value that a solution may use.

In a template, N is a variable that holds a number, L a list of numbers, S a string and Z a set.
"""
import re

import drawing
from drawing import Program, indented

NAMES = {"N": ["a", "b"], "L": ["xs", "ys"], "S": ["s", "t"], "Z": ["u", "v"]}
SETUP = [
    "import random", "random.seed(1)", "a, b = 1, 2", "xs, ys = [1, 2], [3]", "s, t = 'p', 'q r'",
    "u, v = {1}, {2, 3}", "box = {0: {4}}",
]

NUMBERS = ["N = 3", "N = N + 1", "N -= 1", "N += N", "c = N * 2", "e = 0", "print(N)"]
TOPICS = [
    [
        "L = L", "L = L[:]", "L = [N]", "L.append(N)", "L += [N]", "L[0] = N", "N = len(L)",
        "N = L.pop()", "del L[0]", "L.clear()", "L.insert(0, N)", "L *= 2", "print(*L)",
    ],
    [
        "S = S", "S = 'w'", "S += S", "S += 'x'", "S *= 2", "S = S.upper()", "S = S[::-1]",
        "S = f'{N}:{S!r:>{N % 9}}'", "S = '-'.join(str(n) for n in L)", "S = '%s %s' % (L, Z)",
        "S = '{}{}'.format(S, box)", "S = str(input())", "S, S = S.split() or S", "N = len(S)",
        "N = S.count(S)", "L = [len(w) for w in S.split()]", "print(S, end=S)",
    ],
    [
        "Z = Z", "Z = Z or Z", "Z = {N}", "Z = set(L)", "Z = Z | Z", "Z = Z.union(L)", "Z |= Z",
        "Z -= {N}", "Z &= Z", "Z ^= {N}", "Z.add(N)", "Z.discard(N)", "Z.update(L)", "Z.clear()",
        "Z = box[0]", "Z = box.get(N, Z)", "box[0] = Z", "box[0] |= Z", "box[0].add(N)",
        "Z = max(Z, Z, key=len)", "N = len(Z)", "N = Z.pop()", "L = sorted(Z)", "print(Z, box)",
    ],
    [
        "N = random.randint(0, 9)", "c = random.random()", "e = random.uniform(0, N)",
        "N = random.choice(L)", "L = random.choice([L, L])", "Z = random.choice([Z, Z])",
        "L = random.sample(L, 1)", "L = random.choices(L, k=2)", "random.shuffle(L)",
        "L = [random.randrange(9) for _ in S]", "L.sort(key=lambda n: random.random())",
        "random.seed(N)", "print(random.random())", "L = L",
    ],
]

CONDITIONS = ["N % 2", "N > N", "len(L) > 2", "N in Z", "S < S", "random.random() < 0.5"]
# Each loop comes with a line that usually ends it.
LOOPS = [
    ("while N < 4:", "a, b = a + 1, b + 1"), ("while len(xs) < 4:", "xs.append(N)"),
    ("while u:", "u.pop()"), ("while len(s) < 6:", "s += 'y'"),
    ("while random.random() < 0.6:", "pass"), ("for S in S:", "pass"),
    ("for N in sorted(Z):", "pass"),
]
STOPS = ["raise Exception(N)", "raise Exception(L)", "assert N % 2, S", "exit(N)"]

# Each function has the type of its result and its calls. These names are the top level's.
SHARED = {"ys", "t", "v"}
FUNCTIONS = [
    ("def f(a, b, s, u, xs=[9]):", "L", ["L = f(N, N, S, Z, L)", "L = f(N, 0, S, {N})"]),
    ("def g(xs, u, s='', a=1, b=2):", "Z", ["Z = g(L, Z)", "print(g(u=Z, xs=[N], s=S, b=N))"]),
]


class Block(drawing.Block):
    def statement(self):
        rng = self.rng
        kind = rng.random() if self.depth < 2 else 1
        if kind < 0.1:
            lines = self.under(f"if {rng.choice(CONDITIONS)}:")
            for _ in range(rng.randint(0, 2)):
                lines += self.under(f"elif {rng.choice(CONDITIONS)}:")
            return lines + self.maybe_else()
        if kind < 0.2:
            header, advance = rng.choice(LOOPS)
            exits = self.exits + ["break", "continue"] * 3
            return self.under(header, exits, first=[advance]) + self.maybe_else()
        if kind < 0.3:
            return [f"if {rng.choice(CONDITIONS)}:", "    " + rng.choice(self.exits)]
        return [rng.choice(self.simple)]


def named(rng, template, kept=frozenset()):
    """Chooses the variables of a line, which mustn't assign to those in `kept`."""
    while True:
        line = drawing.named(rng, template, NAMES)
        assignment = re.match(r" *([\w, ]+) (in|\S?=) ", line)
        if not assignment or kept.isdisjoint(re.findall(r"\w+", assignment[1])):
            return line


def make_program(rng):
    # With few kinds of line in each program, rare pairs of them meet more often.
    simple = rng.sample(NUMBERS, 2)
    for topic in rng.sample(TOPICS, rng.randint(1, 2)):
        simple += rng.sample(topic, rng.choice([3, 8]))

    # The later function may call the earlier one.
    lines = list(SETUP)
    for header, result, calls in rng.sample(FUNCTIONS, rng.randint(0, 2)):
        ending = [f"return {result}"]
        body = Block(rng, simple, STOPS + ending * 4, depth=1).lines(3) + ending
        lines += [header] + indented(named(rng, line, SHARED) for line in body)
        simple += calls * 2
    return Program(lines + [named(rng, line) for line in Block(rng, simple, STOPS).lines(7)])
