"""What the modules that make up programs share."""
import re
from typing import NamedTuple, Sequence


class Program(NamedTuple):
    """A solution that was made up, with what's known of it without any analysis."""
    lines: list[str]
    outside: str = ""  # a call from outside the solution, which is made once it has run
    free_pairs: Sequence[int] = ()  # the first of each two neighbors that have to be free to swap
    unordered: frozenset[str] = frozenset()  # names whose items may be assigned to in any order


def indented(lines):
    return ["    " + line for line in lines]


def named(rng, template, names):
    """Fills in a line. `names` has the variables that each of its capitals may stand for."""
    return re.sub(rf"\b[{''.join(names)}]\b", lambda found: rng.choice(names[found[0]]), template)


class Block:
    """Draws a block, and those inside it. A subclass says which statements it may have.

    `simple` are the lines to choose from, and `exits` are those that may cut the block short.
    """
    most_inside = 2  # how many statements a block inside this one may have

    def __init__(self, rng, simple, exits=(), depth=0):
        self.rng, self.simple, self.exits, self.depth = rng, simple, list(exits), depth
        self.drawn = []

    def statement(self):
        """Returns the lines of one more statement."""
        raise NotImplementedError

    def lines(self, size=None):
        for _ in range(size or self.rng.randint(1, self.most_inside)):
            self.drawn.append(self.statement())
        return [line for statement in self.drawn for line in statement]

    def under(self, header, exits=None, size=None, first=(), last=()):
        """Returns a header and a block, which has this one's exits unless it's given its own."""
        exits = self.exits if exits is None else exits
        inner = type(self)(self.rng, self.simple, exits, self.depth + 1)
        return [header] + indented([*first, *inner.lines(size), *last])

    def maybe_else(self, size=None):
        return self.under("else:", size=size) if self.rng.random() < 0.3 else []
