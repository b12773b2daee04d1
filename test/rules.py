"""A slow, plain version of README.md's "Which orders work", on top of Python's own parser.

It's only right for programs in which no two names share a list, no function's own variable has the
name of one outside it, and only the solution's own lists have their items assigned to.
"""
import ast
import itertools
import math
import re

END, ROUND, SCREEN, CHANCE = "(the end)", "(this round)", "(the screen)", "(random numbers)"


class Rules:
    def __init__(self, lines):
        self.lines = lines
        self.tree = ast.parse("\n".join(lines))
        self.is_seeded = any("random.seed" in line for line in lines)
        self.functions = {s.name: s for s in self.tree.body if isinstance(s, ast.FunctionDef)}

    def effects(self, node):
        """Returns what a piece of code reads, and what it changes."""
        if isinstance(node, ast.FunctionDef):
            return {END, ROUND}, {node.name}
        reads, changes = set(), set()
        for child in ast.iter_child_nodes(node):
            inner_reads, inner_changes = self.effects(child)
            if isinstance(node, (ast.For, ast.While)) and child in node.body:
                inner_changes -= {ROUND}
            reads |= inner_reads
            changes |= inner_changes

        match node:
            case ast.Name(name, ast.Load()):
                reads.add(name)
            case ast.Name(name) | ast.alias(name) | ast.Subscript(ast.Name(name), _, ast.Store()):
                changes.add(name)
            case ast.Break() | ast.Continue():
                changes.add(ROUND)
            case ast.Return() | ast.Raise() | ast.Assert():
                changes.add(END)
            case ast.Call(ast.Name("print" | "input")):
                changes.add(SCREEN)
            case ast.Call(ast.Attribute(ast.Name("random"))) if self.is_seeded:
                changes.add(CHANCE)
            case ast.Call(ast.Attribute(ast.Name(name), "append" | "add")):
                changes.add(name)
            case ast.Call(ast.Name(name)) if name in self.functions:
                inner_reads, inner_changes = self.effects_of_call(self.functions[name])
                reads |= inner_reads
                changes |= inner_changes

        if isinstance(node, ast.stmt):
            reads |= {ROUND} if sets_constants(node) else {ROUND, END}
        return reads, changes

    def effects_of_call(self, function):
        own = {parameter.arg for parameter in function.args.args}
        own |= {node.id for node in ast.walk(function) if isinstance(node, ast.Name)
                and isinstance(node.ctx, ast.Store)}
        reads, changes = (set().union(*each) for each in zip(*map(self.effects, function.body)))
        if not self.may_stop(function):
            own.add(END)
        return reads - own, changes - own

    def may_stop(self, function):
        return any(
            isinstance(node, (ast.Raise, ast.Assert))
            or (isinstance(node, ast.Name) and node.id in self.functions
                and self.may_stop(self.functions[node.id]))
            for node in ast.walk(function)
        )

    def are_tied(self, first, second):
        (a_reads, a_changes), (b_reads, b_changes) = self.effects(first), self.effects(second)
        shared = a_changes & (b_reads | b_changes) | b_changes & a_reads
        match self.item_set_by(first), self.item_set_by(second):
            case (name, position), (same, other) if name == same and position != other:
                shared -= {name}
        if self.is_quiet_assignment(first) and self.is_quiet_assignment(second):
            shared -= {END}
        return bool(shared)

    def is_quiet_assignment(self, statement):
        if not isinstance(statement, ast.Assign) or SCREEN in self.effects(statement)[1]:
            return False
        return not any(isinstance(target, ast.Subscript) for target in statement.targets)

    def could_cut_off(self, earlier, between, later):
        """Whether `later` may rely on a check that only comes after `earlier` has printed."""
        is_checked = any(END in self.effects(statement)[1] for statement in between)
        return SCREEN in self.effects(earlier)[1] and is_checked and not sets_constants(later)

    def safe_arithmetic(self, block):
        """Yields the assignments that only add, subtract and multiply the block's whole numbers."""
        whole = set()
        for statement in block:
            made = set()
            match statement:
                case ast.Assign([ast.Name(name)], ast.Call(ast.Name("int" | "len"))):
                    made = {name}
                case ast.Assign([ast.Name(name)], value):
                    operands = re.split(r" [-+*] ", ast.unparse(value))
                    if all(o.strip("()") in whole or o.strip("(-)").isdigit() for o in operands):
                        made = {name}
                        yield statement
            whole = whole - self.effects(statement)[1] | made

    def item_set_by(self, statement):
        """Returns the list and the position of `name[0] = value`, unless the value reads it."""
        match statement:
            case ast.Assign([ast.Subscript(ast.Name(name), ast.Constant(int(position)))], value):
                return None if name in self.effects(value)[0] else (name, position)

    def answers(self):
        """Returns the different programs that should get full credit, each as a tuple of lines."""
        return self.orders_of_block(self.tree.body)

    def orders_of_block(self, block):
        needs = {statement: set() for statement in block}
        safe = set(self.safe_arithmetic(block))
        for (i, earlier), (j, later) in itertools.combinations(enumerate(block), 2):
            is_held = later not in safe and self.could_cut_off(earlier, block[i + 1:j], later)
            if is_held or self.are_tied(earlier, later):
                needs[later].add(earlier)
        texts = {statement: self.orders_of_statement(statement) for statement in block}

        def endings(left):
            if not left:
                return {()}
            ready = [statement for statement in left if needs[statement].isdisjoint(left)]
            return set().union(*(joined(texts[first], endings(left - {first})) for first in ready))

        return endings(frozenset(block))

    def orders_of_statement(self, statement):
        orders = {(self.lines[statement.lineno - 1],)}
        orders = joined(orders, self.orders_of_block(getattr(statement, "body", [])))
        if rest := getattr(statement, "orelse", []):
            is_elif = self.lines[rest[0].lineno - 1].lstrip().startswith("elif")
            header = () if is_elif else (self.lines[rest[0].lineno - 2],)
            orders = joined(orders, {header}, self.orders_of_block(rest))
        return orders


def joined(*parts):
    if math.prod(map(len, parts)) > 2000:
        raise OverflowError("there are too many orders to list")
    return {sum(pieces, ()) for pieces in itertools.product(*parts)}


def sets_constants(statement):
    return isinstance(statement, ast.Assign) and not any(
        isinstance(node, (ast.BinOp, ast.Call, ast.JoinedStr, ast.Subscript))
        or (isinstance(node, ast.Name) and isinstance(node.ctx, ast.Load))
        for node in ast.walk(statement)
    )
