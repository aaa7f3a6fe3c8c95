"""Writes random functions for against_python.py, and notes the chains that NOTES.md says they have.

As a function runs, it adds marks to `seen`: minus a chain's line when it gets to that chain, and a
branch's line when it takes that branch. The command can't interpret `valve`, or a sensor that the
function changes.
"""
import ast
from types import SimpleNamespace
from typing import NamedTuple

LIMITS = [
    *["-1e20", "-2.5", "-0.0", "0", "0.3", "1.2345678901234567e19", "LOW", "HIGH"],
    *["0.1 + 0.2", "HIGH - 1", "HIGH // 2", "-5 / 2", "-1 % HIGH", "2 ** 2"],
]
HEADER = [
    *["LOW = 4", "HIGH = LOW * 2 + 0.5"],
    *["import sys", "from sys import exit", "from contextlib import suppress", "Stop = SystemExit"],
]

# The ways to name the two sensors.
SPELLINGS = [("p", "t"), ("well.p", "well.t"), ("row['p']", "row['t']")]
PARAMETERS = "p, t, well, row, valve"
NAMES = (ast.Name, ast.Attribute, ast.Subscript)

# None of these acts as an `else`, wherever it's put.
RAISES = ["raise Stop", "sys.exit()", "exit(1)"]
WAYS_OUT = ["return", "return", "return None", *RAISES]
WAYS_OUT_OF_A_LOOP = ["break", "continue", "break", "continue"]

# Statements with a place for a conditional expression.
SURROUNDINGS = [
    *["return %s", "kind = %s", "%s", "return 0, %s", "kind = dict(of=[%s])", "str(not %s).lower()"],
    *["[%s for _ in 'ab']", "{}[%s] = 0", "assert not %s", "for _ in [%s]: pass", "while %s: pass"],
    *["lambda kind=%s: 0", "def inner(*, kind=%s): pass", "class Inner: kind = %s", "class Inner(%s or object): pass"],
]


def arguments(p, t, valve=None):
    """The values of PARAMETERS at one reading."""
    return p, t, SimpleNamespace(p=p, t=t), {"p": p, "t": t}, valve


class Branch(NamedTuple):
    line: int
    source: str  # What a report calls it.
    test: str = "True"
    is_else: bool = False
    is_unknown: bool = False


class Chain(NamedTuple):
    line: int
    branches: list
    arrivals_are_known: bool  # If not, the command may take more readings to get here than do.


class FunctionWriter:
    """Adds one function to `lines`, and lists its chains in `chains`."""

    def __init__(self, rng, lines, name, sensors):
        self.rng, self.lines, self.sensors = rng, lines, sensors
        self.has_valve, self.has_blocks = self.chance(0.3), self.chance(0.5)
        self.chains = []
        self.arrivals_are_known = True
        self.ways_out = WAYS_OUT
        self.is_in_class = False  # Nothing can return from a class's body.
        lines.append(f"def {name}({PARAMETERS}, seen):")
        self.unknowns = ["valve"]
        if self.chance(0.1):
            self.unknowns.append(changed := rng.choice(sensors))
            lines.append(f" {changed} {rng.choice(['=', '+='])} LOW")
        while not self.chains or self.chance(0.35):
            self.add_statements(" ")

    def chance(self, probability):
        return self.rng.random() < probability

    @property
    def next_line(self):
        return len(self.lines) + 1

    def condition(self, depth):
        sensor, a, b = self.rng.choice(self.sensors), self.rng.choice(LIMITS), self.rng.choice(LIMITS)
        op, other_op = self.rng.choices(["<", "<=", ">", ">=", "==", "!="], k=2)
        if depth and self.chance(0.6):
            left, right = self.condition(depth - 1), self.condition(depth - 1)
            return self.rng.choice([f"({left} and {right})", f"({left} or {right})", f"not ({left})"])
        if self.has_valve and self.chance(0.2):
            return "valve"
        return self.rng.choice(
            [f"{sensor} {op} {a}", f"{a} {op} {sensor}", f"{a} {op} {sensor} {other_op} {b}", f"{sensor} in ({a}, {b})"]
        )

    def start_chain(self, line):
        """Returns the new chain's list of branches."""
        self.chains.append(Chain(line, [], self.arrivals_are_known))
        return self.chains[-1].branches

    def new_branch(self):
        """Returns a branch for the next line."""
        test = self.condition(2)
        tree = ast.parse(test)
        is_unknown = any(ast.unparse(node) in self.unknowns for node in ast.walk(tree) if isinstance(node, NAMES))
        self.arrivals_are_known &= not is_unknown
        return Branch(self.next_line, ast.unparse(tree), test, is_unknown=is_unknown)

    def add_loop(self, indent):
        mark = f"'loop {self.next_line}'"
        opening = self.rng.choice(["for _ in range(2):", "for _ in ():", f"while {mark} not in seen:"])
        self.arrivals_are_known &= opening != "for _ in ():"
        outer, self.ways_out = self.ways_out, [*self.ways_out, *WAYS_OUT_OF_A_LOOP]
        self.add_clause(indent, opening, f"seen.add({mark})")
        self.ways_out = outer
        if self.chance(0.4):
            self.add_clause(indent, "else:")

    def add_try(self, indent):
        self.add_clause(indent, "try:")
        handler = "except Stop:"
        for opening in self.rng.choice([[handler], [handler, "else:"], [handler, "finally:"], ["finally:"]]):
            self.add_clause(indent, opening)

    def add_with(self, indent):
        self.add_clause(indent, "with suppress(Stop):")

    def add_class(self, indent):
        outer, self.ways_out = self.ways_out, RAISES
        was_in_class, self.is_in_class = self.is_in_class, True
        self.add_clause(indent, "class Inner:")
        self.ways_out, self.is_in_class = outer, was_in_class

    def add_clause(self, indent, opening, first_statement="pass"):
        self.lines += [f"{indent}{opening}", f"{indent} {first_statement}"]
        self.add_ending(indent + " ", nesting_chance=0.7)

        # The command doesn't follow the readings that leave such a block. It takes them all to go on.
        self.arrivals_are_known = False

    # Each of the methods below returns whether what it wrote ends by leaving its block.

    def add_statements(self, indent):
        """Writes a chain, a statement that has blocks, or one and then the other."""
        if self.has_blocks and self.chance(0.4):
            self.rng.choice([self.add_loop, self.add_try, self.add_with, self.add_class])(indent)
            if self.chance(0.2):
                return False
        return self.add_conditional_expression(indent) if self.chance(0.15) else self.add_if_chain(indent)

    def add_if_chain(self, indent):
        self.lines.append(f"{indent}seen.add(-{self.next_line + 1})")
        branches = self.start_chain(self.next_line)
        all_leave = True
        for _ in range(self.rng.randint(1, 4)):
            keyword = "if" if not branches or (all_leave and self.chance(0.5)) else "elif"
            branches.append(self.new_branch())
            self.lines.append(f"{indent}{keyword} {branches[-1].test}:")
            all_leave &= self.add_body(indent + " ")
        if self.chance(0.3):
            branches.append(Branch(self.next_line, "else", is_else=True))
            self.lines.append(f"{indent}else:")
            return self.add_body(indent + " ") and all_leave
        if not self.is_in_class and self.chance(0.25):
            ending = f"return seen.add({self.next_line})"
            if all_leave:
                branches.append(Branch(self.next_line, ending, is_else=True))
            self.lines.append(f"{indent}{ending}")
            return True
        return False

    def add_conditional_expression(self, indent):
        surroundings = [way for way in SURROUNDINGS if not (self.is_in_class and way.startswith("return"))]
        start, end = self.rng.choice(surroundings).split("%s")
        self.lines.append(f"{indent}seen.add(-{self.next_line + 2})")
        self.lines.append(f"{indent}{start}(")
        branches = self.start_chain(self.next_line)
        for _ in range(self.rng.randint(1, 4)):
            branches.append(self.new_branch())
            self.lines.append(f"{indent} seen.add({self.next_line}) if {branches[-1].test} else")
        branches.append(Branch(self.next_line, "else", is_else=True))
        self.lines.append(f"{indent} seen.add({self.next_line})){end}")
        return start.startswith("return")

    def add_body(self, indent):
        """Writes the body of the branch on the last line."""
        self.lines.append(f"{indent}seen.add({len(self.lines)})")
        return self.add_ending(indent, nesting_chance=0.25)

    def add_ending(self, indent, nesting_chance):
        """Writes the rest of a block."""
        ways_out, leaves = self.ways_out, False
        if len(indent) < 4 and self.chance(nesting_chance):
            leaves = self.add_statements(indent)
        elif not self.is_in_class:
            ways_out = [*ways_out, "return 1"]  # After a chain, this could be its `else`.
        if leaves or self.chance(0.4):
            return leaves
        self.lines.append(f"{indent}{self.rng.choice(ways_out)}")
        return True
