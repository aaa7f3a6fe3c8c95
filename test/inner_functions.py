#!/usr/bin/env python3
"""Checks that no chain inside a chosen function is passed over, or given a value that Python doesn't.

Each random function has functions, methods and lambdas inside it, which may hide or change the sensor
and the limit. Most have the chain `p < LIMIT`, whose gap shows what the command took the limit to be.
Running each, where it's defined and again at the end, shows what Python finds. Set SEED to try others.
"""
import collections
import inspect
import random
import re

from harness import SEED, report_on

READING, MODULE_LIMIT = 5, 40

# What a function may do before and after its inner definitions. NEW is a number that's used just once.
PLAIN = ("LIMIT = NEW", "pass")
SETTINGS = [
    *[PLAIN] * 6,
    ("pass", "LIMIT = NEW"),
    ("LIMIT = NEW", "LIMIT += 1"),
    ("for LIMIT in [NEW]: pass", "pass"),
    ("[(LIMIT := NEW) for _ in 'a']", "pass"),
    ("run(lambda unused=(LIMIT := NEW): 0)", "pass"),
    ("import math; LIMIT = math.floor(NEW)", "pass"),
    ("global LIMIT; LIMIT = NEW", "pass"),
]

# Statements with a place for a lambda. The last ones give it a limit of their own.
SURROUNDINGS = [
    *["run(%s)", "kinds = {0: [run(%s)]}", "def user(key=run(%s)): pass", "class User(run(%s) and object): pass"],
    *["@run(%s) and str\ndef user(): pass", "run(lambda key=run(%s): 0)", "[run(%s) for _ in 'a']"],
    *["[run(%s) for LIMIT in [NEW]]", "class User: [run(%s) for LIMIT in [NEW]]"],
]


class Function:
    """Adds itself to `lines`, with all that's inside it."""

    def __init__(self, rng, lines, name, outer=None):
        self.rng, self.lines, self.name, self.outer = rng, lines, name, outer
        self.limit = outer.limit if outer else f"LIMIT_{name}"
        self.inner, self.chain_line = [], None
        self.own = set()  # Those of "p" and "LIMIT" that are its own variables.
        self.bound = []  # Those names again, each time that its code binds one.
        self.is_plain = False  # Whether it sets its own limit to a number, before anything else.

    def chance(self, probability):
        return self.rng.random() < probability

    def family(self):
        return [self, *(function for inner in self.inner for function in inner.family())]

    def owner_of(self, name):
        return self if name in self.own else self.outer and self.outer.owner_of(name)

    def add(self, indent, text):
        for line in text.replace("LIMIT", self.limit).split("\n"):
            self.lines.append(indent + line.replace("NEW", str(MODULE_LIMIT + len(self.lines) + 1)))

    def parameters(self):
        self.bound += ["p"] * (not self.outer or self.chance(0.15)) + ["LIMIT"] * self.chance(0.05)
        self.own.update(self.bound)
        return list(self.bound)

    def write(self, indent, first=()):
        self.line = len(self.lines) + 1
        keyword = "async def" if self.chance(0.1) else "def"
        self.add(indent, f"{keyword} {self.name.split('.')[-1]}({', '.join([*first, *self.parameters()])}):")
        indent += " "
        before, after = self.rng.choice(SETTINGS) if "LIMIT" not in self.own and self.chance(0.3) else ("pass", "pass")
        if (before, after) != ("pass", "pass"):
            self.is_plain = (before, after) == PLAIN
            self.own.add("LIMIT")
            self.bound.append("LIMIT")
        if self.chance(0.06):
            self.add(indent, "p += 1" if "p" in self.own else "nonlocal p; p += 1")
            self.bound.append("p")
        self.add(indent, before)
        steps = [self.add_chain] * self.chance(0.7) + [self.add_inner] * self.rng.randrange(max(1, 5 - len(indent)))
        self.rng.shuffle(steps)
        for step in steps:
            step(indent)
        self.add(indent, after)

    def add_chain(self, indent):
        self.chain_line = len(self.lines) + 3
        self.add(indent, f"try: note({self.chain_line}, p, LIMIT)\nexcept NameError: note({self.chain_line})")
        self.add(indent, "1 if p < LIMIT else 0" if self.chance(0.3) else "if p < LIMIT: pass")

    def add_inner(self, indent):
        if self.chance(0.3):
            self.add(indent, self.rng.choice(["for _ in 'a':", "with open(__file__):"]))
            indent += " "
        self.rng.choice([self.add_function, self.add_class, self.add_lambda])(indent, f"g{len(self.inner)}")

    def new_inner(self, name):
        self.inner.append(Function(self.rng, self.lines, f"{self.name}.{name}", self))
        return self.inner[-1]

    def add_function(self, indent, name):
        self.new_inner(name).write(indent)
        self.add(indent, f"run({name})")

    def add_class(self, indent, name):
        self.add(indent, "class Well:")
        if self.chance(0.2):
            self.add(indent + " ", "LIMIT = NEW")  # Its methods don't see this.
            self.bound.append("LIMIT")
        self.new_inner(f"Well.{name}").write(indent + " ", ["self"])
        self.add(indent, f"run(Well.{name})")

    def add_lambda(self, indent, _):
        surrounding = self.rng.choice(SURROUNDINGS)
        inner = self.new_inner("User." * surrounding.startswith("class User:") + "<lambda>")
        inner.chain_line = line = len(self.lines) + 1
        code = f"lambda {', '.join(inner.parameters())}: (note({line}, p, LIMIT), 1 if p < LIMIT else 0)"
        self.add(indent, surrounding % code)
        if "LIMIT" in surrounding:
            inner.own.add("LIMIT")
            self.bound.append("LIMIT")

    def has_to_be_interpreted(self, source):
        """Whether its sensor is bound just once, and its limit's name too, counting the code inside its owner."""

        def times_bound(name, within):
            return sum(function.bound.count(name) for function in within.family())

        owner = self.owner_of("p")
        if sum(function.bound.count("p") for function in owner.family() if function.owner_of("p") is owner) > 1:
            return False
        if owner := self.owner_of("LIMIT"):
            return owner.is_plain and times_bound("LIMIT", owner) == 1
        return not times_bound("LIMIT", self) and f"global {self.limit};" not in source


class Script:
    def __init__(self, rng, count):
        self.lines = []
        self.outermost = [Function(rng, self.lines, f"f{at}") for at in range(count)]
        for function in self.outermost:
            function.add("", f"LIMIT = {MODULE_LIMIT}")
            function.write("")
        self.functions = [inner for function in self.outermost for inner in function.family()]
        self.source = "\n".join(self.lines) + "\n"

    def entries_for(self, names):
        return report_on(self.source, names, {"p": "0..1000000"}, ["--ignore-else"], exit_code=1).entries()


def values_found(script):
    """Runs the script. Returns the readings and limits that each line's chain was given."""
    found, defined = collections.defaultdict(set), []

    def note(line, p=None, limit=None):
        found[line].add((p, limit))

    def call(function):
        try:
            result = function(*(READING for _ in range(function.__code__.co_argcount)))
            if inspect.iscoroutine(result):
                result.send(None)
        except NameError:
            note(function.__code__.co_firstlineno)
        except StopIteration:
            pass

    def run(function):
        defined.append(function)
        call(function)
        return True

    exec(script.source, module := dict(note=note, run=run, __file__=__file__))
    for function in script.outermost:
        call(module[function.name])
    for function in list(defined):
        call(function)
    return found


def check_choice(script, names):
    """Checks which chains are reported, and in what order."""
    named = [function for name in names for function in script.functions if function.name == name]
    chosen = [inner for function in named for inner in function.family()]
    expected = [
        (function.chain_line or function.line, function.name, not function.chain_line)
        for function in dict.fromkeys(chosen)
        if function.chain_line or (function.name in names and not any(inner.chain_line for inner in function.family()))
    ]
    reported = [
        (entry.line, entry.function, (entry.verdict, entry.details) == ("no chain to check", ""))
        for entry in script.entries_for(names)
    ]
    missed = [heading for heading in expected if heading not in reported]
    assert not missed, f"{len(missed)} of {len(expected)} weren't reported, such as {missed[0][1]}"
    assert reported == expected


def check_values(script):
    found = values_found(script)
    entries = {entry.line: entry for entry in script.entries_for(function.name for function in script.outermost)}
    counts = collections.Counter()
    for function in script.functions:
        if line := function.chain_line:
            gap = re.search(r"^  gap: (\d+) <= p", entries[line].details, flags=re.M)
            around = "\n".join(script.lines[max(0, line - 30) : line])
            if gap:
                assert found[line] <= {(READING, int(gap[1]))}, f"{around}\n{entries[line]}\nPython found {found[line]}"
                counts["module" if int(gap[1]) == MODULE_LIMIT else "function"] += bool(found[line])
            else:
                assert entries[line].verdict == "undecided", around
                assert not function.has_to_be_interpreted(script.source), around
                counts["undecided"] += 1
    assert len(counts) == 3 and min(counts.values()) > 50, counts


def main():
    rng = random.Random(SEED)
    script = Script(rng, 800)
    check_choice(script, [function.name for function in script.outermost])
    drawn = rng.choices(script.functions, k=800)
    check_choice(script, [function.name for function in drawn if "<" not in function.name])
    check_values(script)


main()
