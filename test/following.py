#!/usr/bin/env python3
"""Checks what --follow says of random functions against a slow model, and against runs of them in Python.

The model has to agree exactly, at each limit and between them. No run may contradict the report. Set SEED to
try other functions.
"""
import ast
import collections
import contextlib
import itertools
import random
import re
import sys

from harness import SEED, report_on
from slow_follower import ANSWER, END, LEVELS, endings_of

READINGS = list(itertools.product(LEVELS, LEVELS))
rng = random.Random(SEED)


def chance(probability):
    return rng.random() < probability


def condition(sensors, depth=1):
    if depth and chance(0.3):
        left, right = condition(sensors, depth - 1), condition(sensors, depth - 1)
        return rng.choice([f"({left} and {right})", f"({left} or {right})"])
    comparison = f"{rng.choice(sensors)} {rng.choice(['<', '<='])} {rng.choice('12')}"
    return "maybe()" if chance(0.1) else rng.choice([comparison, f"not {comparison}"])


def value(sensors):
    if chance(0.2):
        return f"({value(sensors)} if {condition(sensors)} else {value(sensors)})"
    return rng.choice(["None", "1", "1", "risk()", "a", "b"])


def block(depth, sensors, is_in_loop):
    return [f" {line}" for _ in range(rng.randint(1, 2)) for line in statement(depth, sensors, is_in_loop)]


def statement(depth, sensors, is_in_loop):
    if not depth or chance(0.3):
        settings = [f"{rng.choice('ab')} = {value(sensors)}"] * 6 + [f"a, b = {value(sensors)}, {value(sensors)}"]
        ways_out = [f"return {value(sensors)}"] * 2 + ["return", "raise Stop", "exit()"]
        return [rng.choice([*settings, *ways_out, "risk()", "del a", *["break", "continue"] * 2 * is_in_loop])]
    test, other_test = f"if {condition(sensors)}:", f"elif {condition(sensors)}:"
    loop = rng.choice(["for _ in laps():", "while maybe():", rng.choice(["while True:", "while 1:"])])
    handler = rng.choice(["except Stop:", "except:"])
    openings = rng.choice([
        *[[test], [test, "else:"], [test, other_test], [test, other_test, "else:"]] * 2,
        *[[loop], [loop, "else:"], ["with lock():"], ["with suppress(Stop, OSError):"], ["try:", "finally:"]],
        ["try:", *rng.choice([[handler], ["except OSError:", handler], [handler, "else:"], [handler, "finally:"]])],
    ])
    return [line for start in openings for line in [start, *block(depth - 1, sensors, is_in_loop or start == loop)]]


def function(name):
    """Each has a chain and returns a value, so it's followed. Some read t anew in each lap of a loop."""
    reads_t = chance(0.3)
    start = ["if p < 0: a = b = 1", *rng.sample(["a = 1", "b = 1", "a = None"], rng.randint(0, 2))]
    if reads_t:
        start += ["for t in levels():", *block(2, "pt", is_in_loop=True)]
    last = rng.choice(["return a", "return b", "return 1", "if p < 1: return a"])
    body = [line for _ in range(rng.randint(0, 2)) for line in statement(3, "pt", is_in_loop=False)]
    return [f"def {name}({'p' if reads_t else 'p, t'}):", *(f" {line}" for line in [*start, *body, last])]


class Stop(Exception):
    pass


class World:
    """What the functions call. It notes the last reading of t."""

    Stop, exit, suppress, t = Stop, sys.exit, contextlib.suppress, None

    def maybe():
        return chance(0.5)

    def laps():
        return range(rng.randint(0, 3))

    def levels():
        for World.t in rng.choices(LEVELS, k=rng.randint(0, 3)):
            yield World.t

    def risk():
        if chance(0.2):
            raise OSError
        return 1

    def lock():
        return contextlib.suppress(Stop, SystemExit) if chance(0.5) else contextlib.nullcontext()


class NotingLines(ast.NodeTransformer):
    def visit_Return(self, node):
        node.value = ast.Tuple([ast.Constant(node.lineno), node.value or ast.Constant(None)], ast.Load())
        return node

    def visit_While(self, node):
        if isinstance(node.test, ast.Constant):  # Only an error can end some of these, so give each lap a risk of one.
            node.test = ast.parse("risk()", mode="eval").body
        return self.generic_visit(node)


def run_in_python(call, p, t, lines):
    """Returns the reading and where it ended up, which is None after an error."""
    World.t = t
    try:
        line, given = call(*(p, t)[: call.__code__.co_argcount]) or (None, None)
        ending = ANSWER if given else f"line {line}" if line else END
    except (Stop, SystemExit):
        ending = ANSWER
    except UnboundLocalError as error:
        line = error.__traceback__.tb_next.tb_lineno
        ending = f"line {line}" if re.search("return [ab]$", lines[line - 1]) else None
    except OSError:
        ending = None
    return (p, World.t), ending


def listed_in(entry):
    """Maps each reading to what an entry says of it. Checks the entry's verdict, order and samples too."""
    verdict, rest = entry.verdict, entry.details
    pattern = r"  dropped at (.+): (.+)\n    sample: p=(.+), t=(.+)\n|  possibly dropped at (.+): (.+)\n"
    assert re.fullmatch(f"(?:{pattern})*", rest)
    listed, order = {reading: [] for reading in READINGS}, []
    for place, region, p, t, possible_place, possible_region in re.findall(pattern, rest):
        is_in = eval(f"lambda p, t: 0 <= p <= 3 and 0 <= t <= 3 and {region or possible_region}")
        assert not place or is_in(float(p), float(t))
        for reading in READINGS:
            listed[reading] += [(place or possible_place, bool(place))] * is_in(*reading)
        order.append((float((place or possible_place).replace(END, "line inf").split()[1]), not place))
    assert order == sorted(order)
    assert verdict == ("drops readings" if "sample" in rest else "may drop readings" if rest else "always answers")
    return listed


def check(node, entry, call, lines):
    listed = listed_in(entry)
    for reading, endings in endings_of(node).items():
        assert sorted(listed[reading]) == sorted((place, len(endings) == 1) for place in endings - {ANSWER}), reading
    for p, t in READINGS * 4:
        reading, ending = run_in_python(call, p, t, lines)
        assert ending in (None, ANSWER) or ending in dict(listed[reading]), (reading, ending)
        assert not ending or all(place == ending for place, is_sure in listed[reading] if is_sure), (reading, ending)


def main():
    lines = [line for at in range(600) for line in function(f"f{at}")]
    source = "\n".join(lines) + "\n"
    nodes = ast.parse(source).body
    names = [node.name for node in nodes]
    entries = report_on(source, names, dict(p="0..3", t="0..3"), ["--follow"], exit_code=1).entries_by_line(names)

    script = dict(vars(World))
    exec(compile(ast.fix_missing_locations(NotingLines().visit(ast.parse(source))), "following.txt", "exec"), script)
    for node in nodes:
        try:
            check(node, entries[node.lineno], script[node.name], lines)
        except AssertionError as error:
            error.add_note(f"from line {node.lineno}:\n{ast.get_source_segment(source, node)}\n{entries[node.lineno]}")
            raise

    # A check shows nothing unless the functions give it something to look at.
    verdicts = collections.Counter(entries[node.lineno].verdict for node in nodes)
    assert len(verdicts) == 3 and min(verdicts.values()) >= 50, verdicts


main()
