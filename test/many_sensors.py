#!/usr/bin/env python3
"""Checks that a function with many sensors gets its report promptly, if that report is short.

Each random function treats thirty sensors alike, with other limits for each. If the regions were cut in
two for every sensor, there would be a billion. Set SEED to try other functions.
"""
import itertools
import math
import random

from harness import SEED, report_on

SENSORS = [f"s{at}" for at in range(30)]

# In these, S is a sensor, A < B < C are its limits, and N is its position.
ALARMS = [
    "S > C",
    "S < A or S > C",
    "S > C and armed()",
    "armed() and not A < S < C",
    "S > C and t <= N",
    "not (S < A or A <= S < B or B <= S < C)",
    "not (B <= S < C or S < A or S < B)",
]
LADDERS = [
    ["if S < A: low()", "elif S < B: normal()", "elif S < C: high()", "else: return 1"],
    ["if B <= S < C: high()", "elif S < A: low()", "elif S < B: normal()", "else: raise Stop"],
    ["if S < A: low()", "elif is_muted(): pass", "elif S < C: high()", "else: return 1"],
]


def for_each_sensor(rng, texts):
    for at, sensor in enumerate(SENSORS):
        words = dict(zip("ABC", map(str, sorted(rng.sample(range(1, 1000), 3)))), S=sensor, N=str(at))
        yield from (text.translate(str.maketrans(words)) for text in texts)


def bodies(rng):
    for ladder in LADDERS:
        yield list(for_each_sensor(rng, ladder))
    for alarm in ALARMS:
        tests = list(for_each_sensor(rng, [alarm]))
        yield [f"if {test}: return 1" for test in tests]
        yield [line for test in tests for line in (f"if {test}: return 1", "else: log()")]
        yield [f"if ({') or ('.join(tests)}): return 1"]
        yield [" " * at + f"if not ({test}):" for at, test in enumerate(tests)] + [" " * len(tests) + "pass"]


def followed_bodies(rng):
    for alarm in ALARMS:
        tests = list(for_each_sensor(rng, [alarm]))
        yield [f"if {test}: warn()" for test in tests] + ["if t < 5: return 1"]
        yield [f"if {test}: kind = 1" for test in tests] + ["return kind"]
        yield ["kind = 0", *(f"if {test}: kind = None" for test in tests), "return kind"]
        yield ["while more():", " try:", *(f"  if {test}: return 1" for test in tests), " except Stop: pass"]


def check(body, sensors, options):
    source = "def f():\n" + "".join(f" {line}\n" for line in body)
    report = report_on(source, ["f"], dict.fromkeys(sensors, "0..1000"), options, seconds=10)

    # With a limit on t as well, what one branch takes from another has a region for each branch before it.
    staircases = math.comb(len(SENSORS), 3) if options and "t <=" in body[0] else 0
    assert 0 < report.text.count("\n") < 3 * len(SENSORS) ** 2 + staircases, body[:4]


def main():
    rng, sensors = random.Random(SEED), [*SENSORS, "t"]
    cases = itertools.chain(
        itertools.product(bodies(rng), [[], ["--overlaps"], ["--follow"]]),
        itertools.product(followed_bodies(rng), [["--follow"]]),
    )
    for body, options in cases:
        rng.shuffle(sensors)
        check(body, sensors, options)


main()
