#!/usr/bin/env python3
"""Checks the samples that --step gives against exact fractions, and that nothing else in a report changes.

Set SEED to try other functions and steps.
"""
import collections
import math
import random
import re
from fractions import Fraction

from harness import SEED, report_on

STEPS = ["0.000001", "0.000007", "0.05", "0.1", "0.3", "0.5", "1", "2.5", "7", "25", "999999.999999", "1000000"]
RANGES = ["-30..30", "0<..<12.5", "-0.00002..0.00005", "-1e308..1.7e308", "-5e-324..4e15"]
SENSORS = "ptq"
rng = random.Random(SEED)
seen = collections.Counter()


def limit():
    number = rng.randint(-30, 30) / rng.choice([1, 1, 2, 10, 10, 10**6, 1e-14])
    return math.nextafter(number, rng.choice([number] * 8 + [-math.inf, math.inf]))


def comparison():
    return f"{rng.choice(SENSORS)} {rng.choice(['<', '<=', '>', '>=', '=='])} {limit()}"


def between_multiples():
    """Such a region has no multiple but its limits, which it may leave out."""
    step, count = Fraction(rng.choice(STEPS)), rng.randint(-2, 2)
    low, high = float(count * step), float((count + 1) * step)
    return " and ".join(f"{low} {rng.choice(['<', '<='])} {name} {rng.choice(['<', '<='])} {high}" for name in SENSORS)


def function(name):
    if rng.random() < 0.5:
        return f"def {name}(p, t, q):\n if not ({between_multiples()}): return 1\n"
    tests = [f"{comparison()} {rng.choice(['and', 'or'])} {comparison()}" for _ in range(3)]
    branches = [f" if {test}: return {rng.choice([1, None])}\n" for test in tests]
    return f"def {name}(p, t, q):\n if {comparison()}: return 1\n" + "".join(branches)


def sides_of(region):
    """Maps each sensor in a printed region to its limits, and to a test of whether a reading is within them."""
    sides = {}
    for side in region.split(" and "):
        words = side.split()
        name, low, high = (words[0], words[2], words[2]) if words[1] == "==" else (words[2], words[0], words[4])
        sides[name] = Fraction(low), Fraction(high), eval(f"lambda {name}: {side}")
    return sides


def as_side(name, limits):
    low, low_sign, high_sign, high = re.fullmatch(r"(.+?)(<?)\.\.(<?)(.+)", limits).groups()
    return f"{low} {low_sign or '<='} {name} {high_sign or '<='} {high}"


def expected(side, step, without_step):
    low, high, has = side
    middle = (low + high) / 2
    near = [(middle // step + offset) * step for offset in range(-3, 5)]
    near.sort(key=lambda multiple: (abs(multiple - middle), multiple))
    inside = [multiple for multiple in near if has(float(multiple))]
    is_tie = middle - near[0] == near[1] - middle
    seen["none inside" if not inside else "next best" if inside[0] != near[0] else "tie" if is_tie else "nearest"] += 1
    return float(inside[0]) if inside else without_step


def check(source, names, mode):
    ranges = {name: rng.choice(RANGES) for name in SENSORS}
    steps = {name: rng.choice(STEPS) for name in rng.sample(SENSORS, 2)}
    whole = sides_of(" and ".join(as_side(*pair) for pair in ranges.items()))
    plain, stepped = (
        report_on(source, names, ranges, options, exit_code=1).text.splitlines()
        for options in (mode, [*mode, *(f"--step={name}={step}" for name, step in steps.items())])
    )
    for previous, before, after in zip(["", *plain[:-1]], plain, stepped, strict=True):
        if not before.startswith("    sample: "):
            assert after == before
            continue
        sides = whole | sides_of(previous.partition(": ")[2])
        sample, given = (eval(f"dict({line.removeprefix('    sample: ')})") for line in (before, after))
        sample |= {name: expected(sides[name], Fraction(step), sample[name]) for name, step in steps.items()}
        assert given == sample, (ranges, steps, previous, after)
        seen[previous.split()[0]] += 1


def main():
    names = [f"f{at}" for at in range(400)]
    source = "".join(map(function, names))
    for mode in [[], ["--follow"]] * 10:
        check(source, names, mode)

    # A check shows nothing unless the functions give it something to look at.
    assert all(seen[kind] >= 20 for kind in ["gap:", "dropped", "nearest", "tie", "next best", "none inside"]), seen


main()
