#!/usr/bin/env python3
"""Checks the built program's reports on random functions against what Python does when it runs them.

Every limit comes from a short list. So trying each limit, and the floats on both sides of it, visits
every case that a function can tell apart, and the comparison can be exact.
"""
import itertools
import math
import os
import random
import re
import subprocess

LIMITS = ["-1e20", "-2.5", "-0.0", "0", "0.3", "0.1 + 0.2", "LOW", "HIGH - 1", "HIGH", "1.2345678901234567e19"]
HEADER = ["LOW = 4", "HIGH = LOW * 2 + 0.5"]
RANGES = ["--range", "p=-2.5..2e19", "--range", "t=0<..<8.5"]

constants = {}
exec("\n".join(HEADER), constants)
values = {float(eval(limit, constants)) for limit in LIMITS} | {2e19}
values |= {math.nextafter(value, side) for value in values for side in (-math.inf, math.inf)}
READINGS = [{"p": p, "t": t} for p in values for t in values if -2.5 <= p <= 2e19 and 0 < t < 8.5]

rng = random.Random(1)


def condition(depth, has_unknowns):
    sensor, a, b = rng.choice("pt"), rng.choice(LIMITS), rng.choice(LIMITS)
    op, other_op = rng.choices(["<", "<=", ">", ">=", "==", "!="], k=2)
    if depth and rng.random() < 0.6:
        left, right = condition(depth - 1, has_unknowns), condition(depth - 1, has_unknowns)
        return rng.choice([f"({left} and {right})", f"({left} or {right})", f"not ({left})"])
    if has_unknowns and rng.random() < 0.2:
        return "valve"
    return rng.choice(
        [f"{sensor} {op} {a}", f"{a} {op} {sensor}", f"{a} {op} {sensor} {other_op} {b}", f"{sensor} in ({a}, {b})"]
    )


def add_chain(lines, chains, indent, has_unknowns):
    """Writes a chain that records, in `seen`, its arrivals and the lines of the branches it takes."""
    lines.append(f"{indent}seen.add(-{len(lines) + 2})")
    branches = chains[len(lines) + 1] = {}
    count = rng.randint(1, 4)
    for at in range(count + (rng.random() < 0.3)):
        test = condition(2, has_unknowns) if at < count else "True"
        if at == count:
            lines.append(f"{indent}else:")
        elif at and not (all_return and rng.random() < 0.5):
            lines.append(f"{indent}elif {test}:")
        else:
            lines.append(f"{indent}if {test}:")
            all_return = True
        branches[len(lines)] = test
        lines.append(f"{indent} seen.add({len(lines)})")
        if len(indent) < 3 and rng.random() < 0.25:
            add_chain(lines, chains, indent + " ", has_unknowns)
            lines.append(f"{indent} pass")
        if rng.random() < 0.6:
            lines.append(f"{indent} return")
        else:
            all_return = False


def check_chain(line, branches, report, runs, is_exact):
    def inside(kind):
        regions = re.findall(rf"^  {kind}: (.*)", report, re.M)
        test = compile(" or ".join(regions) or "False", kind, "eval")
        return lambda reading: eval(test, {}, reading)

    in_gap, in_possible_gap = inside("gap"), inside("possible gap")
    for reading, seen in runs:
        is_handled = bool(seen & branches.keys())
        is_missed = -line in seen and not is_handled
        assert not (is_handled and in_gap(reading)), reading
        assert not is_missed or in_gap(reading) or in_possible_gap(reading), reading
        assert not is_exact or (in_gap(reading), in_possible_gap(reading)) == (is_missed, False), reading

    samples = [eval(f"dict({text})") for text in re.findall(r"sample: (.*)", report)]
    assert len(samples) == report.count("\n  gap: ")
    for sample, valve in itertools.product(samples, (False, True)):
        assert -2.5 <= sample["p"] <= 2e19 and 0 < sample["t"] < 8.5 and in_gap(sample), sample
        assert not any(eval(test, constants, {**sample, "valve": valve}) for test in branches.values()), sample

    verdict = report.splitlines()[0]
    unreachable = {int(number) for number in re.findall(r"unreachable line (\d+)", report)}
    if verdict == "never reached":
        unreachable = set(branches)
    never_taken = set(branches).difference(*(seen for _, seen in runs))
    assert unreachable == never_taken if is_exact else unreachable <= never_taken
    assert verdict != "complete" or not any("valve" in test for test in branches.values())
    return verdict


def main():
    lines, functions = list(HEADER), {}
    for number in range(300):
        lines.append(f"def f{number}(p, t, valve, seen):")
        chains = functions[f"f{number}"] = {}
        for _ in range(rng.randint(1, 2)):
            add_chain(lines, chains, " ", has_unknowns=number % 3 == 0)
    source = "\n".join(lines) + "\n"
    with open("random.txt", "w") as file:
        file.write(source)

    run = subprocess.run([os.environ["PROGRAM"], "random.txt", *functions, *RANGES], capture_output=True, text=True)
    assert (run.returncode, run.stderr) == (1, ""), run.stderr
    parts = re.split(r"^random\.txt:(\d+): f\d+: ", run.stdout, flags=re.M)
    reports = dict(zip(map(int, parts[1::2]), parts[2::2]))
    assert set(reports) == {line for chains in functions.values() for line in chains}

    script, verdicts = {}, set()
    exec(source, script)
    for name, chains in functions.items():
        runs = []
        for reading, valve in itertools.product(READINGS, (False, True)):
            runs.append((reading, set()))
            script[name](**reading, valve=valve, seen=runs[-1][1])
        is_exact = not any("valve" in test for branches in chains.values() for test in branches.values())
        for line, branches in chains.items():
            try:
                verdicts.add(check_chain(line, branches, reports[line], runs, is_exact))
            except AssertionError as error:
                error.add_note(f"in {name}, line {line}: {branches}\n{reports[line]}")
                raise
    assert verdicts == {"complete", "has gaps", "undecided", "never reached"}


main()
