#!/usr/bin/env python3
"""Runs the built program on chains far longer than anyone would write by hand."""
import os
import random
import re
import subprocess


def run_on(lines, sensors, seconds=None, options=()):
    with open("large.txt", "w") as file:
        file.write(f"def f({', '.join(sensors)}):\n" + "".join(f" {line}\n" for line in lines))
    command = [os.environ["PROGRAM"], "large.txt", "f", *(f"--range={sensor}=0..1000" for sensor in sensors)]
    run = subprocess.run([*command, *options], capture_output=True, text=True, timeout=seconds)
    assert not run.stderr, run.stderr
    return run.returncode, run.stdout


def report(branches):
    code, printed = run_on((f"{branch}: return 1" for branch in branches), "ptq")
    assert code == 1
    return printed


ladder = ["if p < 1", *(f"elif p < {limit}" for limit in range(2, 901))]
assert report(ladder) == "large.txt:2: f: has gaps\n  gap: 900 <= p <= 1000\n    sample: p=950, t=500, q=500\n"

# Overlapping boxes in three sensors leave thousands of gaps.
rng = random.Random(1)
boxes = [
    " and ".join(f"{(low := rng.randrange(950))} <= {sensor} < {low + rng.randrange(5, 200)}" for sensor in "ptq")
    for _ in range(1000)
]
is_handled = eval("lambda p, t, q: " + " or ".join(boxes))
samples = re.findall(r"sample: (.*)", report(f"if {box}" for box in boxes))
assert len(samples) > 1000
assert not any(eval(f"is_handled({sample})") for sample in samples)

# Each sensor in turn is graded, and the function stops at the first alarm.
sensors = [f"s{at}" for at in range(20)]
grading = ["if {} < 10: low()", "elif {} < 500: normal()", "elif {} < 900: high()", "else: return 'alarm'"]
code, printed = run_on([line.format(sensor) for sensor in sensors for line in grading], sensors, seconds=10)
assert code == 0 and printed.count(": complete\n") == len(sensors)

# Each of many inner functions has a limit of its own in the function around them.
inner = ["L{0} = 1000 + {0}", "def g{0}():", " if p <= L{0}: pass"]
code, printed = run_on([line.format(at) for at in range(500) for line in inner], "p", seconds=30)
assert code == 0 and printed.count(": complete\n") == 500

# Many other items are written through an indexer, which has a name of its own too.
writes = [f"row.loc['k{at}'] = row.iloc[{at}]" for at in range(3000)]
code, printed = run_on(["cells = row.at", *writes, "if p >= 0: pass"], "p", seconds=30)
assert code == 0

# The same long chains are followed: through a variable, and from inside a loop and a try.
grades = [f"{branch}: kind = {at % 2 or None}" for at, branch in enumerate(ladder)]
code, printed = run_on([*grades, "return kind"], "p", seconds=30, options=["--follow"])
assert code == 1 and printed.count("  dropped at line 902: ") == 451 and "possibly" not in printed

is_handled = eval("lambda p, t, q: " + " or ".join(boxes[:400]))
retries = ["while more():", " try:", *(f"  if {box}: return 1" for box in boxes[:400]), " except Busy: pass"]
code, printed = run_on(retries, "ptq", seconds=60, options=["--follow"])
samples = re.findall(r"  dropped at the end: .*\n    sample: (.*)", printed)
assert code == 1 and len(samples) > 1000
assert not any(eval(f"is_handled({sample})") for sample in samples)

# Thousands of samples are given in steps, and each is still in its gap.
steps = ["--step=p=0.000001", "--step=t=2.5", "--step=q=7"]
code, printed = run_on((f"if {box}: return 1" for box in boxes[:400]), "ptq", seconds=60, options=steps)
samples = re.findall(r"sample: (.*)", printed)
assert code == 1 and len(samples) > 1000
assert not any(eval(f"is_handled({sample})") for sample in samples)
