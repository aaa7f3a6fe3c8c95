#!/usr/bin/env python3
"""Runs the built program on chains far longer than anyone would write by hand."""
import os
import random
import re
import subprocess


def report(branches):
    with open("large.txt", "w") as file:
        file.write("def f(p, t, q):\n" + "".join(f" {branch}: return 1\n" for branch in branches))
    ranges = [f"--range={sensor}=0..1000" for sensor in "ptq"]
    run = subprocess.run([os.environ["PROGRAM"], "large.txt", "f", *ranges], capture_output=True, text=True)
    assert (run.returncode, run.stderr) == (1, ""), run.stderr
    return run.stdout


ladder = ["if p < 1", *(f"elif p < {limit}" for limit in range(2, 901))]
assert report(ladder) == "large.txt:2: f: has gaps\n  gap: 900 <= p <= 1000\n    sample: p=950, t=500, q=500\n"

# Overlapping boxes in three sensors leave thousands of gaps.
rng = random.Random(1)
boxes = [
    " and ".join(f"{(low := rng.randrange(950))} <= {sensor} < {low + rng.randrange(5, 200)}" for sensor in "ptq")
    for _ in range(1000)
]
is_handled = eval("lambda p, t, q: " + " or ".join(boxes))
samples = re.findall(r"sample: (.*)", report(f"if {box}" for box in boxes))
assert len(samples) > 1000
assert not any(eval(f"is_handled({sample})") for sample in samples)
