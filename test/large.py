#!/usr/bin/env python3
"""Runs the built program on chains far longer than anyone would write by hand."""
import random
import re

from harness import FILE, report_on

LADDER = ["if p < 1", *(f"elif p < {limit}" for limit in range(2, 901))]


def printed_for(body, sensors, options=(), *, exit_code, seconds=None):
    source = f"def f({', '.join(sensors)}):\n" + "".join(f" {line}\n" for line in body)
    return report_on(source, ["f"], dict.fromkeys(sensors, "0..1000"), options, exit_code, seconds).text


def random_boxes(count):
    """Overlapping boxes in three sensors leave thousands of gaps."""
    rng = random.Random(1)
    return [
        " and ".join(f"{(low := rng.randrange(950))} <= {sensor} < {low + rng.randrange(5, 200)}" for sensor in "ptq")
        for _ in range(count)
    ]


def check_samples(samples, boxes):
    is_handled = eval("lambda p, t, q: " + " or ".join(boxes))
    assert len(samples) > 1000
    assert not any(eval(f"is_handled({sample})", dict(is_handled=is_handled)) for sample in samples)


def check_ladder():
    printed = printed_for((f"{branch}: return 1" for branch in LADDER), "ptq", exit_code=1)
    assert printed == f"{FILE}:2: f: has gaps\n  gap: 900 <= p <= 1000\n    sample: p=950, t=500, q=500\n"


def check_followed_ladder():
    grades = [f"{branch}: kind = {at % 2 or None}" for at, branch in enumerate(LADDER)]
    printed = printed_for([*grades, "return kind"], "p", ["--follow"], exit_code=1, seconds=30)
    assert printed.count("  dropped at line 902: ") == 451 and "possibly" not in printed


def check_boxes(boxes, options=(), seconds=None):
    printed = printed_for((f"if {box}: return 1" for box in boxes), "ptq", options, exit_code=1, seconds=seconds)
    check_samples(re.findall(r"sample: (.*)", printed), boxes)


def check_followed_boxes(boxes):
    retries = ["while more():", " try:", *(f"  if {box}: return 1" for box in boxes), " except Busy: pass"]
    printed = printed_for(retries, "ptq", ["--follow"], exit_code=1, seconds=60)
    check_samples(re.findall(r"  dropped at the end: .*\n    sample: (.*)", printed), boxes)


def check_many_chains():
    """Each sensor in turn is graded, and the function stops at the first alarm."""
    sensors = [f"s{at}" for at in range(20)]
    grading = ["if {} < 10: low()", "elif {} < 500: normal()", "elif {} < 900: high()", "else: return 'alarm'"]
    body = [line.format(sensor) for sensor in sensors for line in grading]
    assert printed_for(body, sensors, exit_code=0, seconds=10).count(": complete\n") == len(sensors)


def check_many_inner_functions():
    """Each has a limit of its own in the function around them."""
    inner = ["L{0} = 1000 + {0}", "def g{0}():", " if p <= L{0}: pass"]
    body = [line.format(at) for at in range(500) for line in inner]
    assert printed_for(body, "p", exit_code=0, seconds=30).count(": complete\n") == 500


def check_many_writes():
    """Many other items are written through an indexer, which has a name of its own too."""
    writes = [f"row.loc['k{at}'] = row.iloc[{at}]" for at in range(3000)]
    printed_for(["cells = row.at", *writes, "if p >= 0: pass"], "p", exit_code=0, seconds=30)


def main():
    check_ladder()
    check_followed_ladder()
    check_boxes(random_boxes(1000))
    check_boxes(random_boxes(400), ["--step=p=0.000001", "--step=t=2.5", "--step=q=7"], seconds=60)
    check_followed_boxes(random_boxes(400))
    check_many_chains()
    check_many_inner_functions()
    check_many_writes()


main()
