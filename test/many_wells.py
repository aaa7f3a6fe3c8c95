#!/usr/bin/env python3
"""Checks that a chain with a rule for each of thirty wells gets the right report, promptly.

Each random chain ends in a default, and no two of its rules share a sensor. So trying each rule on its own
well's readings shows which branches can be reached. Set SEED to try other chains.
"""
import itertools
import random
import re

from harness import SEED, report_on

WELLS = range(30)
LEVELS = [0, 1, 1.5, 2, 3]  # Each range is 0..3.
rng = random.Random(SEED)

# In these, P, T and Q are one well's sensors.
SOMETIMES = [
    *["P > 2 and T > 1 and Q < 1"] * 3,
    "1 < P <= 2 and (T < 1 or Q > 2)",
    "(P < 1 or P > 2) and T != 1",
    "P in (1, 2) and not (T < 2 and Q)",
    "P > 2 and T > 2 or P < 1 and Q < 1",
]
NEVER = ["P > 1000", "T > 1 and P < 1 and P > 2"]
ALWAYS = ["P >= 0", "T < 1 or P < 2 or P >= 2"]


def returns(rules, answers):
    return [*(f"if {rule}: return {answer}" for rule, answer in zip(rules, answers)), "return 'ok'"]


def ladder(rules, answers, action="kind = ", default="kind = 'ok'"):
    arms = [f"elif {rule}: {action}{answer}" for rule, answer in zip(rules, answers)]
    return [arms[0].removeprefix("el"), *arms[1:], f"else: {default}"]


def indented(lines):
    return [f" {line}" for line in lines]


# Each gives a function's body, and what --follow has to say of it if every answer that's reached is a value.
FORMS = [
    (returns, "always answers"),
    (lambda *chain: [*ladder(*chain), "return kind"], "always answers"),
    (lambda *chain: ["return (", *(f"{b} if {a} else" for a, b in zip(*chain)), "'ok')"], "always answers"),
    (lambda *chain: ["while True:", " row = read()", *indented(ladder(*chain, "return ", "wait()"))], "always answers"),
    (
        lambda *chain: ["try:", *indented(ladder(*chain)), "except KeyError: kind = None", "return kind"],
        "may drop readings",
    ),
    (lambda *chain: ["for row in rows:", *indented(ladder(*chain)), "return kind"], "may drop readings"),
    (lambda *chain: [*ladder(*chain), "if row.P0 < 1: kind = None", "return kind"], "drops readings"),
]


def truths(rule):
    test = eval(f"lambda P, T, Q, armed: bool({rule.replace('armed()', 'armed')})")
    return {test(*reading, armed) for reading in itertools.product(LEVELS, repeat=3) for armed in (False, True)}


def check(form, fate, options, has_unknown, has_catch_all, has_drop):
    rules = rng.choices(SOMETIMES, k=len(WELLS))
    for well in rng.sample(WELLS[2:], 3):
        rules[well] = rng.choice(NEVER)
    if has_unknown:
        rules[rng.choice(WELLS)] += " and armed()"
    if has_catch_all:  # Any earlier, and there would be thousands of regions to list for the branches after it.
        rules[-1] = rng.choice(ALWAYS)

    # A branch that can't be reached gives None, which mustn't be taken for a drop.
    dead = [well for well in WELLS if True not in truths(rules[well])] + [len(WELLS)] * has_catch_all
    answers = ["None" if well in dead else "'trip'" for well in WELLS]
    if has_drop:
        answers[1] = "None"

    is_interpreted = "armed" not in "".join(rules)
    body = form([re.sub("[PTQ]", rf"row.\g<0>{well}", rule) for well, rule in enumerate(rules)], answers)
    source = "".join(f"{line}\n" for line in ["def f():", *indented(body)])
    sensors = [f"row.{sensor}{well}" for well in WELLS for sensor in "PTQ"]
    rng.shuffle(sensors)
    report = report_on(source, ["f"], dict.fromkeys(sensors, "0..3"), options, exit_code=1, seconds=10)

    chain, *others = report.entries()
    followed = [entry.verdict for entry in others if entry.line == 1]
    unreachable = [int(line) - chain.line for line in re.findall(r"^  unreachable line (\d+)", report.text, flags=re.M)]
    expected = "complete" if is_interpreted else "undecided", dead, [fate] * len(options)
    assert (chain.verdict, unreachable, followed) == expected, source + report.text


def main():
    for (form, fate), has_unknown, has_catch_all in itertools.product(FORMS, [False, True], [False, True]):
        for options in [], ["--follow"]:
            check(form, fate, options, has_unknown, has_catch_all, has_drop=False)

    # An early branch that gives None drops only a few regions.
    for form, _ in FORMS[:3] * 3:
        check(form, "drops readings", ["--follow"], has_unknown=False, has_catch_all=False, has_drop=True)


main()
