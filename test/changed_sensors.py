#!/usr/bin/env python3
"""Checks that a chain is never called complete if its function has changed the sensor.

Each random function hands an object from name to name, changes something through the last name, and
then compares a sensor. Running it shows whether the sensor changed. Set SEED to try other functions.
"""
import os
import random
import re
import subprocess

READING, OUT_OF_RANGE = 5, 99

HEADER = f"""
from contextlib import nullcontext
class Well:
 def __init__(self): self.p = self.t = {READING}
def new_dict(): return dict(p={READING}, t={READING})
def new_list(): return [1, {READING}, {OUT_OF_RANGE}, 0]
"""

# For each sensor: what makes its holder, changes to the sensor, and changes that leave it alone.
KINDS = {
    "held.p": (
        "Well",
        ["X.p = NEW", "X.p += NEW", "X.t, X.p = 0, NEW", "for X.p in [NEW]: pass"]
        + ["setattr(X, 'p', NEW)", "setattr(X, 'P'.lower(), NEW)"],
        ["X.t = NEW", "del X.t", "X.note = X.p", "setattr(X, 't', NEW)"],
    ),
    "held['p']": (
        "new_dict",
        ["X['p'] = NEW", "X['P'.lower()] *= NEW", "X.update(p=NEW)", "same = X; same |= dict(p=NEW)"],
        ["X['t'] = NEW", "del X['t']", "X.pop('t')", "X.get('p')"],
    ),
    "held[1]": (
        "new_list",
        ["X[1] = NEW", "X[-3] = NEW", "X[:2] = 0, NEW", "del X[0]", "X.pop(0)", "X.remove(1)"]
        + ["X.insert(1, NEW)", "X.sort()", "X.reverse()"],
        ["X[0] = NEW", "X.append(NEW)"],
    ),
}

# Ways to give the object FROM the name TO.
HANDOVERS = [
    "TO = FROM",
    "TO: object = FROM",
    "(TO := FROM)",
    "TO, TO_other = FROM, 0",
    "[TO_other, (TO,)] = 0, [FROM]",
    "*TO_rest, TO_other = FROM, 0; TO = TO_rest[0]",
    "TO = None\n if True: TO = FROM",
    "TO = FROM if True else None",
    "TO = None or FROM",
    "for TO in (FROM,): pass",
    "for TO_at, TO in enumerate([FROM]): pass",
    "TO = [TO_each for TO_each in [FROM]][0]",
    "TO = max([FROM], key=lambda each: 0)",
    "with nullcontext(FROM) as TO: pass",
    "match [FROM]:\n  case [TO]: pass",
    "TO_all = {'a': FROM}; TO = TO_all.get('a')",
    "TO_all = [None] + [FROM]; TO = TO_all[1:][0]",
    "TO_all = []; TO_all += [FROM]; TO = TO_all[-1]",
    "TO_all = []; TO_all.append(FROM); TO = TO_all[0]",
    "TO_all = {}; TO_all[len(TO_all)] = FROM; TO = TO_all[0]",
    "TO_box = Well(); TO_box.it = FROM; TO = TO_box.it",
]

# Some handovers set their name twice, and a sensor under such a name is never interpreted.
FIRST_HANDOVERS = [way for way in HANDOVERS if not way.startswith("TO = None\n")]


def random_function(rng, name, sensor):
    """Returns the function's text, and whether the command has to see that its sensor stays as it is."""
    _, changes, others = KINDS[sensor]
    lines = []

    def hand_over(holder, names, ways):
        for to in names:
            lines.append(rng.choice(ways).replace("FROM", holder).replace("TO", to))
            holder = to
        return holder

    # The sensor's holder is a parameter, or comes from one.
    first = rng.choice(["held", "given"])
    if first == "given":
        hand_over("given", ["between", "held"][rng.randrange(2) :], FIRST_HANDOVERS)

    start = rng.choice([first, first, "held", "spare"])
    last = hand_over(start, ["a", "b", "c"][: rng.randrange(4)], HANDOVERS)
    change = rng.choice(changes if rng.random() < 0.75 else others)
    lines.append(change.replace("X", last).replace("NEW", str(OUT_OF_RANGE)))
    if last != start and rng.random() < 0.3:
        lines.append(f"{last} = None")
    lines.append(f"if 2 <= {sensor} <= 9: return True")
    text = f"def {name}({first}, spare):\n" + "".join(f" {line}\n" for line in lines)
    return text, start == "spare" or change in others


def check(rng, sensor):
    functions = {f"f{at}": random_function(rng, f"f{at}", sensor) for at in range(500)}
    source = HEADER + "".join(text for text, _ in functions.values())
    with open("changes.txt", "w") as file:
        file.write(source)
    command = [os.environ["PROGRAM"], "changes.txt", *functions, f"--range={sensor}=2..9"]
    run = subprocess.run(command, capture_output=True, text=True)
    assert (run.returncode, run.stderr) == (1, ""), run.stderr
    verdicts = dict(re.findall(r"^changes\.txt:\d+: (f\d+): (.+)", run.stdout, flags=re.M))  # The last chain's.

    exec(source, script := {})
    new = script[KINDS[sensor][0]]
    dropped = {name for name in functions if not script[name](new(), new())}
    assert len(dropped) > 100
    passed = [name for name in functions if name in dropped and verdicts[name] != "undecided"]
    assert not passed, f"{len(passed)} of {len(dropped)} changes went unnoticed, as in\n{functions[passed[0]][0]}"
    for name, (text, stays) in functions.items():
        assert not stays or verdicts[name] == "complete", f"nothing changes {sensor} in\n{text}"


rng = random.Random(int(os.environ.get("SEED", 1)))
for sensor in KINDS:
    check(rng, sensor)
