#!/usr/bin/env python3
"""Checks that a chain is never called complete if its function has changed the sensor.

Each random function hands an object from name to name, changes something through the last name or has
a helper do so, and then compares a sensor. Some are inside another function, along with their helpers.
Running one shows whether the sensor changed. Set SEED to try other functions.
"""
import ast
import contextlib
import itertools
import random
import re
import sys
import textwrap
import types
from collections import deque
from concurrent.futures import ThreadPoolExecutor
from typing import NamedTuple

from harness import SEED, report_on

READING, OUT_OF_RANGE = 5, 99

HEADER = f"""
from collections import deque
from contextlib import nullcontext
from typing import Generic, T
import plant
class Well:
 def __init__(self): self.p = self.t = {READING}
def new_dict(): return dict(p={READING}, t={READING})
def new_series(): return Series(new_dict())
def new_table(): return Series(head=new_series(), foot=new_series())
def new_list(): return [1, {READING}, {OUT_OF_RANGE}, 0]
def new_deque(): return deque([{READING}, {OUT_OF_RANGE}], maxlen=2)
"""


class Series(dict):
    """Stands in for pandas', so the command doesn't get to see it. Each item is an attribute too."""

    __setattr__, __delattr__ = dict.__setitem__, dict.__delitem__
    loc = at = property(lambda self: self)
    iloc = iat = property(lambda self: ByPosition(self))

    def __getattr__(self, name):
        if name not in self:
            raise AttributeError(name)
        return self[name]


class ByPosition:
    def __init__(self, series):
        self.series = series

    def __getitem__(self, position):
        return list(self.series.values())[position]

    def __setitem__(self, position, value):
        self.series[list(self.series)[position]] = value


class Holder(NamedTuple):
    """A kind of object that holds a sensor. In its statements, X is the object and NEW is a reading out of range."""

    maker: str  # What HEADER has for making one.
    built_in: str  # A built-in class that has its methods.
    changes: list  # Statements that change the sensor.
    others: list  # Statements that leave it alone.


SERIES = Holder(
    "new_series",
    "dict",
    ["X['p'] = NEW", "X.loc['p'] = NEW", "X.at['p'] *= NEW", "X.loc['P'.lower()] = NEW", "X.iloc[0] = NEW"]
    + ["X.iat[-2] = NEW", "X.at['t'], X.at['p'] = 0, NEW", "X.loc.__setitem__('p', NEW)"]
    + ["cells = X.loc; cells['p'] = NEW", "for cells in [X.iloc]: cells[0] = NEW"]
    + ["X.p = NEW", "X.p += NEW", "setattr(X, 'p', NEW)", "setattr(X, 'P'.lower(), NEW)", "X.update(p=NEW)"],
    ["X['t'] = NEW", "X.loc['t'] = NEW", "X.at['t'] = X.iloc[0]", "del X.loc['t']"]
    + ["cells = X.at; cells['t'] = NEW", "X.t = NEW", "del X.t", "setattr(X, 't', NEW)"],
)

# Each step on the way to a sensor may be spelled either way.
HEADS, CELLS = ["X.head", "X['head']", "X.loc['head']", "X.iloc[0]"], [".p", "['p']", ".at['p']"]
TABLE = Holder(
    "new_table",
    "dict",
    [f"{head}{cell} = NEW" for head in HEADS for cell in CELLS] + [f"{head} = Series(p=NEW)" for head in HEADS],
    ["X.foot = NEW", "X['foot'] = NEW", "X.head.t = NEW", "X['head']['t'] = NEW"],
)


def window_moves():
    """Tries every method of a full deque, and yields each call that puts another reading at its front."""
    for method, arguments in itertools.product(dir(deque), ["", "NEW", "[NEW]", "0", "0, NEW", str(READING)]):
        call, window = f"X.{method}({arguments})", deque([READING, OUT_OF_RANGE], maxlen=2)
        with contextlib.suppress(AttributeError, IndexError, TypeError, ValueError):
            eval(call, dict(X=window, NEW=OUT_OF_RANGE))
            if window[0] == OUT_OF_RANGE:
                yield call


WELL = Holder(
    "Well",
    "object",
    ["X.p = NEW", "X.p += NEW", "X.t, X.p = 0, NEW", "for X.p in [NEW]: pass"]
    + ["setattr(X, 'p', NEW)", "setattr(X, 'P'.lower(), NEW)", "vars(X)['p'] = NEW", "X.__dict__.update(p=NEW)"]
    + ["X.__setattr__('p', NEW)", "X.__dict__ = dict(p=NEW)"],
    ["X.t = NEW", "del X.t", "X.note = X.p", "setattr(X, 't', NEW)", "vars(X)['t'] = NEW", "X.__setattr__('t', NEW)"],
)
DICT = Holder(
    "new_dict",
    "dict",
    ["X['p'] = NEW", "X['P'.lower()] *= NEW", "X.update(p=NEW)", "same = X; same |= dict(p=NEW)"]
    + ["X.__setitem__('p', NEW)", "X.__ior__(dict(p=NEW))"],
    ["X['t'] = NEW", "del X['t']", "X.pop('t')", "X.get('p')", "X.__setitem__('t', NEW)", "X.__delitem__('t')"],
)
LIST = Holder(
    "new_list",
    "list",
    ["X[1] = NEW", "X[-3] = NEW", "X[:2] = 0, NEW", "del X[0]", "X.pop(0)", "X.remove(1)"]
    + ["X.insert(1, NEW)", "X.sort()", "X.reverse()", "X.__delitem__(0)", "X.append(NEW)"],
    ["X[0] = NEW", "X.count(NEW)"],
)
WINDOW = Holder("new_deque", "deque", [*window_moves(), "same = X; same += [NEW]"], ["X[1] = 0", "X.count(NEW)"])

# Each sensor, with what holds it. A sensor's text is its key here, and seeds its functions. So where a series has the
# same sensor as an earlier holder, that's written in another way that means the same to Python and to the command.
KINDS = {
    "held.p": WELL,
    "held['p']": DICT,
    "held[1]": LIST,
    "held[0]": WINDOW,
    'held["p"]': SERIES,  # held['p'] again
    "held.loc['p']": SERIES,
    "(held).p": SERIES,  # held.p again
    "held['head'].p": TABLE,
}

# Ways to give the object FROM the name TO.
HANDOVERS = [
    "TO = FROM",
    "TO: object = FROM",
    "(TO := FROM)",
    "TO, TO_other = FROM, 0",
    "[TO_other, (TO,)] = 0, [FROM]",
    "*TO_rest, TO_other = FROM, 0; TO = TO_rest[0]",
    "TO = None\n if True: TO = FROM",
    "TO = FROM if True else None",
    "TO = None or FROM",
    "for TO in (FROM,): pass",
    "for TO_at, TO in enumerate([FROM]): pass",
    "TO = [TO_each for TO_each in [FROM]][0]",
    "TO = max([FROM], key=lambda each: 0)",
    "with nullcontext(FROM) as TO: pass",
    "match [FROM]:\n  case [TO]: pass",
    "TO_all = {'a': FROM}; TO = TO_all.get('a')",
    "TO_all = [None] + [FROM]; TO = TO_all[1:][0]",
    "TO_all = []; TO_all += [FROM]; TO = TO_all[-1]",
    "TO_all = []; TO_all.append(FROM); TO = TO_all[0]",
    "TO_all = {}; TO_all[len(TO_all)] = FROM; TO = TO_all[0]",
    "TO_box = Well(); TO_box.it = FROM; TO = TO_box.it",
]

# Some handovers set their name twice, and a sensor under such a name is never interpreted.
FIRST_HANDOVERS = [way for way in HANDOVERS if not way.startswith("TO = None\n")]

# Ways to call a helper so that its TO is the object FROM, each with the helper's definition.
CALLS = [
    ("HELPER(FROM)", "def HELPER(TO):\n  BODY"),
    ("HELPER(OTHER, FROM)", "def HELPER(unused, /, TO):\n  BODY"),
    ("HELPER(TO=FROM, unused=OTHER)", "def HELPER(unused, *, TO):\n  BODY"),
    ("HELPER(*[0, 0], FROM)", "def HELPER(unused, idle, TO):\n  BODY"),
    ("HELPER(**{'TO': FROM})", "def HELPER(TO):\n  BODY"),
    ("HELPER(OTHER, FROM)", "def HELPER(unused, *rest):\n  TO = rest[0]\n  BODY"),
    ("HELPER(it=FROM)", "def HELPER(**rest):\n  TO = rest['it']\n  BODY"),
    ("HELPER_box.append(FROM); HELPER()", "HELPER_box = []\ndef HELPER():\n  TO = HELPER_box[0]\n  BODY"),
    ("HELPER_box.append(FROM); HELPER()", "HELPER_box = []\ndef HELPER(box=HELPER_box):\n  TO = box[0]\n  BODY"),
    ("HELPER(FROM, OTHER)", "class HELPER:\n def __init__(self, TO, unused):\n  BODY"),
    ("HELPER_kind().HELPER(FROM, OTHER)", "class HELPER_kind:\n def HELPER(self, TO, unused):\n  BODY"),
    ("HELPER_kind.HELPER(FROM, OTHER)", "class HELPER_kind:\n def HELPER(TO, unused):\n  BODY"),
    ("HELPER_kind().HELPER(FROM, OTHER)", "class HELPER_kind:\n @staticmethod\n def HELPER(TO, unused):\n  BODY"),
    ("HELPER_kind.HELPER(FROM, OTHER)", "class HELPER_kind:\n @classmethod\n def HELPER(cls, TO, unused):\n  BODY"),
    (
        "HELPER_kind([FROM]).HELPER()",
        "class HELPER_base(list):\n def HELPER_first(self):\n  TO = self[0]\n  BODY\n"
        "class HELPER_kind(HELPER_base):\n def HELPER(self): super().HELPER_first()",
    ),
    ("HELPER_kind([FROM]).HELPER()", "class HELPER_kind(list):\n def HELPER(self):\n  [TO] = super().copy()\n  BODY"),
]

# The same for a change that's an expression. These helpers are lambdas.
LAMBDA_CALLS = [
    ("HELPER(FROM)", "HELPER = lambda TO: BODY"),
    ("HELPER(OTHER, TO=FROM)", "HELPER: object = lambda unused, TO: BODY"),
    ("HELPER(FROM)", "HELPER_idle, HELPER = print, (lambda TO: BODY) if True else print"),
    ("(HELPER := lambda TO: BODY) and HELPER(FROM)", ""),
    ("HELPER_kind().HELPER(FROM, OTHER)", "class HELPER_kind:\n HELPER = lambda self, TO, unused: BODY"),
    ("HELPER_box.HELPER(FROM, OTHER)", "HELPER_box = Well()\nHELPER_box.HELPER = lambda TO, unused: BODY"),
    ("(lambda unused, TO: BODY)(OTHER, FROM)", ""),
    ("list(map(lambda TO: BODY, [FROM]))", ""),
    ("HELPER_all = [FROM]; HELPER_all.sort(key=lambda TO: BODY)", ""),
]

# Ways for a helper to import the object that was left in the module `plant`, which the script imports too.
IMPORTS = [
    "import plant; TO = plant.HELPER_box[0]",
    "import plant as site; TO = site.HELPER_box[0]",
]
CALLS += [("plant.HELPER_box = [FROM]; HELPER()", f"def HELPER():\n  {way}\n  BODY") for way in IMPORTS]

# Ways for a helper to hand back the object that was left in a global, each with the helper's definition.
RESULTS = [
    ("TO = HELPER()", "def HELPER(): return HELPER_box[0]"),
    ("TO, _ = HELPER()", "def HELPER():\n held = HELPER_box.pop()\n return held, 0"),
    ("TO = HELPER()", "def HELPER_first(): return HELPER_box[0]\ndef HELPER(): return HELPER_first()"),
    ("for TO in HELPER(): pass", "def HELPER(): yield HELPER_box[0]"),
    ("[TO] = HELPER()", "def HELPER(): yield from HELPER_box"),
    ("TO = HELPER()", "HELPER = lambda: HELPER_box[0]"),
    ("TO = HELPER_kind().HELPER()", "class HELPER_kind:\n def HELPER(self): return HELPER_box[0]"),
]


def through_helper(rng, helper, change):
    """Moves a change to X into a helper. Returns a call that makes the change, and the helper's definition."""
    is_expression = [type(statement) for statement in ast.parse(change).body] == [ast.Expr] and ":=" not in change
    call, definition = rng.choice(CALLS + LAMBDA_CALLS * is_expression)
    if definition.startswith("class") and rng.random() < 0.5:
        called = re.match(r"\w+", call)[0]
        call = call.replace(called, "HELPER_heir", 1)
        definition += f"\nclass HELPER_between({called}, Generic[T]): pass"
        definition += f"\nclass HELPER_heir({rng.choice(['HELPER_between', 'HELPER_between[int]'])}): pass"
    to = rng.choice(["held", "spare", "passed"])  # Its names have nothing to do with its caller's.
    if "BODY" in call:
        to = f"{helper}_given"
    body = change.replace("X", to).replace("OTHER", "None")
    call = call.replace("HELPER", helper).replace("TO", to).replace("FROM", "X").replace("BODY", body)
    return call, definition.replace("HELPER", helper).replace("TO", to).replace("BODY", body) + "\n"


def random_function(rng, name, sensor):
    """Returns the function's text, and whether the command has to see that its sensor stays as it is."""
    kind = KINDS[sensor]
    lines, helpers = [], ""

    def hand_over(holder, names, ways):
        for to in names:
            lines.append(rng.choice(ways).replace("FROM", holder).replace("TO", to))
            holder = to
        return holder

    # The sensor's holder is a parameter, or comes from one.
    first = rng.choice(["held", "given"])
    if first == "given":
        hand_over("given", ["between", "held"][rng.randrange(2) :], FIRST_HANDOVERS)

    start = rng.choice([first, first, "held", "spare"])
    last = hand_over(start, ["a", "b", "c"][: rng.randrange(4)], HANDOVERS)

    if rng.random() < 0.15:
        way, definition = (text.replace("HELPER", f"{name}_getter") for text in rng.choice(RESULTS))
        helpers += f"{name}_getter_box = []\n{definition}\n"
        last = hand_over(last, ["got"], [f"{name}_getter_box.append(FROM)\n {way}"])

    # An object can also be changed as its dict of attributes.
    if kind is WELL and rng.random() < 0.25:
        kind = DICT
        last = hand_over(last, ["fields"], ["TO = vars(FROM)", "TO = FROM.__dict__"])
        last = hand_over(last, ["d"][: rng.randrange(2)], HANDOVERS)

    change = rng.choice(kind.changes if rng.random() < 0.75 else kind.others)
    statement = change.replace("NEW", str(OUT_OF_RANGE))
    if rng.random() < 0.3:
        statement = re.sub(r"^X\.(\w+)\(", rf"{kind.built_in}.\1(X, ", statement)
    for depth in range(rng.choice([0, 0, 1, 2])):
        statement, definition = through_helper(rng, f"{name}_helper{depth}", statement)
        helpers += definition
    statement = statement.replace("X", last).replace("OTHER", "held")

    # There's no telling what `exec` does, so it's only drawn for a change to the sensor.
    stays = start == "spare" or change in kind.others
    lines.append(f"exec({statement!r})" if not stays and rng.random() < 0.05 else statement)
    if last != start and rng.random() < 0.3:
        lines.append(f"{last} = None")
    lines.append(f"if 2 <= {sensor} <= 9: return True")
    text = f"{helpers}def {name}({first}, spare):\n" + "".join(f" {line}\n" for line in lines)
    return text, stays


def enclosed(rng, name, sensor):
    """Like random_function, but the function and its helpers are inside another, which may have its parameters."""
    text, stays = random_function(rng, f"{name}_inner", sensor)
    if "exec(" in text:  # It couldn't run, since `exec` doesn't see an enclosing function's names.
        return enclosed(rng, name, sensor)
    parameters = re.search(rf"def {name}_inner(\(.*\))", text)[1]
    call = parameters if rng.random() < 0.5 else "()"
    text = text.replace(f"{name}_inner{parameters}", f"{name}_inner{call}")

    # The outer function counts its helpers' code as its own. So their `super()` is its first parameter.
    helpers = text.partition(f"def {name}_inner(")[0]
    stays &= "super" not in helpers
    return f"def {name}{parameters}:\n{textwrap.indent(text, ' ')} return {name}_inner{call}\n", stays


def check(number, sensor):
    rng = random.Random(f"{SEED} {sensor}")
    functions = {f"f{at}": random_function(rng, f"f{at}", sensor) for at in range(1000)}
    functions |= {f"f{at}": enclosed(rng, f"f{at}", sensor) for at in range(1000, 1300)}
    source = HEADER + "".join(text for text, _ in functions.values())
    verdicts = report_on(source, functions, {sensor: "2..9"}, exit_code=1).last_verdicts()

    plant = f"plant{number}"  # The kinds are checked side by side, so each needs a module of its own.
    sys.modules[plant] = types.ModuleType(plant)
    exec(source.replace("plant", plant), script := {"Series": Series})
    new = script[KINDS[sensor].maker]
    dropped = {name for name in functions if not script[name](new(), new())}
    assert len(dropped) > 100
    passed = [name for name in functions if name in dropped and verdicts[name] != "undecided"]
    assert not passed, f"{len(passed)} of {len(dropped)} changes went unnoticed, as in\n{functions[passed[0]][0]}"
    for name, (text, stays) in functions.items():
        assert not stays or verdicts[name] == "complete", f"nothing changes {sensor} in\n{text}"


def main():
    with ThreadPoolExecutor(4) as pool:
        list(pool.map(check, itertools.count(), KINDS))


main()
