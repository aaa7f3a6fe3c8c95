#!/usr/bin/env python3
"""Checks that a call keeps readings from a later chain only if it can't come back.

Each random script calls some spelling of `exit` for high readings, after doing a few things that may give
that name another meaning. Running it shows whether the call comes back. Set SEED to try other scripts.
"""
import builtins
import random
import sys
import types

from harness import SEED, is_passed

# Each call, with the import that it needs and the module's function that it is.
CALLS = [
    ("sys.exit", "import sys", "sys.exit"),
    ("system.exit", "import os, sys as system", "sys.exit"),
    ("exit", "from sys import exit", "sys.exit"),
    ("stop", "from sys import argv, exit as stop", "sys.exit"),
    ("exit", "pass", "builtins.exit"),
    ("quit", "pass", "builtins.quit"),
]

# In the rest, NAME is the call's first name, MODULE.FUNCTION is what it calls, and `fake` comes back.
# These leave the call alone, so a script with nothing else has to be passed.
LOOKS = [
    "IMPORT",
    "def other(NAME): pass",
    "def other(): NAME = fake",
    "class Other: NAME = fake",
    "class Other:\n def FUNCTION(self): self.FUNCTION = True",
    "import MODULE; other = MODULE.FUNCTION, hasattr(MODULE, 'frozen')",
    "import MODULE; MODULE.note = 0",
]
BINDINGS = [
    "NAME = fake",
    "for _ in 'a': NAME = fake",
    "for NAME in [fake]: pass",
    "from fakes import NAME",
    "from fakes import fake as NAME",
    "class NAME(int): exit = fake",
]
ANYWHERE = [
    "globals()['NAME'] = fake",
    "exec('NAME = fake', globals())",
    "import __main__; __main__.NAME = fake",
    "(lambda: 0).__globals__.update(NAME=fake)",
    "import MODULE; MODULE.FUNCTION = fake",
    "import MODULE as m; setattr(m, 'FUNCTION', fake)",
    "import MODULE as m; same = m; same.FUNCTION = fake",
    "import MODULE; vars(MODULE).update(FUNCTION=fake)",
    "import MODULE; MODULE.__dict__['FUNCTION'] = fake",
    "import os; os.sys.modules['MODULE'].FUNCTION = fake",
    "__import__('MODULE').FUNCTION = fake",
    "from unittest import mock; mock.patch('MODULE.FUNCTION', fake).start()",
]
AT_TOP_LEVEL = [
    *[*BINDINGS, *ANYWHERE, "from fakes import *", "from fakes import *", "from sys import *"],
    *[f"def tune(): {change}\ntune()" for change in ["global NAME; NAME = fake", *ANYWHERE]],
]
IN_A_FUNCTION = [*BINDINGS, *ANYWHERE, "from sys import exit as NAME\ndef tune(): nonlocal NAME; NAME = fake\ntune()"]


def indented(*parts):
    return "\n ".join(line for part in parts for line in part.split("\n"))


def random_script(rng):
    """Returns the script's text, and whether the command has to see that its call never comes back."""
    call, importing, function = rng.choice(CALLS)
    top, outer, inner = blocks = [], [], []
    rng.choice([top, top, outer, inner]).append(rng.choice(["IMPORT", "IMPORT", "for _ in 'a': IMPORT"]))
    is_fixed = True
    for _ in range(2):
        block = rng.choice([top, top, outer, inner])
        part = rng.choice(rng.choice([LOOKS, AT_TOP_LEVEL if block is top else IN_A_FUNCTION]))
        block.insert(rng.randint(0, len(block)), part)
        is_fixed &= part in LOOKS
    parameter = rng.choice(["unused"] * 9 + ["NAME"])
    g = indented("def g():", *inner, f"if p > 50: {call}(1)", "if p <= 50: return True")
    f = indented(f"def f(p, {parameter}=fake):", *outer, g, "g()")
    source = "\n".join([*top, f, ""]).replace("IMPORT", importing).replace("NAME", call.split(".")[0])
    module, name = function.split(".")
    return source.replace("MODULE", module).replace("FUNCTION", name), is_fixed and parameter != "NAME"


def fake(_):
    pass


def comes_back(source):
    fake.exit = fake
    fakes = sys.modules["fakes"] = types.ModuleType("fakes")
    vars(fakes).update(dict.fromkeys(["fake", "sys", "system", "exit", "quit", "stop"], fake))
    script = sys.modules["__main__"] = types.ModuleType("__main__")
    script.fake = fake
    builtins.exit = builtins.quit = real_exit = sys.exit
    try:
        exec(source, vars(script))
        script.f(99)
        return True
    except (SystemExit, NameError):
        return False
    finally:
        sys.exit = real_exit


def main():
    rng = random.Random(SEED)
    scripts = dict(random_script(rng) for _ in range(300))
    leaky = list(filter(comes_back, scripts))
    fixed = [source for source in scripts if scripts[source]]
    assert len(leaky) > 40 and len(fixed) > 40 and not set(leaky) & set(fixed)
    passed = [source for source in leaky if is_passed(source, "f.g")]
    assert not passed, f"{len(passed)} of {len(leaky)} calls that come back were taken for exits, as in\n{passed[0]}"
    failed = [source for source in fixed if not is_passed(source, "f.g")]
    assert not failed, f"{len(failed)} of {len(fixed)} exits were taken for ordinary calls, as in\n{failed[0]}"


main()
