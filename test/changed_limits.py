#!/usr/bin/env python3
"""Checks that a named limit is only ever given the value that Python finds in it.

Each random script does a few things to a limit's name, in any order, and has a chain that's complete
just if the limit is 40. Running it shows whether it is. Set SEED to try other scripts.
"""
import random
import sys
import types

from harness import SEED, is_passed

# These leave the limit alone, so a script with nothing else has to be interpreted.
LOOKS = [
    "other = 30",
    "other = globals().get('LIMIT')",
    "other = 'LIMIT' in globals()",
    "other = getattr(sys.modules[__name__], 'LIMIT', 0)",
    "other = sys.modules['os']",
    "other = vars(sys)",
    "def call(name): return globals()[name]()",
    "def show(LIMIT): return '%s' % locals()",
    "class Other: LIMIT = 30",
]
AT_TOP_LEVEL = ["LIMIT = 30", "vars().update(LIMIT=30)", "locals()['LIMIT'] = 30", "exec('LIMIT = 30')"]
ANYWHERE = [
    "globals()['LIMIT'] = 30",
    "globals().update(LIMIT=30)",
    "names = globals(); names['LIMIT'] = 30",
    "exec('LIMIT = 30', globals())",
    "exec('global LIMIT; LIMIT = 30')",
    "sys.modules[__name__].LIMIT = 30",
    "setattr(sys.modules[__name__], 'LIMIT', 30)",
    "sys.modules['__main__'].__dict__.update(LIMIT=30)",
]
CHANGES = AT_TOP_LEVEL + ANYWHERE + [f"def tune(): {change}" for change in ["global LIMIT; LIMIT = 30", *ANYWHERE]]
CHAIN = "if p < LIMIT or p >= 40: return True"


def random_script(rng):
    """Returns the script's text, and whether the command has to see that its limit is 40."""
    others = [rng.choice(rng.choice([LOOKS, LOOKS, CHANGES])) for _ in range(2)]
    body = rng.choice([[CHAIN]] * 6 + [["LIMIT = 40", CHAIN], [CHAIN, "LIMIT = 40"]])
    name = rng.choice(["HIGH"] * 6 + ["__HIGH", "__HIGH__"])
    parts = ["LIMIT = 40", "\n  ".join(["class Well:\n def f(p):", *body]), *others]
    rng.shuffle(parts)
    is_fixed = body[0] != CHAIN or (body == [CHAIN] and name != "__HIGH" and set(others) <= set(LOOKS))
    return "\n".join(["import sys", *parts, ""]).replace("LIMIT", name), is_fixed


def handles_all(source):
    script = sys.modules["__main__"] = types.ModuleType("__main__")
    script.tune = lambda: None
    exec(source, vars(script))
    script.tune()
    try:
        return all(map(script.Well.f, range(100)))
    except NameError:
        return False


def main():
    rng = random.Random(SEED)
    scripts = dict(random_script(rng) for _ in range(200))
    leaky = [source for source in scripts if not handles_all(source)]
    fixed = [source for source in scripts if scripts[source]]
    assert len(leaky) > 40 and len(fixed) > 40
    passed = [source for source in leaky if is_passed(source, "Well.f")]
    assert not passed, f"{len(passed)} of {len(leaky)} chains that drop readings were passed, as in\n{passed[0]}"
    for source in fixed:
        assert is_passed(source, "Well.f"), f"nothing changes the limit in\n{source}"


main()
