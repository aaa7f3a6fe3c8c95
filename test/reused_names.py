#!/usr/bin/env python3
"""Checks that variables with the same name are told apart, just as Python tells them apart.

Each random function has a chain on `well.p`. Before that, it or its helper runs functions, classes, lambdas and
comprehensions inside one another, which may have a `well` of their own, and may change or replace one. The chain has
to be undecided just when running the function shows that its sensor changed. Set SEED to try other functions.
"""
import collections
import itertools
import random
import re
import textwrap
import types

from harness import SEED, report_on

CHANGE = "setattr(well, 'p', 99)"

# In these, CODE is more of the same, and NAME is a name that's used just once.
EXPRESSIONS = [
    "[CODE for well in [spare]]",
    "{0: CODE for _ in 'a' for well in [spare]}",
    "list(0 for well in [spare] if CODE)",
    "[CODE for well in [well]]",
    "[CODE for _ in 'a']",
    f"[0 for well in [{CHANGE}]]",
    "(lambda well: CODE)(spare)",
    "(lambda well: CODE)(well)",
    "(lambda: CODE)()",
    "(lambda: [(well := spare), CODE])()",
    "(lambda well, unused=CODE: 0)(spare)",
    "sorted([spare], key=lambda well: CODE)",
]
STATEMENTS = [
    "def NAME(well):\nCODE\nNAME(spare)",
    "def NAME(well):\nCODE\nNAME(well)",
    "def NAME(well=well):\nCODE\nNAME()",
    "def NAME():\nCODE\nNAME()",
    "def NAME():\n for well in [spare]: pass\nCODE\nNAME()",
    "def NAME():\n global well\nCODE\nNAME()",
    "class NAME:\n well = spare\n def NAME_run(self):\n CODE\nNAME().NAME_run()",
]

# Ways to put another object in some `well`.
REPLACEMENTS = [
    "[(well := other) for _ in 'a']",
    "(lambda: (well := other))()",
    "(lambda unused=(well := other): 0)()",
    "def swap():\n  nonlocal well\n  well = other\n swap()",
    "def swap():\n  well = other\n swap()",
    "def swap(well):\n  def inner():\n   nonlocal well\n   well = other\n  inner()\n swap(0)",
    "class Swap: well = other",
    "class Swap:\n  nonlocal well\n  well = other",
]

rng = random.Random(SEED)
names = (f"g{at}" for at in itertools.count())


def expression(depth):
    if not depth or rng.random() < 0.3:
        return rng.choice([CHANGE, "well.p"])
    return rng.choice(EXPRESSIONS).replace("CODE", expression(depth - 1))


def statement(depth):
    if not depth or rng.random() < 0.5:
        return expression(2)
    text = rng.choice(STATEMENTS).replace("NAME", next(names))
    return re.sub("( *)CODE", lambda found: textwrap.indent(block(depth - 1), found[1]), text)


def block(depth):
    return textwrap.indent("\n".join(statement(depth) for _ in range(rng.randint(1, 2))), " ")


def function(name):
    """Its `well` is a global, a parameter, or a parameter of the function around it."""
    chain = " if 2 <= well.p <= 9: return True\n"
    match rng.randrange(4):
        case 0:
            return f"def {name}_helper():\n{block(2)}\ndef {name}():\n {name}_helper()\n{chain}"
        case 1:
            return f"def {name}():\n{block(2)}\n{chain}"

    # NOTES.md doesn't promise to tell a parameter from the global of its name, so these leave the global alone.
    code = block(2).replace("global well", "pass")
    if rng.random() < 0.3:
        code += f"\n {rng.choice(REPLACEMENTS)}"
    if rng.random() < 0.5:
        return f"def {name}(well):\n{code}\n{chain}"
    return f"def {name}(well):\n{code}\n def grade():\n {chain} return grade()\n"


def expected_verdict(script, name, text):
    """Runs a function, to see whether its sensor changes."""
    script.update(well=types.SimpleNamespace(p=5), spare=types.SimpleNamespace(p=5))
    arguments = [types.SimpleNamespace(p=5)] * script[name].__code__.co_argcount
    is_handled = script[name](*arguments)

    # A declaration counts as setting a variable, so two in the function with the chain are a change.
    is_declared_twice = "_helper" not in text and text.count("global well") > 1
    return "complete" if is_handled and not is_declared_twice else "undecided"


def main():
    functions = {f"f{at}": function(f"f{at}") for at in range(2000)}
    source = "".join(functions.values())
    verdicts = report_on(source, functions, {"well.p": "2..9"}, exit_code=1).last_verdicts()

    exec(source, script := dict(other=types.SimpleNamespace(p=99)))
    expected = {name: expected_verdict(script, name, text) for name, text in functions.items()}
    wrong = [name for name in functions if verdicts[name] != expected[name]]
    wrong.sort(key=lambda name: len(functions[name]))
    assert not wrong, f"{len(wrong)} verdicts are wrong, as is {verdicts[wrong[0]]} in\n{functions[wrong[0]]}"
    assert min(collections.Counter(expected.values()).values()) > 200


main()
