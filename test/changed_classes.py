#!/usr/bin/env python3
"""Checks that a chain on a class's attribute is never called complete if its function has changed that.

Each function reaches the class in one way to change something, and then compares sensors that reach it in
every way. Running it shows which of them changed.
"""
import itertools
import re

from harness import report_on

SCRIPT = """
class Well:
 p, t, row = 5, 5, dict(p=5, t=5)
 def __new__(cls, scales=False):
  if scales: cls.TARGET = 99
  return object.__new__(cls)
 @classmethod
 def scale(cls): cls.TARGET = 99
 @classmethod
 def relay(cls): cls.scale()
 def touch(self): self.scale()
class Pump:
 p, t, row = 5, 5, dict(p=5, t=5)
 @classmethod
 def scale(cls): cls.TARGET = 99
class Heir(Well):
 DECORATOR
 def f(FIRST):
  CHANGE
"""

# For each kind of method: its decorator, its parameter, and its other ways to reach its class.
METHODS = [
    ("@staticmethod", "", []),
    ("@classmethod", "cls", ["cls", "super()"]),
    ("", "self", ["self", "super()", "type(self)", "self.__class__"]),
]
PARTS = ["p", "t", "row['p']", "row['t']"]


def changes_through(ways):
    yield from (f"{way}.{method}()" for way in [*ways, "object.__new__(Heir)"] for method in ("scale", "relay"))
    yield from (f"{way}.TARGET = 99" for way in ways if way != "super()")
    yield from ["object.__new__(Heir).touch()", "kind = Well; kind.scale()", "Heir(True)"]


def check(decorator, first, change, target):
    """Returns how many of the sensors changed."""
    sensors = [f"{holder}.{part}" for holder in ["Well", "Heir", "Pump", first] if holder for part in PARTS]
    source = SCRIPT.replace("DECORATOR", decorator).replace("FIRST", first).replace("CHANGE", change)
    source = source.replace("TARGET", target)
    source += "".join(f"  if 2 <= {sensor} <= 9: handled.add({sensor!r})\n" for sensor in sensors)
    verdicts = [entry.verdict for entry in report_on(source, ["Heir.f"], dict.fromkeys(sensors, "2..9")).entries()]

    exec(source + "Heir().f()", dict(handled=(handled := set())))
    is_named = re.match(r"(Well|Heir|Pump)\.", change)
    for sensor, verdict in zip(sensors, verdicts, strict=True):
        assert sensor in handled or verdict == "undecided", f"a change to {sensor} went unnoticed in{source}"

        # Nothing changes a `t`. Nor does another class change, unless the call may be of either's method.
        is_other_class = is_named and sensor.startswith("Pump") != change.startswith("Pump")
        stays = sensor.endswith((".t", "['t']")) or is_other_class
        assert not stays or verdict == "complete", f"nothing changes {sensor} in{source}"
    return len(sensors) - len(handled)


def main():
    for (decorator, first, ways), target in itertools.product(METHODS, ["p", "row['p']"]):
        for change in ["Pump.scale()", *changes_through(["Well", "Heir", *ways])]:
            assert check(decorator, first, change, target) > 0


main()
