#!/usr/bin/env python3
"""Checks the built program's reports on random functions against what Python does when it runs them.

Every limit comes from a short list. So trying each limit, and the floats on both sides of it, visits
every case that a function can tell apart, and the comparison can be exact. Below, a set of readings
holds their positions in READINGS. Set SEED to try other functions.
"""
import collections
import contextlib
import functools
import math
import random
import re

from harness import SEED, report_on
from random_functions import HEADER, LIMITS, PARAMETERS, SPELLINGS, FunctionWriter, arguments

RANGES = ["-2.5..2e19", "0<..<8.5"]
OPTIONS = [[], ["--overlaps"], ["--ignore-else"], ["--ignore-else", "--overlaps"]]
VALVES = (False, True)

constants = {}
exec("\n".join(HEADER), constants)


def is_in_range(p, t):
    return -2.5 <= p <= 2e19 and 0 < t < 8.5


values = {float(eval(limit, constants)) for limit in LIMITS} | {2e19}
values |= {math.nextafter(value, side) for value in values for side in (-math.inf, math.inf)}
READINGS = [(p, t) for p in values for t in values if is_in_range(p, t)]
ARGUMENTS = {valve: [arguments(*reading, valve) for reading in READINGS] for valve in VALVES}


@functools.cache
def predicate(test):
    return eval(f"lambda {PARAMETERS}: {test}", constants)


@functools.cache
def where(test, valve=False):
    """The readings at which a condition, or a region from a report, holds."""
    holds = predicate(test)
    return frozenset(at for at, given in enumerate(ARGUMENTS[valve]) if holds(*given))


def union(sets):
    return frozenset().union(*sets)


class Runs:
    """What a function does at every reading, with the valve shut and open."""

    def __init__(self, script, name):
        self.marked = {valve: collections.defaultdict(set) for valve in VALVES}
        for valve, marked in self.marked.items():
            for at, reading in enumerate(READINGS):
                seen = set()
                with contextlib.suppress(script["Stop"]):
                    script[name](*arguments(*reading, valve), seen)  # These are new, since it may change them.
                for mark in seen:
                    marked[mark].add(at)

    def arriving(self, chain):
        return union(marked[-chain.line] for marked in self.marked.values())

    def taking(self, branch):
        return union(marked[branch.line] for marked in self.marked.values())

    def missing(self, chain):
        return union(
            marked[-chain.line] - union(marked[branch.line] for branch in chain.branches)
            for marked in self.marked.values()
        )


class Findings:
    """What was printed about one chain. Each line has to be understood."""

    def __init__(self, entry, sensors):
        self.verdict, self.rest = entry.verdict, entry.details
        self.unknown_lines = {int(line) for line in self.take(r"  can't interpret line (\d+): .+\n    .+\n")}
        gaps = self.take(r"  gap: (.+)\n    sample: {}=(.+), {}=(.+)\n".format(*map(re.escape, sensors)))
        self.gaps = [(region, (eval(p), eval(t))) for region, p, t in gaps]
        self.possible_gaps = self.take(r"  possible gap: (.+)\n")
        entries = self.take(r"  (unreachable|overlapped) line (\d+): (.+)\n((?:    .+\n)+)")
        self.entries = {int(line): (kind, source, why) for kind, line, source, why in entries}
        assert not self.rest and len(self.entries) == len(entries)

    def take(self, pattern):
        end = re.match(f"(?:{pattern})*", self.rest).end()
        taken, self.rest = self.rest[:end], self.rest[end:]
        return re.findall(pattern, taken)


def is_interpreted(chain):
    return not any(branch.is_unknown for branch in chain.branches)


def is_exact(chain):
    return chain.arrivals_are_known and is_interpreted(chain)


def check_chain(chain, report, runs, options):
    if "--ignore-else" in options:
        chain = chain._replace(branches=[branch for branch in chain.branches if not branch.is_else])
    check_verdict(chain, report, runs)
    if report.verdict != "never reached":
        check_gaps(chain, report, runs)
        check_branches(chain, report, runs, options)


def check_verdict(chain, report, runs):
    if report.verdict == "never reached":
        assert not runs.arriving(chain)
        assert not (report.unknown_lines or report.gaps or report.possible_gaps or report.entries)
    else:
        assert runs.arriving(chain) or not chain.arrivals_are_known
        assert report.unknown_lines == {branch.line for branch in chain.branches if branch.is_unknown}
        assert report.verdict == ("has gaps" if report.gaps else "complete" if is_interpreted(chain) else "undecided")


def check_gaps(chain, report, runs):
    gaps, possible_gaps = union(where(region) for region, _ in report.gaps), union(map(where, report.possible_gaps))
    for branch in chain.branches:
        assert not gaps & union([runs.taking(branch), *(where(branch.test, valve) for valve in VALVES)]), branch
    assert runs.missing(chain) <= gaps | possible_gaps
    assert not (possible_gaps and is_interpreted(chain))
    assert gaps == runs.missing(chain) or not is_exact(chain)

    for region, sample in report.gaps:
        assert is_in_range(*sample) and predicate(region)(*arguments(*sample)), sample
        for valve in VALVES:
            assert not any(predicate(branch.test)(*arguments(*sample, valve)) for branch in chain.branches), sample


def check_branches(chain, report, runs, options):
    assert set(report.entries) <= {branch.line for branch in chain.branches}
    for at, branch in enumerate(chain.branches):
        kind, source, why = report.entries.get(branch.line, (None, branch.source, ""))
        assert source == branch.source
        if kind == "unreachable":
            assert not runs.taking(branch), branch
        else:
            assert runs.taking(branch) or not is_exact(chain), branch

        if kind != "unreachable" and (branch.is_else or "--overlaps" not in options):
            assert kind is None, branch
        elif branch.is_else:
            assert why == "    the earlier branches take every reading\n", branch
        elif kind == "unreachable" and why == "    no reading that gets to the chain satisfies it\n":
            check_thefts(chain, at, kind, [], runs)
        else:
            thefts = re.findall(r"    line (\d+) takes (.+)\n", why)
            assert len(thefts) == why.count("\n"), branch
            check_thefts(chain, at, kind, [(int(line), where(region)) for line, region in thefts], runs)


def check_thefts(chain, at, kind, thefts, runs):
    """Checks the lines that say which earlier branch takes which of one branch's readings."""
    victim, earlier = chain.branches[at], chain.branches[:at]
    wanted = union(where(victim.test, valve) for valve in VALVES)
    stolen = union(readings for _, readings in thefts)
    assert all(readings and line in (thief.line for thief in earlier) for line, readings in thefts), victim
    assert sum(len(readings) for _, readings in thefts) == len(stolen), victim  # None is listed twice.
    assert kind != "unreachable" or wanted & runs.arriving(chain) <= stolen, victim

    for thief in earlier:
        listed = union(readings for line, readings in thefts if line == thief.line)
        assert all(listed <= where(thief.test, valve) for valve in VALVES), (victim, thief)
        if is_interpreted(chain):
            assert wanted & runs.taking(thief) <= listed <= wanted, (victim, thief)
            assert listed <= runs.taking(thief) or not is_exact(chain), (victim, thief)
            wanted -= where(thief.test)


def check_script(rng, sensors):
    """Checks one random script with each choice of options. Returns all that was printed."""
    lines = list(HEADER)
    functions = {f"f{at}": FunctionWriter(rng, lines, f"f{at}", sensors).chains for at in range(200)}
    source = "\n".join(lines) + "\n"
    exec(source, script := {})
    runs = {name: Runs(script, name) for name in functions}

    printed = ""
    for options in OPTIONS:
        report = report_on(source, functions, dict(zip(sensors, RANGES)), options, exit_code=1)
        entries = report.entries_by_line(functions)
        expected = {chain.line for chains in functions.values() for chain in chains}
        assert set(entries) == expected, f"{len(entries)} chains were reported, and there are {len(expected)}"
        printed += "".join(f"{entry.verdict}\n{entry.details}" for entry in entries.values())
        for name, chains in functions.items():
            for chain in chains:
                try:
                    check_chain(chain, Findings(entries[chain.line], sensors), runs[name], options)
                except AssertionError as error:
                    function = re.search(rf"^def {name}\(.*\n(?: .*\n)+", source, re.M)[0]
                    error.add_note(f"{function}with {options}, {entries[chain.line]}")
                    raise
    return printed


def main():
    rng = random.Random(SEED)
    printed = "".join(check_script(rng, sensors) for sensors in SPELLINGS)

    # A check shows nothing unless the functions give it something to look at.
    verdicts = ["complete", "has gaps", "undecided", "never reached"]
    details = ["possible gap", "changes", "overlapped", r"line \d+ takes", "satisfies", ": else", ": return"]
    for words in verdicts + details:
        assert len(re.findall(words, printed)) >= 20, words


main()
