"""Takes the variables out of a graph, so that only conditions on the sensors are left.

No condition on a variable is interpreted, so each variable can be traced by itself, backward from where it's
returned. A junction is a node with a fact that holds there, or with None for just getting there.
"""
from enum import Enum
from typing import NamedTuple

from stet import Move


class State(Enum):
    BLANK = "unset or None"
    FILLED = "anything else"


class Fact(NamedTuple):
    """As a move, it's taken only by the runs in which it's true."""

    variable: object
    state: State


class Setting(NamedTuple):
    """A move that gives some variables, all at once, a State or the state of another variable."""

    values: dict


def before(move, fact):
    """Returns what's left of a move, with the fact that has to hold before it. Or else None, if none will do."""
    if isinstance(move, Fact):
        # If there's a fact already, it's for a later `return`, in a `finally`, and that overrides this one.
        return Move.always, fact or move
    if not isinstance(move, Setting):
        return move, fact
    if not fact or fact.variable not in move.values:
        return Move.always, fact
    value = move.values[fact.variable]
    if isinstance(value, State):
        return (Move.always, None) if value is fact.state else None
    return Move.always, Fact(value, fact.state)


def junctions_of(steps, start, endings):
    """Maps the start, the endings and each junction that leads to one, to their steps, in their nodes' order."""
    ways_in = [[] for _ in steps]
    for source, ways_out in enumerate(steps):
        for move, target in ways_out:
            ways_in[target].append((source, move))

    found = {(node, None): [] for node in [start, *endings]}
    pending = list(found)
    while pending:
        node, fact = junction = pending.pop()
        for source, move in ways_in[node]:
            if step := before(move, fact):
                move, earlier = step
                if (source, earlier) not in found:
                    pending.append((source, earlier))
                found.setdefault((source, earlier), []).append((move, junction))
    return dict(sorted(found.items(), key=lambda item: item[0][0]))
