"""Places, such as `well.p` or `wells[i]['p']`, and whether two of them may meet.

A place is a variable and some steps from it. A sensor's place is called its path, and has each step written out.
"""
import ast
from functools import cache
from typing import NamedTuple

ATTRIBUTE, ITEM, NUMBERED = "attribute", "item", "numbered item"
ANY_KEY = ...

# pandas' indexers, whose items are their owner's. The first two use the same keys, and the others positions.
BY_KEY = ("loc", "at")
INDEXERS = (*BY_KEY, "iloc", "iat")


class Step(NamedTuple):
    kind: str
    key: object  # An attribute's name, an item's key, or ANY_KEY.


ANY_ITEM, ANY_ATTRIBUTE = Step(ITEM, ANY_KEY), Step(ATTRIBUTE, ANY_KEY)
ANY_NUMBERED = Step(NUMBERED, ANY_KEY)  # Only a write has this step.
ITS_CLASS = Step(ATTRIBUTE, "__class__")


class Result(NamedTuple):
    """Stands for a variable that holds whatever the helpers of one name return."""

    helper: str


class Place(NamedTuple):
    variable: object  # A name, a Local or a Result.
    steps: tuple = ()

    def then(self, *steps):
        return Place(self.variable, self.steps + steps)


def path_of(node):
    """Returns the place of something that could be a sensor, such as `flow`, `well.flow` or `row["flow"]`, or None."""
    return along(node, written_step)


@cache
def place_of(node):
    """Returns the place of an expression, even one such as `wells[i]` or `type(well)`, or None."""
    return along(node, traced_step)


def along(node, last_step):
    """Takes an expression apart by `last_step`, which gives an owner and the step from it, or else None."""
    if isinstance(node, ast.Name):
        return Place(node.id)
    match last_step(node):
        case owner, step if place := along(owner, last_step):
            return place.then(step)
    return None


def written_step(node):
    match node:
        case ast.Attribute(value=owner, attr=name):
            return owner, Step(ATTRIBUTE, name)
        case ast.Subscript(value=owner, slice=ast.Constant() as key):
            return owner, item_step(key)
    return None


def traced_step(node):
    match node:
        case ast.Attribute(attr="__dict__") | ast.Subscript(slice=ast.Slice()):
            return None  # Like `vars(well)`, these stand for anything in their owner.
        case ast.Subscript(value=owner, slice=key):
            return owner, item_step(key)
        case ast.Call(func=ast.Name(id="type"), args=[owner]):
            return owner, ITS_CLASS
    return written_step(node)


def item_step(key):
    return Step(ITEM, key.value) if isinstance(key, ast.Constant) else ANY_ITEM


def indexed_step(indexer, step):
    """Returns the item of `row` that an item of `row.loc` or the like may be."""
    return step if indexer in BY_KEY else ANY_ITEM


def spellings(place):
    """Returns a place such as `row.loc['p']` both as it's written and as `row['p']`."""
    steps = []
    for step in place.steps:
        if step.kind == ITEM and steps and steps[-1].kind == ATTRIBUTE and steps[-1].key in INDEXERS:
            step = indexed_step(steps.pop().key, step)
        steps.append(step)
    return [place] if len(steps) == len(place.steps) else [place, Place(place.variable, tuple(steps))]


def steps_match(a, b):
    """In a table, `row.p` and `row['p']` are one value. But no attribute is `row[0]`."""
    if a == ANY_NUMBERED:
        return b == ANY_ITEM or isinstance(b.key, int)
    if a.kind != b.kind and not all(key is ANY_KEY or isinstance(key, str) for key in (a.key, b.key)):
        return False
    return a.key == b.key or ANY_KEY in (a.key, b.key)


def overlap(a, b):
    """Whether two places may be the same, or one inside the other."""
    return a.variable == b.variable and all(map(steps_match, a.steps, b.steps))


def encloses(outer, inner):
    return len(outer.steps) <= len(inner.steps) and overlap(outer, inner)


def coincide(a, b):
    return len(a.steps) == len(b.steps) and overlap(a, b)
