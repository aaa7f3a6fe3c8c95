"""Finds where code hands an object from one place to another, as `w = well` and `wells.append(well)` do."""
import ast
from typing import NamedTuple

from .bindings import names_bound_by
from .places import ANY_ITEM, Place, Result, place_of, spellings
from .syntax import last_name

# Methods of the built-in containers that keep what they're given.
KEEPING = {"add", "append", "appendleft", "extend", "extendleft", "insert", "setdefault", "update"}

# These make a new object, so only its items can be ones that have another name.
FRESH = (ast.List, ast.Tuple, ast.Set, ast.Dict, ast.ListComp, ast.SetComp, ast.DictComp, ast.BinOp)


class Handover(NamedTuple):
    target: Place
    sources: list  # After `w = pick(a, b)`, what's in the place `w` may be anywhere in the places `a` and `b`.
    plain_source: Place | None  # The one place whose very object the target gets, if that's plain, as in `w = a`.


def handovers_in(nodes):
    for node in nodes:
        targets, values = targets_and_values(node)
        if values and (sources := list(places_in(*values))):
            plain = plain_source(node)
            yield from (Handover(spelling, sources, plain) for target in targets for spelling in spellings(target))


def targets_and_values(node):
    """Returns the places that this one node may put an object in, and the expressions that it's from."""
    match node:
        case ast.Assign(targets=targets, value=value):
            return [place for target in targets for place in assigned(target, value)], [value]
        case ast.AnnAssign(target=target, value=ast.expr() as value) | ast.NamedExpr(target=target, value=value):
            return assigned(target, value), [value]
        case ast.For() | ast.AsyncFor() | ast.comprehension():
            return places_in(node.target), [node.iter]
        case ast.withitem(optional_vars=ast.expr() as target, context_expr=value):
            return places_in(target), [value]
        case ast.Match(subject=subject, cases=cases):
            patterns = [part for case in cases for part in ast.walk(case.pattern)]
            return [Place(name) for part in patterns for name in names_bound_by(part)], [subject]
        case ast.AugAssign(target=container, value=value):
            return items_of(container), [value]
        case ast.Call(func=ast.Attribute(value=container, attr=method)) if method in KEEPING:
            return items_of(container), node.args + node.keywords
    return [], []


def plain_source(node):
    """Returns the one place whose very object this node hands over, or None if that's not so plain."""
    match node:
        case ast.Assign(targets=[target], value=value) if place_of(target):
            match value:
                case ast.Call(func=ast.Attribute(value=container, attr="pop" | "popleft"), args=[] | [_]):
                    return (place := place_of(container)) and place.then(ANY_ITEM)
            return place_of(value)
        case ast.Call(func=ast.Attribute(value=container, attr="append" | "add"), args=[value]) if place_of(container):
            return place_of(value)
        case ast.For(target=ast.Name(), iter=container) | ast.comprehension(target=ast.Name(), iter=container):
            return (place := place_of(container)) and place.then(ANY_ITEM)
    return None


def assigned(target, value):
    return items_of(target) if place_of(target) and isinstance(value, FRESH) else places_in(target)


def items_of(container):
    return [place.then(ANY_ITEM) for place in places_in(container)]


def places_in(*nodes):
    """Yields the places that an expression's value may come from. A method's may come from its object."""
    pending = list(nodes)
    while pending:
        node = pending.pop()
        if place := place_of(node):
            yield place
        elif isinstance(node, ast.Call):
            yield Place(Result(last_name(node.func)))
            pending += node.args + node.keywords
            if not isinstance(node.func, ast.Name):
                pending.append(node.func.value if isinstance(node.func, ast.Attribute) else node.func)
        else:
            pending += ast.iter_child_nodes(node)
