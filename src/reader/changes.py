"""Finds the attributes and items that a function may change, under whatever name it reaches them."""
import ast
from functools import cache

from .handovers import handovers_in, places_in
from .places import (
    ANY_ATTRIBUTE, ANY_ITEM, ANY_NUMBERED, ATTRIBUTE, INDEXERS, ITEM, Place, Step, coincide, encloses, indexed_step, item_step, spellings, steps_match,
)
from .syntax import last_name
from .tracers import PlainTracer, WideTracer

# Methods of the built-in containers. The first may replace or move any item, and the second may push the
# oldest items out of a full deque.
REARRANGING = {
    *["clear", "insert", "pop", "popitem", "remove", "reverse", "sort", "update"],
    *["appendleft", "extendleft", "popleft", "rotate", "__ior__"],
}
FILLING = {"append", "extend", "__iadd__", "__init__"}


def removal_step(key):
    """`del row['t']` changes one item, but `del row[0]` moves all the later ones."""
    step = item_step(key)
    return ANY_ITEM if isinstance(step.key, int) else step


def write_by(node):
    """Returns the object that this one node changes, and which of its attributes or items. Or else None."""
    match node:
        case ast.Attribute(value=owner, attr=name, ctx=ast.Store() | ast.Del()):
            return owner, ANY_ATTRIBUTE if name == "__dict__" else Step(ATTRIBUTE, name)
        case (
            ast.Subscript(value=owner, slice=key, ctx=ast.Store())
            | ast.Call(func=ast.Attribute(value=owner, attr="__setitem__"), args=[key, *_])
        ):
            return owner, item_step(key)
        case ast.Subscript(value=owner, slice=key, ctx=ast.Del()):
            return owner, removal_step(key)
        case ast.Call(func=ast.Attribute(value=owner, attr="pop" | "__delitem__"), args=[key, *_]):
            return owner, removal_step(key)
        case ast.Call(func=ast.Attribute(value=owner, attr=method)) if method in REARRANGING:
            return owner, ANY_ITEM
        case ast.AugAssign(target=owner, op=ast.BitOr()):
            return owner, ANY_ITEM
        case ast.Call(func=ast.Attribute(value=owner, attr=method)) if method in FILLING:
            return owner, ANY_NUMBERED
        case ast.AugAssign(target=owner, op=ast.Add(), value=ast.List() | ast.Tuple() | ast.ListComp()):
            return owner, ANY_NUMBERED
        case (
            ast.Call(func=ast.Name(id="setattr" | "delattr"), args=[owner, name, *_])
            | ast.Call(func=ast.Attribute(value=owner, attr="__setattr__" | "__delattr__"), args=[name, *_])
        ):
            return owner, Step(ATTRIBUTE, name.value) if isinstance(name, ast.Constant) else ANY_ATTRIBUTE
    return None


def as_method_call(node):
    """Returns `row.sort()` for a call that may go through a class, as `list.sort(row)` does. Or else None."""
    match node:
        case ast.Call(func=ast.Attribute(value=through, attr=method), args=[owner, *others], keywords=keywords):
            if method.startswith("__") or last_name(through) in ("dict", "list", "deque"):
                return ast.Call(ast.Attribute(owner, method), others, keywords)
    return None


def is_attribute_dict(node):
    match node:
        case ast.Attribute(attr="__dict__") | ast.Call(func=ast.Name(id="vars"), args=[_]):
            return True
    return False


def is_indexer(node):
    return isinstance(node, ast.Attribute) and node.attr in INDEXERS


def writes_along(path, writes):
    """Yields each write that matches a step of a path: its owner, that step's, and whether the steps are of a kind."""
    for spelling in spellings(path):
        for at, next_step in enumerate(spelling.steps):
            for owner, step in writes:
                if steps_match(step, next_step):
                    yield owner, Place(spelling.variable, spelling.steps[:at]), step.kind == next_step.kind


class Changes:
    """What a function's nodes change. It doesn't matter in what order they run, or whether they do."""

    def __init__(self, nodes):
        nodes = [*nodes, *filter(None, map(as_method_call, nodes))]
        self.writes = [write for node in nodes if (write := write_by(node))]

        # `vars(well)` is traced to `well`, and a write to one of its items is one to an attribute.
        if any(map(is_attribute_dict, nodes)):
            self.writes += [(owner, Step(ATTRIBUTE, step.key)) for owner, step in self.writes if step.kind == ITEM]

        targets = [node for node in nodes if isinstance(node, (ast.Attribute, ast.Subscript))]
        self.assigned_into = {node.value for node in targets if isinstance(node.ctx, ast.Store)}

        # `w += more` extends a deque, but `total += more` changes nothing that went into `total`.
        sums = [node.target for node in nodes if isinstance(node, ast.AugAssign) and isinstance(node.op, ast.Add)]
        self.writes_if_plain = [(target, ANY_NUMBERED) for target in sums]

        handovers = list(handovers_in(nodes))
        self.wide, self.plain = WideTracer(handovers), PlainTracer(handovers)
        self.writes += list(self.writes_through_indexers(nodes))

    def writes_through_indexers(self, nodes):
        """Yields a write to `row` for each to an item of `row.loc`, even under a name as in `cells = row.loc`."""
        subscripted = {node.value for node in nodes if isinstance(node, ast.Subscript)}
        handed_on = [node for node in nodes if is_indexer(node) and node not in subscripted]
        traced = cache(lambda *places: self.wide.origins(places))
        for owner, step in self.writes:
            if step.kind == ITEM:
                indexers = [owner] if is_indexer(owner) else [
                    node for node in handed_on if traced(*places_in(node)) <= traced(*places_in(owner))
                ]
                yield from ((indexer.value, indexed_step(indexer.attr, step)) for indexer in indexers)

    def may_replace(self, path):
        """Whether a write may replace an attribute or an item on the way to a sensor."""
        return any(
            self.wide.may_be(owner, holder) and (is_same_kind or not self.is_apart(owner, holder))
            for owner, holder, is_same_kind in writes_along(path, self.writes)
        ) or self.plainly_replaces(Place(path.variable), path.steps)

    def plainly_replaces(self, start, steps):
        """Whether a write to the very object at `start`, or to one along the steps from it, replaces the next."""
        return any(
            len(holder.steps) >= len(start.steps) and self.plain.is_same(owner, holder)
            for owner, holder, _ in writes_along(start.then(*steps), self.writes + self.writes_if_plain)
        )

    def is_apart(self, node, holder):
        """Whether an expression plainly isn't the path `holder`, though one may be inside the other.

        Without this, a helper's `self.counts[kind] += 1` would change `self.p`, and its `self.log.append(kind)`
        would change `self.window[0]`.
        """
        # An assignment to a table's column changes each of its rows.
        return self.plain.is_apart(node, holder, meet=encloses if node in self.assigned_into else coincide)
