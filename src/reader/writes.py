"""Finds the writes in some code: which attribute or item each one replaces, and of which expression."""
import ast
from functools import cache
from typing import NamedTuple

from .handovers import places_in
from .places import ANY_ATTRIBUTE, ANY_ITEM, ANY_NUMBERED, ATTRIBUTE, INDEXERS, ITEM, Step, indexed_step, item_step
from .syntax import last_name

# Methods of the built-in containers. The first may replace or move any item, the second may push the
# oldest items out of a full deque, and the third keep what they're given.
REARRANGING = {
    *["clear", "insert", "pop", "popitem", "remove", "reverse", "sort", "update"],
    *["appendleft", "extendleft", "popleft", "rotate", "__ior__"],
}
FILLING = {"append", "extend", "__iadd__", "__init__"}
KEEPING = {"add", "append", "appendleft", "extend", "extendleft", "insert", "setdefault", "update"}

# These make a new object, so only its items can be ones that have another name.
FRESH = (ast.List, ast.Tuple, ast.Set, ast.Dict, ast.ListComp, ast.SetComp, ast.DictComp, ast.BinOp)


class Write(NamedTuple):
    owner: ast.expr
    step: Step
    is_assignment: bool = False  # As `owner.p = 0` is, and `owner.pop('p')` isn't.


def writes_in(nodes, tracer):
    """Takes a WideTracer, to find the other names of an indexer."""
    writes = [write for node in nodes if (write := write_by(node))]

    # `vars(well)` is traced to `well`, and a write to one of its items is one to an attribute.
    if any(map(is_attribute_dict, nodes)):
        writes += [write._replace(step=Step(ATTRIBUTE, write.step.key)) for write in writes if write.step.kind == ITEM]
    return [*writes, *through_indexers(writes, nodes, tracer)]


def sums_in(nodes):
    """Returns the write that each `+=` makes if its target is a deque, as in `w += more`."""
    sums = [node for node in nodes if isinstance(node, ast.AugAssign) and isinstance(node.op, ast.Add)]
    return [Write(node.target, ANY_NUMBERED) for node in sums]


def write_by(node):
    """Returns the write that this one node makes, or else None."""
    match node:
        case ast.Attribute(attr=name, ctx=ast.Store() | ast.Del()):
            return write_into(node, ANY_ATTRIBUTE if name == "__dict__" else Step(ATTRIBUTE, name))
        case ast.Subscript(slice=key, ctx=ast.Store()):
            return write_into(node, item_step(key))
        case ast.Call(func=ast.Attribute(value=owner, attr="__setitem__"), args=[key, *_]):
            return Write(owner, item_step(key))
        case (
            ast.Subscript(value=owner, slice=key, ctx=ast.Del())
            | ast.Call(func=ast.Attribute(value=owner, attr="pop" | "__delitem__"), args=[key, *_])
        ):
            return Write(owner, removal_step(key))
        case ast.Call(func=ast.Attribute(value=owner, attr=method)) if method in REARRANGING:
            return Write(owner, ANY_ITEM)
        case ast.AugAssign(target=owner, op=ast.BitOr()):
            return Write(owner, ANY_ITEM)
        case ast.Call(func=ast.Attribute(value=owner, attr=method)) if method in FILLING:
            return Write(owner, ANY_NUMBERED)
        case ast.AugAssign(target=owner, op=ast.Add(), value=ast.List() | ast.Tuple() | ast.ListComp()):
            return Write(owner, ANY_NUMBERED)
        case (
            ast.Call(func=ast.Name(id="setattr" | "delattr"), args=[owner, name, *_])
            | ast.Call(func=ast.Attribute(value=owner, attr="__setattr__" | "__delattr__"), args=[name, *_])
        ):
            return Write(owner, Step(ATTRIBUTE, name.value) if isinstance(name, ast.Constant) else ANY_ATTRIBUTE)
    return None


def write_into(part, step):
    """Returns a write to the owner of an attribute or an item."""
    return Write(part.value, step, is_assignment=isinstance(part.ctx, ast.Store))


def removal_step(key):
    """`del row['t']` changes one item, but `del row[0]` moves all the later ones."""
    step = item_step(key)
    return ANY_ITEM if isinstance(step.key, int) else step


def through_indexers(writes, nodes, tracer):
    """Yields a write to `row` for each to an item of `row.loc`, even under a name as in `cells = row.loc`."""
    subscripted = {node.value for node in nodes if isinstance(node, ast.Subscript)}
    handed_on = [node for node in nodes if is_indexer(node) and node not in subscripted]
    origins = cache(lambda *places: tracer.origins(places))
    for owner, step, _ in writes:
        if step.kind == ITEM:
            indexers = [owner] if is_indexer(owner) else [
                node for node in handed_on if origins(*places_in(node)) <= origins(*places_in(owner))
            ]
            yield from (write_into(indexer, indexed_step(indexer.attr, step)) for indexer in indexers)


def as_method_call(node):
    """Returns `row.sort()` for a call that may go through a class, as `list.sort(row)` does. Or else None."""
    match node:
        case ast.Call(func=ast.Attribute(value=through, attr=method), args=[owner, *others], keywords=keywords):
            if method.startswith("__") or last_name(through) in ("dict", "list", "deque"):
                return ast.Call(ast.Attribute(owner, method), others, keywords)
    return None


def is_attribute_dict(node):
    match node:
        case ast.Attribute(attr="__dict__") | ast.Call(func=ast.Name(id="vars"), args=[_]):
            return True
    return False


def is_indexer(node):
    return isinstance(node, ast.Attribute) and node.attr in INDEXERS
