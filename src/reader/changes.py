"""Finds the attributes and items that a function may change, under whatever name it reaches them."""
import ast
from functools import cache

from .bindings import names_bound_by
from .places import (
    ANY_ATTRIBUTE, ANY_ITEM, ANY_NUMBERED, ATTRIBUTE, INDEXERS, ITEM, Place, Result, Step, coincide, encloses, indexed_step, item_step, overlap, place_of, spellings, steps_match,
)
from .syntax import last_name

# Methods of the built-in containers. The first may replace or move any item, the second may push the
# oldest items out of a full deque, and the third keep what they're given.
REARRANGING = {
    *["clear", "insert", "pop", "popitem", "remove", "reverse", "sort", "update"],
    *["appendleft", "extendleft", "popleft", "rotate", "__ior__"],
}
FILLING = {"append", "extend", "__iadd__", "__init__"}
KEEPING = {"add", "append", "appendleft", "extend", "extendleft", "insert", "setdefault", "update"}

# These make a new object, so only its items can be ones that have another name.
FRESH = (ast.List, ast.Tuple, ast.Set, ast.Dict, ast.ListComp, ast.SetComp, ast.DictComp, ast.BinOp)


def removal_step(key):
    """`del row['t']` changes one item, but `del row[0]` moves all the later ones."""
    step = item_step(key)
    return ANY_ITEM if isinstance(step.key, int) else step


def places_in(*nodes):
    """Yields the places that an expression's value may come from. A method's may come from its object."""
    pending = list(nodes)
    while pending:
        node = pending.pop()
        if place := place_of(node):
            yield place
        elif isinstance(node, ast.Call):
            yield Place(Result(last_name(node.func)))
            pending += node.args + node.keywords
            if not isinstance(node.func, ast.Name):
                pending.append(node.func.value if isinstance(node.func, ast.Attribute) else node.func)
        else:
            pending += ast.iter_child_nodes(node)


def handovers(node):
    """Returns the places that this one node may put an object in, and the expressions that it's from."""
    match node:
        case ast.Assign(targets=targets, value=value):
            return [place for target in targets for place in assigned(target, value)], [value]
        case ast.AnnAssign(target=target, value=ast.expr() as value) | ast.NamedExpr(target=target, value=value):
            return assigned(target, value), [value]
        case ast.For() | ast.AsyncFor() | ast.comprehension():
            return places_in(node.target), [node.iter]
        case ast.withitem(optional_vars=ast.expr() as target, context_expr=value):
            return places_in(target), [value]
        case ast.Match(subject=subject, cases=cases):
            patterns = [part for case in cases for part in ast.walk(case.pattern)]
            return [Place(name) for part in patterns for name in names_bound_by(part)], [subject]
        case ast.AugAssign(target=container, value=value):
            return items_of(container), [value]
        case ast.Call(func=ast.Attribute(value=container, attr=method)) if method in KEEPING:
            return items_of(container), node.args + node.keywords
    return [], []


def exact_source(node):
    """Returns the one place whose very object this node hands over, or None if that's not so plain."""
    match node:
        case ast.Assign(targets=[target], value=value) if place_of(target):
            match value:
                case ast.Call(func=ast.Attribute(value=container, attr="pop" | "popleft"), args=[] | [_]):
                    return (place := place_of(container)) and place.then(ANY_ITEM)
            return place_of(value)
        case ast.Call(func=ast.Attribute(value=container, attr="append" | "add"), args=[value]) if place_of(container):
            return place_of(value)
        case ast.For(target=ast.Name(), iter=container) | ast.comprehension(target=ast.Name(), iter=container):
            return (place := place_of(container)) and place.then(ANY_ITEM)
    return None


def assigned(target, value):
    return items_of(target) if place_of(target) and isinstance(value, FRESH) else places_in(target)


def items_of(container):
    return [place.then(ANY_ITEM) for place in places_in(container)]


def write_by(node):
    """Returns the object that this one node changes, and which of its attributes or items. Or else None."""
    match node:
        case ast.Attribute(value=owner, attr=name, ctx=ast.Store() | ast.Del()):
            return owner, ANY_ATTRIBUTE if name == "__dict__" else Step(ATTRIBUTE, name)
        case (
            ast.Subscript(value=owner, slice=key, ctx=ast.Store())
            | ast.Call(func=ast.Attribute(value=owner, attr="__setitem__"), args=[key, *_])
        ):
            return owner, item_step(key)
        case ast.Subscript(value=owner, slice=key, ctx=ast.Del()):
            return owner, removal_step(key)
        case ast.Call(func=ast.Attribute(value=owner, attr="pop" | "__delitem__"), args=[key, *_]):
            return owner, removal_step(key)
        case ast.Call(func=ast.Attribute(value=owner, attr=method)) if method in REARRANGING:
            return owner, ANY_ITEM
        case ast.AugAssign(target=owner, op=ast.BitOr()):
            return owner, ANY_ITEM
        case ast.Call(func=ast.Attribute(value=owner, attr=method)) if method in FILLING:
            return owner, ANY_NUMBERED
        case ast.AugAssign(target=owner, op=ast.Add(), value=ast.List() | ast.Tuple() | ast.ListComp()):
            return owner, ANY_NUMBERED
        case (
            ast.Call(func=ast.Name(id="setattr" | "delattr"), args=[owner, name, *_])
            | ast.Call(func=ast.Attribute(value=owner, attr="__setattr__" | "__delattr__"), args=[name, *_])
        ):
            return owner, Step(ATTRIBUTE, name.value) if isinstance(name, ast.Constant) else ANY_ATTRIBUTE
    return None


def as_method_call(node):
    """Returns `row.sort()` for a call that may go through a class, as `list.sort(row)` does. Or else None."""
    match node:
        case ast.Call(func=ast.Attribute(value=through, attr=method), args=[owner, *others], keywords=keywords):
            if method.startswith("__") or last_name(through) in ("dict", "list", "deque"):
                return ast.Call(ast.Attribute(owner, method), others, keywords)
    return None


def is_attribute_dict(node):
    match node:
        case ast.Attribute(attr="__dict__") | ast.Call(func=ast.Name(id="vars"), args=[_]):
            return True
    return False


def is_indexer(node):
    return isinstance(node, ast.Attribute) and node.attr in INDEXERS


def writes_along(path, writes):
    """Yields each write that matches a step of a path: its owner, that step's, and whether the steps are of a kind."""
    for spelling in spellings(path):
        for at, next_step in enumerate(spelling.steps):
            for owner, step in writes:
                if steps_match(step, next_step):
                    yield owner, Place(spelling.variable, spelling.steps[:at]), step.kind == next_step.kind


class Changes:
    """What a function's nodes change. It doesn't matter in what order they run, or whether they do."""

    def __init__(self, nodes):
        nodes = [*nodes, *filter(None, map(as_method_call, nodes))]
        self.writes = [write for node in nodes if (write := write_by(node))]

        # `vars(well)` is traced to `well`, and a write to one of its items is one to an attribute.
        if any(map(is_attribute_dict, nodes)):
            self.writes += [(owner, Step(ATTRIBUTE, step.key)) for owner, step in self.writes if step.kind == ITEM]

        targets = [node for node in nodes if isinstance(node, (ast.Attribute, ast.Subscript))]
        self.assigned_into = {node.value for node in targets if isinstance(node.ctx, ast.Store)}

        # `w += more` extends a deque, but `total += more` changes nothing that went into `total`.
        sums = [node.target for node in nodes if isinstance(node, ast.AugAssign) and isinstance(node.op, ast.Add)]
        self.writes_if_plain = [(target, ANY_NUMBERED) for target in sums]

        # After `w = pick(a, b)`, what's in the place `w` may be anywhere in the places `a` and `b`.
        self.sources, self.exact_sources = {}, {}
        for node in nodes:
            targets, values = handovers(node)
            for target in (spelling for place in targets for spelling in spellings(place)):
                self.sources.setdefault(target.variable, {}).setdefault(target, set()).update(places_in(*values))
                if any(places_in(*values)):
                    self.exact_sources.setdefault(target.variable, {}).setdefault(target, []).append(exact_source(node))

        self.share_stored_places()
        self.writes += list(self.writes_through_indexers(nodes))

    def share_stored_places(self):
        """After `r = rig` and `r.it = well`, the place `rig.it` has `well` in it too."""
        stored = [
            (other.then(*target.steps), source)
            for name, by_target in self.exact_sources.items()
            if any(target.steps for target in by_target)
            for other in self.exact_places(Place(name)) - {None, Place(name)}
            for target, sources in by_target.items()
            for source in sources
            if source and target.steps
        ]
        for target, source in stored:
            self.exact_sources.setdefault(target.variable, {}).setdefault(target, []).append(source)

    def writes_through_indexers(self, nodes):
        """Yields a write to `row` for each to an item of `row.loc`, even under a name as in `cells = row.loc`."""
        subscripted = {node.value for node in nodes if isinstance(node, ast.Subscript)}
        handed_on = [node for node in nodes if is_indexer(node) and node not in subscripted]
        traced = cache(lambda *places: self.traced(places))
        for owner, step in self.writes:
            if step.kind == ITEM:
                indexers = [owner] if is_indexer(owner) else [
                    node for node in handed_on if traced(*places_in(node)) <= traced(*places_in(owner))
                ]
                yield from ((indexer.value, indexed_step(indexer.attr, step)) for indexer in indexers)

    def may_replace(self, path):
        """Whether a write may replace an attribute or an item on the way to a sensor."""
        return any(
            self.may_be(owner, holder) and (is_same_kind or not self.is_apart(owner, holder))
            for owner, holder, is_same_kind in writes_along(path, self.writes)
        ) or self.plainly_replaces(Place(path.variable), path.steps)

    def plainly_replaces(self, start, steps):
        """Whether a write to the very object at `start`, or to one along the steps from it, replaces the next."""
        return any(
            len(holder.steps) >= len(start.steps) and self.is_plainly(owner, holder)
            for owner, holder, _ in writes_along(start.then(*steps), self.writes + self.writes_if_plain)
        )

    def is_plainly(self, node, holder):
        """Whether an expression is just another name for the path `holder`, in some run."""
        ours, theirs = self.exact_places(place_of(node)), self.exact_places(holder)
        return any(coincide(a, b) for a in ours - {None} for b in theirs - {None})

    def is_apart(self, node, holder):
        """Whether an expression plainly isn't the path `holder`, though one may be inside the other.

        Without this, a helper's `self.counts[kind] += 1` would change `self.p`, and its `self.log.append(kind)`
        would change `self.window[0]`.
        """
        ours, theirs = self.exact_places(place_of(node)), self.exact_places(holder)

        # An assignment to a table's column changes each of its rows.
        reaches = encloses if node in self.assigned_into else coincide
        return None not in ours | theirs and not any(reaches(a, b) for a in ours for b in theirs)

    def exact_places(self, place):
        """Returns each place that a place's object came from. None stands for those that aren't plain."""
        found, followed, pending = set(), {}, [place]
        while pending:
            place = pending.pop()
            if place and place not in found:
                pending += spellings(place)
                for target, sources in self.exact_sources.get(place.variable, {}).items():
                    if encloses(target, place):
                        rest = place.steps[len(target.steps) :]
                        goes_round = followed.setdefault(target, rest) != rest  # as after `w = w.next`
                        pending += (source.then(*rest) if source and not goes_round else None for source in sources)
            found.add(place)
        return found

    def may_be(self, node, holder):
        """Whether an expression may give the same object as the path `holder`."""
        holder_origins = self.traced(self.sources_of(holder, encloses))

        # Where the holder came from is left out here, or `well.last` and `well` would have it in common.
        places = spellings(place) if (place := place_of(node)) else []
        sources = [source for place in places for source in self.sources_of(place, encloses, holder)]
        origins = self.traced(sources if places else places_in(node), holder)

        return (
            any(coincide(place, holder) for place in places)
            or any(encloses(spelling, holder) for origin in origins for spelling in spellings(origin))
            or any(encloses(origin, place) for origin in holder_origins for place in places)
            or any(overlap(a, b) for a in origins for b in holder_origins)
        )

    def sources_of(self, place, applies, skipped=None):
        for target, sources in self.sources.get(place.variable, {}).items():
            if applies(target, place) and not (skipped and encloses(target, skipped)):
                yield from sources

    def traced(self, places, skipped=None):
        """Returns these places, and all the others that something in them may have come from."""
        found, pending = set(), list(places)
        while pending:
            if (place := pending.pop()) not in found:
                found.add(place)
                pending += self.sources_of(place, overlap, skipped)

        # Two calls of `Well()` give different objects, so a result counts only for what's put in it.
        return {place for place in found if not isinstance(place.variable, Result)}
