"""Finds the other names of a sensor that a class holds, as `Well.p` may be for `cls.p` or `self.p`."""
from .places import ITS_CLASS, Place
from .syntax import is_decorated, receiver_of


def classes_holding(path, definition, helpers):
    """Returns the places through which a function may change a path, when they stand in for its first name."""
    name, receiver = path.variable, definition.class_name and receiver_of(definition.node)
    holders = {Place(name).then(ITS_CLASS)}
    kind = definition.class_name if name == receiver else name
    if kind in helpers.bases:
        # An heir's `p` only hides its base's. But the two share `row`, and so `row['p']`.
        is_shared = len(path.steps) > 1
        heirs = [heir for heir in helpers.bases if kind in helpers.with_ancestors(heir)]
        ancestors = helpers.with_ancestors(kind)
        holders |= {Place(other) for other in ancestors + (heirs if is_shared or name == receiver else [])}
        if receiver and definition.class_name in ancestors + heirs:
            holders.add(Place(receiver).then(ITS_CLASS))
            if is_shared or is_decorated(definition.node, "classmethod"):
                holders.add(Place(receiver))
    return holders
