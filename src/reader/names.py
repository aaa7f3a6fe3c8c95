"""Says what the operands of a function's comparisons stand for."""
import ast
from typing import NamedTuple

from .bindings import bindings_in


class Uninterpretable(Exception):
    """Its message is the reason that the user sees."""


class Sensor(NamedTuple):
    position: int


def source_of(node):
    try:
        return ast.unparse(node)
    except ValueError:  # Python can parse, but not write, huge ints and some f-strings.
        return f"the code at column {node.col_offset + 1}"


def path_of(node):
    """Returns the steps of a name such as `flow`, `well.flow` or `row["flow"]`, or else None."""
    match node:
        case ast.Name(id=name):
            return (name,)
        case ast.Attribute(value=owner, attr=name) if path := path_of(owner):
            return (*path, ("attribute", name))
        case ast.Subscript(value=owner, slice=ast.Constant(value=key)) if path := path_of(owner):
            return (*path, ("item", key))
    return None


def overwritten_path(node):
    """Returns what an assignment to an attribute or an item may replace, or else None."""
    match node:
        case ast.Subscript(slice=ast.Constant(value=int()), ctx=ast.Del()) if path := path_of(node):
            return path[:-1]  # `del row[0]` moves every later item of `row`.
        case ast.Attribute(ctx=ast.Store() | ast.Del()) | ast.Subscript(ctx=ast.Store() | ast.Del()):
            # `row[key] = 0` may replace any item of `row`.
            while isinstance(node, (ast.Attribute, ast.Subscript)) and not path_of(node):
                node = node.value
            return path_of(node)
    return None


def start_of(node):
    return node.lineno, node.col_offset


def aliases_in(nodes):
    """Yields the name and the path of each assignment such as `w = site.well`, the last one first."""
    assignments = [node for node in nodes if isinstance(node, (ast.Assign, ast.AnnAssign))]
    for node in sorted(assignments, key=start_of, reverse=True):
        for target in node.targets if isinstance(node, ast.Assign) else [node.target]:
            if isinstance(target, ast.Name) and (path := path_of(node.value)):
                yield target.id, path


class Scope:
    def __init__(self, function, sensor_paths, module_constants):
        self.sensors = {path: Sensor(position) for position, path in enumerate(sensor_paths)}
        nodes = [node for part in [function.args, *function.body] for node in ast.walk(part)]
        self.bindings = bindings_in(nodes)
        self.aliases = list(aliases_in(nodes))
        self.overwritten = {self.unaliased(path) for node in nodes if (path := overwritten_path(node))}

        # A local named as a sensor stands for the whole range, whatever value the code gives it.
        unfixed = {path[0]: [] for path in sensor_paths}
        self.constants = module_constants.inside(function.body, self.bindings | unfixed)

    def unaliased(self, path):
        """After `w = well`, `w.p` is `well.p`."""
        for name, source in self.aliases:
            if path[0] == name:
                path = source + path[1:]
        return path

    def may_change(self, path, use):
        """After `p = p * 10`, a comparison of p is no longer about the reading in p's range."""
        bindings = self.bindings.get(path[0], [])
        if len(path) > 1:  # A plain name holds a copy of the reading, so it has no aliases.
            path = self.unaliased(path)
        return (
            len(bindings) > 1
            or any(start_of(binding) > start_of(use) for binding in bindings)
            or any(path[:size] in self.overwritten for size in range(1, len(path) + 1))
        )

    def operand(self, node):
        """Returns a Sensor or a number."""
        path = path_of(node)
        if path in self.sensors:
            if self.may_change(path, node):
                raise Uninterpretable(f"the function changes {source_of(node)}")
            return self.sensors[path]
        if (number := self.constants.value_of(node)) is not None:
            return number
        raise Uninterpretable(f"{source_of(node)} is neither a sensor with a range nor a constant")
