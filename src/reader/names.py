"""Says what the operands of a function's comparisons stand for."""
import ast
from typing import NamedTuple

from .bindings import bindings_in, declared_global, may_set_any_global
from .changes import Changes
from .helpers import nodes_of, parameters_of


class Uninterpretable(Exception):
    """Its message is the reason that the user sees."""


class Sensor(NamedTuple):
    position: int


def source_of(node):
    try:
        return ast.unparse(node)
    except ValueError:  # Python can parse, but not write, huge ints and some f-strings.
        return f"the code at column {node.col_offset + 1}"


def path_of(node):
    """Returns the steps of a name such as `flow`, `well.flow` or `row["flow"]`, or else None."""
    match node:
        case ast.Name(id=name):
            return (name,)
        case ast.Attribute(value=owner, attr=name) if path := path_of(owner):
            return (*path, ("attribute", name))
        case ast.Subscript(value=owner, slice=ast.Constant(value=key)) if path := path_of(owner):
            return (*path, ("item", key))
    return None


def start_of(node):
    return node.lineno, node.col_offset


def replaced_by(function, paths, helpers):
    """Returns the paths in which a function or its helpers may replace a global, an attribute or an item."""
    nodes = helpers.nodes_run_by(function)
    parameters = {parameter.arg for parameter in parameters_of(function)}
    if may_set_any_global(nodes):
        return set(paths) - {(name,) for name in parameters}
    assigned = bindings_in(node for node in nodes if not isinstance(node, ast.Global))
    replaced = (declared_global(nodes) & assigned.keys()) - parameters
    changes = Changes(nodes)
    return {path for path in paths if path[0] in replaced or changes.may_replace(path)}


class Scope:
    def __init__(self, function, sensor_paths, module_constants, helpers):
        self.sensors = {path: Sensor(position) for position, path in enumerate(sensor_paths)}
        self.bindings = bindings_in(nodes_of(function))
        self.replaced = replaced_by(function, sensor_paths, helpers)

        # A local named as a sensor stands for the whole range, whatever value the code gives it.
        unfixed = {path[0]: [] for path in sensor_paths}
        self.constants = module_constants.inside(function.body, self.bindings | unfixed)

    def may_change(self, path, use):
        """After `p = p * 10`, a comparison of p is no longer about the reading in p's range."""
        return len(self.bindings.get(path[0], [])) > 1 or self.is_set_later(path[0], use) or path in self.replaced

    def is_set_later(self, name, use):
        return any(start_of(binding) > start_of(use) for binding in self.bindings.get(name, []))

    def operand(self, node):
        """Returns a Sensor or a number."""
        path = path_of(node)
        if path in self.sensors:
            if self.may_change(path, node):
                raise Uninterpretable(f"the function changes {source_of(node)}")
            return self.sensors[path]
        if (number := self.constants.value_of(node)) is None:
            raise Uninterpretable(f"{source_of(node)} is neither a sensor with a range nor a constant")
        for part in ast.walk(node):
            if isinstance(part, ast.Name) and self.is_set_later(part.id, part):
                raise Uninterpretable(f"the function doesn't set {part.id} until later")
        return number
