"""Says what the operands of a function's comparisons stand for."""
import ast
from copy import copy
from functools import cache, cached_property
from typing import NamedTuple

from .bindings import bindings_in, declared_global, may_set_any_global, parameters_of, start_of
from .changes import Changes
from .classes import classes_holding
from .definitions import own_nodes
from .helpers import nodes_of


class Uninterpretable(Exception):
    """Its message is the reason that the user sees."""


class Sensor(NamedTuple):
    position: int


def source_of(node):
    try:
        return ast.unparse(node)
    except ValueError:  # Python can parse, but not write, huge ints and some f-strings.
        return f"the code at column {node.col_offset + 1}"


def path_of(node):
    """Returns the steps of a name such as `flow`, `well.flow` or `row["flow"]`, or else None."""
    match node:
        case ast.Name(id=name):
            return (name,)
        case ast.Attribute(value=owner, attr=name) if path := path_of(owner):
            return (*path, ("attribute", name))
        case ast.Subscript(value=owner, slice=ast.Constant(value=key)) if path := path_of(owner):
            return (*path, ("item", key))
    return None


def replaced_by(definition, paths, helpers):
    """Returns the paths in which a function or its helpers may replace a global, an attribute or an item."""
    nodes = helpers.nodes_run_by(definition)
    parameters = {parameter.arg for parameter in parameters_of(definition.node)}
    if may_set_any_global(nodes):
        return set(paths) - {(name,) for name in parameters}
    assigned = bindings_in(node for node in nodes if not isinstance(node, ast.Global))
    replaced = (declared_global(nodes) & assigned.keys()) - parameters
    changes = Changes(nodes)
    return {
        path
        for path in paths
        if path[0] in replaced
        or changes.may_replace(path)
        or any(changes.plainly_replaces(holder, path[1:]) for holder in classes_holding(path, definition, helpers))
    }


class Script:
    """What the scopes of one script's functions share."""

    def __init__(self, sensor_paths, constants, helpers, exits):
        self.sensors = {path: Sensor(position) for position, path in enumerate(sensor_paths)}
        self.constants = constants
        self.helpers = helpers
        self.exits = exits
        self.scope_of = cache(lambda definition: Scope(definition, self))  # for enclosing functions


class Scope:
    def __init__(self, definition, script):
        self.definition, self.script = definition, script
        self.bindings = bindings_in(nodes_of(definition.node))  # These include its inner functions'.
        self.class_attributes = {}
        self.around, self.unset = self.constants_around()

        # A local named as a sensor stands for the whole range, whatever value the code gives it.
        unfixed = {path[0]: [] for path in script.sensors}
        self.constants = self.around.inside(definition.node.body, self.bindings | unfixed)

    def in_class(self, node):
        """Returns the scope of a class's body, which runs as part of this function."""
        scope = copy(self)
        scope.constants = self.constants.in_class()
        scope.class_attributes = bindings_in(own_nodes(node.body))
        return scope

    def constants_around(self):
        """Returns the constants of the module and of the enclosing functions, the nearer hiding the farther.

        With them come the names that would be among them, if they were set before this function is defined.
        """
        constants, unset = self.script.constants, set()
        if self.definition.outer:
            outer = self.script.scope_of(self.definition.outer)
            hiding = outer.definition.variables.keys() | self.definition.loop_variables
            own = hiding & outer.constants.values.keys()
            later = {name for name in own if outer.is_set_later(name, self.definition.node)}
            constants = outer.around.without(hiding).with_some_of(outer.constants, own - later)
            unset = (outer.unset | later) - self.definition.variables.keys()
        return constants.in_class() if self.definition.is_in_class else constants, unset

    def owner_of(self, name):
        """Returns the scope whose variable a name is. For a global, that's taken to be this one."""
        owner = self.definition.owner_of(name)
        return self.script.scope_of(owner) if owner and owner is not self.definition else self

    @cached_property
    def replaced(self):
        return replaced_by(self.definition, self.script.sensors, self.script.helpers)

    def may_change(self, path, use):
        """After `p = p * 10`, a comparison of p is no longer about the reading in p's range."""
        if len(self.bindings.get(path[0], [])) > 1 or self.is_set_later(path[0], use):
            return True

        # Only a parameter is a new reading. Anything else may be what an enclosing function changes.
        is_parameter = any(parameter.arg == path[0] for parameter in parameters_of(self.definition.node))
        enclosing = [] if is_parameter else map(self.script.scope_of, self.definition.enclosing())
        return any(path in scope.replaced for scope in [self, *enclosing])

    def is_set_later(self, name, use):
        return any(start_of(binding) > start_of(use) for binding in self.bindings.get(name, []))

    def is_exit(self, statement):
        """Whether a statement only calls `sys.exit` or the like."""
        match statement:
            case ast.Expr(value=ast.Call(func=ast.Name(id=name))):
                attribute = None
            case ast.Expr(value=ast.Call(func=ast.Attribute(value=ast.Name(id=name), attr=attribute))):
                pass
            case _:
                return False
        return name not in self.class_attributes and self.script.exits.is_exit(self.definition, name, attribute)

    def operand(self, node):
        """Returns a Sensor or a number."""
        path = path_of(node)
        if path in self.script.sensors:
            if path[0] in self.class_attributes or self.owner_of(path[0]).may_change(path, node):
                raise Uninterpretable(f"the function changes {source_of(node)}")
            return self.script.sensors[path]
        number = self.constants.value_of(node)
        for part in ast.walk(node):
            if isinstance(part, ast.Name):
                if part.id in self.unset or (number is not None and self.is_set_later(part.id, part)):
                    raise Uninterpretable(f"the function doesn't set {part.id} until later")
        if number is None:
            raise Uninterpretable(f"{source_of(node)} is neither a sensor with a range nor a constant")
        return number
