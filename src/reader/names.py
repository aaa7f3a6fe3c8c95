"""Says what the operands of a function's comparisons stand for."""
import ast
from copy import copy
from functools import cache, cached_property
from typing import NamedTuple

from .bindings import bindings_in, declared_global, may_set_any_global
from .changes import Changes
from .classes import classes_holding
from .namespaces import namesakes_in
from .places import path_of
from .renaming import renamings_of
from .syntax import COMPREHENSIONS, nodes_of, parameters_of, source_of, start_of


class Uninterpretable(Exception):
    """Its message is the reason that the user sees."""


class Sensor(NamedTuple):
    position: int


class Replacements:
    """The globals, attributes and items that a function or its helpers may replace."""

    def __init__(self, definition, helpers):
        self.definition, self.helpers = definition, helpers
        self.nodes = helpers.nodes_run_by(definition)
        self.parameters = {parameter.arg for parameter in parameters_of(definition.node)}
        self.may_set_any_global = may_set_any_global(self.nodes)
        assigned = bindings_in(node for node in self.nodes if not isinstance(node, ast.Global))
        self.globals = (declared_global(self.nodes) & assigned.keys()) - self.parameters
        self.include = cache(self.include)

    @cached_property
    def changes(self):
        return Changes(self.nodes)

    def include(self, path, space):
        """Whether there's one on the way to a sensor that's compared in this namespace."""
        if self.may_set_any_global:
            return bool(path.steps) or path.variable not in self.parameters
        if path.variable in self.globals or not path.steps:
            return path.variable in self.globals

        classes = classes_holding(path, self.definition, self.helpers)
        return any(map(self.changes.may_replace, renamings_of(path, space))) or any(
            self.changes.plainly_replaces(holder, path.steps)
            for place in classes
            for holder in renamings_of(place, space)
        )


class Script:
    """What the scopes of one script's functions share."""

    def __init__(self, sensor_paths, constants, spaces, helpers, exits):
        self.sensors = {path: Sensor(position) for position, path in enumerate(sensor_paths)}
        self.constants = constants
        self.spaces = spaces
        self.helpers = helpers
        self.exits = exits
        self.scope_of = cache(lambda definition: Scope(definition, self))  # for enclosing functions


class Scope:
    """What the names in one function's conditions stand for: sensors, constants and exits."""

    def __init__(self, definition, script):
        self.definition, self.script = definition, script
        self.space = script.spaces.inside[definition.written]
        self.namesakes = namesakes_in(definition.node)
        self.class_attributes = {}
        self.around, self.unset = self.constants_around()

        # A local named as a sensor stands for the whole range, whatever value the code gives it.
        unfixed = {path.variable: [] for path in script.sensors}
        self.constants = self.around.inside(definition.node.body, self.namesakes | unfixed)

    def in_class(self, node):
        """Returns the scope of a class's body, which runs as part of this function."""
        scope = copy(self)
        scope.constants = self.constants.in_class()
        scope.class_attributes = self.script.spaces.inside[node].bindings
        return scope

    def constants_around(self):
        """Returns the constants of the module and of the enclosing functions, the nearer hiding the farther.

        With them come the names that would be among them, if they were set before this function is defined.
        """
        constants, unset = self.script.constants, set()
        if self.definition.outer:
            outer = self.script.scope_of(self.definition.outer)
            hiding = outer.space.variables | self.definition.loop_variables
            own = hiding & outer.constants.values.keys()
            later = {name for name in own if outer.is_set_later(name, self.definition.node)}
            constants = outer.around.without(hiding).with_some_of(outer.constants, own - later)
            unset = (outer.unset | later) - self.space.variables
        return constants.in_class() if self.definition.is_in_class else constants, unset

    def scope_to_search(self, name):
        """Returns the scope in which to look for changes to a variable.

        That's its owner's, but a comprehension is part of the function around it. For a global, it's this one.
        """
        owner, inner = self.space.owner_of(name), self.definition
        while owner is not self.space and inner.outer:
            if owner is self.script.spaces.inside[inner.outer.written] or name in inner.loop_variables:
                return self.script.scope_of(inner.outer)
            inner = inner.outer
        return self

    @cached_property
    def replacements(self):
        return Replacements(self.definition, self.script.helpers)

    def may_change(self, path, use):
        """After `p = p * 10`, a comparison of p is no longer about the reading in p's range."""
        if self.is_set_again(path.variable, use):
            return True

        # Only a parameter is a new reading. Anything else may be what an enclosing function changes.
        is_parameter = any(parameter.arg == path.variable for parameter in parameters_of(self.definition.node))
        enclosing = [] if is_parameter else map(self.script.scope_of, self.definition.enclosing())
        return any(scope.replacements.include(path, self.script.spaces.at[use]) for scope in [self, *enclosing])

    def is_set_again(self, name, use):
        """Whether the variable that a name is at `use` is set more than once, or only later."""
        owner = self.script.spaces.at[use].owner_of(name)

        def is_same(node):
            return self.script.spaces.at[node].owner_of(name) is owner

        bindings = self.namesakes.get(name, [])
        if owner and isinstance(owner.node, COMPREHENSIONS):
            # Its chain is part of this function, where the earlier conditions may be about another variable.
            others = [node for node in nodes_of(self.definition.node) if isinstance(node, ast.Name) and node.id == name]
            if any(start_of(node) < start_of(use) and not is_same(node) for node in others):
                return True
        else:
            bindings = list(filter(is_same, bindings))
        return len(bindings) > 1 or any(start_of(binding) > start_of(use) for binding in bindings)

    def is_set_later(self, name, use):
        return any(start_of(binding) > start_of(use) for binding in self.namesakes.get(name, []))

    def is_exit(self, statement):
        """Whether a statement only calls `sys.exit` or the like."""
        match statement:
            case ast.Expr(value=ast.Call(func=ast.Name(id=name))):
                attribute = None
            case ast.Expr(value=ast.Call(func=ast.Attribute(value=ast.Name(id=name), attr=attribute))):
                pass
            case _:
                return False
        return name not in self.class_attributes and self.script.exits.is_exit(self.space, name, attribute)

    def operand(self, node):
        """Returns a Sensor or a number."""
        path = path_of(node)
        if path in self.script.sensors:
            if path.variable in self.class_attributes or self.scope_to_search(path.variable).may_change(path, node):
                raise Uninterpretable(f"the function changes {source_of(node)}")
            return self.script.sensors[path]
        number = self.constants.value_of(node)
        for part in ast.walk(node):
            if isinstance(part, ast.Name):
                if part.id in self.unset or (number is not None and self.is_set_later(part.id, part)):
                    raise Uninterpretable(f"the function doesn't set {part.id} until later")
        if number is None:
            raise Uninterpretable(f"{source_of(node)} is neither a sensor with a range nor a constant")
        return number
