"""Says whose variable a name is.

`Namespace.owner_of` is the one answer to that, and it's Python's. Ask it about sensors, exits and returned variables.

Limits are held to a stricter rule, on purpose. A name's *namesakes* are all the nodes that bind it in some stretch of
code, whoever's variable each one is, and a constant may have only one. So `[p for p in past]` leaves the sensor `p`
alone, but `[HIGH for HIGH in past]` keeps the limit `HIGH` from being a constant.
"""
import ast
from functools import cached_property

from .bindings import bindings_in, may_set_any_global, names_bound_by
from .syntax import COMPREHENSIONS, DEFINITIONS, children_in_scope, nodes_of, parameters_of


class Namespace:
    """The variables of a function, a lambda, a comprehension, a class or the module."""

    def __init__(self, node, outer):
        self.node, self.outer = node, outer
        self.bindings = {}  # For each name, the nodes that bind or declare it here.
        self.globals, self.nonlocals = set(), set()

        # An outermost function has a depth of 1. The module, and a class that's in no function, have 0.
        is_top_level = not outer or (isinstance(node, ast.ClassDef) and not outer.depth)
        self.depth = 0 if is_top_level else outer.depth + 1
        self.is_in_definition = bool(outer) and (outer.is_in_definition or isinstance(node, DEFINITIONS))

    def and_enclosing(self):
        space = self
        while space:
            yield space
            space = space.outer

    def owner_of(self, name):
        """Returns the namespace whose variable a name is here, or None if it's a global."""
        for space in self.and_enclosing():
            if space is self or not isinstance(space.node, ast.ClassDef):
                if name in space.globals or not space.outer:
                    return None
                if name in space.bindings and name not in space.nonlocals:
                    return space

    @cached_property
    def variables(self):
        """The names that it owns."""
        return {name for name in self.bindings if self.owner_of(name) is self}


class Namespaces:
    """All of a script's namespaces."""

    def __init__(self, module):
        self.at = {}  # For each node, the namespace in which it reads or binds names.
        self.inside = {}  # For each definition, lambda and comprehension, its own.
        pending = [(module, Namespace(module, None))]
        for node, space in pending:
            self.at[node] = space
            for name in names_bound_by(node):
                space.bindings.setdefault(name, []).append(node)
            if isinstance(node, (ast.Name, ast.Constant, ast.arg)):  # Most nodes are, and have nothing more to visit.
                continue
            around = children_in_scope(node)
            match node:
                case ast.Global(names=names):
                    space.globals.update(names)
                case ast.Nonlocal(names=names):
                    space.nonlocals.update(names)
                case ast.arguments():  # A parameter is inside its function, but its annotation is outside.
                    around = filter(None, (part.annotation if isinstance(part, ast.arg) else part for part in around))
                case ast.NamedExpr(target=target, value=value):
                    around = [value]
                    outside = (outer for outer in space.and_enclosing() if not isinstance(outer.node, COMPREHENSIONS))
                    pending.append((target, next(outside)))
                case _ if isinstance(node, (*DEFINITIONS, ast.Lambda, *COMPREHENSIONS)):
                    inner = self.inside[node] = Namespace(node, space)
                    pending += ((part, inner) for part in parts_inside(node))
                    if isinstance(node, COMPREHENSIONS):
                        around = [node.generators[0].iter]
            pending += ((child, space) for child in around)

    @cached_property
    def top_level(self):
        """The nodes that are in no `def` or class, apart from lambdas' parameters."""
        return {node for node, space in self.at.items() if not (space.is_in_definition or isinstance(node, ast.arg))}

    @cached_property
    def global_namesakes(self):
        """Maps each name to its namesakes at the top level, and to its `global` lines anywhere."""
        return bindings_in(node for node in self.at if node in self.top_level or isinstance(node, ast.Global))

    @cached_property
    def has_unseen_globals(self):
        """Whether the script may set a global without naming it."""
        return may_set_any_global(self.at, self.top_level)


def parts_inside(node):
    """Returns the parts of a definition or a comprehension that are in its own namespace."""
    match node:
        case ast.ClassDef(body=body):
            return body
        case ast.Lambda(body=body):
            return [*parameters_of(node), body]
        case ast.FunctionDef(body=body) | ast.AsyncFunctionDef(body=body):
            return parameters_of(node) + body
    first = node.generators[0]
    return [first.target, *first.ifs, *(child for child in ast.iter_child_nodes(node) if child is not first)]


def namesakes_in(function):
    """Maps each name to its namesakes in a function, whose defaults and inner scopes count too."""
    return bindings_in(nodes_of(function))
