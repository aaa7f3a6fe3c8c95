"""Finds a script's functions, and the ones inside them."""
import ast
from functools import cached_property

from .bindings import bindings_in
from .syntax import COMPREHENSIONS, FUNCTIONS, children_in_scope, start_of


def as_function(node):
    """Returns a `def` that has the same parameters and chains as a lambda."""
    return ast.copy_location(ast.FunctionDef("<lambda>", node.args, [ast.Expr(node.body)], []), node)


class Definition:
    """A function, a method or a lambda."""

    def __init__(self, name, node, outer, is_in_class, loop_variables):
        self.name = name  # dotted
        self.written = node  # The `def` or the lambda, as it is in the tree.
        self.node = as_function(node) if isinstance(node, ast.Lambda) else node
        self.outer = outer  # The function that it's in, if any.
        self.is_in_class = is_in_class  # Whether there's a class between the two.
        self.loop_variables = loop_variables  # Those of the comprehensions that it's written in, anywhere.

    @property
    def class_name(self):
        return self.name.split(".")[-2] if self.is_in_class else None

    @cached_property
    def inner(self):
        return definitions_in(self.node.body, self)

    @cached_property
    def statements(self):
        """Its body, which for a lambda is a `return`."""
        if self.node.name == "<lambda>":
            return [ast.copy_location(ast.Return(self.node.body[0].value), self.node)]
        return self.node.body

    def enclosing(self):
        """Returns the definitions that this one is inside, from the nearest."""
        return [self.outer, *self.outer.enclosing()] if self.outer else []

    def family(self):
        """Returns this definition and all that are inside it, in the order that they're written."""
        found = [self]
        for definition in found:
            found += definition.inner
        return sorted(found, key=lambda definition: start_of(definition.node))


def definitions_in(body, outer=None):
    """Returns the definitions in a function's or a script's body, but not those inside them."""
    found = []
    pending = [(statement, "", frozenset()) for statement in body]
    while pending:
        node, classes, loop_variables = pending.pop()
        if isinstance(node, FUNCTIONS) or (outer and isinstance(node, ast.Lambda)):
            name = (f"{outer.name}." if outer else "") + classes + getattr(node, "name", "<lambda>")
            found.append(Definition(name, node, outer, bool(classes), loop_variables))
        elif isinstance(node, ast.ClassDef):
            pending += ((statement, f"{classes}{node.name}.", loop_variables) for statement in node.body)
        elif isinstance(node, COMPREHENSIONS):
            loop_variables |= bindings_in(part for loop in node.generators for part in ast.walk(loop.target)).keys()
        pending += ((child, classes, loop_variables) for child in children_in_scope(node))
    return sorted(found, key=lambda definition: start_of(definition.node))


def all_definitions_in(module):
    return [inner for definition in definitions_in(module.body) for inner in definition.family()]
