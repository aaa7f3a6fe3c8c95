"""Finds a script's functions, and the ones inside them."""
import ast
from functools import cached_property

from .bindings import bindings_in
from .syntax import COMPREHENSIONS, FUNCTIONS, children_in_scope, start_of


def as_function(node, name, is_static):
    """Returns the `def` that a lambda would be, if it had this name."""
    body = [ast.copy_location(ast.Return(node.body), node)]
    decorators = [ast.Name("staticmethod")] if is_static else []
    return ast.copy_location(ast.FunctionDef(name, node.args, body, decorators), node)


class Definition:
    """A function, a method or a lambda. Its `node` is always a `def`."""

    def __init__(self, name, written, outer, is_in_class=False, loop_variables=frozenset(), is_static=False):
        """A lambda that `is_static` is given no `self`, even when it's called as an attribute."""
        self.name = name  # dotted
        self.written = written  # The `def` or the lambda, as it is in the tree.
        self.node = as_function(written, name.split(".")[-1], is_static) if isinstance(written, ast.Lambda) else written
        self.outer = outer  # The function that it's in, if any.
        self.is_in_class = is_in_class  # Whether there's a class between the two.
        self.loop_variables = loop_variables  # Those of the comprehensions that it's written in, anywhere.

    @property
    def class_name(self):
        return self.name.split(".")[-2] if self.is_in_class else None

    @cached_property
    def inner(self):
        return definitions_in(self.node.body, self)

    def enclosing(self):
        """Returns the definitions that this one is inside, from the nearest."""
        return [self.outer, *self.outer.enclosing()] if self.outer else []

    def family(self):
        """Returns this definition and all that are inside it, in the order that they're written."""
        found = [self]
        for definition in found:
            found += definition.inner
        return sorted(found, key=lambda definition: start_of(definition.node))


def definitions_in(body, outer=None):
    """Returns the definitions in a function's or a script's body, but not those inside them."""
    found = []
    pending = [(statement, "", frozenset()) for statement in body]
    while pending:
        node, classes, loop_variables = pending.pop()
        if isinstance(node, FUNCTIONS) or (outer and isinstance(node, ast.Lambda)):
            name = (f"{outer.name}." if outer else "") + classes + getattr(node, "name", "<lambda>")
            found.append(Definition(name, node, outer, bool(classes), loop_variables))
        elif isinstance(node, ast.ClassDef):
            pending += ((statement, f"{classes}{node.name}.", loop_variables) for statement in node.body)
        elif isinstance(node, COMPREHENSIONS):
            loop_variables |= bindings_in(part for loop in node.generators for part in ast.walk(loop.target)).keys()
        pending += ((child, classes, loop_variables) for child in children_in_scope(node))
    return sorted(found, key=lambda definition: start_of(definition.node))


def all_definitions_in(module):
    return [inner for definition in definitions_in(module.body) for inner in definition.family()]
