"""Finds a script's functions, the ones inside them, and whose variables each one sees."""
import ast
from functools import cached_property

from .bindings import bindings_in, declared_global, is_declaration
from .syntax import COMPREHENSIONS, FUNCTIONS, children_in_scope, own_nodes, parameters_of, start_of


def as_function(node):
    """Returns a `def` that has the same parameters and chains as a lambda."""
    return ast.copy_location(ast.FunctionDef("<lambda>", node.args, [ast.Expr(node.body)], []), node)


class Definition:
    """A function, a method or a lambda."""

    def __init__(self, name, node, outer, is_in_class, loop_variables):
        self.name = name  # dotted
        self.node = node
        self.outer = outer  # The function that it's in, if any.
        self.is_in_class = is_in_class  # Whether there's a class between the two.
        self.loop_variables = loop_variables  # Those of the comprehensions between the two.

    @property
    def class_name(self):
        return self.name.split(".")[-2] if self.is_in_class else None

    @cached_property
    def inner(self):
        return definitions_in(self.node.body, self)

    @cached_property
    def statements(self):
        """Its body, which for a lambda is a `return`."""
        if self.node.name == "<lambda>":
            return [ast.copy_location(ast.Return(self.node.body[0].value), self.node)]
        return self.node.body

    @cached_property
    def variables(self):
        """Maps each of its own variables to the nodes that bind it there."""
        bindings = bindings_in([*parameters_of(self.node), *own_nodes(self.node.body)])
        return {name: nodes for name, nodes in bindings.items() if not any(map(is_declaration, nodes))}

    @cached_property
    def globals(self):
        return declared_global(own_nodes(self.node.body))

    def owner_of(self, name):
        """Returns the definition whose variable a name is here, or None if it's a global."""
        if name in self.variables:
            return self
        if name in self.globals:
            return None
        return self.outer if name in self.loop_variables else self.outer and self.outer.owner_of(name)

    def enclosing(self):
        """Returns the definitions that this one is inside, from the nearest."""
        return [self.outer, *self.outer.enclosing()] if self.outer else []

    def family(self):
        """Returns this definition and all that are inside it, in the order that they're written."""
        found = [self]
        for definition in found:
            found += definition.inner
        return sorted(found, key=lambda definition: start_of(definition.node))


def definitions_in(body, outer=None):
    """Returns the definitions in a function's or a script's body, but not those inside them."""
    found = []
    pending = [(statement, "", frozenset()) for statement in body]
    while pending:
        node, classes, loop_variables = pending.pop()
        if isinstance(node, FUNCTIONS) or (outer and isinstance(node, ast.Lambda)):
            function = as_function(node) if isinstance(node, ast.Lambda) else node
            name = (f"{outer.name}." if outer else "") + classes + function.name
            found.append(Definition(name, function, outer, bool(classes), loop_variables))
        elif isinstance(node, ast.ClassDef):
            pending += ((statement, f"{classes}{node.name}.", loop_variables) for statement in node.body)
        elif isinstance(node, COMPREHENSIONS):
            loop_variables |= bindings_in(part for loop in node.generators for part in ast.walk(loop.target)).keys()
        pending += ((child, classes, loop_variables) for child in children_in_scope(node))
    return sorted(found, key=lambda definition: start_of(definition.node))


def all_definitions_in(module):
    return [inner for definition in definitions_in(module.body) for inner in definition.family()]
