"""Says which variable a name is, as Python does."""
import ast
from itertools import count

from .bindings import names_bound_by
from .syntax import COMPREHENSIONS, DEFINITIONS, children_in_scope, parameters_of


class Namespace:
    """The variables of a function, a lambda, a comprehension, a class or the module."""

    def __init__(self, node, outer, number):
        self.node, self.outer = node, outer
        self.number = number  # It's the same in each tree that's parsed from a script.
        self.bound, self.globals, self.nonlocals = set(), set(), set()

        # An outermost function has a depth of 1. The module, and a class that's in no function, have 0.
        is_top_level = not outer or (isinstance(node, ast.ClassDef) and not outer.depth)
        self.depth = 0 if is_top_level else outer.depth + 1

    def and_enclosing(self):
        space = self
        while space:
            yield space
            space = space.outer

    def owner_of(self, name):
        """Returns the namespace whose variable a name is here, or None if it's a global."""
        for space in self.and_enclosing():
            if space is self or not isinstance(space.node, ast.ClassDef):
                if name in space.globals or not space.outer:
                    return None
                if name in space.bound and name not in space.nonlocals:
                    return space


def namespaces_in(module):
    """Maps each node to the namespace in which it reads or binds names."""
    found, numbers = {}, count()
    pending = [(module, Namespace(module, None, next(numbers)))]
    for node, space in pending:
        found[node] = space
        space.bound.update(names_bound_by(node))
        if isinstance(node, (ast.Name, ast.Constant)):  # Most nodes are, and have nothing inside.
            continue
        around = children_in_scope(node)
        match node:
            case ast.Global(names=names):
                space.globals.update(names)
            case ast.Nonlocal(names=names):
                space.nonlocals.update(names)
            case ast.arguments():
                around = [child for child in around if not isinstance(child, ast.arg)]
            case ast.NamedExpr(target=target, value=value):
                around = [value]
                outside = next(outer for outer in space.and_enclosing() if not isinstance(outer.node, COMPREHENSIONS))
                pending.append((target, outside))
            case _ if isinstance(node, (*DEFINITIONS, ast.Lambda, *COMPREHENSIONS)):
                inner = Namespace(node, space, next(numbers))
                pending += ((part, inner) for part in parts_inside(node))
                if isinstance(node, COMPREHENSIONS):
                    around = [node.generators[0].iter]
        pending += ((child, space) for child in around)
    return found


def parts_inside(node):
    """Returns the parts of a definition or a comprehension that are in its own namespace."""
    match node:
        case ast.ClassDef(body=body):
            return body
        case ast.Lambda(body=body):
            return [*parameters_of(node), body]
        case ast.FunctionDef(body=body) | ast.AsyncFunctionDef(body=body):
            return parameters_of(node) + body
    first = node.generators[0]
    return [first.target, *first.ifs, *(child for child in ast.iter_child_nodes(node) if child is not first)]
