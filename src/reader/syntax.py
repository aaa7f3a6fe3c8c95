"""Small questions about a syntax tree, which the other modules share."""
import ast
from functools import cache
from typing import NamedTuple

FUNCTIONS = (ast.FunctionDef, ast.AsyncFunctionDef)
DEFINITIONS = (*FUNCTIONS, ast.ClassDef)
COMPREHENSIONS = (ast.ListComp, ast.SetComp, ast.DictComp, ast.GeneratorExp)


def start_of(node):
    return node.lineno, node.col_offset


def source_of(node):
    try:
        return ast.unparse(node)
    except ValueError:  # Python can parse, but not write, huge ints and some f-strings.
        return f"the code at column {node.col_offset + 1}"


def parameters_of(function):
    return [node for node in ast.iter_child_nodes(function.args) if isinstance(node, ast.arg)]


def children_in_scope(node):
    """A definition's decorators and defaults belong to the scope around it. Its body doesn't."""
    if isinstance(node, ast.Lambda):
        return [node.args]
    if isinstance(node, DEFINITIONS):
        return [child for child in ast.iter_child_nodes(node) if not isinstance(child, ast.stmt)]
    return list(ast.iter_child_nodes(node))


def own_nodes(body):
    """Yields a body's nodes, apart from inner bodies and parameters, and the variables of comprehensions."""
    pending = list(body)
    while pending:
        node = pending.pop()
        if not isinstance(node, ast.arg):
            yield node
        pending += [node.iter, *node.ifs] if isinstance(node, ast.comprehension) else children_in_scope(node)


@cache
def nodes_of(function):
    """Returns the nodes of a function's parameters and body, with all that's inside them."""
    return [node for part in [function.args, *function.body] for node in ast.walk(part)]


class Local(NamedTuple):
    """In a renamed copy of a tree, this stands in place of a local variable's name."""

    written: str
    owner: object  # Its Namespace.


def as_written(name):
    return name.written if isinstance(name, Local) else name


def own_name(node):
    """Returns the name for a call of a lambda where it's written."""
    return f"<lambda {node.lineno}:{node.col_offset}>"


def last_name(node):
    """Returns `scale` for `scale` or `rig.scale`, and a lambda's own name for a lambda. Or else None."""
    match node:
        case ast.Name(id=name) | ast.Attribute(attr=name):
            return as_written(name)
        case ast.Lambda():
            return own_name(node)
    return None


def is_decorated(function, name):
    return name in map(last_name, function.decorator_list)


def receiver_of(method):
    """Returns the name of a method's `self` or `cls`, or else None."""
    if isinstance(method, FUNCTIONS) and not is_decorated(method, "staticmethod"):
        return next((as_written(parameter.arg) for parameter in parameters_of(method)), None)
    return None
