"""Finds the names by which lambdas are called, so that they can be helpers as other functions are."""
import ast

from .definitions import Definition
from .syntax import last_name, nodes_of, own_name


def named_lambdas(nodes, outer=None):
    """Yields each variable or attribute that a lambda is put in, with the lambda's definition under that name."""
    in_classes = [statement for node in nodes if isinstance(node, ast.ClassDef) for statement in node.body]
    methods = {target for target, _ in namings_in(in_classes)}
    for target, node in namings_in(nodes):
        yield target, Definition(last_name(target), node, outer, is_static=target not in methods)


def lambdas_as_helpers(outermost):
    """Returns a definition for each name by which a lambda inside a function may be called."""
    nodes = nodes_of(outermost.node)
    lambdas = [node for node in nodes if isinstance(node, ast.Lambda)]
    in_place = [Definition(own_name(node), node, outermost, is_static=True) for node in lambdas]
    return in_place + [definition for _, definition in named_lambdas(nodes, outermost)]


def namings_in(nodes):
    """Yields each lambda that an assignment may put in a variable or an attribute, with that target."""
    for node in nodes:
        match node:
            case ast.Assign(targets=targets, value=value):
                yield from ((target, found) for found in lambdas_given_by(value) for target in targets_in(targets))
            case ast.AnnAssign(target=target, value=value) | ast.NamedExpr(target=target, value=value):
                yield from ((part, found) for found in lambdas_given_by(value) for part in targets_in([target]))


def targets_in(targets):
    parts = (part for target in targets for part in ast.walk(target))
    return [part for part in parts if isinstance(part, (ast.Name, ast.Attribute)) and isinstance(part.ctx, ast.Store)]


def lambdas_given_by(value):
    pending = [value]
    for node in pending:
        if isinstance(node, ast.Lambda):
            yield node
        elif isinstance(node, (ast.Tuple, ast.IfExp, ast.BoolOp)):
            pending += ast.iter_child_nodes(node)


def calls_made_by(call):
    """Returns a call, and those that `map`, `sorted` or the like makes of a lambda that's written in it."""
    match call.func:
        case ast.Name(id="filter" | "map" | "max" | "min" | "sorted"):
            given = []
        case ast.Attribute(value=owner, attr="sort"):
            given = [owner]
        case _:
            return [call]
    given += call.args + [keyword.value for keyword in call.keywords]
    items = [ast.Starred(value) for value in given if not isinstance(value, ast.Lambda)]
    return [call, *(ast.Call(value, items, []) for value in given if isinstance(value, ast.Lambda))]
