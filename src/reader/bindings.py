"""Finds where variables get their values."""
import ast

DEFINITIONS = (ast.FunctionDef, ast.AsyncFunctionDef, ast.ClassDef)


def names_bound_by(node):
    """Returns the variables that this one node gives a value, deletes or redirects."""
    match node:
        case ast.Name(id=name, ctx=ast.Store() | ast.Del()) | ast.arg(arg=name):
            return [name]
        case ast.alias(name=name, asname=alias):
            return [alias or name.partition(".")[0]]
        case ast.Global(names=names) | ast.Nonlocal(names=names):
            return names
        case ast.MatchMapping(rest=str(name)):
            return [name]
    # Definitions, `except ... as` and capture patterns all call it `name`.
    return [node.name] if getattr(node, "name", None) else []


def bindings_in(nodes):
    """Maps each variable to the nodes that bind it."""
    bindings = {}
    for node in nodes:
        for name in names_bound_by(node):
            bindings.setdefault(name, []).append(node)
    return bindings


def declared_global(nodes):
    return {name for node in nodes if isinstance(node, ast.Global) for name in node.names}
