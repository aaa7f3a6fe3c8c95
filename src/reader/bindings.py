"""Finds where variables get their values."""
import ast


def names_bound_by(node):
    """Returns the variables that this one node gives a value, deletes or redirects."""
    match node:
        case ast.Name(id=name, ctx=ast.Store() | ast.Del()) | ast.arg(arg=name):
            return [name]
        case ast.alias(name=name, asname=alias):
            return [alias or name.partition(".")[0]]
        case ast.Global(names=names) | ast.Nonlocal(names=names):
            return names
        case ast.MatchMapping(rest=name) if name:
            return [name]
    # Definitions, `except ... as` and capture patterns all call it `name`.
    return [node.name] if getattr(node, "name", None) else []


def bindings_in(nodes):
    """Maps each variable to the nodes that bind it."""
    bindings = {}
    for node in nodes:
        for name in names_bound_by(node):
            bindings.setdefault(name, []).append(node)
    return bindings


def imports_by(node):
    """Yields each name in an import, with what it stands for."""
    match node:
        case ast.Import(names=names):
            yield from ((alias, alias.name) for alias in names)
        case ast.ImportFrom(module=module, names=names, level=level):
            yield from ((alias, f"{'.' * level}{module}.{alias.name}") for alias in names)


def is_declaration(node):
    return isinstance(node, (ast.Global, ast.Nonlocal))


def declared_global(nodes):
    return {name for node in nodes if isinstance(node, ast.Global) for name in node.names}


def may_set_any_global(nodes, top_level=()):
    """Whether these nodes may set a global without naming it, as `globals().update(limits)` does."""
    found, only_read = set(), set()
    for node in nodes:
        match node:
            case (
                ast.Call(func=ast.Name(id="exec" | "globals"))
                | ast.Subscript(
                    value=ast.Attribute(attr="modules") | ast.Name(id="modules"),
                    slice=ast.Name(id="__name__") | ast.Constant(value="__main__"),
                )
            ):
                found.add(node)
            case ast.Call(func=ast.Name(id="locals" | "vars"), args=[]) if node in top_level:
                found.add(node)
            case (
                ast.Subscript(value=names, ctx=ast.Load())
                | ast.Attribute(value=names, attr="get")
                | ast.Compare(comparators=[names])
                | ast.Call(func=ast.Name(id="getattr"), args=[names, *_])
            ):
                only_read.add(names)
    return not found <= only_read
