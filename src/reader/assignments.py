"""Says what assignments put in a function's variables."""
import ast
from itertools import takewhile

from .bindings import bindings_in
from .syntax import COMPREHENSIONS, DEFINITIONS, nodes_of, own_nodes
from .variables import State

SEQUENCES = (ast.Tuple, ast.List)


def names_in(*parts):
    """Returns the variables that these targets, patterns or imports bind."""
    return bindings_in(own_nodes(filter(None, parts)))


def unpacked(target, value):
    """Maps the items of a tuple that's written out to the parts of a target that they're sure to go into."""
    if not (isinstance(target, SEQUENCES) and isinstance(value, SEQUENCES)):
        return {}
    ends = zip(value.elts, target.elts), zip(reversed(value.elts), reversed(target.elts))
    return dict(pair for end in ends for pair in takewhile(has_no_star, end))


def has_no_star(nodes):
    return not any(isinstance(node, ast.Starred) for node in nodes)


def choices_of(value):
    """Yields each value that a conditional expression may give, or else the value itself."""
    pending = [value]
    while pending:
        if isinstance(value := pending.pop(), ast.IfExp):
            pending += [value.body, value.orelse]
        else:
            yield value


def set_out_of_sight(scope):
    """Maps each variable that an inner definition or a comprehension may set to the states that it may give it."""
    found = {}
    for nodes, names in unseen_code(scope.definition.node):
        blanked = {name for node in nodes for name in blanked_by(node, scope)}
        for name in names:
            found.setdefault(name, {State.FILLED}).update([State.BLANK] if name in blanked else [])
    return found


def unseen_code(function):
    """Yields the nodes of each inner definition and comprehension, with the outer variables that it sets."""
    for inner in nodes_of(function):
        if isinstance(inner, DEFINITIONS):
            nodes = list(own_nodes(inner.body))
            declared = {name for node in nodes if isinstance(node, ast.Nonlocal) for name in node.names}
            yield nodes, declared & bindings_in(node for node in nodes if not isinstance(node, ast.Nonlocal)).keys()
    for inner in own_nodes(function.body):
        if isinstance(inner, COMPREHENSIONS):
            yield own_nodes([inner]), names_in(inner)


def blanked_by(node, scope):
    """Returns the variables that this one node may unset, or set to None."""
    match node:
        case ast.Name(id=name, ctx=ast.Del()) | ast.ExceptHandler(name=str(name)):
            return [name]
        case ast.Assign(targets=targets, value=value):
            return [name for target in targets for name in blanked_in(target, value, scope)]
        case ast.AnnAssign(target=target, value=ast.expr() as value) | ast.NamedExpr(target=target, value=value):
            return list(blanked_in(target, value, scope))
    return []


def blanked_in(target, value, scope):
    for chosen in choices_of(value):
        for item, part in unpacked(target, chosen).items():
            yield from blanked_in(part, item, scope)
        match target, chosen:
            case ast.Name(id=name), ast.Constant(value=None):
                yield name
            case ast.Name(id=name), ast.Name(id=source) | ast.NamedExpr(target=ast.Name(id=source)):
                # It isn't known when this runs, so only a parameter that's never set is sure to have a value.
                if not all(isinstance(binding, ast.arg) for binding in scope.namesakes.get(source, [])):
                    yield name
