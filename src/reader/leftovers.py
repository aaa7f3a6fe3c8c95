"""Tells which chains of a followed function pass their leftover readings on, and which branches are guards."""
import ast

from .assignments import choices_of
from .syntax import nodes_of, own_nodes, parameters_of

LOOPS = (ast.For, ast.AsyncFor, ast.While)


def assigned_in(statements):
    """Returns the names, attributes and items that some code assigns to."""
    nodes = list(own_nodes(statements))
    only_annotated = {node.target for node in nodes if isinstance(node, ast.AnnAssign) and not node.value}
    return [node for node in nodes if isinstance(getattr(node, "ctx", None), ast.Store) and node not in only_annotated]


def is_guard(body, scope):
    return isinstance(body[-1], ast.Raise) or scope.is_exit(body[-1])


class Leftovers:
    def __init__(self, scope):
        definition = scope.definition
        laps = [statement for node in nodes_of(definition.node) if isinstance(node, LOOPS) for statement in node.body]
        self.in_loops = {node for statement in laps for node in ast.walk(statement)}

        returns = [node for node in own_nodes(definition.node.body) if isinstance(node, ast.Return)]
        returned = {value.id for node in returns for value in choices_of(node.value) if isinstance(value, ast.Name)}
        parameters = {parameter.arg for parameter in parameters_of(definition.node)}
        self.results = (returned & scope.space.variables) - parameters

    def are_passed_on(self, nodes, bodies, scope):
        """Takes the statements, or the expression, that a chain is made of, and the bodies of its branches."""
        last = nodes[-1]
        if last in self.in_loops:
            return False
        is_own_if = isinstance(last, ast.If) and not last.orelse
        return (is_own_if and not assigned_in([last])) or all(self.bears_on_answer(body, scope) for body in bodies)

    def bears_on_answer(self, body, scope):
        names = {target.id for target in assigned_in(body) if isinstance(target, ast.Name)}
        return any(name in self.results and name not in scope.class_attributes for name in names) or any(
            isinstance(node, (ast.Return, ast.Raise)) or scope.is_exit(ast.Expr(node)) for node in own_nodes(body)
        )
