"""Finds every way that a run can take through a function, for --follow."""
import ast
from functools import cache
from typing import Callable, NamedTuple

from .branches import if_links, returns_value
from .comparisons import condition_of
from .definitions import own_nodes
from .graphs import Graph
from .names import Scope


def gives_answers(definition):
    nodes = list(own_nodes(definition.statements))
    return any(map(returns_value, nodes)) and not any(isinstance(node, (ast.Yield, ast.YieldFrom)) for node in nodes)


def is_none(value):
    return value is None or (isinstance(value, ast.Constant) and value.value is None)


class Context(NamedTuple):
    """Where each way out of a block leads."""

    scope: Scope
    on_break: int
    on_continue: int
    on_raise: int
    on_error: int  # For an error that isn't written as a `raise`. It matters only in a `try`.
    on_return: Callable  # It's given the node where the function would then end.


class Follower:
    """Builds the graph backward. Each method is given the node that comes `after` some code, and returns its first."""

    def __init__(self, scope):
        self.scope = scope
        self.graph = Graph()

    def flow(self):
        graph = self.graph
        context = Context(self.scope, graph.nowhere, graph.nowhere, graph.answer, graph.nowhere, lambda ending: ending)
        return graph.flow_from(self.block(self.scope.definition.statements, graph.end, context))

    def block(self, statements, after, context):
        for statement in reversed(statements):
            after = self.statement(statement, after, context)
        return after

    def statement(self, statement, after, context):
        match statement:
            case ast.If():
                links = list(if_links(statement))
                rest = self.block(links[-1].orelse, after, context)
                for link in reversed(links):
                    rest = self.test(link.test, self.block(link.body, after, context), rest, context)
                return rest
            case ast.Match(cases=cases):
                return self.graph.fork(*(self.block(case.body, after, context) for case in cases), after)
            case ast.For() | ast.AsyncFor() | ast.While():
                return self.loop(statement, after, context)
            case ast.Try() | ast.TryStar():
                return self.try_statement(statement, after, context)
            case ast.With(body=body) | ast.AsyncWith(body=body):
                return self.block(body, after, context._replace(on_raise=self.graph.fork(after, context.on_raise)))
            case ast.ClassDef(body=body):
                return self.block(body, after, context._replace(scope=context.scope.in_class(statement)))
            case ast.Return(value=value):
                return self.choice(value, lambda chosen: self.returning(chosen, statement, context), context)
            case ast.Raise():
                return context.on_raise
            case ast.Break():
                return context.on_break
            case ast.Continue():
                return context.on_continue
        return context.on_raise if context.scope.is_exit(statement) else after

    def returning(self, value, statement, context):
        return context.on_return(self.graph.drop_at(statement) if is_none(value) else self.graph.answer)

    def loop(self, loop, after, context):
        done = self.block(loop.orelse, after, context)
        start = self.graph.node()
        lap = self.block(loop.body, start, context._replace(on_break=after, on_continue=start))
        self.graph.link(start, self.graph.fork(lap, done))
        return start

    def try_statement(self, statement, after, context):
        if statement.finalbody:
            after, context = self.cleaned_up(statement.finalbody, after, context)

        caught = self.graph.nowhere
        for handler in reversed(statement.handlers):
            # One `except*` may be followed by the next.
            later = caught if isinstance(statement, ast.TryStar) else self.graph.nowhere
            handling = context._replace(on_error=self.graph.fork(later, context.on_error))
            caught = self.graph.fork(self.block(handler.body, after, handling), caught)

        catches_all = any(handler.type is None for handler in statement.handlers)
        inside = context._replace(
            on_raise=caught if catches_all else self.graph.fork(caught, context.on_raise),
            on_error=self.graph.fork(caught, context.on_error),
        )
        body = self.block(statement.body, self.block(statement.orelse, after, context), inside)
        return self.graph.fork(body, inside.on_error)

    def cleaned_up(self, finalbody, after, context):
        """Returns the `after` and the context of the code before a `finally`. Each way out gets a copy of it."""
        through = cache(lambda target: self.block(finalbody, target, context))
        return through(after), context._replace(
            on_break=through(context.on_break),
            on_continue=through(context.on_continue),
            on_raise=through(context.on_raise),
            on_error=self.graph.fork(through(context.on_error), context.on_error),
            on_return=lambda ending: through(context.on_return(ending)),
        )

    def choice(self, value, then, context):
        """Follows a value's conditional expressions. `then` gives the node for each value that they may choose."""
        links = []
        while isinstance(value, ast.IfExp):
            links.append(value)
            value = value.orelse
        rest = then(value)
        for link in reversed(links):
            rest = self.test(link.test, self.choice(link.body, then, context), rest, context)
        return rest

    def test(self, test, yes, no, context):
        return self.graph.branch(condition_of(test, context.scope), yes, no)
