"""Finds every way that a run can take through a function, for --follow."""
import ast
from functools import cache
from typing import Callable, NamedTuple

from stet import Move

from .assignments import names_in, set_out_of_sight, unpacked
from .bindings import names_bound_by
from .branches import if_links, returns_value
from .comparisons import condition_of
from .graphs import Graph
from .names import Scope
from .syntax import COMPREHENSIONS, children_in_scope, last_name, own_nodes, parameters_of, start_of
from .variables import Fact, Setting, State


def gives_answers(definition):
    nodes = list(own_nodes(definition.node.body))
    return any(map(returns_value, nodes)) and not any(isinstance(node, (ast.Yield, ast.YieldFrom)) for node in nodes)


def has_effects(part, scope):
    return any(isinstance(node, ast.NamedExpr) or scope.is_exit(ast.Expr(node)) for node in own_nodes([part]))


def is_endless(loop):
    match loop.test:
        case ast.Constant(value=True | int(1)):
            return True
    return False


def with_suppress_as_try(items, body):
    """Returns a `with`'s items up to its first `suppress(...)`, and all that runs inside those."""
    for at, item in enumerate(items):
        if isinstance(call := item.context_expr, ast.Call) and last_name(call.func) == "suppress":
            handler = ast.ExceptHandler(type=call, name=None, body=[])
            return items[: at + 1], [ast.Try([ast.With(items[at + 1 :], body)], [handler], orelse=[], finalbody=[])]
    return items, body


class Context(NamedTuple):
    """Where each way out of a block leads."""

    scope: Scope
    on_break: int
    on_continue: int
    on_raise: int
    on_error: int  # For an error that isn't written as a `raise`. It matters only in a `try`.
    on_return: Callable  # It's given the node where the function would then end.


class Follower:
    """Builds the graph backward. Each method is given the node that comes `after` some code, and returns its first."""

    def __init__(self, scope):
        self.scope = scope
        self.graph = Graph()
        self.variables = scope.space.variables
        self.set_out_of_sight = set_out_of_sight(scope)

    def flow(self):
        graph = self.graph
        context = Context(self.scope, graph.nowhere, graph.nowhere, graph.answer, graph.nowhere, lambda ending: ending)
        body = self.block(self.scope.definition.node.body, graph.end, context)
        given = {parameter.arg: State.FILLED for parameter in parameters_of(self.scope.definition.node)}
        return graph.flow_from(graph.node((Setting(dict.fromkeys(self.variables, State.BLANK) | given), body)))

    def block(self, statements, after, context):
        for statement in reversed(statements):
            after = self.statement(statement, after, context)
        return after

    def statement(self, statement, after, context):
        match statement:
            case ast.If():
                links = list(if_links(statement))
                rest = self.block(links[-1].orelse, after, context)
                for link in reversed(links):
                    rest = self.test(link.test, self.block(link.body, after, context), rest, context)
                return rest
            case ast.Match():
                return self.evaluation([statement.subject], self.cases(statement.cases, after, context), context)
            case ast.For() | ast.AsyncFor() | ast.While():
                return self.loop(statement, after, context)
            case ast.Try() | ast.TryStar():
                return self.try_statement(statement, after, context)
            case ast.With(items=items, body=body) | ast.AsyncWith(items=items, body=body):
                items, body = with_suppress_as_try(items, body)
                inside = context._replace(on_raise=self.graph.fork(after, context.on_raise))
                rest = self.block(body, after, inside)
                for item in reversed(items):
                    rest = self.evaluation([item], self.filling(names_in(item.optional_vars), rest, context), context)
                return rest
            case ast.ClassDef(name=name, body=body):
                inside = context._replace(scope=context.scope.in_class(statement))
                after = self.block(body, self.filling([name], after, context), inside)
            case ast.Assign(targets=targets, value=value):
                return self.assignment(targets, value, after, context)
            case ast.AnnAssign(target=target, value=value):
                return self.assignment([target], value, after, context) if value else after
            case ast.Import(names=names) | ast.ImportFrom(names=names):
                return self.filling(names_in(*names), after, context)
            case ast.FunctionDef(name=name) | ast.AsyncFunctionDef(name=name):
                after = self.filling([name], after, context)
            case ast.Delete(targets=targets):
                after = self.setting(dict.fromkeys(names_in(*targets), State.BLANK), after, context)
            case ast.Return(value=value):
                return self.choice(value, lambda chosen: self.returning(chosen, statement, context), context)
            case ast.Raise():
                after = context.on_raise
            case ast.Assert(test=test):
                return self.evaluation([test], after, context)
            case ast.Break():
                return context.on_break
            case ast.Continue():
                return context.on_continue
        return self.evaluation(children_in_scope(statement), after, context)

    def returning(self, value, statement, context):
        def leaving(state):
            return context.on_return(self.graph.drop_at(statement) if state is State.BLANK else self.graph.answer)

        source = self.source_of(value)
        if isinstance(source, State):
            rest = leaving(source)
        else:
            rest = self.graph.node(*((Fact(source, state), leaving(state)) for state in State))
        return self.evaluation([value], rest, context)

    def source_of(self, value):
        """Returns a value's State, or the variable whose state it has."""
        match value:
            case None | ast.Constant(value=None):
                return State.BLANK
            case ast.Name(id=name) if name in self.variables:
                return name
            case ast.NamedExpr(target=target):
                return self.source_of(target)
        return State.FILLED

    def assignment(self, targets, value, after, context):
        """In `a, b = b, a`, neither is set until both are read. Till then, each target's node holds its value."""
        names = {name: max(nodes, key=start_of) for target in targets for name, nodes in names_in(target).items()}
        storing = self.evaluation(targets, self.setting(names, after, context), context)
        holding = self.holding(targets, value, storing, context)
        return self.graph.node((Setting(dict.fromkeys(names.values(), State.FILLED)), holding))

    def holding(self, targets, value, after, context):
        def hold(chosen):
            rest = self.graph.node((Setting(dict.fromkeys(targets, self.source_of(chosen))), after))
            places = [unpacked(target, chosen) for target in targets]
            if not any(places):
                return self.evaluation([chosen], rest, context)
            for item in reversed(chosen.elts):
                rest = self.holding([place[item] for place in places if item in place], item, rest, context)
            return rest

        return self.choice(value, hold, context)

    def filling(self, names, after, context):
        return self.setting(dict.fromkeys(names, State.FILLED), after, context)

    def setting(self, values, after, context):
        if not values or context.scope is not self.scope:  # A class's body sets its attributes.
            return after

        # A handler may be entered from any point, but only these points, and its try's start, can be told apart.
        after = self.graph.fork(after, context.on_error)
        for path, sensor in self.scope.script.sensors.items():
            if path.variable in values:
                after = self.graph.node((Move.new_reading(sensor.position), after))
        return self.graph.node((Setting(values), after))

    def cases(self, cases, after, context):
        rest = after
        for case in reversed(cases):
            matched = self.block(case.body, after, context)
            if case.guard:  # The pattern's names stay set if it fails.
                matched = self.evaluation([case.guard], self.graph.fork(matched, rest), context)
            rest = self.graph.fork(self.filling(names_in(case.pattern), matched, context), rest)
        return rest

    def loop(self, loop, after, context):
        done = self.block(loop.orelse, after, context)
        start = self.graph.node()
        lap = self.block(loop.body, start, context._replace(on_break=after, on_continue=start))
        if isinstance(loop, ast.While):
            tested = lap if is_endless(loop) else self.graph.fork(lap, done)
            self.graph.link(start, self.evaluation([loop.test], tested, context))
            return start
        self.graph.link(start, self.graph.fork(self.filling(names_in(loop.target), lap, context), done))
        return self.evaluation([loop.iter], start, context)

    def try_statement(self, statement, after, context):
        if statement.finalbody:
            after, context = self.cleaned_up(statement.finalbody, after, context)

        caught = self.graph.nowhere
        for handler in reversed(statement.handlers):
            # One `except*` may be followed by the next.
            later = caught if isinstance(statement, ast.TryStar) else self.graph.nowhere
            handling = context._replace(on_error=self.graph.fork(later, context.on_error))
            caught = self.graph.fork(self.handler(handler, after, handling), caught)

        catches_all = any(handler.type is None for handler in statement.handlers)
        inside = context._replace(
            on_raise=caught if catches_all else self.graph.fork(caught, context.on_raise),
            on_error=self.graph.fork(caught, context.on_error),
        )
        body = self.block(statement.body, self.block(statement.orelse, after, context), inside)
        return self.graph.fork(body, inside.on_error)

    def handler(self, handler, after, context):
        if handler.name:  # Python unsets it on every way out.
            after, context = self.cleaned_up([ast.Delete([ast.Name(handler.name, ast.Del())])], after, context)
        return self.filling(names_bound_by(handler), self.block(handler.body, after, context), context)

    def cleaned_up(self, finalbody, after, context):
        """Returns the `after` and the context of the code before a `finally`. Each way out gets a copy of it."""
        through = cache(lambda target: self.block(finalbody, target, context))
        return through(after), context._replace(
            on_break=through(context.on_break),
            on_continue=through(context.on_continue),
            on_raise=through(context.on_raise),
            on_error=self.graph.fork(through(context.on_error), context.on_error),
            on_return=lambda ending: through(context.on_return(ending)),
        )

    def choice(self, value, then, context):
        """Follows a value's conditional expressions. `then` gives the node for each value that they may choose."""
        links = []
        while isinstance(value, ast.IfExp):
            links.append(value)
            value = value.orelse
        rest = then(value)
        if isinstance(value, ast.Name) and (states := self.set_out_of_sight.get(value.id)):
            settings = [Setting({value.id: state}) for state in State if state in states]
            rest = self.graph.fork(rest, self.graph.node(*((setting, rest) for setting in settings)))
        for link in reversed(links):
            rest = self.test(link.test, self.choice(link.body, then, context), rest, context)
        return rest

    def test(self, test, yes, no, context):
        match test:
            case ast.BoolOp(op=op, values=values) if has_effects(test, context.scope):
                for value in reversed(values):
                    rest = self.test(value, yes, no, context)
                    yes, no = (rest, no) if isinstance(op, ast.And) else (yes, rest)
                return rest
            case ast.UnaryOp(op=ast.Not(), operand=operand):
                return self.test(operand, no, yes, context)
        return self.evaluation([test], self.graph.branch(condition_of(test, context.scope), yes, no), context)

    def evaluation(self, parts, after, context):
        """Follows each `:=` and each exit in some parts of a statement."""
        for part in reversed([part for part in parts if part and has_effects(part, context.scope)]):
            match part:
                case ast.NamedExpr(target=target, value=value):
                    after = self.assignment([target], value, after, context)
                case ast.IfExp():
                    after = self.choice(part, lambda chosen: self.evaluation([chosen], after, context), context)
                case ast.BoolOp():
                    after = self.test(part, after, after, context)
                case ast.Compare(left=left, comparators=[first, *others]):
                    rest = after
                    for other in reversed(others):  # It stops at the first comparison that fails.
                        rest = self.graph.fork(self.evaluation([other], rest, context), after)
                    after = self.evaluation([left, first], rest, context)
                case _ if not isinstance(part, COMPREHENSIONS):
                    rest = context.on_raise if context.scope.is_exit(ast.Expr(part)) else after
                    after = self.evaluation(children_in_scope(part), rest, context)
        return after
