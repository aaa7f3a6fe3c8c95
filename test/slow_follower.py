"""A slow, plain model of --follow, for following.py. It takes every run through the syntax tree, forward.

Each function here takes a set of runs, and returns each way that they can leave some code, with the run as
it is then. A way is one of the words below, or the ending that a `return` asks for.
"""
import ast
import itertools
from typing import NamedTuple

LEVELS = [0, 0.5, 1, 1.5, 2, 2.5, 3]  # Every limit is 1 or 2.
ON, BREAK, CONTINUE, RAISE, ERROR = "on", "break", "continue", "raise", "error"
ANSWER, END = "answer", "the end"


class Run(NamedTuple):
    p: float
    t: float
    a: bool = False  # Whether this variable has a value other than None.
    b: bool = False


def truths(test, run):
    match test:
        case ast.BoolOp(op=op, values=values):
            join = all if isinstance(op, ast.And) else any
            return set(map(join, itertools.product(*(truths(value, run) for value in values))))
        case ast.UnaryOp(operand=operand):
            return {not truth for truth in truths(operand, run)}
        case ast.Compare(left=ast.Name(id=sensor), ops=[op], comparators=[ast.Constant(value=limit)]):
            level = getattr(run, sensor)
            return {level < limit if isinstance(op, ast.Lt) else level <= limit}
    return {False, True}


def values(value, run):
    """Whether an expression may give a value, None, or either."""
    match value:
        case ast.IfExp(test=test, body=body, orelse=orelse):
            return {given for truth in truths(test, run) for given in values(body if truth else orelse, run)}
        case ast.Name(id=name):
            return {getattr(run, name)}
        case None | ast.Constant(value=None):
            return {False}
    return {True}


def going(runs, way=ON):
    return {(way, run) for run in runs}


def those(results, *ways):
    return {run for way, run in results if way in ways}


def others(results, *ways):
    return {(way, run) for way, run in results if way not in ways}


def block(statements, runs):
    results = going(runs) | going(runs, ERROR)
    for each in statements:
        results = others(results, ON) | statement(each, those(results, ON))
        results |= going(those(results, ON), ERROR)
    return results


def statement(node, runs):
    match node:
        case ast.If(test=test, body=body, orelse=orelse):
            taking = {truth: {run for run in runs if truth in truths(test, run)} for truth in (False, True)}
            return block(body, taking[True]) | block(orelse, taking[False])
        case ast.Assign(targets=[ast.Name(id=name)], value=value):
            return going(run._replace(**{name: given}) for run in runs for given in values(value, run))
        case ast.Assign(value=ast.Tuple(elts=[a, b])):
            return going(run._replace(a=x, b=y) for run in runs for x in values(a, run) for y in values(b, run))
        case ast.Delete(targets=[ast.Name(id=name)]):
            return going(run._replace(**{name: False}) for run in runs)
        case ast.Return(value=value):
            return {(ANSWER if given else f"line {node.lineno}", run) for run in runs for given in values(value, run)}
        case ast.Raise() | ast.Expr(value=ast.Call(func=ast.Name(id="exit"))):
            return going(runs, RAISE)
        case ast.Break():
            return going(runs, BREAK)
        case ast.Continue():
            return going(runs, CONTINUE)
        case ast.With(items=[ast.withitem(context_expr=ast.Call(func=ast.Name(id="suppress")))], body=body):
            results = block(body, runs)
            return results | going(those(results, RAISE, ERROR))
        case ast.With(body=body):
            results = block(body, runs)
            return results | going(those(results, RAISE))
        case ast.For() | ast.While():
            return loop(node, runs)
        case ast.Try():
            return try_statement(node, runs)
    return going(runs)


def loop(node, runs):
    results, at_start = set(), set()
    while new := runs - at_start:
        at_start |= new
        if isinstance(node, ast.For) and node.target.id == "t":
            new = {run._replace(t=level) for run in new for level in LEVELS}
        results |= block(node.body, new)
        runs = those(results, ON, CONTINUE)
    done = set() if isinstance(node, ast.While) and ast.unparse(node.test) in ("True", "1") else at_start
    return others(results, ON, CONTINUE, BREAK) | going(those(results, BREAK)) | block(node.orelse, done)


def try_statement(node, runs):
    tried = block(node.body, runs)
    catches_all = any(handler.type is None for handler in node.handlers)
    results = others(tried, ON, *[RAISE] * catches_all) | block(node.orelse, those(tried, ON))
    for handler in node.handlers:
        results |= block(handler.body, those(tried, RAISE, ERROR))
    return {
        (way if last_way == ON else last_way, run)
        for way in {way for way, _ in results}
        for last_way, run in block(node.finalbody, those(results, way))
    }


def endings_of(function):
    """Maps each reading to all the places where it may end up."""
    found = {reading: set() for reading in itertools.product(LEVELS, LEVELS)}
    for way, run in others(block(function.body, {Run(*reading) for reading in found}), ERROR):
        found[run.p, run.t].add({ON: END, RAISE: ANSWER}.get(way, way))
    return found
